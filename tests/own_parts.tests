// Keys that have a part with a hash of the caller's own, written as a caller would write them.
import spiral { Hash, MapKey, SpiralMap }

type Style = plain | xor | times_31 | always_7

data Id { number: u64, style: Style }

Id is Hash {
  fn hash(self, state: u64) -> u64 {
    match @style {
      :plain => @number
      :xor => state ^ @number
      :times_31 => state *% 31 +% @number
      :always_7 => 7
    }
  }
}

fn id(number: Int, style: Style = :plain) -> Id { Id { number: u64(number), style } }

fn map_of<K: MapKey>(count: Size, key_for: fn(Int) -> K) -> SpiralMap<K, Int> {
  var map = SpiralMap<K, Int>.new()
  for n in 0..count { map.put(key_for(n), n) }
  for n in 0..count { expect map.get(key_for(n).as_view()) == n }
  map
}

fn expect_level<K: MapKey>(count: Size, key_for: fn(Int) -> K) {
  probes = map_of(count, key_for).probes()
  expect probes.hit <= 1.05 and probes.miss <= 1.05
}

data Account { name: Text, kind: Id }

// test/scale.stet takes the pairs in these two tests to a million keys.
test "lookups are level with an Id at the end of a key" {
  for count in [10_000, 100_000] {
    expect_level(count, n => (n / 10, id(n % 10)))
    expect_level(count, n => Account { name: "user{n / 10}", kind: id(n % 10) })
  }
}

data Order<Number> { customer: Id, number: Number }

test "lookups are level with an Id at the start of a key, even if its hash uses the state" {
  style = each(Style.plain, :xor, :times_31)
  expect_level(10_000, n => Order { customer: id(n / 100, style), number: n % 100 })
  expect_level(10_000, n => Order { customer: id(n / 100, style), number: id(n % 100, style) })
  expect_level(100_000, n => (id(n, style), n))
}

test "lookups are level with lists of Ids" {
  expect_level(100_000, n => List.filled_by(5, place => id(n / Int(10).pow(place) % 10)))
}

test "lookups are level with pairs of pairs of Ids" {
  expect_level(160_000, n => ((id(n / 8000), id(n / 400 % 20)), (id(n / 20 % 20), id(n % 20))))
}

type Owner = person(Id) | team(Id) | robot(Id)

fn owner(n: Int) -> Owner {
  match n / 10 {
    0 => :person(id(n % 10))
    1 => :team(id(n % 10))
    else => :robot(id(n % 10))
  }
}

test "lookups are level with Ids in a variant" {
  expect_level(90_000, n => (n / 30, owner(n % 30)))
}

test "a part whose hash is always 7 crowds only the keys that differ in nothing else" {
  expect map_of(1000, n => (1, id(n, :always_7))).probes().worst == 91
  expect_level(1000, n => (n, id(0, :always_7)))
}
