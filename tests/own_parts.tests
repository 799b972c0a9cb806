// Keys that have a part with a hash of the caller's own, written as a caller would write them.
import spiral { Hash, MapKey }
import ./support/expects { expect_level }
import ./support/keys { Id, Order, Part, Recipe, Serial, Style, ViewedPart, id }
import ./support/maps { map_of }

fn expect_keys_moved<K: MapKey>(keys_moved: Size, key_for: fn(Int) -> K) {
  map = map_of(10_000, key_for, seed: 12_345)
  expect map.bucket_count() == 2500 and map.steps.keys_moved == keys_moved
}

// These counts change with any change to how a hash is mixed, and so does the order of a walk.
test "each kind of hash places its keys where it always has" {
  expect_keys_moved(14_404, n => n)
  expect_keys_moved(14_388, n => (n / 100, n % 100))
  expect_keys_moved(14_375, n => id(n))
  expect_keys_moved(14_364, n => (n / 100, id(n % 100)))
}

data Account { name: Text, kind: Id }

// test/scale.stet takes the pairs in these two tests to a million keys.
test "lookups are level with an Id at the end of a key" {
  for count in [10_000, 100_000] {
    expect_level(count, n => (n / 10, id(n % 10)))
    expect_level(count, n => Account { name: "user{n / 10}", kind: id(n % 10) })
  }
}

test "lookups are level with an Id at the start of a key, even if its hash uses the state" {
  style = each(Style.plain, :xor, :times_31)
  expect_level(10_000, n => Order { customer: id(n / 100, style), number: n % 100 })
  expect_level(10_000, n => Order { customer: id(n / 100, style), number: id(n % 100, style) })
  expect_level(100_000, n => (id(n, style), n))
}

test "lookups are level with lists of Ids" {
  expect_level(100_000, n => List.filled_by(5, place => id(n / Int(10).pow(place) % 10)))
}

test "lookups are level with pairs of pairs of Ids" {
  expect_level(160_000, n => ((id(n / 8000), id(n / 400 % 20)), (id(n / 20 % 20), id(n % 20))))
}

type Owner = person(Id) | team(Id) | robot(Id)

fn owner(n: Int) -> Owner {
  match n / 10 {
    0 => :person(id(n % 10))
    1 => :team(id(n % 10))
    else => :robot(id(n % 10))
  }
}

test "lookups are level with Ids in a variant" {
  expect_level(90_000, n => (n / 30, owner(n % 30)))
}

test "a part whose hash is always 7 crowds only the keys that differ in nothing else" {
  crowded = map_of(1000, n => (1, id(n, :always_7)))
  for n in 0..1000 { expect crowded.get((1, id(n, :always_7))) == n }
  expect crowded.probes().worst == 91
  expect_level(1000, n => (n, id(0, :always_7)))
}

type Renamed = distinct Part
type Refined = Part where it.number >= 0
type Case<A, B> = neither | both(A, B)
data Fields<A, B> { first: A, second: B }

// Makes a key of every pair of numbers below 32.
fn expect_level_grid<K: MapKey>(seed: u64, key_for: fn(Int, Int) -> K) {
  expect_level(1024, n => key_for(n / 32, n % 32), seed)
}

fn expect_level_in_any_order<P: MapKey>(seed: u64, part: fn(Int) -> P) {
  expect_level_grid(seed, (a, b) => (a, part(b)))
  expect_level_grid(seed, (a, b) => (part(a), b))
  expect_level_grid(seed, (a, b) => (part(a), part(b)))
}

test "lookups are level with any such hash, whatever holds it" (recipe: Recipe, seed: u64) {
  parts = List.filled_by(32, number => Part { number, recipe })
  expect_level_in_any_order(seed, n => parts[n])
  expect_level_in_any_order(seed, n => ViewedPart { part: parts[n] })
  expect_level_in_any_order(seed, n => Renamed(parts[n]))
  expect_level_in_any_order<Refined>(seed, n => parts[n])
  expect_level_in_any_order(seed, n => Box.of(parts[n]))
  expect_level_in_any_order(seed, n => Frozen.of(parts[n]))
  expect_level_in_any_order(seed, n => some(parts[n]))
  expect_level_in_any_order(seed, n => List.filled(1, parts[n]))
  expect_level_in_any_order(seed, n => (parts[n / 4], parts[n % 4]))
}

test "lookups are level with any such hash, whatever is beside it" (recipe: Recipe, seed: u64) {
  parts = List.filled_by(32, number => Part { number, recipe })
  expect_level_grid(seed, (a, b) => Fields { first: "{a}", second: parts[b] })
  expect_level_grid(seed, (a, b) => Fields { first: parts[a], second: "{b}" })
  expect_level_grid<Case<Int, Part>>(seed, (a, b) => :both(a, parts[b]))
  expect_level_grid<Case<Part, Int>>(seed, (a, b) => :both(parts[a], b))
  expect_level_grid<[Part; 2]>(seed, (a, b) => [parts[a], parts[b]])
  expect_level_grid<List<Part>>(seed, (a, b) => [parts[a], parts[b]])
  expect_level_grid<List<Part>>(seed, (a, b) => List.filled(a + 1, parts[b]))
  expect_level_grid(seed, (a, b) => (parts[a], List.filled(b, 0)))
}

// Like Serial, each of these would have the built-in hash if it had no line.
type Digits = distinct Text
type Usd = Decimal(2)
type Shelf { parts: List<Part> }
type Slot = index of Shelf.parts
type Choice = numbered(Int)

Digits is Hash {
  fn hash(self, _state: u64) -> u64 { Str(self).to_u64() else panic("these are digits") }
}

Usd is Hash {
  fn hash(self, _state: u64) -> u64 { u64(@units) }
}

Slot is Hash {
  fn hash(self, _state: u64) -> u64 { u64(Int(self)) }
}

Choice is Hash {
  fn hash(self, _state: u64) -> u64 {
    match self {
      :numbered(number) => u64(number)
    }
  }
}

test "lookups are level with a plain hash, whatever kind of type has it" (seed: u64) {
  expect_level_in_any_order<Serial>(seed, n => n)
  expect_level_in_any_order(seed, n => Digits("{n}"))
  expect_level_in_any_order(seed, n => Usd(0.01) * n)
  expect_level_in_any_order(seed, n => Slot(n))
  expect_level_in_any_order<Choice>(seed, n => :numbered(n))
}

data Link { from: Part, to: Part }

// This is README.md's way to hash several fields.
Link is Hash {
  fn hash(self, state: u64) -> u64 { Hash.hash((@from, @to), state) }
}

test "lookups are level with a line that hashes a tuple of its fields" (recipe: Recipe, seed: u64) {
  parts = List.filled_by(32, number => Part { number, recipe })
  expect_level_grid(seed, (a, b) => Link { from: parts[a], to: parts[b] })
}
