// Keys that have a hash of the caller's own, written as a caller would write them.
import sim
import siphash
import spiral { Hash, MapKey, SpiralMap }
import ./support/expects { expect_level }
import ./support/keys { Id, Serial, Seven }
import ./support/maps { is_level, map_of }

// This is README.md's.
data Name { text: Text }

Name is MapKey {
  View = Str
  fn matches(self, view: Str) -> Bool { @text == view }
  fn from_view(view: Str) -> Name { Name { text: view } }
  fn as_view(self) -> Str { @text }

  fn hash_view(view: Str, state: u64) -> u64 {
    var secret = [u8(0); 16]
    secret.store_le64(0, state)
    siphash.siphash13(secret, 0, view)
  }
}

test "a Str finds each keyed name that was put in" {
  var map = SpiralMap<Name, Int>.new(seed: 1)
  for n in 0..1000 { map.put(Name { text: "user{n}" }, n) }
  for n in 0..1000 { expect map.has("user{n}") and map.get("user{n}") == n }
  expect map.get("user1000") is none
  expect map.size == 1000 and map.bucket_count() == 250
}

test "get_or_insert finds a keyed name that was put in" {
  var map = SpiralMap<Name, Int>.new(seed: 1)
  map.put(Name { text: "Ann" }, 34)
  map.get_or_insert("Ann", 0) += 1
  expect map.size == 1 and map.get("Ann") == 35
}

test "keyed names that get_or_insert added can be replaced and removed" {
  var map = SpiralMap<Name, Int>.new(seed: 1)
  for n in 0..1000 { expect map.get_or_insert("user{n}", n) == n }
  expect map.put(Name { text: "user5" }, 50) == 5
  for n in 0..1000 {
    expect map.remove("user{n}") == if n == 5 { 50 } else { n }
  }

  expect map.is_empty() and map.bucket_count() == 1
}

// This line gives only the members that it has to.
data Word { text: Text }

Word is MapKey {
  View = Str
  fn hash_view(view: Str, state: u64) -> u64 { view.hash(state) }
  fn matches(self, view: Str) -> Bool { @text == view }
  fn from_view(view: Str) -> Word { Word { text: view } }
  fn as_view(self) -> Str { @text }
}

test "a caller's own type can have a view" {
  var map = SpiralMap<Word, Int>.new()
  map.put(Word { text: "a" }, 1)
  map.get_or_insert("a", 0) += 1
  expect map.get("a") == 2 and map.remove("b") is none
}

test "names whose hash is always 7 share a bucket, and are still found" {
  var map = SpiralMap<Seven, Int>.new(seed: 1)
  for n in 0..1000 { map.put(Seven { text: "user{n}" }, n) }
  for n in 0..1000 { expect map.has("user{n}") and map.get("user{n}") == n }
  expect map.get("user1000") is none
  expect map.size == 1000 and map.bucket_count() == 250 and map.probes().worst == 91
}

data Login { name: Seven }

fn share_a_bucket<K: MapKey>(key_for: fn(Seven) -> K) -> Bool {
  map_of(110, n => key_for(Seven { text: "{n}" })).probes().worst == 10
}

test "a name keeps its hash when it's part of a larger key" {
  expect share_a_bucket(name => Login { name })
  expect share_a_bucket(name => (1, name))
  expect share_a_bucket(name => some(name))
  expect share_a_bucket(name => List.filled(2, name))
}

test "a name's hash is given the map's seed" {
  var a = SpiralMap<Name, Int>.new(seed: 1), b = SpiralMap<Name, Int>.new(seed: 2)
  for n in 0..1000 {
    a.put(Name { text: "user{n}" }, n)
    b.put(Name { text: "user{n}" }, n)
  }

  expect a == b and a.steps.keys_moved != b.steps.keys_moved
}

test "a name isn't copied to look it up, or to hash the one that a removal moves" {
  var map = SpiralMap<Name, Int>.new(seed: 1)
  texts = List.filled_by(4, n => "{n}".repeat(100))
  for text in texts { map.put(Name { text }, 0) }
  var sum = 0
  requested = sim.bytes_allocated(() => {
    for text in texts {
      map.get_or_insert(text, 0) += 1
      sum += Int(map.has(text)) + (map.get(text) else 0) + (map.remove(text) else 0)
    }
  })

  expect sum == 12 and requested == 0
}

type Pattern = id | times_4096 | times_2_32 | low_32_bits

fn Pattern.key(self, id: Int) -> Id {
  number = match self {
    :id => id
    :times_4096 => id * 4096
    :times_2_32 => id << 32
    :low_32_bits => (id * 2_654_435_761) & 0xffff_ffff
  }

  Id { number: u64(number) }
}

// test/scale.stet takes these to a million keys.
test "a plain hash takes about one probe" {
  pattern = each(Pattern.all)
  expect_level(10_000, id => pattern.key(id))
}

test "hashes are spread whichever of their bits differ" (picks: [u8; 12], rest: u64) {
  var unused = List.filled_by(64, bit => bit), numbers: List<u64> = [rest]
  for pick in picks {
    bit = unused.remove(Int(pick) % unused.size)
    numbers += numbers.map(number => number ^ (u64(1) << bit))
  }

  expect_level(numbers.size, n => Id { number: numbers[n] })
}

test "hashes are spread whatever the step between them" (first: u64, step: u64, turn: u8) {
  expect_level(4096, n => Id { number: (first +% u64(n) *% (step | 1)).rotate_left(turn % 64) })
}

test "a plain hash is spread on a refined Int too" { expect_level<Serial>(4096, n => n) }

test "a plain hash still takes about one probe after retain" {
  var map = SpiralMap<Id, Int>.new()
  for id in 0..100_000 { map.put(Id { number: u64(id) }, id) }
  map.retain((key, edit _) => key.number % 10 == 0)
  for id in 0..100_000 by 10 { expect map.get(Id { number: u64(id) }) == id }
  expect map.size == 10_000 and not map.has(Id { number: 7 }) and is_level(map.probes())
}
