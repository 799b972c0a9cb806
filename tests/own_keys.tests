// Keys that have a hash of the caller's own, written as a caller would write them.
import siphash
import spiral { Hash, MapKey, SpiralMap }

data Name { text: Text }

Name is Hash {
  fn hash(self, state: u64) -> u64 {
    var secret = [u8(0); 16]
    secret.store_le64(0, state)
    siphash.siphash13(secret, 0, @text)
  }
}

Name is MapKey {
  View = Str
  fn matches(self, view: Str) -> Bool { @text == view }
  fn from_view(view: Str) -> Name { Name { text: view } }
}

test "a Str finds each keyed name that was put in" {
  var map = SpiralMap<Name, Int>.new(seed: 1)
  for n in 0..1000 { map.put(Name { text: "user{n}" }, n) }
  for n in 0..1000 { expect map.has("user{n}") and map.get("user{n}") == n }
  expect map.get("user1000") is none
  expect map.size == 1000 and map.bucket_count() == 250
}

test "get_or_insert finds a keyed name that was put in" {
  var map = SpiralMap<Name, Int>.new(seed: 1)
  map.put(Name { text: "Ann" }, 34)
  map.get_or_insert("Ann", 0) += 1
  expect map.size == 1 and map.get("Ann") == 35
}

test "keyed names that get_or_insert added can be replaced and removed" {
  var map = SpiralMap<Name, Int>.new(seed: 1)
  for n in 0..1000 { expect map.get_or_insert("user{n}", n) == n }
  expect map.put(Name { text: "user5" }, 50) == 5
  for n in 0..1000 {
    expect map.remove("user{n}") == if n == 5 { 50 } else { n }
  }

  expect map.is_empty() and map.bucket_count() == 1
}
