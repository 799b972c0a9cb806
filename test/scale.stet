// Runs maps at sizes that the ordinary tests don't reach, where they span thousands of pages.
import spiral { MapKey, SpiralMap }
import /tests/support/checks { check, check_level }
import /tests/support/keys { Id, Order, Style, id }

// `hit` and `miss` are what random hashes would give.
fn check_probes_near(map: SpiralMap<Int, Int>, hit: F64, miss: F64, margin: F64) {
  probes = map.probes()
  check(
    (probes.hit - hit).abs() < margin and (probes.miss - miss).abs() < margin,
    "probes are as random hashes would give",
  )
}

fn grow_and_shrink(count: Int) {
  var map = SpiralMap<Int, Int>.new()
  for key in 0..count {
    before = map.steps
    map.put(key, -key)
    check(map.steps.grown <= before.grown + 1, "an insert takes at most one step")
    check(map.steps.keys_moved <= before.keys_moved + 28, "a step moves few keys")
    if map.size % 250_000 == 0 { check_probes_near(map, 1.001, 1.003, 0.001) }
  }

  check(map.memory().bytes(16) < 34 * count, "a key takes under 34 bytes")
  for key in 0..count {
    check(map.get(key) == -key and not map.has(-1 - key), "keys are found")
  }

  for key in 0..count {
    check(map.remove(key) == -key, "keys are found while the table shrinks")
    check(map.memory().bytes(16) < 50 * map.size + 250_000, "memory is given back")
  }

  check(map.bucket_count() == 1 and map.memory().bytes(16) < 1000, "an emptied map is small")
}

// A weak hash would bunch up keys that differ only in some of their bits. That shows best in
// a crowded table.
fn try_strides() {
  for shift in 0..=44 {
    var map = SpiralMap<Int, Int>.new(spiral.Loads { grow_above: 7 })
    for n in 0..100_000 { map.put(n << shift, n) }
    check_probes_near(map, 1.026, 1.094, 0.01)
  }
}

fn try_plain_hash(hash_of: fn(u64) -> u64) {
  var map = SpiralMap<Id, Int>.new()
  for count in [10_000, 100_000, 1_000_000] {
    for n in map.size..count { map.put(Id { number: hash_of(u64(n)) }, n) }
    check_level(map)
    for n in 0..count {
      check(map.get(Id { number: hash_of(u64(n)) }) == n, "keys with a plain hash are found")
    }
  }
}

fn try_larger_key<K: MapKey>(key_for: fn(Int) -> K) {
  var map = SpiralMap<K, Int>.new()
  for count in [10_000, 100_000, 1_000_000] {
    for n in map.size..count { map.put(key_for(n), n) }
    check_level(map)
    for n in 0..count {
      check(map.get(key_for(n).as_view()) == n, "larger keys are found")
    }
  }
}

fn try_larger_keys() {
  try_larger_key(n => (n / 10, id(n % 10)))
  for style in [Style.plain, :times_31, :xor] {
    try_larger_key(n => Order { customer: id(n / 1000, style), number: n % 1000 })
    try_larger_key(n => Order { customer: id(n / 1000, style), number: id(n % 1000, style) })
  }
}

// The words run from 26 to 36 bytes, so only some of them have copies.
fn count_and_drop(count: Int) {
  var counts = SpiralMap<Text, Int>.new()
  for pass in 0..2 {
    for n in 0..count {
      if pass == 0 or n % 5 >= 2 { counts.get_or_insert(word_for(n), 0) += 1 }
    }
  }

  counts.retain((_, edit seen) => seen > 1)
  for n in 0..count {
    check(
      (counts.get(word_for(n)) else 0) == if n % 5 >= 2 { 2 } else { 0 },
      "rare words are dropped",
    )
  }
}

fn word_for(n: Int) -> Text { "{n}".pad_start(26 + n % 11, '.') }

fn main() {
  grow_and_shrink(3_000_000)
  try_strides()
  for shift in 0..=44 by 4 { try_plain_hash(n => n << shift) }
  try_plain_hash(n => (n * 2_654_435_761) & 0xffff_ffff)
  try_larger_keys()
  count_and_drop(2_000_000)
}
