// Takes a map past 2^23 buckets and back. From there on a cell has no middle bits, and a block
// splits by its tags. This needs about 800 MB.
import spiral { Hash, Loads, SpiralMap }
import /tests/support/checks { check }

const first_deep_count = 1 << 23

// Of each 1,024 keys, 16 share a hash, so that the steps move overflow blocks too.
data Bunched { number: u32 }

Bunched is Hash {
  fn hash(self, state: u64) -> u64 {
    (if @number % 1024 < 16 { @number & ~1023 } else { @number }).hash(state)
  }
}

fn bunched(number: Int) -> Bunched { Bunched { number: u32(number) } }

// The map should have the keys from `from` up to `to`, and none of those around them.
fn check_keys(map: SpiralMap<Bunched, u32>, from: Int, to: Int) {
  check(map.size == to - from, "the size is right")
  for n in from..to { check(map.get(bunched(n)) == u32(n), "every key is found") }
  for n in max(from - 100_000, 0)..from { check(not map.has(bunched(n)), "a removed key is gone") }
  for n in to..to + 100_000 { check(not map.has(bunched(n)), "no other key is found") }
}

fn main() {
  // These thresholds reach the most buckets with the fewest keys.
  var map = SpiralMap<Bunched, u32>.new(Loads { grow_above: 2, shrink_at: 1 })
  most_buckets = first_deep_count + first_deep_count / 16
  keys = 2 * most_buckets
  for n in 0..keys {
    check(map.put(bunched(n), u32(n)) is none, "a new key has no value")
  }

  check(map.bucket_count() == most_buckets, "the table grows past 2^23 buckets")
  check(map.memory().overflow_blocks > 10_000, "some of its buckets overflow")
  check_keys(map, 0, keys)

  // A walk is partly done before the table shrinks, and the rest after.
  var walk = map.walk(), times_met = List.filled(keys, u8(0))
  map.read_slice(edit walk, keys / 2, (key, _) => { times_met[key.number] += 1 })

  fewest_buckets = first_deep_count - first_deep_count / 16
  removals = keys - fewest_buckets
  for n in 0..removals {
    check(map.remove(bunched(n)) == u32(n), "keys are found while it shrinks")
  }

  check(map.bucket_count() == fewest_buckets, "the table shrinks back below 2^23 buckets")
  check_keys(map, removals, keys)

  map.read_slice(edit walk, keys, (key, _) => { times_met[key.number] += 1 })
  check(walk.has_ended() and times_met.all(n => n <= 1), "a walk meets no key twice")
  check(times_met[removals..].all(n => n == 1), "a walk meets each key that stays")
}
