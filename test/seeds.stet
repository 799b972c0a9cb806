// Gives large maps new seeds, with and without a walk under way.
import spiral { SpiralMap }
import /tests/support/checks { check, check_level }
import /tests/support/maps { int_map }

const count = 1_000_000

fn keep_and_change_the_seed() {
  var map = int_map(count)
  before = (map.keys(), map.probes(), map.steps, map.memory())
  start = Clock.monotonic()
  for _ in 0..10_000 { map.reseed(0) }
  check(Clock.monotonic() - start < 1s, "the same seed is quick")
  check((map.keys(), map.probes(), map.steps, map.memory()) == before, "it changes nothing")

  map.reseed(12_345)
  for key in 0..count { check(map.get(key) == key, "every key is found") }
  check_level(map)
  twin = int_map(count, seed: 12_345)
  check(map.probes() == twin.probes(), "the keys are placed by the new seed")
  check(map.memory().bucket_bytes <= twin.memory().bucket_bytes, "it takes no more memory")
}

// The first map's seed goes from 0 to 2^32, and then to 2^33.
fn fill_a_second_map(second_seed: u64) {
  var map = int_map(count), second = SpiralMap<Int, Int>.new(seed: second_seed), walk = map.walk()
  var slices = 0
  while not walk.has_ended() {
    map.read_slice(edit walk, 1000, (key, value) => {
      check(second.put(key, value) is none, "no key is met twice")
    })

    slices += 1
    if slices == 100 { map.reseed(1 << 32) }
    if slices == 500 { map.reseed(1 << 33) }
    if slices % 50 == 0 { check_level(second) }
  }

  check(second == map, "each key is met")
  check(slices <= 500 + 2 * count / 1000, "what's left after a new seed is about one walk")
}

fn main() {
  keep_and_change_the_seed()
  for seed in [0, 1 << 32, 1 << 33] { fill_a_second_map(u64(seed)) }
}
