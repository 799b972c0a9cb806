// Gives large maps new seeds, with and without a walk under way.
import spiral { SpiralMap }

const count = 1_000_000

data Broken { rule: Text }

fn check(holds: Bool, rule: Str) {
  if not holds { fail Broken { rule } }
}

fn map_with(seed: u64) -> SpiralMap<Int, Int> {
  var map = SpiralMap<Int, Int>.new(seed: seed)
  for key in 0..count { map.put(key, key) }
  map
}

fn check_probes(map: SpiralMap<Int, Int>) {
  probes = map.probes()
  check(probes.hit <= 1.05 and probes.miss <= 1.05, "probes are level with {map.size} keys")
}

fn keep_and_change_the_seed() {
  var map = map_with(0)
  before = (map.keys(), map.probes(), map.steps, map.memory())
  start = Clock.monotonic()
  for _ in 0..10_000 { map.reseed(0) }
  check(Clock.monotonic() - start < 1s, "the same seed is quick")
  check((map.keys(), map.probes(), map.steps, map.memory()) == before, "it changes nothing")

  map.reseed(12_345)
  for key in 0..count { check(map.get(key) == key, "every key is found") }
  check_probes(map)
  twin = map_with(12_345)
  check(map.probes() == twin.probes(), "the keys are placed by the new seed")
  check(map.memory().bucket_bytes <= twin.memory().bucket_bytes, "it takes no more memory")
}

// The first map's seed goes from 0 to 2^32, and then to 2^33.
fn fill_a_second_map(second_seed: u64) {
  var map = map_with(0), second = SpiralMap<Int, Int>.new(seed: second_seed), walk = map.walk()
  var slices = 0
  while not walk.has_ended() {
    map.read_slice(edit walk, 1000, (key, value) => {
      check(second.put(key, value) is none, "no key is met twice")
    })

    slices += 1
    if slices == 100 { map.reseed(1 << 32) }
    if slices == 500 { map.reseed(1 << 33) }
    if slices % 50 == 0 { check_probes(second) }
  }

  check(second == map, "each key is met")
  check(slices <= 500 + 2 * count / 1000, "what's left after a new seed is about one walk")
}

fn main() {
  keep_and_change_the_seed()
  for seed in [0, 1 << 32, 1 << 33] { fill_a_second_map(u64(seed)) }
}
