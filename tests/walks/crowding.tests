// A walk's order shouldn't crowd the map that it empties, or a second one that it fills.
import spiral { SpiralMap }
import ../support/maps { int_map, is_level }
import ./helpers { edit_keys, read_keys }

// test/walks.stet takes this to a million keys.
test "a walk that's started before the map is loaded leaves it level as it empties it" {
  first_size = each(0, 1000)
  var map = int_map(first_size), walk = map.walk()
  expect read_keys(map, edit walk, 0).is_empty()
  for key in first_size..100_000 { map.put(key, key) }
  for size in [50_000, 10_000, 2000] {
    while map.size > size { _ = edit_keys(edit map, edit walk, 100, _ => false) }
    expect is_level(map.probes())
  }

  while not walk.has_ended() { _ = edit_keys(edit map, edit walk, 100, _ => false) }
  expect map.is_empty()
}

// These are README.md's ways out.
test "a new seed or a new walk keeps both maps level if the first has grown manyfold" {
  has_new_seed = each(true, false)
  var map = int_map(1000), second = SpiralMap<Int, Int>.new(), walk = map.walk()
  _ = read_keys(map, edit walk, 1)
  for key in 1000..100_000 { map.put(key, key) }
  if has_new_seed { map.reseed(1) } else { walk = map.walk() }
  for size in [99_000, 50_000, 10_000, 5000] {
    while map.size > size {
      for key in edit_keys(edit map, edit walk, 100, _ => false) { second.put(key, key) }
    }

    expect is_level(map.probes()) and is_level(second.probes())
  }
}

test "a second map with a seed of its own stays level if the first has grown manyfold" {
  var map = int_map(1000), second = SpiralMap<Int, Int>.new(seed: 1), walk = map.walk()
  _ = read_keys(map, edit walk, 1)
  for key in 1000..100_000 { map.put(key, key) }
  for size in [1000, 10_000, 50_000] {
    while second.size < size {
      for key in read_keys(map, edit walk, 100) { second.put(key, key) }
    }

    expect is_level(second.probes())
  }
}
