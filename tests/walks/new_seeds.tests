// Walks through a map that gets new seeds on the way.
import spiral { SpiralMap }
import ../support/keys { Numbered }
import ../support/maps { int_map }
import ./helpers { edit_keys, numbers, read_keys, read_to_end }

test "a walk meets each key once, wherever in it the map gets a new seed" {
  limit = each(1, 7)
  for slices in 0..=100 / limit + 1 {
    var map = int_map(100), walk = map.walk(), met = List<Int>()
    for _ in 0..slices { met.append(read_keys(map, edit walk, limit)) }
    had_ended = walk.has_ended()
    map.reseed(12_345)
    expect read_keys(map, edit walk, 0).is_empty() and walk.has_ended() == had_ended
    met.append(read_to_end(map, edit walk, limit, if had_ended { 0 } else { 300 / limit }))
    expect met.sorted() == numbers(100)
  }
}

test "a key that's put back after a new seed isn't met again" {
  var map = int_map(1000), walk = map.walk(), met = List<Int>()
  for seed in 1..=50 {
    met.append(read_keys(map, edit walk, 10))
    map.clear()
    map.reseed(u64(seed) << 32)
    for key in 0..1000 { map.put(key, key) }
  }

  met.append(read_to_end(map, edit walk, 10, 300))
  expect met.sorted() == numbers(1000)
}

test "a walk meets each key once if a new seed spreads them, crowds them or changes no hash" {
  (first_seed, seed) = each((0, 1), (1, 0), (1, 2))
  var map = SpiralMap<Numbered, Int>.new(seed: u64(first_seed))
  for number in 0..1000 { map.put(Numbered { number }, number) }
  var walk = map.walk(), met = List<Numbered>()
  for _ in 0..each(1, 50) { met.append(read_keys(map, edit walk, 10)) }
  map.reseed(u64(seed))
  met.append(read_to_end(map, edit walk, 10, 300))
  expect met.map(key => key.number).sorted() == numbers(1000)
}

test "an editing walk changes each value once, across new seeds" {
  var map = int_map(10_000), walk = map.walk()
  for slice in 0..400 {
    _ = edit_keys(edit map, edit walk, 100, key => key % 10 == 0)
    if slice is 20 | 50 | 51 { map.reseed(u64(slice) << 32) }
  }

  expect walk.has_ended() and map.size == 1000
  for key in 0..10_000 by 10 { expect map.get(key) == key + 1 }
}

test "a walk ends though the map changes between a few seeds after every slice" {
  seeds = each(2, 3)
  var map = int_map(1000), walk = map.walk(), met = List<Int>()
  for slice in 1..=seeds * 100 {
    met.append(read_keys(map, edit walk, 10))
    map.reseed(u64(slice % seeds) << 32)
  }

  expect walk.has_ended() and met.sorted() == numbers(1000)
}

test "with ever more seeds, a kept walk soon meets almost nothing, but new ones go on" {
  var map = int_map(1000), kept = map.walk(), met = (0, 0)
  for seed in 1..=40 {
    map.reseed(u64(seed) << 32)
    var fresh = map.walk()
    met = (read_keys(map, edit kept, 100).size, read_keys(map, edit fresh, 100).size)
  }

  expect not kept.has_ended() and met.0 <= 2 and met.1 >= 50
}
