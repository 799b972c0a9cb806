// Walks that only read, while the map is left alone or changed between their slices.
import sim
import spiral { Loads }
import ../support/keys { Seven }
import ../support/maps { int_map }
import ./helpers { edit_keys, numbers, read_keys, read_to_end, sevens }

test "a reading walk meets each key once, changes nothing, and stays ended" {
  (limit, most_slices) = each((100, 300), (1, 30_000))
  var map = int_map(10_000), walk = map.walk(), met = List<Int>(), total = 0
  before = (map.keys(), map.steps, map.memory())
  for _ in 0..most_slices {
    map.read_slice(edit walk, limit, (key, value) => {
      met.push(key)
      total += value
    })
  }

  expect walk.has_ended() and met.sorted() == numbers(10_000) and total == 49_995_000
  expect (map.keys(), map.steps, map.memory()) == before
  map.put(10_000, 10_000)
  expect read_keys(map, edit walk, limit).is_empty() and walk.has_ended()
}

test "the order doesn't depend on the limits, and a limit of 0 does nothing" {
  map = int_map(10_000)
  var whole = map.walk(), walk = map.walk(), met = List<Int>()
  for slice in 0..3000 {
    had_ended = walk.has_ended()
    expect read_keys(map, edit walk, 0).is_empty() and walk.has_ended() == had_ended
    met.append(read_keys(map, edit walk, 1 + slice % 19))
  }

  expect walk.has_ended() and met == read_to_end(map, edit whole, 1 << 56, 1)
}

test "a walk meets each key of a map of any small size" {
  loads = each(Loads {}, Loads { grow_above: 2, shrink_at: 1 }, Loads { grow_above: 255 })
  for size in 0..150 {
    map = int_map(size, loads)
    var walk = map.walk()
    expect read_to_end(map, edit walk, 1, 2 * size + 1).sorted() == numbers(size)
  }
}

test "a copy of a walk goes on by itself from the same place" {
  map = int_map(1000)
  var walk = map.walk()
  first = read_keys(map, edit walk, 10)
  var copied = copy walk
  rest = read_to_end(map, edit walk, 10, 300)
  expect not copied.has_ended()
  expect read_to_end(map, edit copied, 10, 300) == rest and (first + rest).sorted() == numbers(1000)
}

test "new walks start at the same place" {
  map = int_map(1000)
  var walk = map.walk(), next_walk = map.walk()
  expect read_keys(map, edit walk, 10) == read_keys(map, edit next_walk, 10)
}

test "a walk of an empty map ends at its first real slice, and stays ended" {
  var map = int_map(0), walk = map.walk()
  expect not walk.has_ended()
  expect read_keys(map, edit walk, 0).is_empty() and not walk.has_ended()
  expect read_keys(map, edit walk, 1).is_empty() and walk.has_ended()
  for key in 0..100 { map.put(key, key) }
  map.reseed(1)
  expect read_keys(map, edit walk, 100).is_empty() and walk.has_ended()
}

type Count = Int where 0 <= it <= 2000

test "until its first slice, a walk is as good as a new one" (
  sizes: [Count; 3],
  seeds: [u64; 2],
  limit: u8,
  is_editing: Bool,
) {
  var map = int_map(sizes[0]), walk = map.walk()
  for turn, seed in seeds {
    expect read_keys(map, edit walk, 0).is_empty()
    expect edit_keys(edit map, edit walk, 0, _ => false).is_empty()
    map.retain((key, edit _) => key < sizes[turn + 1])
    for key in map.size..sizes[turn + 1] { map.put(key, key) }
    map.reseed(seed)
  }

  var twin = copy map, fresh = twin.walk()
  while not fresh.has_ended() {
    if is_editing {
      expect edit_keys(edit map, edit walk, Int(limit) + 1, _ => false)
        == edit_keys(edit twin, edit fresh, Int(limit) + 1, _ => false)
    } else {
      expect read_keys(map, edit walk, Int(limit) + 1)
        == read_keys(twin, edit fresh, Int(limit) + 1)
    }

    expect walk.has_ended() == fresh.has_ended()
  }
}

test "a walk meets the keys that stay while the map grows and shrinks" {
  var map = int_map(10_000), walk = map.walk(), met = List<Int>()
  for slice in 0..100 {
    met.append(read_keys(map, edit walk, 10))
    for key in 10_000 + 500 * slice..10_000 + 500 * (slice + 1) { map.put(key, key) }
  }

  expect map.bucket_count() == 15_000
  for slice in 0..100 {
    met.append(read_keys(map, edit walk, 10))
    for key in 5000 + 550 * slice..5000 + 550 * (slice + 1) { map.remove(key) }
  }

  expect map.bucket_count() == 2500
  met.append(read_to_end(map, edit walk, 10, 3000))
  expect met.filter(key => key < 5000).sorted() == numbers(5000)
  expect Set.of(met).size == met.size
}

test "a walk meets each key once if the map is loaded after its first slice" {
  var map = int_map(1000), walk = map.walk(), met = read_keys(map, edit walk, 10)
  for key in 1000..100_000 { map.put(key, key) }
  met.append(read_to_end(map, edit walk, 100, 3000))
  expect met.filter(key => key < 1000).sorted() == numbers(1000) and Set.of(met).size == met.size
}

test "a key that's removed and put back isn't met again" {
  var map = int_map(1000), walk = map.walk(), met = List<Int>()
  for _ in 0..300 {
    for key in read_keys(map, edit walk, 10) {
      met.push(key)
      map.remove(key)
      map.put(key, key)
    }
  }

  expect walk.has_ended() and met.sorted() == numbers(1000)
}

test "a walk shows nothing more once the map is emptied" {
  var map = int_map(10_000), walk = map.walk()
  expect not read_keys(map, edit walk, 100).is_empty()
  map.clear()
  expect read_to_end(map, edit walk, 100, 300).is_empty()
}

test "a walk asks for little memory at any size" {
  (first_size, size) = each((1000, 1000), (50_000, 50_000), (0, 50_000))
  var map = int_map(first_size), walk = map.walk(), met = 0
  expect sim.bytes_allocated(() => { walk = map.walk() }) == 0
  for key in first_size..size { map.put(key, key) }
  while not walk.has_ended() {
    expect sim.bytes_allocated(() => map.read_slice(edit walk, 1, (_, _) => { met += 1 })) < 4000
  }

  expect met == size
}

test "a walk asks for little memory even if the map grows manyfold after its first slice" {
  var map = int_map(100), walk = map.walk(), met = read_keys(map, edit walk, 1).size
  for key in 100..50_000 { map.put(key, key) }
  while not walk.has_ended() {
    expect sim.bytes_allocated(() => map.read_slice(edit walk, 1, (_, _) => { met += 1 })) < 4000
  }

  expect met > 25_000
}

test "keys with equal hashes are each met once, within the limit" {
  map = sevens(1000)
  var walk = map.walk()
  met = read_to_end(map, edit walk, 10, 300)
  expect met.size == 1000 and Set.of(met) == Set.of(map.keys())
}

test "a walk ends though each key that it meets is replaced by a new one with the same hash" {
  var map = sevens(200), walk = map.walk()
  for _ in 0..60 {
    for key in read_keys(map, edit walk, 10) {
      map.remove(key.text)
      map.put(Seven { text: "{key.text}+" }, 0)
    }
  }

  expect walk.has_ended() and map.values().all(value => value == 0)
}
