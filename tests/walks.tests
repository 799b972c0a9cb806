// Walks through maps in slices, written as a caller would write them.
import sim
import spiral { Loads, SpiralMap, Walk }
import ./support/keys { Numbered, Seven }
import ./support/maps { int_map, is_level, map_of }
import ./support/values { Refused, Ticket }

fn numbers(count: Size) -> List<Int> { List.filled_by(count, n => n) }

// Takes a reading slice, and returns the keys that it showed.
fn read_keys<K: spiral.MapKey>(map: SpiralMap<K, Int>, edit walk: Walk<K>, limit: Size) -> List<K> {
  var keys = List<K>()
  map.read_slice(edit walk, limit, (key, value) => {
    expect map.get(key.as_view()) == value
    keys.push(key)
  })

  expect keys.size <= limit
  keys
}

// Reads the rest of a walk, which has to end within `most_slices`.
fn read_to_end<K: spiral.MapKey>(
  map: SpiralMap<K, Int>,
  edit walk: Walk<K>,
  limit: Size,
  most_slices: Size,
) -> List<K> {
  var keys = List<K>()
  for _ in 0..most_slices { keys.append(read_keys(map, edit walk, limit)) }
  expect walk.has_ended()
  keys
}

test "a reading walk meets each key once, changes nothing, and stays ended" {
  (limit, most_slices) = each((100, 300), (1, 30_000))
  var map = int_map(10_000), walk = map.walk(), met = List<Int>(), total = 0
  before = (map.keys(), map.steps, map.memory())
  for _ in 0..most_slices {
    map.read_slice(edit walk, limit, (key, value) => {
      met.push(key)
      total += value
    })
  }

  expect walk.has_ended() and met.sorted() == numbers(10_000) and total == 49_995_000
  expect (map.keys(), map.steps, map.memory()) == before
  map.put(10_000, 10_000)
  expect read_keys(map, edit walk, limit).is_empty() and walk.has_ended()
}

test "the order doesn't depend on the limits, and a limit of 0 does nothing" {
  map = int_map(10_000)
  var whole = map.walk(), walk = map.walk(), met = List<Int>()
  for slice in 0..3000 {
    had_ended = walk.has_ended()
    expect read_keys(map, edit walk, 0).is_empty() and walk.has_ended() == had_ended
    met.append(read_keys(map, edit walk, 1 + slice % 19))
  }

  expect walk.has_ended() and met == read_to_end(map, edit whole, 1 << 56, 1)
}

test "a copy of a walk goes on by itself from the same place" {
  map = int_map(1000)
  var walk = map.walk()
  first = read_keys(map, edit walk, 10)
  var copied = copy walk
  rest = read_to_end(map, edit walk, 10, 300)
  expect not copied.has_ended()
  expect read_to_end(map, edit copied, 10, 300) == rest and (first + rest).sorted() == numbers(1000)
}

test "a walk of an empty map ends at its first real slice, and stays ended" {
  var map = int_map(0), walk = map.walk()
  expect not walk.has_ended()
  expect read_keys(map, edit walk, 0).is_empty() and not walk.has_ended()
  expect read_keys(map, edit walk, 1).is_empty() and walk.has_ended()
  for key in 0..100 { map.put(key, key) }
  map.reseed(1)
  expect read_keys(map, edit walk, 100).is_empty() and walk.has_ended()
}

test "a walk meets each key of a map of any small size" {
  loads = each(Loads {}, Loads { grow_above: 2, shrink_at: 1 }, Loads { grow_above: 255 })
  for size in 0..150 {
    map = int_map(size, loads)
    var walk = map.walk()
    expect read_to_end(map, edit walk, 1, 2 * size + 1).sorted() == numbers(size)
  }
}

test "a walk meets the keys that stay while the map grows and shrinks" {
  var map = int_map(10_000), walk = map.walk(), met = List<Int>()
  for slice in 0..100 {
    met.append(read_keys(map, edit walk, 10))
    for key in 10_000 + 500 * slice..10_000 + 500 * (slice + 1) { map.put(key, key) }
  }

  expect map.bucket_count() == 15_000
  for slice in 0..100 {
    met.append(read_keys(map, edit walk, 10))
    for key in 5000 + 550 * slice..5000 + 550 * (slice + 1) { map.remove(key) }
  }

  expect map.bucket_count() == 2500
  met.append(read_to_end(map, edit walk, 10, 3000))
  expect met.filter(key => key < 5000).sorted() == numbers(5000)
  expect Set.of(met).size == met.size
}

test "a key that's removed and put back isn't met again" {
  var map = int_map(1000), walk = map.walk(), met = List<Int>()
  for _ in 0..300 {
    for key in read_keys(map, edit walk, 10) {
      met.push(key)
      map.remove(key)
      map.put(key, key)
    }
  }

  expect walk.has_ended() and met.sorted() == numbers(1000)
}

test "a walk shows nothing more once the map is emptied" {
  var map = int_map(10_000), walk = map.walk()
  expect not read_keys(map, edit walk, 100).is_empty()
  map.clear()
  expect read_to_end(map, edit walk, 100, 300).is_empty()
}

test "a walk asks for little memory at any size" {
  (first_size, size) = each((1000, 1000), (50_000, 50_000), (0, 50_000))
  var map = int_map(first_size), walk = map.walk(), met = 0
  expect sim.bytes_allocated(() => { walk = map.walk() }) == 0
  for key in first_size..size { map.put(key, key) }
  while not walk.has_ended() {
    expect sim.bytes_allocated(() => map.read_slice(edit walk, 1, (_, _) => { met += 1 })) < 4000
  }

  expect met == size
}

test "a walk asks for little memory even if the map grows manyfold after its first slice" {
  var map = int_map(100), walk = map.walk(), met = read_keys(map, edit walk, 1).size
  for key in 100..50_000 { map.put(key, key) }
  while not walk.has_ended() {
    expect sim.bytes_allocated(() => map.read_slice(edit walk, 1, (_, _) => { met += 1 })) < 4000
  }

  expect met > 25_000
}

test "a walk meets each key once, wherever in it the map gets a new seed" {
  limit = each(1, 7)
  for slices in 0..=100 / limit + 1 {
    var map = int_map(100), walk = map.walk(), met = List<Int>()
    for _ in 0..slices { met.append(read_keys(map, edit walk, limit)) }
    had_ended = walk.has_ended()
    map.reseed(12_345)
    expect read_keys(map, edit walk, 0).is_empty() and walk.has_ended() == had_ended
    met.append(read_to_end(map, edit walk, limit, if had_ended { 0 } else { 300 / limit }))
    expect met.sorted() == numbers(100)
  }
}

test "a key that's put back after a new seed isn't met again" {
  var map = int_map(1000), walk = map.walk(), met = List<Int>()
  for seed in 1..=50 {
    met.append(read_keys(map, edit walk, 10))
    map.clear()
    map.reseed(u64(seed) << 32)
    for key in 0..1000 { map.put(key, key) }
  }

  met.append(read_to_end(map, edit walk, 10, 300))
  expect met.sorted() == numbers(1000)
}

test "a walk ends though the map changes between a few seeds after every slice" {
  seeds = each(2, 3)
  var map = int_map(1000), walk = map.walk(), met = List<Int>()
  for slice in 1..=seeds * 100 {
    met.append(read_keys(map, edit walk, 10))
    map.reseed(u64(slice % seeds) << 32)
  }

  expect walk.has_ended() and met.sorted() == numbers(1000)
}

test "an entry that a reading slice fails on is shown again, with its latest value" {
  var map = int_map(100), walk = map.walk(), refused = List<Int>(), met = List<Int>()
  for _ in 0..300 {
    map.read_slice(edit walk, 7, (key, value) => {
      if value >= 0 {
        refused.push(key)
        fail Refused {}
      }

      met.push(key)
    }) catch Refused {} {
      expect not walk.has_ended()
      map.put(refused[refused.size - 1], -1)
    }
  }

  expect walk.has_ended() and met == refused and met.sorted() == numbers(100)
}

fn sevens(count: Size) -> SpiralMap<Seven, Int> { map_of(count, n => Seven { text: "user{n}" }) }

test "keys with equal hashes are each met once, within the limit" {
  map = sevens(1000)
  var walk = map.walk()
  met = read_to_end(map, edit walk, 10, 300)
  expect met.size == 1000 and Set.of(met) == Set.of(map.keys())
}

test "a walk ends though each key that it meets is replaced by a new one with the same hash" {
  var map = sevens(200), walk = map.walk()
  for _ in 0..60 {
    for key in read_keys(map, edit walk, 10) {
      map.remove(key.text)
      map.put(Seven { text: "{key.text}+" }, 0)
    }
  }

  expect walk.has_ended() and map.values().all(value => value == 0)
}

// Takes an editing slice that adds 1 to each value, and returns the keys that it showed.
fn edit_keys<K: spiral.MapKey>(
  edit map: SpiralMap<K, Int>,
  edit walk: Walk<K>,
  limit: Size,
  keep: fn(K) -> Bool,
) -> List<K> {
  var keys = List<K>()
  map.edit_slice(edit walk, limit, (key, edit value) => {
    keys.push(key)
    value += 1
    keep(key)
  })

  expect keys.size <= limit
  keys
}

test "an editing slice's removals are ordinary ones, in the order met" {
  var map = int_map(10_000), twin = int_map(10_000), walk = map.walk()
  for _ in 0..30_000 / 7 {
    expect edit_keys(edit map, edit walk, 0, _ => false).is_empty()
    for key in edit_keys(edit map, edit walk, 7, key => key % 10 == 0) {
      if key % 10 != 0 { twin.remove(key) }
    }

    expect (map.size, map.steps, map.memory()) == (twin.size, twin.steps, twin.memory())
  }

  expect walk.has_ended() and map.keys() == twin.keys()
  expect map.size == 1000 and map.bucket_count() == 500 and map.steps.shrunk == 2000
  for key in 0..10_000 by 10 { expect map.get(key) == key + 1 }
  expect edit_keys(edit map, edit walk, 7, _ => false).is_empty() and walk.has_ended()
}

test "an editing walk goes on after each failure" {
  var map = int_map(1000), walk = map.walk(), refused = Set<Int>(), failures = 0
  for _ in 0..100 {
    map.edit_slice(edit walk, 50, (key, edit value) => {
      if key % 100 == 0 and not refused.has(key) {
        refused.add(key)
        fail Refused {}
      }

      value += 1
      true
    }) catch Refused {} {
      failures += 1
    }
  }

  expect walk.has_ended() and failures == 10
  for key in 0..1000 { expect map.get(key) == key + 1 }
}

test "a failure keeps the removals before it, and the entry with its edit" {
  var map = int_map(100), walk = map.walk(), shown = List<Int>()
  expect map.edit_slice(edit walk, 50, (key, edit value) => {
    shown.push(key)
    value = -1
    if shown.size == 20 { fail Refused {} }
    false
  }) fails Refused {}

  expect map.size == 81 and map.get(shown[19]) == -1 and not shown[..19].any(key => map.has(key))
  expect read_keys(map, edit walk, 1) == [shown[19]]
}

test "an entry that a slice failed on is shown next, even after a new seed" {
  var map = int_map(100), walk = map.walk(), refused = -1
  expect map.read_slice(edit walk, 50, (key, _) => {
    refused = key
    fail Refused {}
  }) fails Refused {}

  map.reseed(12_345)
  met = read_to_end(map, edit walk, 10, 30)
  expect met[0] == refused and met.sorted() == numbers(100)
}

test "an editing walk changes each value once, across new seeds" {
  var map = int_map(10_000), walk = map.walk()
  for slice in 0..400 {
    _ = edit_keys(edit map, edit walk, 100, key => key % 10 == 0)
    if slice is 20 | 50 | 51 { map.reseed(u64(slice) << 32) }
  }

  expect walk.has_ended() and map.size == 1000
  for key in 0..10_000 by 10 { expect map.get(key) == key + 1 }
}

test "a walk meets each key once if a new seed spreads them, crowds them or changes no hash" {
  (first_seed, seed) = each((0, 1), (1, 0), (1, 2))
  var map = SpiralMap<Numbered, Int>.new(seed: u64(first_seed))
  for number in 0..1000 { map.put(Numbered { number }, number) }
  var walk = map.walk(), met = List<Numbered>()
  for _ in 0..each(1, 50) { met.append(read_keys(map, edit walk, 10)) }
  map.reseed(u64(seed))
  met.append(read_to_end(map, edit walk, 10, 300))
  expect met.map(key => key.number).sorted() == numbers(1000)
}

test "an editing walk can remove every one of the keys with equal hashes" {
  var map = sevens(1000), walk = map.walk(), met = List<Seven>()
  for _ in 0..300 { met.append(edit_keys(edit map, edit walk, 10, _ => false)) }
  expect walk.has_ended() and met.size == 1000 and Set.of(met) == Set.of(sevens(1000).keys())
  expect map.is_empty() and map.bucket_count() == 1
}

test "two walks can take turns" {
  var map = int_map(10_000), reader = map.walk(), editor = map.walk()
  var read = List<Int>(), edited = List<Int>()
  for _ in 0..300 {
    read.append(read_keys(map, edit reader, 100))
    edited.append(edit_keys(edit map, edit editor, 100, key => key % 2 == 0))
  }

  evens = numbers(5000).map(n => 2 * n)
  expect reader.has_ended() and read.filter(key => key % 2 == 0).sorted() == evens
  expect editor.has_ended() and edited.sorted() == numbers(10_000)
  expect map.keys().sorted() == evens

  var third = map.walk()
  expect not read_keys(map, edit third, 100).is_empty()
  map.clear()
  expect read_to_end(map, edit third, 100, 300).is_empty()
}

test "a walk that's used on the wrong map doesn't damage it" {
  (size, other_size) = each((3000, 0), (3000, 50), (50, 3000), (0, 3000))
  var map = int_map(size), other = SpiralMap<Int, Int>.new(seed: 5), walk = map.walk()
  for key in 0..other_size { other.put(key, key) }
  var twin = copy other
  for _ in 0..1000 {
    _ = read_keys(map, edit walk, 3)
    for key in edit_keys(edit other, edit walk, 5, key => key % 2 == 0) {
      if key % 2 == 0 { twin.get_or_insert(key, 0) += 1 } else { twin.remove(key) }
    }
  }

  expect walk.has_ended() and twin == other and other.keys() == twin.keys()
}

type Office { tickets: SpiralMap<Text, Ticket>, sweep: Walk<Text>, now: Int }

fn Office.tidy(edit self) {
  @tickets.edit_slice(edit @sweep, 10, (_, edit ticket) => ticket.number > @now)
}

test "a walk can be kept in a record with its map, whose values can't be copied" {
  var tickets = SpiralMap<Text, Ticket>.new()
  for n in 1..=200 {
    _ = tickets.put("{n}".pad_start(n % 50), Ticket { number: n })
  }

  sweep = tickets.walk()
  var office = Office { tickets, sweep, now: 150 }
  for _ in 0..60 { office.tidy() }
  expect office.sweep.has_ended() and office.tickets.size == 50
  for n in 151..=200 {
    expect office.tickets.get("{n}".pad_start(n % 50))?.number == n
  }
}

// test/walks.stet takes this to a million keys.
test "a walk that's started before the map is loaded leaves it level as it empties it" {
  first_size = each(0, 1000)
  var map = int_map(first_size), walk = map.walk()
  expect read_keys(map, edit walk, 0).is_empty()
  for key in first_size..100_000 { map.put(key, key) }
  for size in [50_000, 10_000, 2000] {
    while map.size > size { _ = edit_keys(edit map, edit walk, 100, _ => false) }
    expect is_level(map.probes())
  }

  while not walk.has_ended() { _ = edit_keys(edit map, edit walk, 100, _ => false) }
  expect map.is_empty()
}

test "a walk meets each key once if the map is loaded after its first slice" {
  var map = int_map(1000), walk = map.walk(), met = read_keys(map, edit walk, 10)
  for key in 1000..100_000 { map.put(key, key) }
  met.append(read_to_end(map, edit walk, 100, 3000))
  expect met.filter(key => key < 1000).sorted() == numbers(1000) and Set.of(met).size == met.size
}

type Count = Int where 0 <= it <= 2000

test "until its first slice, a walk is as good as a new one" (
  sizes: [Count; 3],
  seeds: [u64; 2],
  limit: u8,
  is_editing: Bool,
) {
  var map = int_map(sizes[0]), walk = map.walk()
  for turn, seed in seeds {
    expect read_keys(map, edit walk, 0).is_empty()
    expect edit_keys(edit map, edit walk, 0, _ => false).is_empty()
    map.retain((key, edit _) => key < sizes[turn + 1])
    for key in map.size..sizes[turn + 1] { map.put(key, key) }
    map.reseed(seed)
  }

  var twin = copy map, fresh = twin.walk()
  while not fresh.has_ended() {
    if is_editing {
      expect edit_keys(edit map, edit walk, Int(limit) + 1, _ => false)
        == edit_keys(edit twin, edit fresh, Int(limit) + 1, _ => false)
    } else {
      expect read_keys(map, edit walk, Int(limit) + 1)
        == read_keys(twin, edit fresh, Int(limit) + 1)
    }

    expect walk.has_ended() == fresh.has_ended()
  }
}

// These are README.md's ways out.
test "a new seed or a new walk keeps both maps level if the first has grown manyfold" {
  has_new_seed = each(true, false)
  var map = int_map(1000), second = SpiralMap<Int, Int>.new(), walk = map.walk()
  _ = read_keys(map, edit walk, 1)
  for key in 1000..100_000 { map.put(key, key) }
  if has_new_seed { map.reseed(1) } else { walk = map.walk() }
  for size in [99_000, 50_000, 10_000, 5000] {
    while map.size > size {
      for key in edit_keys(edit map, edit walk, 100, _ => false) { second.put(key, key) }
    }

    expect is_level(map.probes()) and is_level(second.probes())
  }
}

test "a second map with a seed of its own stays level if the first has grown manyfold" {
  var map = int_map(1000), second = SpiralMap<Int, Int>.new(seed: 1), walk = map.walk()
  _ = read_keys(map, edit walk, 1)
  for key in 1000..100_000 { map.put(key, key) }
  for size in [1000, 10_000, 50_000] {
    while second.size < size {
      for key in read_keys(map, edit walk, 100) { second.put(key, key) }
    }

    expect is_level(second.probes())
  }
}

test "an entry that a closure always fails on is edited each time, until it's removed" {
  var map = SpiralMap<Int, Int>.new(), sizes = List<Int>()
  for key in 0..1000 { map.put(key, 0) }
  var walk = map.walk()
  while sizes.size < 3 {
    expect not walk.has_ended()
    map.edit_slice(edit walk, 100, (key, edit value) => {
      value += 1
      if key == 777 { fail Refused {} }
      false
    }) catch Refused {} {
      sizes.push(map.size)
    }
  }

  expect map.get(777) == 3 and map.size == sizes[0]
  map.remove(777)
  for _ in 0..30 {
    expect not edit_keys(edit map, edit walk, 100, _ => false).has(777)
  }

  expect walk.has_ended() and map.is_empty()
}

test "new walks start at the same place" {
  map = int_map(1000)
  var walk = map.walk(), next_walk = map.walk()
  expect read_keys(map, edit walk, 10) == read_keys(map, edit next_walk, 10)
}

test "with ever more seeds, a kept walk soon meets almost nothing, but new ones go on" {
  var map = int_map(1000), kept = map.walk(), met = (0, 0)
  for seed in 1..=40 {
    map.reseed(u64(seed) << 32)
    var fresh = map.walk()
    met = (read_keys(map, edit kept, 100).size, read_keys(map, edit fresh, 100).size)
  }

  expect not kept.has_ended() and met.0 <= 2 and met.1 >= 50
}
