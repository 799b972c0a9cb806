// Walks through large maps, and through maps that grow and shrink manyfold on the way.
import spiral { Loads, SpiralMap }
import /tests/support/checks { check, check_level }
import /tests/support/maps { int_map, level_limit }

// The second map has the first one's seed. The first has `grown_count` keys after one slice.
fn fill_a_second_map(count: Size, grown_count: Size, loads: Loads, most_probes: F64) {
  var map = int_map(count, loads), second = SpiralMap<Int, Int>.new(), walk = map.walk()
  var next_check = 1000
  while not walk.has_ended() {
    map.read_slice(edit walk, 1000, (key, value) => {
      check(second.put(key, value) is none, "no key is met twice")
      if second.size == next_check {
        check_level(second, most_probes)
        next_check += next_check / 4
      }

      if second.size is 10_000 | 100_000 | 1_000_000 { check_level(second, most_probes) }
    })

    for key in map.size..grown_count { map.put(key, key) }
  }

  for key in 0..count { check(second.get(key) == key, "each key that stays is met") }
  check(grown_count > count or second == map, "the two maps are equal")
}

// The keys that a walk hasn't reached are spread evenly too.
fn drain(count: Size) {
  var map = int_map(count), walk = map.walk(), slices = 0
  while not walk.has_ended() {
    map.edit_slice(edit walk, 1000, (_, edit _) => false)
    slices += 1
    if slices % 50 == 0 and map.size >= 1000 { check_level(map) }
  }

  check(slices <= 2 * count / 1000, "the slices are in proportion to the size")
  check(map.is_empty() and map.memory().bytes(16) < 1000, "an emptied map is small")
}

// One walk fills a second map, and then another empties the first.
fn start_before_loading(first_size: Size) {
  var map = int_map(first_size), second = SpiralMap<Int, Int>.new()
  var reader = map.walk(), editor = map.walk()
  map.read_slice(edit reader, 0, (_, _) => {})
  map.edit_slice(edit editor, 0, (_, edit _) => false)
  for key in first_size..1_000_000 { map.put(key, key) }
  while second.size < 100_000 {
    map.read_slice(edit reader, 100, (key, value) => {
      second.put(key, value)
      if second.size is 1000 | 10_000 | 100_000 { check_level(second) }
    })
  }

  for size in [500_000, 100_000, 20_000, 2000] {
    while map.size > size { map.edit_slice(edit editor, 100, (_, edit _) => false) }
    check_level(map)
  }

  while not editor.has_ended() { map.edit_slice(edit editor, 100, (_, edit _) => false) }
  check(map.is_empty(), "a walk meets the keys that came before its first slice")
}

// Each walk takes its first slice with 100 keys. One sees the map grow, and the other sees it
// shrink back too.
fn grow_and_shrink(count: Size) {
  var map = int_map(100), walks = [map.walk(), map.walk()]
  var times_met = [List.filled(count, 0), List.filled(count, 0)]
  for n in 0..2 {
    map.read_slice(edit walks[n], 1, (key, _) => { times_met[n][key] += 1 })
  }

  for key in 100..count { map.put(key, key) }
  for slice in 0..2 * count / 1000 {
    map.read_slice(edit walks[0], 1000, (key, _) => { times_met[0][key] += 1 })
    if slice % 4 == 0 {
      map.read_slice(edit walks[1], 1000, (key, _) => { times_met[1][key] += 1 })
    }
  }

  check(walks[0].has_ended() and not walks[1].has_ended(), "a walk goes by its limit")
  map.retain((key, edit _) => key < 100)
  map.read_slice(edit walks[1], 1000, (key, _) => { times_met[1][key] += 1 })
  check(walks[1].has_ended(), "a walk through a small map is short")
  for times in times_met {
    check(times[..100].all(n => n == 1) and times.all(n => n <= 1), "keys are met once")
  }
}

fn main() {
  fill_a_second_map(1_000_000, 1_000_000, Loads {}, level_limit)
  fill_a_second_map(200_000, 200_000, Loads { grow_above: 255 }, level_limit)

  // A power of two has the most keys in each stretch.
  fill_a_second_map(1 << 18, 1 << 18, Loads {}, level_limit)
  fill_a_second_map(1 << 18, 1 << 20, Loads {}, 1.5)
  drain(1_000_000)
  for first_size in [0, 1000] { start_before_loading(first_size) }
  grow_and_shrink(1_000_000)
}
