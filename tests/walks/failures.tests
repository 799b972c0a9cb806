// Walks whose closures fail.
import spiral { SpiralMap }
import ../support/maps { int_map }
import ../support/values { Refused }
import ./helpers { edit_keys, numbers, read_keys, read_to_end }

test "an entry that a reading slice fails on is shown again, with its latest value" {
  var map = int_map(100), walk = map.walk(), refused = List<Int>(), met = List<Int>()
  for _ in 0..300 {
    map.read_slice(edit walk, 7, (key, value) => {
      if value >= 0 {
        refused.push(key)
        fail Refused {}
      }

      met.push(key)
    }) catch Refused {} {
      expect not walk.has_ended()
      map.put(refused[refused.size - 1], -1)
    }
  }

  expect walk.has_ended() and met == refused and met.sorted() == numbers(100)
}

test "an editing walk goes on after each failure" {
  var map = int_map(1000), walk = map.walk(), refused = Set<Int>(), failures = 0
  for _ in 0..100 {
    map.edit_slice(edit walk, 50, (key, edit value) => {
      if key % 100 == 0 and not refused.has(key) {
        refused.add(key)
        fail Refused {}
      }

      value += 1
      true
    }) catch Refused {} {
      failures += 1
    }
  }

  expect walk.has_ended() and failures == 10
  for key in 0..1000 { expect map.get(key) == key + 1 }
}

test "a failure keeps the removals before it, and the entry with its edit" {
  var map = int_map(100), walk = map.walk(), shown = List<Int>()
  expect map.edit_slice(edit walk, 50, (key, edit value) => {
    shown.push(key)
    value = -1
    if shown.size == 20 { fail Refused {} }
    false
  }) fails Refused {}

  expect map.size == 81 and map.get(shown[19]) == -1 and not shown[..19].any(key => map.has(key))
  expect read_keys(map, edit walk, 1) == [shown[19]]
}

test "an entry that a slice failed on is shown next, even after a new seed" {
  var map = int_map(100), walk = map.walk(), refused = -1
  expect map.read_slice(edit walk, 50, (key, _) => {
    refused = key
    fail Refused {}
  }) fails Refused {}

  map.reseed(12_345)
  met = read_to_end(map, edit walk, 10, 30)
  expect met[0] == refused and met.sorted() == numbers(100)
}

test "an entry that a closure always fails on is edited each time, until it's removed" {
  var map = SpiralMap<Int, Int>.new(), sizes = List<Int>()
  for key in 0..1000 { map.put(key, 0) }
  var walk = map.walk()
  while sizes.size < 3 {
    expect not walk.has_ended()
    map.edit_slice(edit walk, 100, (key, edit value) => {
      value += 1
      if key == 777 { fail Refused {} }
      false
    }) catch Refused {} {
      sizes.push(map.size)
    }
  }

  expect map.get(777) == 3 and map.size == sizes[0]
  map.remove(777)
  for _ in 0..30 {
    expect not edit_keys(edit map, edit walk, 100, _ => false).has(777)
  }

  expect walk.has_ended() and map.is_empty()
}
