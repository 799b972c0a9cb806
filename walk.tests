// These look inside a walk. The tests that use one as a caller would are in tests/walks.

test "a slice passes about as many spans as its limit, even if they're all empty" {
  (limit, is_editing) = (each(1, 16, 100), each(false, true))
  var map = SpiralMap<Int, Int>.new()
  for n in 0..2048 { map.put(n, n) }
  var walk = map.walk()
  map.read_slice(edit walk, 1, (_, _) => {})  // This settles the route.
  walk.waiting.clear()
  map.clear()
  if is_editing {
    map.edit_slice(edit walk, limit, (_, edit _) => true)
  } else {
    map.read_slice(edit walk, limit, (_, _) => {})
  }

  // The route has 1,024 stretches.
  expect walk.leg?.route.passed == (spans_at_once + limit.round_up(spans_at_once)) << 22
}

test "a walk keeps one leg for each seed, and a slice passes fewer spans if it has many" {
  var map = SpiralMap<Int, Int>.new()
  for n in 0..2048 { map.put(n, n) }
  var walk = map.walk()
  for turn in 0..3 * 85 {
    map.reseed(u64(turn % 85))
    map.read_slice(edit walk, 1, (_, _) => {})
    walk.waiting.clear()  // So each slice passes more spans.
  }

  expect walk.earlier.size == 84
  map.clear()
  map.read_slice(edit walk, 200, (_, _) => {})

  // Each turn passed 16 of its route's 1,024 stretches. For the limit, those now count as 100.
  expect walk.leg?.route.passed == (3 * 16 + 2 * 16) << 22
}
