test "it's an ordinary map" {
  var ages = SpiralMap<Text, Int>.new()
  expect ages.is_empty() and ages.get("Ann") is none and ages.remove("Ann") is none
  expect ages.put("Ann", 34) is none
  expect ages.put("Ann", 35) == 34
  if edit ages.get("Ann") is some(age) { age += 1 }
  expect ages.size == 1 and ages.has("Ann") and not ages.has("Bo")
  expect ages.remove("Ann") == 36 and ages.is_empty()
}

// Keys in one group have the same hash, so only comparing them can tell them apart.
data Clashing { id: Int, group: Int }

Clashing is Hash {
  fn hash(self, state: u64) -> u64 { @group.hash(state) }
}

// A run covers neighboring keys, so that a short list of steps makes a table grow and shrink.
type Run = Int where 1 <= it <= 64
type Step = put(u8, Run) | remove(u8, Run)
type Steps = List<Step> where it.size <= 24

fn keys_from(first: u8, count: Int, group_size: Int) -> List<Clashing> {
  List
    .filled_by(count, n => (Int(first) + n) % 256)
    .map(id => Clashing { id, group: id / group_size })
}

test "it behaves like std's Map" (steps: Steps, loads: Loads, seed: u64, is_clashing: Bool) {
  expect_same_as_map(steps, loads, seed, if is_clashing { 20 } else { 1 })
  expect_same_as_map(steps, Loads {}, seed, if is_clashing { 20 } else { 1 })
}

fn expect_same_as_map(steps: [Step], loads: Loads, seed: u64, group_size: Int) {
  var map = SpiralMap<Clashing, Int>.new(loads, seed), model = Map<Clashing, Int>()
  for number, step in steps {
    match step {
      :put(first, count) => for key in keys_from(first, count, group_size) {
        expect map.put(key, number * 256 + key.id) == model.put(key, number * 256 + key.id)
      }
      :remove(first, count) => for key in keys_from(first, count, group_size) {
        expect map.remove(key) == model.swap_remove(key)
      }
    }

    expect map.size == model.size
    for key in keys_from(0, 256, group_size) { expect map.get(key) == model.get(key) }
  }
}

test "every key is found after every insert and removal, and each takes at most one step" {
  var map = SpiralMap<Int, Int>.new()
  for n in 0..400 {
    map.put(n, -n)
    expect map.bucket_count() == (n + 1).ceil_div(4)
    for key in 0..=n { expect map.get(key) == -key }
  }

  for n in 0..400 {
    expect map.remove(n) == -n
    expect map.bucket_count() == map.size.ceil_div(2).clamp(1, 100)
    for key in n + 1..400 { expect map.get(key) == -key }
  }
}

test "going back and forth by one key never undoes a step" {
  loads =
    each(Loads {}, Loads { grow_above: 2, shrink_at: 1 }, Loads { grow_above: 9, shrink_at: 8 })
  var map = SpiralMap<Int, Int>.new(loads)
  for n in 0..300 {
    map.put(n, n)
    count = map.bucket_count()
    map.remove(n)
    expect map.bucket_count() == count
    map.put(n, n)
    expect map.bucket_count() == count
  }

  for n in 0..300 {
    map.remove(n)
    count = map.bucket_count()
    map.put(n, n)
    expect map.bucket_count() == count
    map.remove(n)
    expect map.bucket_count() == count
  }

  expect map.bucket_count() == 1
}
