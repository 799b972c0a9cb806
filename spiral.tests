import sim
import ./tests/support/keys { Clashing }
import ./tests/support/values { Refused, Ticket }

test "it's an ordinary map" {
  var ages = SpiralMap<Text, Int>.new()
  expect ages.is_empty() and ages.get("Ann") is none and ages.remove("Ann") is none
  expect ages.put("Ann", 34) is none
  expect ages.put("Ann", 35) == 34
  if edit ages.get("Ann") is some(age) { age += 1 }
  expect ages.size == 1 and ages.has("Ann") and not ages.has("Bo")
  expect ages.remove("Ann") == 36 and ages.is_empty()
}

test "it counts words" {
  var counts = SpiralMap<Text, Int>.new()
  for word in "to be or not to be".split(' ') { counts.get_or_insert(word, 0) += 1 }
  counts.remove("or")
  expect counts.iter().map(((word, count)) => "{word} {count}") == ["to 2", "be 2", "not 1"]
  expect counts.probes().hit == 1.0
}

// A run covers neighboring keys, so that a short list of steps makes a table grow and shrink.
type Run = Int where 1 <= it <= 64

type Step =
  | put(u8, Run)
  | remove(u8, Run)
  | increment(u8, Run)
  | keep_multiples(Run)
  | reseed(u64)
  | clear

type Script = List<Step> where it.size <= 24

fn keys_from(first: u8, count: Int, group_size: Int) -> List<Clashing> {
  List
    .filled_by(count, n => (Int(first) + n) % 256)
    .map(id => Clashing { id, group: id / group_size })
}

test "it behaves like std's Map" (steps: Script, loads: Loads, seed: u64, is_clashing: Bool) {
  expect_same_as_map(steps, loads, seed, if is_clashing { 20 } else { 1 })
  expect_same_as_map(steps, Loads {}, seed, if is_clashing { 20 } else { 1 })
}

fn expect_same_as_map(steps: [Step], loads: Loads, seed: u64, group_size: Int) {
  var map = SpiralMap<Clashing, Int>.new(loads, seed), model = Map<Clashing, Int>()
  for number, step in steps {
    match step {
      :put(first, count) => for key in keys_from(first, count, group_size) {
        expect map.put(key, number * 256 + key.id) == model.put(key, number * 256 + key.id)
      }
      :remove(first, count) => for key in keys_from(first, count, group_size) {
        expect map.remove(key) == model.swap_remove(key)
      }
      :increment(first, count) => for key in keys_from(first, count, group_size) {
        map.get_or_insert(key, 7) += 1
        model.get_or_insert(key, 7) += 1
      }
      :keep_multiples(factor) => {
        map.retain((key, edit value) => {
          value += 1
          key.id % factor == 0
        })

        for key in model.keys().reversed() {
          if key.id % factor == 0 { model[key] += 1 } else { model.swap_remove(key) }
        }
      }
      :reseed(new_seed) => map.reseed(new_seed)
      :clear => {
        map.clear()
        model.clear()
      }
    }

    expect map.size == model.size
    expect map.keys() == model.keys() and map.values() == model.values()
    for key in keys_from(0, 256, group_size) { expect map.get(key) == model.get(key) }
  }
}

test "every key is found after every insert and removal, and each takes at most one step" {
  var map = SpiralMap<Int, Int>.new()
  for n in 0..400 {
    map.put(n, -n)
    expect map.bucket_count() == (n + 1).ceil_div(4)
    for key in 0..=n { expect map.get(key) == -key }
  }

  for n in 0..400 {
    expect map.remove(n) == -n
    expect map.bucket_count() == map.size.ceil_div(2).clamp(1, 100)
    for key in n + 1..400 { expect map.get(key) == -key }
  }
}

test "going back and forth by one key never undoes a step" {
  loads =
    each(Loads {}, Loads { grow_above: 2, shrink_at: 1 }, Loads { grow_above: 9, shrink_at: 8 })
  var map = SpiralMap<Int, Int>.new(loads)
  for n in 0..300 {
    map.put(n, n)
    count = map.bucket_count()
    map.remove(n)
    expect map.bucket_count() == count
    map.put(n, n)
    expect map.bucket_count() == count
  }

  for n in 0..300 {
    map.remove(n)
    count = map.bucket_count()
    map.put(n, n)
    expect map.bucket_count() == count
    map.remove(n)
    expect map.bucket_count() == count
  }

  expect map.bucket_count() == 1
}

test "a loop visits the entries in order, with the last in place of one that was removed" {
  var lists = SpiralMap<Text, List<Int>>.new(), seen = ""
  for n, word in ["a", "b", "c", "b", "d"] { lists.get_or_insert(word, []).push(n) }
  lists.remove("a")
  for (word, places) in lists.iter() { seen.add("{word}{places} ") }
  expect seen == "d[4] b[1, 3] c[2] "
}

fn refuse() -> Int { fail Refused {} }

test "a value is only made for a new key, and a failure to make it changes nothing" {
  var map = SpiralMap<Int, Int>.new()
  expect map.get_or_insert_by(1, () => 10) == 10
  expect map.get_or_insert_by(1, refuse) == 10
  expect map.get_or_insert_by(2, refuse) fails Refused {}
  expect map.keys() == [1]
}

test "a failure to make a value doesn't take the step that its key would have" {
  var map = SpiralMap<Int, Int>.new()
  for n in 0..400 { map.put(n, n) }
  before = (map.steps, map.memory())
  expect map.bucket_count() == 100
  expect map.get_or_insert_by(400, refuse) fails Refused {}
  expect map.size == 400 and map.bucket_count() == 100 and (map.steps, map.memory()) == before
  expect map.get_or_insert_by(400, () => 7) == 7
  expect map.size == 401 and map.bucket_count() == 101 and map.get(400) == 7
}

test "a retain that fails partway leaves a map that works" {
  var map = SpiralMap<Int, Int>.new()
  for n in 0..100 { map.put(n, n) }
  expect map.retain((key, edit _) => key < 10 and refuse() > 0) fails Refused {}
  expect map.size == 10 and List.filled_by(10, n => n).all(n => map.get(n) == n)
}

test "the removals before a failure stand, however many there are" {
  removals = each(0, 1, batch_size - 1, batch_size, batch_size + 1, 3 * batch_size)
  var map = SpiralMap<Int, Int>.new()
  for n in 0..=removals { map.put(n, n) }
  expect map.retain((key, edit _) => key == 0 and refuse() > 0) fails Refused {}
  expect map.keys() == [0] and map.get(0) == 0
}

test "maps are equal when their entries are, and a copy is independent" {
  var a = SpiralMap<Int, Text>.new(), b = SpiralMap<Int, Text>.new(seed: 9)
  for n in 0..50 {
    a.put(n, "{n}")
    b.put(49 - n, "{49 - n}")
  }

  expect a == b
  var changed = copy a
  changed.put(3, "three")
  expect changed != a and a == b
  changed.remove(3)
  expect changed != a and a != changed
}

test "thresholds, seeds and order don't count toward equality" {
  var a = SpiralMap<Int, Int>.new(Loads { grow_above: 2, shrink_at: 1 })
  var b = SpiralMap<Int, Int>.new(Loads { grow_above: 255, shrink_at: 100 }, 7)
  for n in 0..1000 {
    a.put(n, n)
    b.put(999 - n, 999 - n)
  }

  expect a.bucket_count() == 500 and b.bucket_count() == 4 and a == b and b == a
  b.put(500, 0)
  expect a != b and b != a
}

test "maps that differ in any one entry aren't equal" {
  var a = SpiralMap<Int, Int>.new()
  for n in 0..100 { a.put(n, n) }
  for n in 0..100 {
    var b = copy a
    b.put(n, -1)
    expect a != b and b != a
    b.remove(n)
    b.put(-1, n)
    expect a != b and b != a
  }
}

test "retain visits each entry once, from last to first, however many it removes" {
  factor = each(1, 2, 50)
  var map = SpiralMap<Int, Int>.new(), visited = List<Int>()
  for n in 0..2500 { map.put(n, n) }
  map.retain((key, edit _) => {
    visited.push(key)
    key % factor != 0
  })

  expect visited == List.filled_by(2500, n => 2499 - n)
  expect map.keys().sorted() == visited.reversed().filter(key => key % factor != 0)
}

test "a cleared map is as good as a new one with the same thresholds and seed" {
  loads = Loads { grow_above: 20, shrink_at: 9 }
  var cleared = SpiralMap<Text, Int>.new(loads, 7), fresh = SpiralMap<Text, Int>.new(loads, 7)
  for n in 0..2000 { cleared.put("{n}", n) }
  cleared.clear()
  expect cleared.steps == Steps {} and cleared.memory() == fresh.memory()
  for n in 0..500 {
    cleared.put("{n}", n)
    fresh.put("{n}", n)
  }

  expect cleared.steps == fresh.steps and cleared.probes() == fresh.probes()
}

test "a value needn't be one that can be copied" {
  var tickets = SpiralMap<Int, Ticket>.new()
  for number in 0..20 { _ = tickets.put(number, Ticket { number }) }
  expect tickets.get(7)?.number == 7
  expect tickets.remove(7) is some(ticket) and ticket.number == 7
}

test "a slice finds a List, and a tuple is a key too" {
  var lists = SpiralMap<List<u8>, Int>.new(), pairs = SpiralMap<(Text, u8), Int>.new()
  lists.put([2, 3], 1)
  pairs.put(("a", 2), 1)
  bytes: [u8] = [1, 2, 3]
  expect lists.get(bytes[1..]) == 1 and lists.get(bytes) is none
  expect pairs.get(("a", 2)) == 1 and pairs.get(("a", 3)) is none
}

test "texts are told apart on both sides of the longest that has a copy" {
  long = "é".repeat(15)
  texts: List<Text> = ["", "\0", "\0\0", long, long + "a", long + "é", long + "è", long + "éa"]
  var map = SpiralMap<Text, Int>.new()
  for n, text in texts { map.put(text, n) }
  for n, text in texts { expect map.get(text) == n }
  map.remove("")
  map.remove(long + "é")
  for n, text in texts {
    expect map.get(text) == if n is 0 | 5 { none } else { some(n) }
  }

  expect map.values() == [7, 1, 2, 3, 4, 6]
}

data Booking { room: Int, start: Moment, length: Duration }

test "a time can be a key, or a part of one" {
  var bookings = SpiralMap<Booking, Int>.new(), deadlines = SpiralMap<MonotonicTime, Int>.new()
  booking = Booking { room: 1, start: Moment.epoch(), length: 1h }
  bookings.put(booking, 7)
  expect bookings.get(booking) == 7 and not bookings.has(Booking { ..booking, length: 2h })
  deadlines.put(MonotonicTime.distant_future(), 7)
  expect deadlines.get(MonotonicTime.distant_future()) == 7
  expect not deadlines.has(MonotonicTime.distant_past())
}

test "the statistics of a small map, worked out by hand" {
  (group, is_in_bucket_2) = each((0, true), (2, false))
  var map = SpiralMap<Clashing, Int>.new()
  expect map.probes() == Probes { hit: 0.0, miss: 1.0, worst: 1 }
  expect map.memory()
    == Memory { pages: 1, overflow_blocks: 0, bucket_bytes: 256, entry_capacity: 0 }

  // With one bucket, 24 keys take blocks of 11, 2 and 11.
  map = SpiralMap.new(Loads { grow_above: 24, shrink_at: 3 })
  for id in 0..24 { map.put(Clashing { id, group }, id) }
  expect map.probes() == Probes { hit: (11.0 + 2.0 * 2.0 + 3.0 * 11.0) / 24.0, miss: 3.0, worst: 3 }
  expect map.memory()
    == Memory { pages: 3, overflow_blocks: 2, bucket_bytes: 4 * 64 + 4 * 68, entry_capacity: 32 }
  expect map.memory().bytes(24) == 528 + 32 * 24
  expect map.steps == Steps {}

  // The keys all go to bucket 2, which has 58.5% of the hashes, or all to bucket 3.
  map.put(Clashing { id: 24, group }, 24)
  expect map.steps == Steps { grown: 1, keys_moved: 25 }
  expect is_in_bucket_2 == (map.position(Clashing { id: 0, group }) < 1 << 31)
  expect (map.probes().miss - (1.0 + 2.0 * if is_in_bucket_2 { 0.585 } else { 0.415 })).abs()
    < 0.001
  map.retain((key, edit _) => key.id < 3)
  expect map.steps
    == Steps { grown: 1, shrunk: 1, keys_moved: if is_in_bucket_2 { 25 } else { 28 } }
}

// With random hashes, a miss should take 1.003 probes at every size. At 7 keys a bucket, where the
// swings are easier to see, it should take 1.094. By linear hashing, those would swing from 1.001
// to 1.014, and from 1.05 to 1.19, in each doubling.
test "probes stay level, and steps stay small, as the map grows" {
  var map = SpiralMap<Int, Int>.new(), crowded = SpiralMap<Int, Int>.new(Loads { grow_above: 7 })
  for n in 1..=1 << 16 {
    moved = map.steps.keys_moved
    map.put(n, n)
    crowded.put(n, n)
    expect map.steps.keys_moved - moved <= 21
    if n >= 1 << 14 and n % 2048 == 0 {
      expect map.probes() is Probes { hit, miss, worst }
        and hit < 1.002
        and miss < 1.006
        and worst <= 2
      probes = crowded.probes()
      expect 1.02 < probes.hit < 1.035 and 1.08 < probes.miss < 1.105 and probes.worst <= 3
    }
  }
}

test "a steady turnover of keys takes no steps and no more memory" {
  var map = SpiralMap<Int, Int>.new()
  for n in 0..4000 { map.put(n, n) }
  (steps, memory) = (map.steps, map.memory())
  for n in 4000..20_000 {
    map.remove(n - 4000)
    map.put(n, n)
    expect map.memory().pages == memory.pages
  }

  expect map.steps == steps
}

test "removing keys gives their memory back" {
  var map = SpiralMap<Int, Int>.new()
  for n in 0..20_000 { map.put(n, n) }
  full = map.memory().bytes(16)
  map.retain((key, edit _) => key < 1000)
  expect map.memory().bytes(16) < full / 5
  map.retain((_, edit _) => false)
  expect map.memory()
    == Memory { pages: 3, overflow_blocks: 0, bucket_bytes: 528, entry_capacity: 4 }
}

test "the copies of Text keys are counted as memory, and given back" {
  var map = SpiralMap<Text, Int>.new()
  for n in 0..8 { map.put("{n}", n) }
  expect map.memory()
    == Memory { pages: 3, overflow_blocks: 0, bucket_bytes: 4 * 64 + 8 * 32, entry_capacity: 8 }
  map.retain((_, edit _) => false)
  expect map.memory().bucket_bytes == 4 * 64 + 4 * 32
}

test "a copy that gains a key takes no more memory than it reports" {
  var original = SpiralMap<Int, Int>.new(), copied = SpiralMap<Int, Int>.new()
  for n in 0..1020 { original.put(n, n) }
  requested = sim.bytes_allocated(() => {
    copied = copy original
    copied.put(-1, 0)
  })

  // memory() leaves out the lists of the pages.
  expect original.size == 1020 and requested < copied.memory().bytes(16) + 500
}
