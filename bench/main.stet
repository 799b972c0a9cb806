// Times a SpiralMap beside std's Map. Its argument is the number of keys.
import random
import spiral { SpiralMap }

// Lookups and removals go through the keys in an order that has nothing to do with the inserts'.
fn shuffled(count: Size) -> List<Int> {
  var numbers = List.filled_by(count, n => n), rng = random.new(1)
  rng.shuffle(edit numbers)
  numbers
}

// Prints the mean time of a call, and the sum of the answers so that none of the work is dropped.
fn time<K>(name: Str, keys: [K], call: fn(K) -> Int) {
  var total = 0
  start = Clock.monotonic()
  for key in keys { total += call(key) }
  nanos = 1e9 * (Clock.monotonic() - start).float_seconds() / F64(keys.size)
  Console.print("{name.pad_end(28)}{nanos.to_fixed(1).pad_start(9)} ns   (sum {total})")
}

fn time_slowest(name: Str, count: Size, insert: fn(Int)) {
  var slowest = 0s, before = Clock.monotonic()
  for n in 0..count {
    insert(n)
    after = Clock.monotonic()
    slowest = max(slowest, after - before)
    before = after
  }

  Console.print("{name.pad_end(28)}{"{slowest.micros()}".pad_start(9)} us")
}

fn compare_ints(order: [Int]) {
  var ours = SpiralMap<Int, Int>.new(), theirs = Map<Int, Int>()
  keys = List.filled_by(order.size, n => n)
  time("Int insert, spiral", keys, key => ours.put(key, key) else 1)
  time("Int insert, Map", keys, key => theirs.put(key, key) else 1)
  time("Int hit, spiral", order, key => ours.get(key) else 0)
  time("Int hit, Map", order, key => theirs.get(key) else 0)
  time("Int miss, spiral", order, key => ours.get(-1 - key) else 1)
  time("Int miss, Map", order, key => theirs.get(-1 - key) else 1)
  Console.print("{ours.probes()}, {ours.memory().bytes(16) / order.size} bytes a key")
  time("Int remove, spiral", order, key => ours.remove(key) else 0)
  time("Int remove, Map", order, key => theirs.swap_remove(key) else 0)
}

fn compare_texts(order: [Int]) {
  var ours = SpiralMap<Text, Int>.new(), theirs = Map<Text, Int>()
  keys = List.filled_by(order.size, n => "customer-{n}")
  lookups = order.map(n => "customer-{n}")
  time("Text insert, spiral", keys, key => ours.get_or_insert(key, 1))
  time("Text insert, Map", keys, key => theirs.get_or_insert(key, 1))
  time("Text hit, spiral", lookups, key => ours.get(key) else 0)
  time("Text hit, Map", lookups, key => theirs.get(key) else 0)
}

fn compare_pauses(count: Size) {
  var ours = SpiralMap<Int, Int>.new(), theirs = Map<Int, Int>()
  time_slowest("slowest insert, spiral", count, key => { ours.put(key, key) })
  time_slowest("slowest insert, Map", count, key => { theirs.put(key, key) })
}

fn main() -> u8 {
  count = Env.args().first()?.to_int() else 0
  if count < 1 or count > spiral.max_size {
    Log.line("give the number of keys, from 1 to 2^32")
    return 2
  }

  compare_pauses(count)
  order = shuffled(count)
  compare_ints(order)
  compare_texts(order)
  0
}
