// Times walks with a limit of 1,000, beside a `retain`. Its argument is the number of keys.
import spiral { MapKey, SpiralMap, Walk }

const limit = 1000

// Takes slices until the walk has ended, and prints how long they took.
fn time_walk<K: MapKey>(name: Str, take walk: Walk<K>, take_slice: fn(edit Walk<K>)) {
  var times = List<Duration>(), before = Clock.monotonic()
  start = before
  while not walk.has_ended() {
    take_slice(edit walk)
    after = Clock.monotonic()
    times.push(after - before)
    before = after
  }

  times.sort()
  (median, slowest) = (times[times.size / 2].micros(), times[times.size - 1].micros())
  total = (before - start).ms()
  Console.print(
    "{name}: {total} ms in {times.size} slices, median {median} us, slowest {slowest} us"
  )
}

// The editing walk and `retain` each remove a tenth of the keys.
fn time_walks<K: MapKey>(name: Str, count: Size, key_for: fn(Int) -> K) {
  var map = SpiralMap<K, Int>.new(), sum = 0
  for n in 0..count { map.put(key_for(n), n) }
  time_walk("{name} read", map.walk(), (edit walk) => {
    map.read_slice(edit walk, limit, (_, value) => { sum += value })
  })

  time_walk("{name} edit", map.walk(), (edit walk) => {
    map.edit_slice(edit walk, limit, (_, edit value) => value % 10 != 0)
  })

  map.clear()
  for n in 0..count { map.put(key_for(n), n) }
  start = Clock.monotonic()
  map.retain((_, edit value) => value % 10 != 0)
  Console.print("{name} retain: {(Clock.monotonic() - start).ms()} ms   (sum {sum})")
}

fn main() -> u8 {
  count = Env.args().first()?.to_int() else 0
  if count < 1 or count > spiral.max_size {
    Log.line("give the number of keys, from 1 to 2^32")
    return 2
  }

  time_walks<Int>("Int", count, n => n)
  time_walks<Text>("Text", count, n => "customer-{n}")
  0
}
