// Times a change of seed, beside filling the map. Its argument is the number of keys.
import spiral { MapKey, SpiralMap }

fn time_reseed<K: MapKey>(name: Str, count: Size, key_for: fn(Int) -> K) {
  var map = SpiralMap<K, Int>.new()
  keys = List.filled_by(count, n => key_for(n))
  start = Clock.monotonic()
  for n, key in take keys { map.put(key, n) }
  filled = Clock.monotonic()
  map.reseed(12_345)
  (fill, reseed) = ((filled - start).ms(), (Clock.monotonic() - filled).ms())
  Console.print("{name}: fill {fill} ms, reseed {reseed} ms, {map.probes()}")
}

fn main() -> u8 {
  count = Env.args().first()?.to_int() else 0
  if count < 1 or count > spiral.max_size {
    Log.line("give the number of keys, from 1 to 2^32")
    return 2
  }

  time_reseed<Int>("Int", count, n => n)
  time_reseed<Text>("Text", count, n => "customer-{n}")
  0
}
