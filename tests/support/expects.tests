// What several files of tests expect of a map.
import spiral { MapKey }
import ./maps { is_level, map_of }

// Fills a map with `count` different keys. Each has to be found, and in about one probe.
pub fn expect_level<K: MapKey>(count: Size, key_for: fn(Int) -> K, seed: u64 = 0) {
  map = map_of(count, key_for, seed: seed)
  expect map.size == count and is_level(map.probes())
  for n in 0..count { expect map.get(key_for(n).as_view()) == n }
}
