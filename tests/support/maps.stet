// Makes maps and judges their probes, for the tests and for the programs in test/.
import spiral { Loads, MapKey, Probes, SpiralMap }

// Has a key for each number below `count`, with that number as its value.
pub fn map_of<K: MapKey>(
  count: Size,
  key_for: fn(Int) -> K,
  loads: Loads = Loads {},
  seed: u64 = 0,
) -> SpiralMap<K, Int> {
  var map = SpiralMap<K, Int>.new(loads, seed)
  for n in 0..count { map.put(key_for(n), n) }
  map
}

// The same, with the numbers themselves as the keys.
pub fn int_map(count: Size, loads: Loads = Loads {}, seed: u64 = 0) -> SpiralMap<Int, Int> {
  map_of(count, n => n, loads, seed)
}

// With the default thresholds, random hashes take about 1.001 probes for a hit and 1.003 for a
// miss.
pub const level_limit = 1.05

pub fn is_level(probes: Probes, limit: F64 = level_limit) -> Bool {
  probes.hit <= limit and probes.miss <= limit
}
