// The programs in test/ can't use `expect`, so they fail with the rule that was broken.
import spiral { MapKey, SpiralMap }
import ./maps { is_level, level_limit }

pub data Broken { rule: Text }

pub fn check(holds: Bool, rule: Str) {
  if not holds { fail Broken { rule } }
}

pub fn check_level<K: MapKey>(map: SpiralMap<K, Int>, limit: F64 = level_limit) {
  probes = map.probes()
  check(is_level(probes, limit), "probes are level, but {map.size} keys have {probes}")
}
