// What the tests of walks share. Each slice that they take is checked against its limit.
import spiral { MapKey, SpiralMap, Walk }
import ../support/keys { Seven }
import ../support/maps { map_of }

pub fn numbers(count: Size) -> List<Int> { List.filled_by(count, n => n) }

pub fn sevens(count: Size) -> SpiralMap<Seven, Int> {
  map_of(count, n => Seven { text: "user{n}" })
}

// Takes a reading slice, and returns the keys that it showed.
pub fn read_keys<K: MapKey>(map: SpiralMap<K, Int>, edit walk: Walk<K>, limit: Size) -> List<K> {
  var keys = List<K>()
  map.read_slice(edit walk, limit, (key, value) => {
    expect map.get(key.as_view()) == value
    keys.push(key)
  })

  expect keys.size <= limit
  keys
}

// Reads the rest of a walk, which has to end within `most_slices`.
pub fn read_to_end<K: MapKey>(
  map: SpiralMap<K, Int>,
  edit walk: Walk<K>,
  limit: Size,
  most_slices: Size,
) -> List<K> {
  var keys = List<K>()
  for _ in 0..most_slices { keys.append(read_keys(map, edit walk, limit)) }
  expect walk.has_ended()
  keys
}

// Takes an editing slice that adds 1 to each value, and returns the keys that it showed.
pub fn edit_keys<K: MapKey>(
  edit map: SpiralMap<K, Int>,
  edit walk: Walk<K>,
  limit: Size,
  keep: fn(K) -> Bool,
) -> List<K> {
  var keys = List<K>()
  map.edit_slice(edit walk, limit, (key, edit value) => {
    keys.push(key)
    value += 1
    keep(key)
  })

  expect keys.size <= limit
  keys
}
