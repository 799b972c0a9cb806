// A hash map that grows and shrinks by spiral storage, one bucket at a time. It never stops to
// rehash, and its lookups take about as many probes at one size as at any other.
//
//     var ages = SpiralMap<Text, Int>.new()
//     ages.put("Ann", 34)
//     expect ages.get("Ann") == 34

pub module

import ./address { Position, position_of }
import ./buckets { Buckets, Cell, Found }
import ./hashing { Hash }
import ./loads
import ./pages { Pages }

pub type Loads = loads.Loads

// A bucket names an entry with 32 bits. Adding a key to a map of this size panics.
pub const max_size = 1 << 32

type Entry<K, V> { key: K, value: V }

// The entries are in the order that they were added, except that a removal moves the last one into
// the gap. A step changes only the buckets, so it never moves or hashes a key.
pub type SpiralMap<K: Key + Hash + Owned, V: Owned> {
  entries: Pages<Entry<K, V>>,
  buckets: Buckets,
  loads: Loads,
  seed: u64,
  pub readonly size: Size = 0,
}

// Maps with different seeds put the same keys in different buckets.
pub fn SpiralMap.new(loads: Loads = Loads {}, seed: u64 = 0) -> SpiralMap<K, V> {
  SpiralMap { entries: Pages.new(), buckets: Buckets.new(), loads, seed }
}

pub fn SpiralMap.is_empty(self) -> Bool { @size == 0 }

pub fn SpiralMap.bucket_count(self) -> Size { @buckets.count() }

pub fn SpiralMap.has(self, key: read K) -> Bool { @find(key, @position(key)) is not none }

// Returns the value itself and not a copy, so "if edit map.get(key) is some(value)" can change it.
pub fn SpiralMap.get(self, key: read K) -> edit V? {
  found = try @find(key, @position(key))
  @entries.at(found.entry).value
}

// Stores a value, and returns the one that it replaced.
pub fn SpiralMap.put(edit self, take key: K, take value: V) -> ignorable V? {
  position = @position(key)
  if @find(key, position) is some(found) {
    return replace(edit @entries.at(found.entry).value, value)
  }

  _ = @add(position, Entry { key, value })
  none
}

// Removes a key, and returns its value. The last entry takes its place in the order.
pub fn SpiralMap.remove(edit self, key: read K) -> ignorable V? {
  found = try @find(key, @position(key))
  @remove_found(found)
}

inline fn SpiralMap.position(self, key: read K) -> Position { position_of(K.hash(key, @seed)) }

inline fn SpiralMap.find(self, key: read K, position: Position) -> Found? {
  @buckets.find(position, entry => @entries.at(entry).key == key)
}

// Finds the cell that refers to an entry.
fn SpiralMap.find_entry(self, index: Size) -> Found {
  position = @position(@entries.at(index).key)
  @buckets.find(position, entry => entry == index) else panic("a key's hash has changed")
}

// Adds an entry whose key is new, and returns its index.
inline fn SpiralMap.add(edit self, position: Position, take entry: Entry<K, V>) -> u32 {
  index = u32.of(@size) else panic("a SpiralMap holds at most 2^32 keys")
  @entries.push(entry)
  @buckets.add(Cell { position, entry: index })
  @size += 1
  if @loads.should_grow(@size, @bucket_count()) { _ = @buckets.grow() }
  index
}

fn SpiralMap.remove_found(edit self, found: Found) -> V {
  @buckets.remove(found)
  @size -= 1
  if found.entry != @size { @buckets.renumber(@find_entry(@size), found.entry) }
  removed = @entries.swap_remove(found.entry)
  if @loads.should_shrink(@size, @bucket_count()) { _ = @buckets.shrink() }
  take removed.value
}
