// A hash map that grows and shrinks by spiral storage, one bucket at a time. It never stops to
// rehash unless you change its seed, and its lookups take about as many probes at one size as at
// any other.
//
//     var ages = SpiralMap<Text, Int>.new()
//     ages.put("Ann", 34)
//     expect ages.get("Ann") == 34

pub module

part walk, proofs/spiral, proofs/retain, proofs/laws, proofs/walk, proofs/walk_laws

import ./address { Position }
import ./block { Item, item_for, stored_position }
import ./buckets { Buckets, Found, Spot }
import ./hashing { position_of_key, position_of_view }
import ./loads
import ./pages { Pages }
import ./route { Route, Span, is_behind_route }
import ./short_text { ShortText, short_text_bytes, too_long }
import ./turn { Home }

pub trait Hash = hashing.Hash
pub trait MapKey = hashing.MapKey
pub type Loads = loads.Loads
pub type Probes = buckets.Probes

// A bucket names an entry with 32 bits. Adding a key to a map of this size panics.
pub const max_size = 1 << 32

// The steps that a map has taken since it was made or cleared.
pub data Steps {
  grown: Size = 0,
  shrunk: Size = 0,
  // All of a retired bucket's keys count, and those of the newer bucket when two merge.
  keys_moved: Size = 0,
}

pub data Memory {
  // The pages that hold buckets, overflow blocks, entries and copies of Text keys.
  pages: Size,
  // How many overflow blocks are in use.
  overflow_blocks: Size,
  // The bytes in all of those pages but the entries', including their free room.
  bucket_bytes: Size,
  // How many entries their pages have room for.
  entry_capacity: Size,
}

// The bytes in all the pages, given those of one key and one value, such as 16 for two Ints. This
// leaves out what they own elsewhere, such as a Text's characters, and the lists of the pages.
pub fn Memory.bytes(self, entry_bytes: Size) -> Size {
  @bucket_bytes + @entry_capacity * entry_bytes
}

type Entry<K, V> { key: K, value: V }

// The entries are in the order that they were added, except that a removal moves the last one into
// the gap. A step changes only the buckets, so it never moves or hashes a key.
pub type SpiralMap<K: MapKey, V: Owned> {
  entries: Pages<Entry<K, V>>,
  copies: Pages<ShortText>,  // One for each entry if the keys are Texts, and otherwise none.
  buckets: Buckets,
  loads: Loads,
  seed: u64,
  // Where the last entry's cell is, if nothing has changed since it was added. That saves a removal
  // the search for it.
  last_cell: Spot? = none,
  pub readonly size: Size = 0,
  pub readonly steps: Steps = Steps {},
}
  claim every pub method except [get, get_or_insert, get_or_insert_by] {
    if (old self).is_valid() { @is_valid() }
  }
  // Only a new seed changes a key's position.
  claim every pub method except [get, get_or_insert, get_or_insert_by, reseed] {
    @seed == old @seed
  }

// Maps with different seeds put the same keys in different buckets.
pub fn SpiralMap.new(loads: Loads = Loads {}, seed: u64 = 0) -> SpiralMap<K, V> {
  claim result.size == 0 and if hashing.is_lawful<K>() { result.is_valid() }
  claim every key: K { result.value_of(key) is none }

  _ = K.has_one_hash  // A generic line is only checked where this is named.
  SpiralMap { entries: Pages.new(), copies: Pages.new(), buckets: Buckets.new(), loads, seed }
}

pub fn SpiralMap.is_empty(self) -> Bool { @size == 0 }

pub fn SpiralMap.bucket_count(self) -> Size { @buckets.count() }

pub inline fn SpiralMap.has(self, key: K.View) -> Bool {
  claim if @is_valid() { result == (@value_of(K.from_view(key)) is not none) }

  proof if @is_valid() { view_is_lawful<K>(key) }
  home = @home(key)
  @guess(key, home) is not none or @search(key, home) is not none
}

// Returns the value itself and not a copy, so "if edit map.get(key) is some(value)" can change it.
pub inline fn SpiralMap.get(self, key: K.View) -> edit V? {
  home = @home(key)
  if @guess(key, home) is some(found) { return @entries.at(found.entry).value }
  @entries.at((try @search(key, home)).entry).value
}

// Stores a value, and returns the one that it replaced.
pub inline fn SpiralMap.put(edit self, take key: K, take value: V) -> ignorable V? {
  spec was = old self
  claim if was.is_valid() {
    identical(result, was.value_of(key)) and @differs_only_at(was, key, some(value))
  }

  claim if was.is_valid() { @has_stepped_as_due(was) and @has_put_in_order(was, key) }

  home = @home_of_key(key)
  if @find_key(key, home) is some(index) {
    replaced = replace(edit @entries.at(index).value, value)
    proof if was.is_valid() { value_was_replaced(was, self, index) }
    return replaced
  }

  _ = @add(home, Entry { key, value })
  none
}

// Returns the key's value, which is first set to `value` if the key is new. So
// "map.get_or_insert(word, 0) += 1" counts a word.
pub inline fn SpiralMap.get_or_insert(edit self, key: K.View, take value: V) -> edit V {
  home = @home(key)
  if @guess(key, home) is some(found) { return @entries.at(found.entry).value }
  index = @search(key, home)?.entry else @add(home, Entry { key: K.from_view(key), value })
  @entries.at(index).value
}

// Like get_or_insert, but only makes the value if it's needed. If that fails, nothing changes.
pub inline fn SpiralMap.get_or_insert_by<K, V, E>(
  edit self,
  key: K.View,
  make: fn() -> V fails E,
) -> edit V fails E {
  home = @home(key)
  if @guess(key, home) is some(found) { return @entries.at(found.entry).value }
  index = @search(key, home)?.entry else @add(home, Entry { key: K.from_view(key), value: make() })
  @entries.at(index).value
}

// Removes a key, and returns its value. The last entry takes its place in the order.
pub inline fn SpiralMap.remove(edit self, key: K.View) -> ignorable V? {
  spec was = old self
  spec wanted = K.from_view(key)
  claim if was.is_valid() {
    identical(result, was.value_of(wanted)) and @differs_only_at(was, wanted, none)
  }

  claim if was.is_valid() {
    @has_stepped_as_due(was) and @has_removed_in_order(was, wanted)
  }

  proof if was.is_valid() { view_is_lawful<K>(key) }
  home = @home(key)

  // Each branch has its own removal, so that the first needn't find the block again.
  index = if @guess(key, home) is some(found) {
    @remove_cell(found)
  } else {
    @remove_cell(try @search(key, home))
  }

  @remove_entry(index)
}

// Calls `keep` once for each entry, and removes those for which it returns false. It may edit the
// values. Like `remove`, this changes the order.
pub fn SpiralMap.retain<K, V, E>(edit self, keep: fn(K, edit V) -> Bool fails E) fails E {
  spec was = old self

  // What `keep` has left of each entry's value. A claim can't call a closure that edits, so the
  // rule that the map ends up with just these is stated by a `prove` at each exit.
  spec var left = was.entries.items().map(entry => some(entry.value))

  // Going backward, the entry that fills a gap is one that has already been kept.
  var batch = Batch {}
  for index in reverse 0..@size {
    invariant if was.is_valid() { @is_valid() }
    invariant if was.is_valid() { @is_sifted_from(index, was, batch, left) }

    spec before = self
    spec (old_batch, old_left) = (batch, left)
    edit entry = @entries.at(index)

    // No removal has moved the entry that's next.
    prove if was.is_valid() { identical(entry, was.entries.items()[index]) }
    is_kept = keep(entry.key, edit entry.value) catch e {
      spec left = @with_answer(left, index, true)
      proof if was.is_valid() {
        entry_was_sifted(was, before, self, index, old_batch, batch, old_left, left)
      }

      @remove_batch(edit batch)
      prove if was.is_valid() { @has_values(was, left) }  // The answers so far stand.
      fail e
    }

    spec left = @with_answer(left, index, is_kept)
    batch.indexes[batch.size] = u32(index)
    batch.size += Int(not is_kept)
    proof if was.is_valid() {
      entry_was_sifted(was, before, self, index, old_batch, batch, old_left, left)
    }

    if batch.size == batch_size { @remove_batch(edit batch) }
  }

  @remove_batch(edit batch)
  prove if was.is_valid() { @has_values(was, left) }  // Just the refused keys have gone.
}

// Removes every key, and gives back all the memory that a new map wouldn't have.
pub fn SpiralMap.clear(edit self) {
  claim @size == 0 and every key: K { @value_of(key) is none }
  claim @loads == old @loads and @seed == old @seed and @steps == Steps {}

  self = SpiralMap.new(@loads, @seed)
}

// Places every key by a new seed, and leaves the entries, their order and the number of buckets as
// they are. This pauses to hash every key, unless the map has that seed already. A walk that's
// under way still meets each key once.
pub fn SpiralMap.reseed(edit self, seed: u64) {
  spec was = old self

  // A valid map has just the cells that its seed gives, and the lookups' claims follow from that.
  claim @seed == seed and if was.is_valid() { @is_valid() }
  claim every key: K { identical(@value_of(key), was.value_of(key)) }
  claim identical(@entries, was.entries) and @size == was.size
  claim @loads == was.loads and @bucket_count() == was.bucket_count() and @steps == was.steps
  claim if seed == was.seed { identical(self, was) }

  if seed == @seed { return }
  @seed = seed
  @last_cell = none
  count = @buckets.count()
  @buckets = Buckets.new()
  while @buckets.count() < count {
    // The table stays empty, so these steps move nothing, and aren't counted.
    invariant @buckets.is_valid() and @buckets.count() <= count
    invariant every item: Item { @buckets.count_of(item) == 0 }

    _ = @buckets.grow()
  }

  for index in 0..@size {
    invariant if was.is_valid() {
      @buckets.is_valid() and has_cells_for(@buckets, was.key_list()[..index], seed, none)
    }

    home = @home_of_key(@entries.at(index).key)
    @buckets.add(home, u32(index))
  }
}

// Goes through the entries without copying them, as in "for (key, value) in map.iter()".
pub fn SpiralMap.iter(self) -> Iter<K, V> {
  claim identical(result.remaining(), @entries.items())

  Iter { entries: @entries, index: 0 }
}

pub fn SpiralMap.keys(self) -> List<K> {
  claim if @is_valid() { identical(result, @key_list()) }

  List.filled_by(@size, index => @entries.at(index).key)
}

pub fn SpiralMap.values<K, V: Copy>(self) -> List<V> {
  claim if @is_valid() {
    identical(result, @entries.items().map(entry => entry.value))
  }

  List.filled_by(@size, index => @entries.at(index).value)
}

// Measures how many probes a lookup takes. This reads every bucket.
pub fn SpiralMap.probes(self) -> Probes { @buckets.probes() }

pub fn SpiralMap.memory(self) -> Memory {
  Memory {
    pages: @buckets.page_count() + @entries.page_count() + @copies.page_count(),
    overflow_blocks: @buckets.overflow_blocks(),
    bucket_bytes: @buckets.bytes() + @copies.capacity * short_text_bytes,
    entry_capacity: @entries.capacity,
  }
}

pub type Iter<K: Owned, V: Owned> { entries: read Pages<Entry<K, V>>, index: Size }
  claim @index <= @entries.size

pub Iter<K, V> is Iterator {
  fn next(edit self) -> (read K, read V)? {
    spec rest = (old self).remaining()
    claim if result is some((key, value)) {
      rest.size > 0
        and identical(key, rest[0].key)
        and identical(value, rest[0].value)
        and identical(@remaining(), rest[1..])
    } else {
      rest.size == 0
    }

    if @index == @entries.size { return none }
    entry: read Entry<K, V> = @entries.at(@index)
    @index += 1
    (entry.key, entry.value)
  }
}

// Two maps are equal if they have the same entries, whatever their order, loads or seeds.
SpiralMap<K, V: Equal> is Equal {
  fn equals(self, other: Self) -> Bool {
    @size == other.size and @iter().all(((key, value)) => other.has_entry(key, value))
  }
}

fn SpiralMap.has_entry<K, V: Equal>(self, key: K, value: V) -> Bool {
  @find_key(key, @home_of_key(key)) is some(index) and @entries.at(index).value == value
}

inline fn SpiralMap.position(self, key: K) -> Position { position_of_key(key, @seed) }

inline fn SpiralMap.home(self, key: K.View) -> Home {
  @buckets.home(position_of_view<K>(key, @seed))
}

inline fn SpiralMap.home_of_key(self, key: K) -> Home { @buckets.home(@position(key)) }

// A lookup in a large table mostly waits for memory, and the fewer instructions it has, the more
// lookups the processor overlaps. So each call tries `guess` and then `search`, which settle nearly
// every lookup between them without a loop or a call.
inline fn SpiralMap.guess(self, key: K.View, home: Home) -> Found? {
  spec wanted = K.from_view(key)
  spec is_ready = @is_valid() and @is_home_of(wanted, home)
  claim if is_ready and result is some(found) { @has_found(found, wanted) }

  found = try @buckets.guess(home)
  proof if is_ready {
    view_is_lawful<K>(key)
    cell_leads_to_an_entry(self, found, wanted)
  }

  is_match = @has_key_at(found.entry, K.short_copy_of_view(key), each => each.matches(key))
  if is_match { found } else { none }
}

inline fn SpiralMap.search(self, key: K.View, home: Home) -> Found? {
  spec wanted = K.from_view(key)
  spec is_ready = @is_valid() and @is_home_of(wanted, home)
  claim if is_ready { @is_answer(result, wanted) }

  proof if is_ready {
    view_is_lawful<K>(key)
    key_has_a_cell(self, wanted)
  }

  if @buckets.rules_out(home) { return none }
  @search_bucket(home.position, each => each.matches(key))
}

// Takes the steps of `guess` and `search` for a whole key, and returns its entry's index. It can't
// call those, since `as_view` copies a key that's its own View. It tries to rule the key out first,
// because the key of a `put` is usually new. That saves an insert of an Int 2% of its instructions.
inline fn SpiralMap.find_key(self, key: K, home: Home) -> u32? {
  spec is_ready = @is_valid() and @is_home_of(key, home)
  claim if is_ready { @is_index_of(result, key) }

  proof if is_ready { key_has_a_cell(self, key) }
  if @buckets.rules_out(home) { return none }
  if @buckets.guess(home) is some(found) {
    proof if is_ready { cell_leads_to_an_entry(self, found, key) }
    if @has_key_at(found.entry, key.short_copy(), each => each == key) { return found.entry }
  }

  @search_bucket(home.position, each => each == key)?.entry
}

// Compares an entry's key by its short copy if the wanted key has one, and otherwise by
// `is_wanted`.
inline fn SpiralMap.has_key_at(
  self,
  index: u32,
  short: ShortText?,
  is_wanted: fn(K) -> Bool,
) -> Bool {
  if short is some(wanted) {
    @copies.at(index).is_same_as(wanted)
  } else {
    is_wanted(@entries.at(index).key)
  }
}

// Reads a bucket for the one key that `is_wanted` accepts. It isn't inline, since few lookups get
// this far.
fn SpiralMap.search_bucket(self, position: Position, is_wanted: fn(K) -> Bool) -> Found? {
  claim every wanted: K {
    if @is_valid()
        and @is_home_of(wanted, @buckets.home(position))
        and (every key: K { is_wanted(key) == identical(key, wanted) }) {
      @is_answer(result, wanted)
    }
  } by {
    if result is some(found) {
      cell_leads_to_an_entry(self, found, wanted)
    } else {
      key_has_a_cell(self, wanted)
    }
  }

  @buckets.find(@buckets.home(position), entry => is_wanted(@entries.at(entry).key))
}

// Adds an entry whose key is new, and returns its index.
inline fn SpiralMap.add(edit self, home: Home, take entry: Entry<K, V>) -> u32 {
  spec was = old self
  spec is_ready =
    was.is_valid() and was.is_home_of(old entry.key, home) and was.lacks(old entry.key)
  claim if is_ready {
    @is_valid() and @differs_only_at(was, entry.key, some(entry.value))
  }

  claim if is_ready { @has_stepped_as_due(was) }
  claim identical(@entries.items(), was.entries.items() + [entry]) and result == was.size

  index = u32.of(@size) else panic("a SpiralMap holds at most 2^32 keys")
  if K.has_short_copies { @copies.push(entry.key.short_copy() else too_long) }
  @entries.push(entry)
  @last_cell = @buckets.add(home, index)
  @size = Int(index) + 1
  spec unstepped = @buckets
  proof if is_ready { entry_was_added(was, self, home, old entry.key) }
  if @loads.should_grow(@size, @buckets.count()) {
    @last_cell = none
    @steps.keys_moved += @buckets.grow()
    @steps.grown += 1
  }

  proof if is_ready {
    step_keeps_the_cells(unstepped, @buckets, @key_list(), @seed)
    loads.one_step_settles_an_insert(@loads, index, unstepped.count())
    entry_was_appended(was, self, old entry)
    prove if @last_cell is some(spot) {
      @buckets.holds_at(spot, item_of(@key_list()[index], @seed, index))
    }
  }

  index
}

// Removes an entry's cell, and returns the entry's index.
inline fn SpiralMap.remove_cell(edit self, found: Found) -> u32 {
  spec was = old self
  spec is_ready = was.is_valid() and was.buckets.holds(found)
  claim result == found.entry and identical(self, SpiralMap { ..was, buckets: @buckets })
  claim if is_ready { @bucket_count() == was.bucket_count() }
  claim if is_ready { result < @size and @is_valid_but_for(result) }

  @buckets.remove(found)
}

// Removes an entry whose cell has been removed.
inline fn SpiralMap.remove_entry(edit self, index: u32) -> V {
  spec was = old self
  spec is_ready = index < was.size and was.is_valid_but_for(index)
  claim if is_ready { @has_stepped_as_due(was) }
  claim if is_ready {
    @is_valid() and @differs_only_at(was, was.key_list()[index], none)
  }

  claim if is_ready {
    identical(@entries.items(), was.entries.items().swap_removed(index))
      and identical(result, was.entries.items()[index].value)
  }

  if K.has_short_copies { _ = @copies.swap_remove(index) }
  var removed = @entries.pop()
  @size = @entries.size
  last = u32(@size)
  proof if is_ready and index != last { last_can_be_renumbered(was, index) }
  if index != last {
    if @last_cell is some(spot) {
      @buckets.renumber_at(spot, last, index)
    } else {
      @buckets.renumber(@position(removed.key), last, index)
    }

    swap(edit removed, edit @entries.at(index))
  }

  @last_cell = none
  spec unstepped = @buckets
  prove if is_ready {
    identical(@entries.items(), was.entries.items().swap_removed(index))
  }

  proof if is_ready { entry_was_removed(was, self, index) }
  if @loads.should_shrink(@size, @buckets.count()) {
    @steps.keys_moved += @buckets.shrink()
    @steps.shrunk += 1
  }

  proof if is_ready {
    step_keeps_the_cells(unstepped, @buckets, @key_list(), @seed)

    // The prover can do without this, but it's why one step is enough.
    loads.one_step_settles_a_removal(@loads, was.size, unstepped.count())
    entry_was_swapped_out(was, self, index)
  }

  take removed.value
}

// This isn't inline, since that would slow an editing slice's loop.
fn SpiralMap.remove_at(edit self, index: u32) {
  spec was = old self
  claim @seed == was.seed
  claim if was.is_valid() and index < was.size {
    @is_valid() and @differs_only_at(was, was.entries.items()[index].key, none)
  }

  @remove_by_position(@position(@entries.at(index).key), index)
}

// Removes the entry at an index, whose key's position is already known.
inline fn SpiralMap.remove_by_position(edit self, position: Position, index: u32) {
  _ = @remove_entry(@remove_cell(@buckets.find_entry(position, index)))
}

// Entries to remove, from last to first.
type Batch { indexes: [u32; batch_size] = [0; batch_size], size: Size = 0 }

const batch_size = 32

// Asks for all the buckets that the removals will read before it makes any, so that the waits for
// memory overlap.
fn SpiralMap.remove_batch(edit self, edit batch: Batch) {
  spec was = old self
  spec is_ready = was.is_valid() and (old batch).is_between(0, was.size)
  claim batch.size == 0
  claim if was.is_valid() { @is_valid() }
  claim if is_ready { @has_removed(was, old batch, old batch.size) }

  var positions = [Position(0); batch_size]
  for n in 0..batch.size {
    positions[n] = @position(@entries.at(batch.indexes[n]).key)
    @buckets.prefetch(positions[n])
    @buckets.prefetch(@position(@entries.at(@size - 1 - n).key))
  }

  for n in 0..batch.size {
    invariant if was.is_valid() { @is_valid() }
    invariant if is_ready { @has_removed(was, batch, n) }

    @remove_by_position(positions[n], batch.indexes[n])
  }

  batch.size = 0
}

// The claims are written in these terms, which are never compiled.

// The keys are lawful and distinct, each entry has one cell in a valid table, and the table is
// within its thresholds.
pub spec fn SpiralMap.is_valid(self) -> Bool { @is_valid_but_for(none) }

// A key's value, as a search of all the entries would find it.
pub spec fn SpiralMap.value_of(self, key: K) -> V? {
  opaque

  claim (result is none) == @lacks(key)
  claim every entry in @entries.items() {
    if are_distinct(@key_list()) and identical(entry.key, key) {
      identical(result, some(entry.value))
    }
  }

  if @entries.items().find_where(entry => identical(entry.key, key)) is some(index) {
    some(@entries.items()[index].value)
  } else {
    none
  }
}

// Whether one key has this value now, and every other key is as it was.
pub spec fn SpiralMap.differs_only_at(self, before: SpiralMap<K, V>, key: K, value: V?) -> Bool {
  @size == before.size - Int(before.value_of(key) is not none) + Int(value is not none)
    and identical(@value_of(key), value)
    and every other: K {
      identical(other, key) or identical(@value_of(other), before.value_of(other))
    }
}

// Whether a key that was new comes last, and the others are in the order that they had.
pub spec fn SpiralMap.has_put_in_order(self, before: SpiralMap<K, V>, key: K) -> Bool {
  keys = before.key_list()
  identical(@key_list(), if before.lacks(key) { keys + [key] } else { keys })
}

// Whether the last key has taken this one's place, and no other has moved.
pub spec fn SpiralMap.has_removed_in_order(self, before: SpiralMap<K, V>, key: K) -> Bool {
  keys = before.key_list()
  identical(
    @key_list(),
    if before.lacks(key) { keys } else { keys.swap_removed(before.index_of(key)) },
  )
}

spec fn Iter.remaining(self) -> [Entry<K, V>] { @entries.items()[@index..] }

// Whether the table has taken, and counted, the one step that its new size called for, or else
// none.
pub spec fn SpiralMap.has_stepped_as_due(self, before: SpiralMap<K, V>) -> Bool {
  grown = Int(@loads.should_grow(@size, before.buckets.count()))
  shrunk = Int(@loads.should_shrink(@size, before.buckets.count()))
  @loads == before.loads
    and @bucket_count() == before.bucket_count() + grown - shrunk
    and @steps.grown == before.steps.grown + grown
    and @steps.shrunk == before.steps.shrunk + shrunk
}
