// Why a map's buckets lead to just its entries.

part of spiral

spec fn SpiralMap.key_list(self) -> [K] { @entries.items().map(entry => entry.key) }

// Partway through a removal, one entry has no cell.
spec fn SpiralMap.is_valid_but_for(self, gone: u32?) -> Bool {
  @is_consistent(gone) and @loads.is_settled(@size, @buckets.count())
}

spec fn SpiralMap.is_consistent(self, gone: u32?) -> Bool {
  keys = @key_list()
  @size == keys.size
    and @size <= max_size
    and @entries.is_snug()
    and @copies.is_snug()
    and @buckets.is_valid()
    and hashing.is_lawful<K>()
    and are_distinct(keys)
    and are_copies_of(@copies.items(), keys)
    and has_cells_for(@buckets, keys, @seed, gone)
    and if @last_cell is some(spot) {
      @size > 0
        and (gone == @size - 1
          or @buckets.holds_at(spot, item_of(keys[@size - 1], @seed, @size - 1)))
    }
}

spec fn are_distinct<K: MapKey>(keys: [K]) -> Bool {
  opaque
  every j in 0..keys.size {
    every i in 0..j { not identical(keys[i], keys[j]) }
  }
}

spec fn are_copies_of<K: MapKey>(copies: [ShortText], keys: [K]) -> Bool {
  opaque
  if K.has_short_copies {
    copies.size == keys.size
      and every i in 0..keys.size { copies[i] == (keys[i].short_copy() else too_long) }
  } else {
    copies.size == 0
  }
}

// Each entry has one cell, with its key's position, and there are no other cells.
spec fn has_cells_for<K: MapKey>(buckets: Buckets, keys: [K], seed: u64, gone: u32?) -> Bool {
  opaque
  every item: Item {
    buckets.count_of(item) == Int(
      item.entry < keys.size
        and item.entry != gone
        and item == item_of(keys[item.entry], seed, item.entry)
    )
  }
}

spec fn item_of<K: MapKey>(key: K, seed: u64, index: Int) -> Item {
  item_for(position_of_key(key, seed), u32.wrap(index))
}

spec fn SpiralMap.is_home_of(self, key: K, home: Home) -> Bool {
  home == turn.home_of(position_of_key(key, @seed), @buckets.count())
}

spec fn SpiralMap.lacks(self, key: K) -> Bool {
  every each in @key_list() { not identical(each, key) }
}

proof fn step_keeps_the_cells<K: MapKey>(before: Buckets, after: Buckets, keys: [K], seed: u64) {
  require has_cells_for(before, keys, seed, none), after.holds_the_same_as(before)

  claim has_cells_for(after, keys, seed, none)
}

proof fn entry_was_added<K: MapKey, V: Owned>(
  before: SpiralMap<K, V>,
  after: SpiralMap<K, V>,
  home: Home,
  key: K,
) {
  spec keys = before.key_list()

  require before.is_valid(), before.is_home_of(key, home), before.lacks(key), before.size < max_size
  require identical(after.key_list(), keys + [key]), after.seed == before.seed
  require after.buckets.has_changed(before.buckets, none, item_for(home.position, u32(before.size)))
  require after.copies.items()
    == before.copies.items()
      + if K.has_short_copies { [key.short_copy() else too_long] } else { [] }

  claim are_distinct(after.key_list())
  claim are_copies_of(after.copies.items(), after.key_list())
  claim has_cells_for(after.buckets, after.key_list(), after.seed, none)
}

proof fn last_can_be_renumbered<K: MapKey, V: Owned>(map: SpiralMap<K, V>, gone: u32) {
  spec last = map.size - 1

  require gone < last, map.is_valid_but_for(gone)

  spec item = item_of(map.key_list()[last], map.seed, last)
  claim map.buckets.can_renumber(item, u32(last), gone) and map.buckets.is_only_with_its_entry(item)

  turn.entries_fit(map.loads, gone, map.buckets.count())
}

proof fn entry_was_removed<K: MapKey, V: Owned>(
  before: SpiralMap<K, V>,
  after: SpiralMap<K, V>,
  gone: u32,
) {
  spec keys = before.key_list()
  spec last = before.size - 1

  require gone <= last, before.is_valid_but_for(gone), after.seed == before.seed
  require identical(after.entries.items(), before.entries.items().swap_removed(gone))
  require if gone == last {
    after.buckets.has_changed(before.buckets, none, none)
  } else {
    after.buckets.has_changed(
      before.buckets,
      item_of(keys[last], before.seed, last),
      item_of(keys[last], before.seed, gone),
    )
  }

  require if K.has_short_copies {
    gone < before.copies.size and after.copies.items() == before.copies.items().swap_removed(gone)
  } else {
    after.copies.size == 0
  }

  spec count = before.buckets.count()
  claim are_distinct(after.key_list())
  claim are_copies_of(after.copies.items(), after.key_list())
  claim has_cells_for(after.buckets, after.key_list(), after.seed, none)
  claim if before.loads.should_shrink(last, count) { after.buckets.entries_fit(count - 1) }

  prove identical(after.key_list(), keys.swap_removed(gone))
  prove has_cells_for(after.buckets, after.key_list(), after.seed, none)
  if before.loads.should_shrink(last, count) {
    turn.entries_fit(before.loads, u32(last), count - 1)
  }
}

spec fn SpiralMap.has_found(self, found: Found, key: K) -> Bool {
  @buckets.holds(found) and @is_index_of(found.entry, key)
}

spec fn SpiralMap.is_answer(self, answer: Found?, key: K) -> Bool {
  if answer is some(found) { @has_found(found, key) } else { @lacks(key) }
}

spec fn SpiralMap.is_index_of(self, answer: u32?, key: K) -> Bool {
  if answer is some(index) {
    index < @entries.size and identical(@entries.items()[index].key, key)
  } else {
    @lacks(key)
  }
}

// Where a key's entry is, if it has one.
spec fn SpiralMap.index_of(self, key: K) -> Int {
  opaque

  claim @lacks(key)
    or (0 <= result < @entries.size and identical(@entries.items()[result].key, key))
  claim every i in 0..@entries.size {
    if are_distinct(@key_list()) and identical(@entries.items()[i].key, key) { i == result }
  }

  @key_list().find_where(each => identical(each, key)) else 0
}

proof fn view_is_lawful<K: MapKey>(view: K.View) {
  require hashing.is_lawful<K>()

  claim hashing.is_view_of(view, K.from_view(view))
}

// A cell's entry has a key, and a short copy if keys have them, that can be compared with this one.
proof fn cell_leads_to_an_entry<K: MapKey, V: Owned>(map: SpiralMap<K, V>, found: Found, key: K) {
  require map.is_valid(), map.buckets.holds(found)

  claim found.entry < map.size

  spec is_match = identical(map.entries.items()[found.entry].key, key)
  claim (map.entries.items()[found.entry].key == key) == is_match
  claim if key.short_copy() is some(short) {
    found.entry < map.copies.size and (map.copies.items()[found.entry] == short) == is_match
  }

  prove hashing.is_lawful_key(key)
}

proof fn key_has_a_cell<K: MapKey, V: Owned>(map: SpiralMap<K, V>, key: K) {
  require map.is_valid()

  claim map.lacks(key) or any index: u32 {
    map.is_index_of(index, key)
      and map.entries.items()[index].key == key
      and map.buckets.count_of(item_for(map.position(key), index)) > 0
  }

  if map.key_list().find_where(each => identical(each, key)) is some(index) {
    item = item_of(map.key_list()[index], map.seed, index)
    prove item.entry == index and map.buckets.count_of(item) > 0
    prove map.is_index_of(u32(index), key)
      and map.buckets.count_of(item_for(map.position(key), u32(index))) > 0
  }
}

// Whether nothing can have changed but the value at one index.
spec fn SpiralMap.has_new_value(self, before: SpiralMap<K, V>, index: Int) -> Bool {
  (now, was) = (@entries.items(), before.entries.items())
  identical(self, SpiralMap { ..before, entries: @entries })
    and @entries.capacity == before.entries.capacity
    and 0 <= index < now.size
    and now.size == was.size
    and identical(now[index].key, was[index].key)
    and every i in 0..now.size { i == index or identical(now[i], was[i]) }
}

proof fn value_was_replaced<K: MapKey, V: Owned>(
  before: SpiralMap<K, V>,
  after: SpiralMap<K, V>,
  index: Int,
) {
  require before.is_valid(), after.has_new_value(before, index)

  spec entry = after.entries.items()[index]
  claim after.is_valid() and after.differs_only_at(before, entry.key, some(entry.value))
  claim identical(before.value_of(entry.key), some(before.entries.items()[index].value))

  prove identical(after.key_list(), before.key_list())
}

proof fn entry_was_appended<K: MapKey, V: Owned>(
  before: SpiralMap<K, V>,
  after: SpiralMap<K, V>,
  entry: Entry<K, V>,
) {
  require are_distinct(before.key_list()),
    are_distinct(after.key_list()),
    after.size == before.size + 1
  require identical(after.entries.items(), before.entries.items() + [entry]),
    before.lacks(entry.key)

  claim after.differs_only_at(before, entry.key, some(entry.value))
}

proof fn entry_was_swapped_out<K: MapKey, V: Owned>(
  before: SpiralMap<K, V>,
  after: SpiralMap<K, V>,
  index: u32,
) {
  require are_distinct(before.key_list()),
    are_distinct(after.key_list()),
    after.size == before.size - 1
  require index < before.entries.size,
    identical(after.entries.items(), before.entries.items().swap_removed(index))

  claim after.differs_only_at(before, before.key_list()[index], none)
}
