// Why retain removes just the entries that it's told to, though it removes them in batches.

part of spiral

// A key's value, if `values` has one or none for each of this map's entries.
spec fn SpiralMap.value_in(self, values: [V?], key: K) -> V? {
  if not @lacks(key) and @index_of(key) < values.size { values[@index_of(key)] } else { none }
}

// Notes an entry's present value if it's kept, and otherwise none.
spec fn SpiralMap.with_answer(self, values: [V?], index: Size, is_kept: Bool) -> [V?] {
  if index >= min(values.size, @entries.size) { return values }
  values.with_item_at(index, if is_kept { some(@entries.items()[index].value) } else { none })
}

// Whether the keys that `before` had now have these values, and there are no others.
spec fn SpiralMap.has_values(self, before: SpiralMap<K, V>, values: [V?]) -> Bool {
  every key: K { identical(@value_of(key), before.value_in(values, key)) }
}

// Whether the entries below `index` are untouched, and the batch's removals would leave `left`.
spec fn SpiralMap.is_sifted_from(
  self,
  index: Int,
  before: SpiralMap<K, V>,
  batch: Batch,
  left: [V?],
) -> Bool {
  @starts_as(before, index) and batch.is_between(index, @size) and every key: K {
    identical(@value_without(batch, batch.size, key), before.value_in(left, key))
  }
}

// Whether the first entries are as they were.
spec fn SpiralMap.starts_as(self, before: SpiralMap<K, V>, count: Int) -> Bool {
  0 <= count <= @entries.size
    and count <= before.entries.size
    and every i in 0..count { identical(@entries.items()[i], before.entries.items()[i]) }
}

// Whether the indexes go down, from below `high` to no less than `low`.
spec fn Batch.is_between(self, low: Int, high: Int) -> Bool {
  @size <= batch_size and every n in 0..@size {
    low <= @indexes[n] < high and every m in 0..n { @indexes[n] < @indexes[m] }
  }
}

// The value that a key will have after a batch's first removals.
spec fn SpiralMap.value_without(self, batch: Batch, count: Int, key: K) -> V? {
  is_named = any n in 0..min(count, batch_size) { batch.indexes[n] == @index_of(key) }
  if is_named { none } else { @value_of(key) }
}

// Whether a batch's first removals have been made, and the entries below them haven't moved.
spec fn SpiralMap.has_removed(self, before: SpiralMap<K, V>, batch: Batch, count: Int) -> Bool {
  0 <= count <= batch_size
    and @starts_as(before, if count == 0 { before.size } else { Int(batch.indexes[count - 1]) })
    and every key: K {
      identical(@value_of(key), before.value_without(batch, count, key))
    }
}

proof fn entry_was_sifted<K: MapKey, V: Owned>(
  first: SpiralMap<K, V>,
  before: SpiralMap<K, V>,
  after: SpiralMap<K, V>,
  index: Size,
  old_batch: Batch,
  batch: Batch,
  old_left: [V?],
  left: [V?],
) {
  require first.is_valid(), before.is_valid(), after.has_new_value(before, index)
  require before.is_sifted_from(index + 1, first, old_batch, old_left)
  require old_left.size == first.size, old_batch.size < batch_size
  require every n in 0..old_batch.size { batch.indexes[n] == old_batch.indexes[n] }
  require identical(left, after.with_answer(old_left, index, batch.size == old_batch.size))
  require batch.size == old_batch.size
    or (batch.size == old_batch.size + 1 and batch.indexes[old_batch.size] == index)

  claim after.is_valid() and after.is_sifted_from(index, first, batch, left)

  prove identical(after.key_list(), before.key_list())
  prove every key: K { after.index_of(key) == before.index_of(key) }
}
