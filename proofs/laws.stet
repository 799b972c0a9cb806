// Claims about several calls, and about the methods that lend a value, which can't have claims of
// their own. Each function here makes the real calls, and nothing calls it.

part of spiral

internal fn get_finds_the_latest_value<K: MapKey, V: Owned + Copy>(
  map: SpiralMap<K, V>,
  key: K.View,
) -> V? {
  claim if map.is_valid() { identical(result, map.value_of(K.from_view(key))) }

  proof if map.is_valid() { view_is_lawful<K>(key) }
  if map.get(key) is some(value) { some(value) } else { none }
}

internal fn writing_through_get_changes_one_key<K: MapKey, V: Owned>(
  edit map: SpiralMap<K, V>,
  key: K.View,
  take value: V,
) {
  spec was = old map
  spec wanted = K.from_view(key)
  claim map.seed == was.seed
  claim if was.is_valid() {
    map.is_valid()
      and map.differs_only_at(
        was,
        wanted,
        if was.value_of(wanted) is none { none } else { some(value) },
      )
  }

  proof if was.is_valid() { view_is_lawful<K>(key) }
  if edit map.get(key) is some(place) {
    place = value
    proof if was.is_valid() { value_was_replaced(was, map, was.index_of(wanted)) }
  }
}

// Returns the value that get_or_insert lends, and writes `later` in its place.
internal fn get_or_insert_lends_the_keys_value<K: MapKey, V: Owned>(
  edit map: SpiralMap<K, V>,
  key: K.View,
  take first: V,
  take later: V,
) -> V {
  spec was = old map
  spec wanted = K.from_view(key)
  claim if was.is_valid() { identical(result, was.value_of(wanted) else first) }
  claim if was.is_valid() {
    map.is_valid() and map.differs_only_at(was, wanted, some(later))
  }

  claim map.seed == was.seed
  claim if was.is_valid() { map.has_stepped_as_due(was) }
  claim if was.is_valid() { map.has_put_in_order(was, wanted) }

  proof if was.is_valid() { view_is_lawful<K>(key) }
  edit place = map.get_or_insert(key, first)
  spec inserted = map
  lent = replace(edit place, later)
  proof if was.is_valid() {
    prove inserted.is_valid() and inserted.differs_only_at(was, wanted, some(lent))
    value_was_replaced(inserted, map, inserted.index_of(wanted))
  }

  lent
}

// The same for get_or_insert_by. If `first` is none, making the value fails.
internal fn get_or_insert_by_lends_the_keys_value<K: MapKey, V: Owned + Copy>(
  edit map: SpiralMap<K, V>,
  key: K.View,
  first: V?,
  take later: V,
) -> V {
  spec was = old map
  spec wanted = K.from_view(key)
  claim if was.is_valid() { fails == (was.value_of(wanted) is none and first is none) }
  claim if was.is_valid() and succeeds { identical(some(result), was.value_of(wanted) else first) }
  claim if was.is_valid() and succeeds {
    map.is_valid() and map.differs_only_at(was, wanted, some(later))
  }

  claim if fails { identical(map, was) }

  claim map.seed == was.seed
  claim if was.is_valid() { map.has_stepped_as_due(was) }
  claim if was.is_valid() and succeeds { map.has_put_in_order(was, wanted) }

  proof if was.is_valid() { view_is_lawful<K>(key) }
  edit place = map.get_or_insert_by(key, () => first else fail NoValue {})
  spec inserted = map
  lent = replace(edit place, later)
  proof if was.is_valid() {
    prove inserted.is_valid() and inserted.differs_only_at(was, wanted, some(lent))
    value_was_replaced(inserted, map, inserted.index_of(wanted))
  }

  lent
}

internal data NoValue {}

// However often a key is added and removed, the table takes at most one step in all.
internal fn going_back_and_forth_does_not_seesaw<K: MapKey>(
  edit map: SpiralMap<K, Int>,
  key: K.View,
  rounds: Size,
) {
  spec was = old map
  spec steps = was.steps.grown + was.steps.shrunk
  claim if was.is_valid() { map.steps.grown + map.steps.shrunk <= steps + 1 }
  claim if was.is_valid() { (map.bucket_count() - was.bucket_count()).abs() <= 1 }

  for round in 0..rounds {
    invariant if was.is_valid() {
      map.is_valid() and map.steps.grown + map.steps.shrunk <= steps + min(round, 1)
    }

    invariant if was.is_valid() {
      (map.bucket_count() - was.bucket_count()).abs() <= min(round, 1)
    }

    invariant if was.is_valid() and round > 0 {
      map.lacks(K.from_view(key)) and map.size + 1 <= Int(map.loads.grow_above) * map.bucket_count()
    }

    map.put(K.from_view(key), round)
    map.remove(key)
  }
}

// A map has as many buckets as its thresholds allow, and little room beyond what it uses.
internal proof fn size_bounds_the_table<K: MapKey, V: Owned>(map: SpiralMap<K, V>) {
  require map.is_valid()

  claim map.size <= Int(map.loads.grow_above) * map.bucket_count()
  claim map.bucket_count() == 1 or map.size > Int(map.loads.shrink_at) * (map.bucket_count() - 1)

  spec memory = map.memory()
  claim memory.entry_capacity < map.size + 1536
  claim memory.bucket_bytes
    < 64 * (map.bucket_count() + 1536)
      + 68 * (memory.overflow_blocks + 1536)
      + 32 * (map.size + 1536)
}
