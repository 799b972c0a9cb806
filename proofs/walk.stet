// Why a walk copies each key once, as it passes the key's position.

part of spiral

// The position that a key's cell has under a seed.
spec fn cell_position<K: MapKey>(key: K, seed: u64) -> Position { item_of(key, seed, 0).position }

spec fn is_behind_any_leg<K: MapKey>(key: K, legs: [Leg]) -> Bool {
  any leg in legs { is_behind_route(cell_position(key, leg.seed), leg.route) }
}

spec fn passed_among(legs: [Leg], seed: u64) -> Int {
  if legs.find_last_where(leg => leg.seed == seed) is some(n) { legs[n].route.passed } else { 0 }
}

// Whether a walk has passed more of one seed's positions, and as many of each other's.
spec fn Walk.has_gone_further(self, before: Walk<K>, seed: u64) -> Bool {
  @passed_under(seed) > before.passed_under(seed) and @keeps_other_legs(before, seed)
}

spec fn Walk.keeps_other_legs(self, before: Walk<K>, seed: u64) -> Bool {
  every other: u64 {
    other == seed or @passed_under(other) == before.passed_under(other)
  }
}

// Whether each of the map's keys that a walk has passed for the first time is now waiting, once.
spec fn SpiralMap.has_queued_keys(self, before: Walk<K>, walk: Walk<K>) -> Bool {
  every key: K {
    is_new = is_behind_walk(key, walk) and not is_behind_walk(key, before)
    (is_behind_walk(key, walk) or not is_behind_walk(key, before))
      and walk.waiting.count_of(key)
        == before.waiting.count_of(key) + Int(is_new and not @lacks(key))
  }
}

spec fn is_further(route: Route, before: Route) -> Bool {
  every position: Position {
    if is_behind_route(position, before) { is_behind_route(position, route) }
  }
}

spec fn SpiralMap.is_between(self, key: K, before: Route, route: Route) -> Bool {
  is_behind_route(cell_position(key, @seed), route)
    and not is_behind_route(cell_position(key, @seed), before)
}

// Whether `indexes` has each entry that's between two points of a route, once, and no other.
spec fn SpiralMap.lists_entries_between(self, before: Route, route: Route, indexes: [u32]) -> Bool {
  is_further(route, before) and every index: u32 {
    indexes.count_of(index)
      == Int(index < @entries.size and @is_between(@key_list()[index], before, route))
  }
}

// Whether `keys` has each of the map's keys that's between two points of a route, once.
spec fn SpiralMap.lists_keys_between(self, before: Route, route: Route, keys: [K]) -> Bool {
  is_further(route, before) and every key: K {
    keys.count_of(key) == Int(not @lacks(key) and @is_between(key, before, route))
  }
}

proof fn span_was_listed<K: MapKey, V: Owned>(
  map: SpiralMap<K, V>,
  first: Route,
  before: Route,
  route: Route,
  span: Span,
  listed: [u32],
  indexes: [u32],
) {
  require map.is_valid(), map.lists_entries_between(first, before, listed)
  require every position: Position {
    Int(is_behind_route(position, route))
      == Int(is_behind_route(position, before)) + Int(span.has(position))
  }

  require every item: Item {
    if map.buckets.is_only_with_its_entry(item) {
      indexes.count_of(item.entry)
        == listed.count_of(item.entry)
          + if span.has(item.position) { map.buckets.count_of(item) } else { 0 }
    }
  }

  claim map.lists_entries_between(first, route, indexes)

  keys = map.key_list()
  prove every index: u32 {
    indexes.count_of(index)
      == Int(index < map.entries.size and map.is_between(keys[index], first, route))
  } by {
    item = if index < keys.size {
      item_of(keys[index], map.seed, index)
    } else {
      item_for(0, index)
    }

    prove map.buckets.is_only_with_its_entry(item)
    prove map.buckets.count_of(item) == Int(index < keys.size)
  }
}

proof fn keys_were_copied<K: MapKey, V: Owned>(
  map: SpiralMap<K, V>,
  before: Route,
  route: Route,
  indexes: [u32],
  keys: [K],
) {
  require map.is_valid(),
    map.lists_entries_between(before, route, indexes),
    keys.size == indexes.size
  require every n in 0..keys.size {
    indexes[n] < map.entries.size and identical(keys[n], map.entries.items()[indexes[n]].key)
  }

  claim map.lists_keys_between(before, route, keys)

  prove every key: K {
    keys.count_of(key) == Int(not map.lacks(key) and map.is_between(key, before, route))
  } by {
    if not map.lacks(key) {
      index = u32(map.index_of(key))
      prove every n in 0..keys.size { identical(keys[n], key) == (indexes[n] == index) }
      prove keys.count_of(key) == indexes.count_of(index)
    }
  }
}
