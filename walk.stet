// Walks through a map a slice at a time, while the map stays in use.
//
// A removal moves an entry, so a walk can't keep its place among those. It follows a route through
// the positions instead, and copies the keys that it passes, a few at a time, to be met next. A key
// is only copied as its position is passed, which happens once, so no key is met twice.

part of spiral

// A place in a walk. It borrows nothing, and the map knows nothing of it.
pub type Walk<K: MapKey> {
  route: Route,
  // The keys that have been passed but not yet met. The last is next.
  waiting: List<K>,
}

pub fn Walk.has_ended(self) -> Bool { @waiting.is_empty() and @route.has_ended() }

// Starts a walk. It meets each key that stays in the map exactly once, and no key twice, whatever
// is done to the map between its slices.
pub fn SpiralMap.walk(self) -> Walk<K> { Walk { route: Route.new(@size), waiting: [] } }

// Calls `show` with a walk's next entries, at most `limit` of them. It may show fewer, or none,
// before the walk has ended. If `show` fails, that entry counts as not yet met.
pub fn SpiralMap.read_slice<K, V, E>(self, edit walk: Walk<K>, limit: Size, show: fn(K, V) fails E)
    fails E {
  for _ in 0..limit {
    if walk.has_ended() { return }
    if @next_entry(edit walk) is some(index) {
      entry: read Entry<K, V> = @entries.at(index)
      show(entry.key, entry.value)
    }

    _ = walk.waiting.pop()
  }
}

// The same, but `keep` may edit the values, and an entry that it refuses is removed at once, as
// `remove` would. If it fails, that entry stays.
pub fn SpiralMap.edit_slice<K, V, E>(
  edit self,
  edit walk: Walk<K>,
  limit: Size,
  keep: fn(K, edit V) -> Bool fails E,
) fails E {
  for _ in 0..limit {
    if walk.has_ended() { return }
    if @next_entry(edit walk) is some(index) {
      edit entry = @entries.at(index)
      if not keep(entry.key, edit entry.value) {
        position = @position(@entries.at(index).key)
        _ = @remove_entry(@remove_cell(@buckets.find_entry(position, index)))
      }
    }

    _ = walk.waiting.pop()
  }
}

// Returns the index of the key that's next, which stays waiting. This does only a little work, so
// it returns none if that key has been removed, or if the next few spans have no keys.
fn SpiralMap.next_entry(self, edit walk: Walk<K>) -> u32? {
  if walk.waiting.is_empty() { walk.waiting = @pass_keys(edit walk.route) }
  key: read K = try walk.waiting.last()
  @find_key(key, @home_of_key(key))
}

const spans_at_once = 16

// Passes a route's next few spans, and returns their keys. It asks for all the buckets before it
// reads any, and then for all the entries, so that the waits for memory overlap.
fn SpiralMap.pass_keys(self, edit route: Route) -> List<K> {
  var scout = copy route
  for _ in 0..spans_at_once {
    @buckets.prefetch((scout.advance(@buckets.count()) else break).first)
  }

  var indexes = List<u32>()
  for _ in 0..spans_at_once {
    span = route.advance(@buckets.count()) else break
    @buckets.list_entries(span, edit indexes)
  }

  for index in indexes {
    @entries.prefetch(index)
    if K.has_short_copies { @copies.prefetch(index) }
  }

  indexes.map(index => @entries.at(index).key)
}
