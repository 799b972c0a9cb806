// Walks through a map a slice at a time, while the map stays in use.
//
// A removal moves an entry, so a walk can't keep its place among those. It follows a route through
// the positions instead, and copies the keys that it passes, a few at a time, to be met next. A key
// is only copied as its position is passed, which happens once, so no key is met twice.
//
// A new seed changes every position, so the walk then starts a new route, and leaves out the keys
// that it had passed under an earlier seed.

part of spiral

// A place in a walk. It borrows nothing, and the map knows nothing of it.
pub type Walk<K: MapKey> {
  // There's none before the first slice, since a route only spreads the keys evenly if it suits the
  // size that the map has then.
  leg: Leg?,
  // A leg for each other seed that the walk has gone by, with the latest last.
  earlier: List<Leg>,
  // The keys that have been passed but not yet met. The last is next.
  waiting: List<K>,
}
  claim every leg in @earlier { not leg.route.has_ended() }

// How far a walk has got through the positions that one seed gives.
type Leg { seed: u64, route: Route }

pub fn Walk.has_ended(self) -> Bool {
  @waiting.is_empty() and @leg is some(leg) and leg.route.has_ended()
}

// Starts a walk. It meets each key that stays in the map exactly once, and no key twice, whatever
// is done to the map between its slices. Until its first slice with a limit above 0, it's as good
// as one that's started just then.
pub fn SpiralMap.walk(self) -> Walk<K> {
  claim result.has_shown([]) and every key: K { result.is_due(key) }

  Walk { leg: none, earlier: [], waiting: [] }
}

// Calls `show` with a walk's next entries, at most `limit` of them. It may show fewer, or none,
// before the walk has ended. If `show` fails, that entry counts as not yet met.
pub fn SpiralMap.read_slice<K, V, E>(self, edit walk: Walk<K>, limit: Size, show: fn(K, V) fails E)
    fails E {
  take_turns(edit walk, limit, (edit lent) => {
    if @next_entry(edit lent) is some(index) {
      entry: read Entry<K, V> = @entries.at(index)
      show(entry.key, entry.value)
    }
  })
}

// The same, but `keep` may edit the values, and an entry that it refuses is removed at once, as
// `remove` would. If it fails, that entry stays.
pub fn SpiralMap.edit_slice<K, V, E>(
  edit self,
  edit walk: Walk<K>,
  limit: Size,
  keep: fn(K, edit V) -> Bool fails E,
) fails E {
  take_turns(edit walk, limit, (edit lent) => {
    invariant if (old self).is_valid() { @is_valid() }

    if @next_entry(edit lent) is some(index) {
      spec before = self
      edit entry = @entries.at(index)
      is_kept = keep(entry.key, edit entry.value) catch e {
        proof if before.is_valid() { value_was_replaced(before, self, index) }
        fail e
      }

      proof if before.is_valid() { value_was_replaced(before, self, index) }
      if not is_kept { @remove_at(index) }
    }
  })
}

// Runs a slice. Each turn lends the walk to `meet_next`, which has to call next_entry once.
inline fn take_turns<K: MapKey, E>(
  edit walk: Walk<K>,
  limit: Size,
  meet_next: fn(edit Walk<K>) fails E,
) fails E {
  // The spans are held to about the limit too, since most of them are empty once the map has
  // shrunk.
  var spans = 0
  for _ in 0..limit {
    if walk.has_ended() { return }
    if walk.needs_refill() {
      if spans >= limit { return }
      spans += walk.refill_cost()
    }

    // The key only stops waiting after this has returned. So if it fails, that key comes again.
    meet_next(edit walk)
    _ = walk.waiting.pop()
  }
}

fn Walk.needs_refill(self) -> Bool { @waiting.is_empty() and not @has_ended() }

// Counts a refill's work in spans. Hashing its keys by an earlier seed takes about as long as
// passing one more.
fn Walk.refill_cost(self) -> Int { spans_at_once + @earlier.size }

// Returns the index of the key that's next, which stays waiting. This does only a little work, so
// it returns none if that key has been removed, or if the next few spans have no keys.
inline fn SpiralMap.next_entry(self, edit walk: Walk<K>) -> u32? {
  spec was = old walk
  claim if @is_valid() {
    if walk.waiting.last() is some(key) { @is_index_of(result, key) } else { result is none }
  }

  claim if @is_valid() { @has_queued_keys(was, walk) }
  claim if was.waiting.is_empty() and not was.has_ended() {
    walk.has_gone_further(was, @seed)
  } else {
    identical(walk, was)
  }

  if walk.needs_refill() { @refill(edit walk) }
  key: read K = try walk.waiting.last()
  @find_key(key, @home_of_key(key))
}

// Passes the next few spans under this map's seed, and has their keys wait, unless the walk passed
// them under another seed.
fn SpiralMap.refill(self, edit walk: Walk<K>) {
  proved require walk.needs_refill()

  spec was = old walk
  claim if @is_valid() { @has_queued_keys(was, walk) }
  claim walk.has_gone_further(was, @seed)

  if walk.leg?.seed != @seed { @change_legs(edit walk) }
  edit leg = walk.leg else never
  walk.waiting = @pass_keys(edit leg.route)
  if not walk.earlier.is_empty() {
    walk.waiting.retain(key => not any_leg_has_passed(walk.earlier, key))
  }
}

// Has a walk go by this map's seed, from where it had got to if it has gone by that seed before.
fn SpiralMap.change_legs(self, edit walk: Walk<K>) {
  proved require if walk.leg is some(leg) { not leg.route.has_ended() and leg.seed != @seed }

  spec was = old walk
  claim walk.leg is some(leg) and leg.seed == @seed and not leg.route.has_ended()
  claim identical(walk.waiting, was.waiting)
  claim every key: K { is_behind_walk(key, walk) == is_behind_walk(key, was) }
  claim every seed: u64 { walk.passed_under(seed) == was.passed_under(seed) }

  next = if walk.earlier.find_last_where(each => each.seed == @seed) is some(index) {
    walk.earlier.remove(index)
  } else {
    Leg { seed: @seed, route: Route.new(@size) }
  }

  if walk.leg is some(left) { walk.earlier.push(left) }
  walk.leg = next
}

// This tries the latest leg first, so that each leg hashes a key about once in all.
fn any_leg_has_passed<K: MapKey>(legs: [Leg], key: K) -> Bool {
  claim result == is_behind_any_leg(key, legs)

  for leg in reverse legs {
    if leg.route.has_passed(stored_position(position_of_key(key, leg.seed))) { return true }
  }

  false
}

const spans_at_once = 16

// Passes a route's next few spans, and returns their keys. It asks for all the buckets before it
// reads any, and then for all the entries, so that the waits for memory overlap.
fn SpiralMap.pass_keys(self, edit route: Route) -> List<K> {
  claim if @is_valid() { @lists_keys_between(old route, route, result) }
  claim (old route).has_ended() or route.passed > (old route).passed

  var scout = copy route
  for _ in 0..spans_at_once {
    @buckets.prefetch((scout.advance(@buckets.count()) else break).first)
  }

  var indexes = List<u32>()
  for _ in 0..spans_at_once {
    // Each entry that has been passed is listed once.
    invariant if @is_valid() { @lists_entries_between(old route, route, indexes) }

    spec (before, listed) = (route, indexes)
    span = route.advance(@buckets.count()) else break
    @buckets.list_entries(span, edit indexes)
    proof if @is_valid() {
      span_was_listed(self, old route, before, route, span, listed, indexes)
    }
  }

  for index in indexes {
    @entries.prefetch(index)
    if K.has_short_copies { @copies.prefetch(index) }
  }

  keys = indexes.map(index => @entries.at(index).key)
  proof if @is_valid() { keys_were_copied(self, old route, route, indexes, keys) }
  keys
}

// The claims are written in these terms, which are never compiled. Those about slices are in
// proofs/walk_laws.stet, since a function's claims can't name the calls of its closure.

// Whether a walk would still meet a key, if the key stayed in the map.
spec fn Walk.is_due(self, key: K) -> Bool {
  @waiting.count_of(key) > 0 or not is_behind_walk(key, self)
}

// Whether a walk can have met these keys. None is there twice, and none is due again.
spec fn Walk.has_shown(self, met: [K]) -> Bool {
  every key: K {
    met.count_of(key) + @waiting.count_of(key) <= Int(is_behind_walk(key, self))
  }
}

// Whether a walk has passed a key's position, under any seed.
spec fn is_behind_walk<K: MapKey>(key: K, walk: Walk<K>) -> Bool {
  (walk.leg is some(leg) and is_behind_route(cell_position(key, leg.seed), leg.route))
    or is_behind_any_leg(key, walk.earlier)
}

// How many of a seed's positions a walk has passed.
spec fn Walk.passed_under(self, seed: u64) -> Int {
  if @leg is some(leg) and leg.seed == seed {
    leg.route.passed
  } else {
    passed_among(@earlier, seed)
  }
}
