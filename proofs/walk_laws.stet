// Claims about what a walk shows. Each function here makes the real calls, with a closure that
// writes down what it's given.

part of spiral

internal data Stopped {}

// One slice, and the map as it is by then.
internal data Stage<K: MapKey, V: Owned> {
  map: SpiralMap<K, V>,
  is_editing: Bool,
  limit: Size,
  fail_at: Size,
}

// The maps needn't have anything in common, even their seed, so this covers whatever is done
// between the slices. It returns the walk and the keys that it met.
internal fn a_walk_meets_each_key_that_stays_once<K: MapKey, V: Owned + Copy>(
  first: SpiralMap<K, V>,
  stages: [Stage<K, V>],
  key: K,
  later: V,
  keep: fn(K) -> Bool,
) -> (Walk<K>, List<K>) {
  spec is_ready = every stage in stages { stage.map.is_valid() }
  spec stays = every stage in stages { not stage.map.lacks(key) }
  claim if is_ready { result.1.count_of(key) <= 1 }
  claim if is_ready and stays and result.0.has_ended() { result.1.count_of(key) == 1 }

  var walk = first.walk(), met = List<K>(), seen: V? = none
  for stage in stages {
    invariant if is_ready { walk.has_shown(met) }
    invariant if is_ready and stays { met.count_of(key) + Int(walk.is_due(key)) == 1 }

    var map = copy stage.map
    {
      if stage.is_editing {
        take_an_editing_slice(
          edit map,
          edit walk,
          stage.limit,
          edit met,
          stage.fail_at,
          key,
          edit seen,
          later,
          keep,
        )
      } else {
        take_a_reading_slice(map, edit walk, stage.limit, edit met, stage.fail_at, key, edit seen)
      }
    } catch Stopped {} {}
  }

  (walk, met)
}

// Adds the slice's keys to `met`, and fails if that has `fail_at` already. If it meets the
// `watched` key, its value goes in `seen`.
internal fn take_a_reading_slice<K: MapKey, V: Owned + Copy>(
  map: SpiralMap<K, V>,
  edit walk: Walk<K>,
  limit: Size,
  edit met: List<K>,
  fail_at: Size,
  watched: K,
  edit seen: V?,
) {
  spec is_ready = map.is_valid() and (old walk).has_shown(old met)
  claim if is_ready { map.has_moved_on(old walk, old met, walk, met) }
  claim if is_ready and met.count_of(watched) > (old met).count_of(watched) {
    identical(seen, map.value_of(watched))
  }

  claim met.size + Int(fails) <= (old met).size + limit
  claim if limit == 0 or (old walk).has_ended() {
    succeeds and identical(walk, old walk) and met.size == (old met).size
  } else {
    fails or walk.is_nearer_its_end(old walk, map.seed)
  }

  map.read_slice(edit walk, limit, (key, value) => {
    // The proof takes a long search without this.
    invariant if is_ready {
      every each: K { met.count_of(each) >= (old met).count_of(each) }
    }

    if met.size == fail_at { fail Stopped {} }
    met.push(key)
    if key == watched { seen = value }
  })
}

// The same, but it writes `later` in each value's place, and asks `keep` about the key.
internal fn take_an_editing_slice<K: MapKey, V: Owned + Copy>(
  edit map: SpiralMap<K, V>,
  edit walk: Walk<K>,
  limit: Size,
  edit met: List<K>,
  fail_at: Size,
  watched: K,
  edit seen: V?,
  later: V,
  keep: fn(K) -> Bool,
) {
  spec was = old map
  spec is_ready = was.is_valid() and (old walk).has_shown(old met)
  claim if is_ready { was.has_moved_on(old walk, old met, walk, met) }
  claim if is_ready and met.count_of(watched) > (old met).count_of(watched) {
    identical(seen, was.value_of(watched))
  }

  claim if is_ready { map.has_edits(was, old met, met, later, keep) }
  claim met.size + Int(fails) <= (old met).size + limit
  claim if limit == 0 or (old walk).has_ended() {
    succeeds and identical(walk, old walk) and met.size == (old met).size and identical(map, was)
  } else {
    fails or walk.is_nearer_its_end(old walk, map.seed)
  }

  seen = none
  map.edit_slice(edit walk, limit, (key, edit value) => {
    invariant if is_ready {
      map.is_valid() and map.seed == was.seed and map.has_edits(was, old met, met, later, keep)
    }

    invariant if is_ready {
      every each: K { met.count_of(each) >= (old met).count_of(each) }
    }

    invariant if is_ready {
      if met.count_of(watched) == (old met).count_of(watched) {
        seen is none
      } else {
        seen is not none and identical(seen, was.value_of(watched))
      }
    }

    if met.size == fail_at { fail Stopped {} }
    met.push(key)
    if key == watched and seen is none { seen = copy value }
    value = later
    keep(key)
  })
}

// Whether the keys that have been met since were in this map, and none of its keys has been missed.
spec fn SpiralMap.has_moved_on(
  self,
  before: Walk<K>,
  had_met: [K],
  walk: Walk<K>,
  met: [K],
) -> Bool {
  walk.has_shown(met) and every key: K {
    if @lacks(key) {
      met.count_of(key) == had_met.count_of(key)
    } else {
      met.count_of(key) + Int(walk.is_due(key)) == had_met.count_of(key) + Int(before.is_due(key))
    }
  }
}

// Whether each key that has been met since has the value `later` or has gone, as `keep` says, and
// every other is as it was.
spec fn SpiralMap.has_edits(
  self,
  before: SpiralMap<K, V>,
  had_met: [K],
  met: [K],
  later: V,
  keep: fn(K) -> Bool,
) -> Bool {
  every key: K {
    if met.count_of(key) == had_met.count_of(key) {
      identical(@value_of(key), before.value_of(key))
    } else {
      identical(@value_of(key), if keep(key) { some(later) } else { none })
    }
  }
}

// A route has only so many positions, so this can't go on forever, unless there are ever more
// seeds.
spec fn Walk.is_nearer_its_end(self, before: Walk<K>, seed: u64) -> Bool {
  (now, was) = (@passed_under(seed), before.passed_under(seed))
  @keeps_other_legs(before, seed)
    and (now > was or (now == was and @waiting.size < before.waiting.size))
}
