// Checks two walks against the rules, with any calls between their slices.
import spiral { Loads, SpiralMap, Walk }
import ../support/keys { Clashing }
import ../support/values { Refused }

// A run covers neighboring keys, so that a short list of steps makes a table grow and shrink.
type Run = Int where 1 <= it <= 128
type Limit = Int where 0 <= it <= 40

// An editing slice keeps the multiples of `factor`. Either kind fails once it has met `fail_after`.
data Slice { walker: Bool, is_editing: Bool, limit: Limit, factor: Run, fail_after: Limit? }

// There are few seeds, so that a map often goes back to one.
type Seed = u64 where it < 5

type Step = put(u8, Run) | remove(u8, Run) | slice(Slice) | restart(Bool) | reseed(Seed) | clear
type Script = List<Step> where it.size <= 40

// `stayed` has the keys that have been in the map ever since the walk started.
type Walker { walk: Walk<Clashing>, stayed: Set<Clashing>, met: Set<Clashing> = Set() }

// `twin` has the same calls as `map`, but plain ones in place of the slices.
type World {
  map: SpiralMap<Clashing, Int>,
  twin: SpiralMap<Clashing, Int>,
  walkers: List<Walker> = [],
}

fn World.new_walker(self) -> Walker { Walker { walk: @map.walk(), stayed: Set.of(@map.keys()) } }

fn World.put(edit self, key: Clashing, value: Int) {
  @map.put(key, value)
  @twin.put(key, value)
}

fn World.take_slice(edit self, slice: Slice) {
  edit walker = @walkers[Int(slice.walker)]
  had_ended = walker.walk.has_ended()
  var shown = List<(Clashing, Int)>(), has_failed = false
  {
    if slice.is_editing {
      @map.edit_slice(edit walker.walk, slice.limit, (key, edit value) => {
        if slice.fail_after == shown.size { fail Refused {} }
        shown.push((key, value))
        value += 1
        key.id % slice.factor == 0
      })
    } else {
      @map.read_slice(edit walker.walk, slice.limit, (key, value) => {
        if slice.fail_after == shown.size { fail Refused {} }
        shown.push((key, value))
      })
    }
  } catch Refused {} {
    has_failed = true
  }

  expect shown.size + Int(has_failed) <= slice.limit
  if had_ended {
    expect walker.walk.has_ended() and shown.is_empty() and not has_failed
  }

  for (key, value) in shown {
    expect @twin.get(key) == value and not walker.met.has(key)
    walker.met.add(key)
    if slice.is_editing {
      if key.id % slice.factor == 0 { @twin.put(key, value + 1) } else { @twin.remove(key) }
    }
  }
}

fn World.check(edit self) {
  expect @map.keys() == @twin.keys() and @map.values() == @twin.values()
  expect @map.steps == @twin.steps and @map.memory() == @twin.memory()
  for edit walker in @walkers {
    walker.stayed.retain(key => @twin.has(key))
    if walker.walk.has_ended() { expect walker.met.has_all(walker.stayed) }
  }
}

test "walks keep their rules whatever is done between slices" (
  steps: Script,
  first_size: u8,
  loads: Loads,
  seed: u64,
  is_clashing: Bool,
) {
  keys = List.filled_by(384, id => Clashing { id, group: if is_clashing { id / 20 } else { id } })
  for each_loads in [loads, Loads {}] {
    var world = World {
      map: SpiralMap.new(each_loads, seed),
      twin: SpiralMap.new(each_loads, seed),
    }

    for key in keys[..first_size] { world.put(key, 0) }
    world.walkers = [world.new_walker(), world.new_walker()]
    for number, step in steps {
      match step {
        :put(first, count) => for key in keys[first..][..count] { world.put(key, 100 * number) }
        :remove(first, count) => for key in keys[first..][..count] {
          expect world.map.remove(key) == world.twin.remove(key)
        }
        :slice(slice) => world.take_slice(slice)
        :restart(walker) => world.walkers[Int(walker)] = world.new_walker()
        :reseed(new_seed) => {
          world.map.reseed(new_seed)
          world.twin.reseed(new_seed)
        }
        :clear => {
          world.map.clear()
          world.twin.clear()
        }
      }

      world.check()
    }

    for walker in [false, true] {
      slice = Slice { walker, is_editing: walker, limit: 40, factor: 2, fail_after: none }
      for _ in 0..3 * keys.size / 40 { world.take_slice(slice) }
      expect world.walkers[Int(walker)].walk.has_ended()
      world.check()
    }
  }
}
