// Walks that change values and remove entries.
import spiral { SpiralMap, Walk }
import ../support/keys { Seven }
import ../support/maps { int_map }
import ../support/values { Ticket }
import ./helpers { edit_keys, numbers, read_keys, read_to_end, sevens }

test "an editing slice's removals are ordinary ones, in the order met" {
  var map = int_map(10_000), twin = int_map(10_000), walk = map.walk()
  for _ in 0..30_000 / 7 {
    expect edit_keys(edit map, edit walk, 0, _ => false).is_empty()
    for key in edit_keys(edit map, edit walk, 7, key => key % 10 == 0) {
      if key % 10 != 0 { twin.remove(key) }
    }

    expect (map.size, map.steps, map.memory()) == (twin.size, twin.steps, twin.memory())
  }

  expect walk.has_ended() and map.keys() == twin.keys()
  expect map.size == 1000 and map.bucket_count() == 500 and map.steps.shrunk == 2000
  for key in 0..10_000 by 10 { expect map.get(key) == key + 1 }
  expect edit_keys(edit map, edit walk, 7, _ => false).is_empty() and walk.has_ended()
}

test "an editing walk can remove every one of the keys with equal hashes" {
  var map = sevens(1000), walk = map.walk(), met = List<Seven>()
  for _ in 0..300 { met.append(edit_keys(edit map, edit walk, 10, _ => false)) }
  expect walk.has_ended() and met.size == 1000 and Set.of(met) == Set.of(sevens(1000).keys())
  expect map.is_empty() and map.bucket_count() == 1
}

test "two walks can take turns" {
  var map = int_map(10_000), reader = map.walk(), editor = map.walk()
  var read = List<Int>(), edited = List<Int>()
  for _ in 0..300 {
    read.append(read_keys(map, edit reader, 100))
    edited.append(edit_keys(edit map, edit editor, 100, key => key % 2 == 0))
  }

  evens = numbers(5000).map(n => 2 * n)
  expect reader.has_ended() and read.filter(key => key % 2 == 0).sorted() == evens
  expect editor.has_ended() and edited.sorted() == numbers(10_000)
  expect map.keys().sorted() == evens

  var third = map.walk()
  expect not read_keys(map, edit third, 100).is_empty()
  map.clear()
  expect read_to_end(map, edit third, 100, 300).is_empty()
}

test "a walk that's used on the wrong map doesn't damage it" {
  (size, other_size) = each((3000, 0), (3000, 50), (50, 3000), (0, 3000))
  var map = int_map(size), other = SpiralMap<Int, Int>.new(seed: 5), walk = map.walk()
  for key in 0..other_size { other.put(key, key) }
  var twin = copy other
  for _ in 0..1000 {
    _ = read_keys(map, edit walk, 3)
    for key in edit_keys(edit other, edit walk, 5, key => key % 2 == 0) {
      if key % 2 == 0 { twin.get_or_insert(key, 0) += 1 } else { twin.remove(key) }
    }
  }

  expect walk.has_ended() and twin == other and other.keys() == twin.keys()
}

type Office { tickets: SpiralMap<Text, Ticket>, sweep: Walk<Text>, now: Int }

fn Office.tidy(edit self) {
  @tickets.edit_slice(edit @sweep, 10, (_, edit ticket) => ticket.number > @now)
}

test "a walk can be kept in a record with its map, whose values can't be copied" {
  var tickets = SpiralMap<Text, Ticket>.new()
  for n in 1..=200 {
    _ = tickets.put("{n}".pad_start(n % 50), Ticket { number: n })
  }

  sweep = tickets.walk()
  var office = Office { tickets, sweep, now: 150 }
  for _ in 0..60 { office.tidy() }
  expect office.sweep.has_ended() and office.tickets.size == 50
  for n in 151..=200 {
    expect office.tickets.get("{n}".pad_start(n % 50))?.number == n
  }
}
