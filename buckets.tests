import splitmix
import ./address { slot_at }
import ./route { Route }

// A table of one bucket can number this many entries, which is twice what a map gives it.
const max_entries = 512

fn Buckets.add_item(edit self, item: Item) { @add(@home(item.position), item.entry) }

// Returns each slot's entries in order, and checks all that the top of buckets.stet says.
fn checked_contents(buckets: Buckets) -> List<List<u32>> {
  var contents = List.filled(buckets.count(), List<u32>()), links = List<Int>()
  for bucket in buckets.count()..2 * buckets.count() {
    slot = slot_of(bucket)
    var chain: List<Block> = [buckets.slots.at(slot)], entries = List<u32>()
    while chain[chain.size - 1].next() != no_link {
      link = chain[chain.size - 1].next()
      links.push(link)
      chain.push(buckets.linked(link))
      expect buckets.overflow.at(link - 1).owner == slot
    }

    for depth, block in chain {
      if depth == 1 { expect block.size() > 0 } else if chain.size > 1 { expect block.is_full() }
      var rest = copy block
      for _ in 0..block.size() {
        cell = rest.pop()
        expect slot_at(cell.position(bucket), buckets.count()) == slot
        entries.push(cell.entry(buckets.turn.entry_mask))
      }
    }

    contents[slot] = entries.sorted()
  }

  // Every overflow block is in exactly one chain, so none has leaked.
  expect links.sorted() == List.filled_by(buckets.overflow.size, index => index + 1)
  contents
}

fn find_cell(buckets: Buckets, cell: Item) -> Found? {
  buckets.find(buckets.home(cell.position), entry => entry == cell.entry)
}

fn expect_holds_just(buckets: Buckets, cells: [Item]) {
  expect checked_contents(buckets).flatten().sorted() == cells.map(cell => cell.entry).sorted()
  expect cells.all(cell => find_cell(buckets, cell)?.entry == cell.entry)
  expect not cells.any(cell => buckets.rules_out(buckets.home(cell.position)))
}

// A burst adds cells that either share one position or are scattered, so that chains get long.
type Burst = Int where 0 <= it <= 24

type Step =
  | add_same(u8, Burst)
  | add_scattered(Burst)
  | remove(u8, Burst)
  | renumber(u8)
  | grow
  | shrink

type Steps = List<Step> where it.size <= 40

test "every cell stays findable after each step" (steps: Steps) {
  var buckets = Buckets.new(), cells = List<Item>(), entry: u32 = 0
  for step in steps {
    match step {
      :add_same(high, count) => for _ in 0..min(count, max_entries - Int(entry)) {
        cells.push(Item { position: u32(high) << 24, entry })
        buckets.add_item(cells[cells.size - 1])
        entry += 1
      }
      :add_scattered(count) => for _ in 0..min(count, max_entries - Int(entry)) {
        cells.push(Item { position: u32.wrap(splitmix.mix(entry)), entry })
        buckets.add_item(cells[cells.size - 1])
        entry += 1
      }
      :remove(pick, count) => for _ in 0..min(count, cells.size) {
        cell = cells.remove(Int(pick) % cells.size)
        buckets.remove(try find_cell(buckets, cell))
        expect find_cell(buckets, cell) is none
      }
      :renumber(pick) => if not cells.is_empty() and entry < max_entries {
        edit cell = cells[Int(pick) % cells.size]
        buckets.renumber(cell.position, cell.entry, entry)
        cell.entry = entry
        entry += 1
      }
      :grow => _ = buckets.grow()
      :shrink => if buckets.count() > 1 { _ = buckets.shrink() }
    }

    expect_holds_just(buckets, cells)
  }
}

fn scattered(count: Size) -> Buckets {
  var buckets = Buckets.new()
  for n in 0..count {
    buckets.add_item(Item { position: u32.wrap(splitmix.mix(u64(n))), entry: u32(n) })
  }

  buckets
}

test "a growth step moves cells from one slot to one new slot, and leaves the rest" {
  var buckets = scattered(500)
  for count in 1..150 {
    before = checked_contents(buckets)
    moved = buckets.grow()
    after = checked_contents(buckets)
    retired = slot_of(count)
    expect after.size == count + 1 and moved == before[retired].size
    expect (after[retired] + after[count]).sorted() == before[retired]
    for slot in 0..count {
      if slot != retired { expect after[slot] == before[slot] }
    }
  }
}

test "a shrinking step undoes a growth step" {
  var buckets = scattered(500), history = List<List<List<u32>>>()
  for _ in 1..150 {
    history.push(checked_contents(buckets))
    _ = buckets.grow()
  }

  for before in reverse history {
    newest = checked_contents(buckets)[before.size]
    expect buckets.shrink() == newest.size
    expect checked_contents(buckets) == before
  }
}

test "a span lists just its own entries, from every block of its bucket" {
  (count, key_count) = each((1, 0), (1, 64), (5, 0), (5, 8), (100, 500))
  var buckets = scattered(500), route = Route.new(key_count)
  for _ in 1..count { _ = buckets.grow() }
  while route.advance(count) is some(span) {
    var entries = List<u32>()
    buckets.list_entries(span, edit entries)
    expect entries.sorted()
      == List.filled_by(500, n => u32(n)).filter(n => span.has(u32.wrap(splitmix.mix(n))))
  }
}

test "an empty lane isn't mistaken for entry 0 at position 0" {
  buckets = Buckets.new()
  expect buckets.find(buckets.home(0), _ => true) is none
  expect buckets.guess(buckets.home(0)) is none and buckets.rules_out(buckets.home(0))
}
