import splitmix

// Returns each slot's entries in order, and checks all that the top of buckets.stet says.
fn checked_contents(buckets: Buckets) -> List<List<u32>> {
  var contents = List<List<u32>>(), links = List<Int>()
  for slot in 0..buckets.count() {
    var chain: List<Block> = [buckets.slots.at(slot)], entries = List<u32>()
    while chain[chain.size - 1].next != no_link {
      link = chain[chain.size - 1].next
      links.push(link)
      chain.push(buckets.overflow.at(link - 1))
    }

    for depth, block in chain {
      if depth == 1 { expect block.size() > 0 } else if chain.size > 1 { expect block.size() == 7 }
      for lane in 0..block.size() {
        expect slot_at(block.head[lane], buckets.count()) == slot
        entries.push(block.entries[lane])
      }
    }

    contents.push(entries.sorted())
  }

  // Every overflow block is in exactly one chain, so none has leaked.
  expect links.sorted() == List.filled_by(buckets.overflow.size, index => index + 1)
  contents
}

fn find_cell(buckets: Buckets, cell: Cell) -> Found? {
  buckets.find(cell.position, entry => entry == cell.entry)
}

fn expect_holds_just(buckets: Buckets, cells: [Cell]) {
  expect checked_contents(buckets).flatten().sorted() == cells.map(cell => cell.entry).sorted()
  expect cells.all(cell => find_cell(buckets, cell)?.entry == cell.entry)
}

// A burst adds cells that either share one position or are scattered, so that chains get long.
type Burst = Int where 0 <= it <= 24

type Step =
  | add_same(u8, Burst)
  | add_scattered(Burst)
  | remove(u8, Burst)
  | renumber(u8)
  | grow
  | shrink

type Steps = List<Step> where it.size <= 40

test "every cell stays findable after each step" (steps: Steps) {
  var buckets = Buckets.new(), cells = List<Cell>(), entry: u32 = 0
  for step in steps {
    match step {
      :add_same(high, count) => for _ in 0..count {
        cells.push(Cell { position: u32(high) << 24, entry })
        buckets.add(cells[cells.size - 1])
        entry += 1
      }
      :add_scattered(count) => for _ in 0..count {
        cells.push(Cell { position: u32.wrap(splitmix.mix(entry)), entry })
        buckets.add(cells[cells.size - 1])
        entry += 1
      }
      :remove(pick, count) => for _ in 0..min(count, cells.size) {
        cell = cells.remove(Int(pick) % cells.size)
        buckets.remove(try find_cell(buckets, cell))
        expect find_cell(buckets, cell) is none
      }
      :renumber(pick) => if not cells.is_empty() {
        edit cell = cells[Int(pick) % cells.size]
        buckets.renumber(try find_cell(buckets, cell), entry)
        cell.entry = entry
        entry += 1
      }
      :grow => _ = buckets.grow()
      :shrink => if buckets.count() > 1 { _ = buckets.shrink() }
    }

    expect_holds_just(buckets, cells)
  }
}

fn scattered(count: Size) -> Buckets {
  var buckets = Buckets.new()
  for n in 0..count {
    buckets.add(Cell { position: u32.wrap(splitmix.mix(u64(n))), entry: u32(n) })
  }

  buckets
}

test "a growth step moves cells from one slot to one new slot, and leaves the rest" {
  var buckets = scattered(500)
  for count in 1..150 {
    before = checked_contents(buckets)
    moved = buckets.grow()
    after = checked_contents(buckets)
    retired = slot_of(count)
    expect after.size == count + 1 and moved == before[retired].size
    expect (after[retired] + after[count]).sorted() == before[retired]
    for slot in 0..count {
      if slot != retired { expect after[slot] == before[slot] }
    }
  }
}

test "a shrinking step undoes a growth step" {
  var buckets = scattered(500), history = List<List<List<u32>>>()
  for _ in 1..150 {
    history.push(checked_contents(buckets))
    _ = buckets.grow()
  }

  for before in reverse history {
    newest = checked_contents(buckets)[before.size]
    expect buckets.shrink() == newest.size
    expect checked_contents(buckets) == before
  }
}

test "an empty lane isn't mistaken for entry 0 at position 0" {
  expect Buckets.new().find(0, _ => true) is none
}
