import splitmix
import ./address { bucket_of }

// These reach the levels that a map would need billions of keys for.
type AnyLevel = Int where 0 <= it <= 31

fn bucket_at(position: Position, level: Level) -> Int { bucket_of(position, 1 << level) }

test "a cell gives back its position and its entry" (seed: u64, level: AnyLevel) {
  for bits in [seed, splitmix.mix(seed), ~seed] {
    position = u32.wrap(bits)
    entry = u32(bits >> 32) & entry_mask(level)
    cell = Cell.new(position, level, entry)
    expect cell.position(bucket_at(position, level)) == position & ~1
    expect cell.entry(entry_mask(level)) == entry
  }
}

test "a split writes each cell as its new bucket would, and can be undone" (seed: u64, size: u8) {
  for level in 0..31 {
    var block = Block.new(), halves = [List<Cell>(), List<Cell>()], restored = List<Cell>()
    for n in 0..Int(size) % (block_cells + 1) {
      bits = splitmix.mix(seed +% u64(n))
      (position, entry) = (u32.wrap(bits), u32(bits >> 32) & entry_mask(level))
      half = bucket_at(position, level + 1) & 1
      block.add(Cell.new(position, level, entry))
      halves[half].push(Cell.new(position, level + 1, entry))
      if half == 0 { restored.push(Cell.new(position, level, entry)) }
    }

    expect cells_of(block.split(level)) == halves[1] and cells_of(block) == halves[0]
    block.set_next(0xffff_ffff)
    block.unsplit(level)
    expect cells_of(block) == restored and block.next() == 0xffff_ffff
  }
}

fn cells_of(take block: Block) -> List<Cell> { List.filled_by(block.size(), _ => block.pop()) }
