// Why a cell stands for the same item however it's packed, split and merged.

part of block

// A cell gives back what was packed into it, at every level.
proof fn cells_read_back(position: Position, entry: u32, bucket: Bucket) {
  spec level = level_of(bucket)
  claim if covers(bucket, position) and entry <= entry_mask(level) {
    Cell { tag: tag_of(position), word: u32.wrap(u64(position & ~511) << level) | entry }.item(
      bucket
    ) == item_for(position, entry)
  }
}

// A split loses no item and makes none up, and each goes to the half that covers its position.
pub proof fn halves_share_the_items(
  whole: Block,
  even: Block,
  odd: Block,
  bucket: Bucket,
  item: Item,
) {
  require bucket < address.max_buckets
  require is_half(even, whole, level_of(bucket), false), is_half(odd, whole, level_of(bucket), true)

  claim even.count(2 * bucket, item) + odd.count(2 * bucket + 1, item) == whole.count(bucket, item)
  claim if covers(bucket, item.position) {
    (if covers(2 * bucket, item.position) {
      odd.count(2 * bucket + 1, item)
    } else {
      even.count(2 * bucket, item)
    }) == 0
  }

  prove every lane in 0..block_cells {
    Int(stands_for(even.cells()[lane], 2 * bucket, item))
          + Int(stands_for(odd.cells()[lane], 2 * bucket + 1, item))
        == Int(stands_for(whole.cells()[lane], bucket, item))
      and if covers(bucket, item.position) {
        not if covers(2 * bucket, item.position) {
          stands_for(odd.cells()[lane], 2 * bucket + 1, item)
        } else {
          stands_for(even.cells()[lane], 2 * bucket, item)
        }
      }
  } by {
    if whole.cells()[lane] is some(cell) { split_keeps_a_cell(cell, bucket) }
  }
}

// Whether a block is the odd or the even half that a split makes of `whole`.
pub spec fn is_half(half: Block, whole: Block, level: Level, odd: Bool) -> Bool {
  require level <= 30

  every lane in 0..block_cells {
    half.cells()[lane] == in_half(whole.cells()[lane], level, odd)
  }
}

spec fn in_half(lane: Cell?, level: Level, odd: Bool) -> Cell? {
  require level <= 30

  if lane is some(cell) and is_odd(cell, level) == odd { deeper(cell, level) } else { none }
}

// Whether a split sends a cell to the odd one of the two new buckets.
spec fn is_odd(cell: Cell, level: Level) -> Bool {
  require level <= 30

  if level < 23 { cell.word >= 1 << 31 } else { (cell.tag >> (30 - level)) & 1 == 1 }
}

// A cell as a split rewrites it.
spec fn deeper(cell: Cell, level: Level) -> Cell {
  Cell {
    tag: cell.tag,
    word: (cell.word & entry_mask(level)) | ((cell.word & ~entry_mask(level)) <<% 1),
  }
}

proof fn split_keeps_a_cell(cell: Cell, bucket: Bucket) {
  require bucket < address.max_buckets

  spec level = level_of(bucket)
  spec half = 2 * bucket + Int(is_odd(cell, level))
  claim deeper(cell, level).item(half) == cell.item(bucket) by { cases level }
  claim if covers(bucket, cell.item(bucket).position) { covers(half, cell.item(bucket).position) }
}

pub proof fn halves_cover_the_bucket(bucket: Bucket, position: Position) {
  require bucket < address.max_buckets
  claim Int(covers(bucket, position))
    == Int(covers(2 * bucket, position)) + Int(covers(2 * bucket + 1, position))
}

proof fn masks_divide(used: u32, odd: u32) {
  claim every lane in 0..32 {
    has_bit32(used & odd, lane) == (has_bit32(used, lane) and has_bit32(odd, lane))
  }

  claim every lane in 0..32 {
    has_bit32(used & ~odd, lane) == (has_bit32(used, lane) and not has_bit32(odd, lane))
  }

  claim if used <= all_lanes {
    (used & odd).count_ones() + (used & ~odd).count_ones() == used.count_ones()
  }
}

// A merge keeps every item too, as long as their entries fit in the smaller mask.
pub proof fn unsplit_keeps_the_items(block: Block, even: Block, bucket: Bucket, item: Item) {
  require bucket < address.max_buckets, is_unsplit(block, even, level_of(bucket))
  require every each: Item {
    if even.count(2 * bucket, each) > 0 { each.entry <= entry_mask(level_of(bucket)) }
  }

  claim block.count(bucket, item) == even.count(2 * bucket, item)

  prove every lane in 0..block_cells {
    stands_for(block.cells()[lane], bucket, item)
      == stands_for(even.cells()[lane], 2 * bucket, item)
  } by {
    if even.cells()[lane] is some(cell) {
      prove even.count(2 * bucket, cell.item(2 * bucket)) > 0
      unsplit_keeps_a_cell(cell, bucket)
    }
  }
}

// Whether a block is what a merge makes of `even`.
pub spec fn is_unsplit(block: Block, even: Block, level: Level) -> Bool {
  require level <= 30

  every lane in 0..block_cells { block.cells()[lane] == merged(even.cells()[lane], level) }
}

spec fn merged(lane: Cell?, level: Level) -> Cell? {
  require level <= 30

  if lane is some(cell) { shallower(cell, level) } else { none }
}

// A cell as a merge rewrites it.
spec fn shallower(cell: Cell, level: Level) -> Cell {
  require level <= 30

  Cell {
    tag: cell.tag,
    word: (cell.word & entry_mask(level + 1)) | ((cell.word & ~entry_mask(level + 1)) >> 1),
  }
}

proof fn unsplit_keeps_a_cell(cell: Cell, bucket: Bucket) {
  require bucket < address.max_buckets

  spec level = level_of(bucket)
  claim if cell.item(2 * bucket).entry <= entry_mask(level) {
    shallower(cell, level).item(bucket) == cell.item(2 * bucket)
  }
}

// A lookup reads every cell with the turn's mask, which in a newer bucket is a bit narrower.
pub proof fn narrower_mask_reads_the_entry(cell: Cell, bucket: Bucket, level: Level) {
  require level <= level_of(bucket), cell.item(bucket).entry <= entry_mask(level)

  claim cell.entry(entry_mask(level)) == cell.item(bucket).entry
}

pub proof fn tag_is_the_items(cell: Cell, bucket: Bucket, position: Position) {
  require cell.item(bucket).position == position & ~1

  claim cell.may_have(position)
}

// Names a lane that has one of the cells which a block counts.
pub spec fn Block.lane_with(self, bucket: Bucket, item: Item) -> Int {
  opaque

  claim 0 <= result < block_cells
  claim if @count(bucket, item) > 0 { stands_for(@cells()[result], bucket, item) }

  @cells().find_where(lane => stands_for(lane, bucket, item)) else 0
}

pub proof fn empty_block_has_no_items(block: Block) {
  claim if block.size() == 0 {
    every bucket: Bucket {
      every item: Item { block.count(bucket, item) == 0 }
    }
  }
}

pub proof fn renumbering_keeps_the_position(cell: Cell, bucket: Bucket, to: u32) {
  require to <= entry_mask(level_of(bucket))

  spec item = cell.item(bucket)
  claim cell.renumbered(item.entry, to).item(bucket) == Item { ..item, entry: to }
}

pub proof fn masks_grow_with_the_level(low: Level, high: Level) {
  require low <= high

  claim entry_mask(low) <= entry_mask(high)
}

pub proof fn lane_changes_the_counts(before: Block, after: Block, lane: Lane) {
  require after.cells() == before.cells().with_item_at(lane, after.cells()[lane])

  claim every bucket: Bucket {
    every item: Item {
      after.count(bucket, item)
        == before.count(bucket, item)
          - Int(stands_for(before.cells()[lane], bucket, item))
          + Int(stands_for(after.cells()[lane], bucket, item))
    }
  }
}

pub proof fn cell_was_popped(before: Block, after: Block, cell: Cell, bucket: Bucket) {
  spec lane = before.first_lane()

  require 0 <= lane < block_cells,
    before.cells()[lane] == cell,
    after.cells() == before.cells().with_item_at(lane, none)

  spec popped = cell.item(bucket)
  claim every item: Item {
    after.count(bucket, item) == before.count(bucket, item) - Int(item == popped)
  }

  claim before.count(bucket, popped) > 0
  claim item_for(popped.position, cell.entry(entry_mask(level_of(bucket)))) == popped
}
