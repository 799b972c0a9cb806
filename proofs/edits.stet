// What each kind of edit does to the chains, and to the items that they hold.

part of buckets

// Whether one slot's chain has lost a cell or gained one or both, and the rest have the same cells.
spec fn Buckets.has_swapped(self, before: Buckets, slot: Size, gone: Cell?, added: Cell?) -> Bool {
  @is_whole() and @count() == before.count() and every each: Size {
    every bucket: Bucket {
      every item: Item {
        @chains().count(each, bucket, item)
          == before.chains().count(each, bucket, item)
            + if each == slot {
              Int(stands_for(added, bucket, item)) - Int(stands_for(gone, bucket, item))
            } else {
              0
            }
      }
    }
  }
}

// Whether some overflow blocks have left one slot's chain, and the slots' own blocks have the same
// cells.
spec fn Buckets.has_given_up(self, before: Buckets, slot: Size, blocks: [Block]) -> Bool {
  @is_whole()
    and @count() == before.count()
    and @chains().has_given_up(before.chains(), slot, blocks)
}

spec fn Chains.has_given_up(self, before: Chains, slot: Size, blocks: [Block]) -> Bool {
  @is_packed()
    and @slots.size == before.slots.size
    and (every each in 0..@slots.size { @slots[each].cells() == before.slots[each].cells() })
    and every each: Size {
      every bucket: Bucket {
        every item: Item {
          @count(each, bucket, item)
            == before.count(each, bucket, item)
              - if each == slot { count_among(blocks, bucket, item) } else { 0 }
        }
      }
    }
}

spec fn count_among(blocks: [Block], bucket: Bucket, item: Item) -> Int {
  blocks.sum(block => block.count(bucket, item))
}

// Whether the cells in the slots' own blocks are where they were, apart from one that was found.
spec fn Chains.has_same_spots(self, before: Chains, found: Found) -> Bool {
  @slots.size == before.slots.size and every slot in 0..@slots.size {
    every lane in 0..block_cells {
      (slot == found.slot and found.link == no_link and lane == found.lane)
        or @slots[slot].cells()[lane] == before.slots[slot].cells()[lane]
    }
  }
}

// Whether only the cells of one block can have changed.
spec fn Chains.differs_only_in(self, before: Chains, slot: Size, link: Link) -> Bool {
  @has_same_other_blocks(before, slot, link)
    and @block(slot, link).next() == before.block(slot, link).next()
}

spec fn Chains.has_same_other_blocks(self, before: Chains, slot: Size, link: Link) -> Bool {
  @slots.size == before.slots.size
    and @overflow.size == before.overflow.size
    and @ranks == before.ranks
    and before.has_block(slot, link)
    and @has_block(slot, link)
    and (every each in 0..@slots.size {
      (each == slot and link == no_link) or @slots[each] == before.slots[each]
    })
    and every k in 0..@overflow.size { k + 1 == link or @overflow[k] == before.overflow[k] }
}

proof fn block_was_rewritten(before: Chains, after: Chains, slot: Size, link: Link) {
  require before.is_linked(), after.differs_only_in(before, slot, link)

  claim after.is_linked()
  claim every each: Size {
    every bucket: Bucket {
      every item: Item {
        after.count(each, bucket, item)
          == before.count(each, bucket, item)
            + if each == slot {
              after.block(slot, link).count(bucket, item)
                - before.block(slot, link).count(bucket, item)
            } else {
              0
            }
      }
    }
  }

  if link != no_link {
    prove after.overflow == before.overflow.with_item_at(link - 1, after.overflow[link - 1])
  }
}

proof fn lane_was_written(before: Buckets, after: Buckets, slot: Size, link: Link, lane: Lane) {
  spec was = before.chains()
  spec now = after.chains()

  require before.is_whole(), after.has_written(before, slot, link, lane, now.cell(slot, link, lane))

  claim after.has_swapped(before, slot, was.cell(slot, link, lane), now.cell(slot, link, lane))
  claim now.differs_only_in(was, slot, link)

  block_was_rewritten(was, now, slot, link)
  block.lane_changes_the_counts(was.block(slot, link), now.block(slot, link), lane)
}

spec fn Buckets.has_same_shape(self, before: Buckets) -> Bool {
  @count() == before.count() and @slots.is_snug() and @overflow.is_snug()
}

// Whether the only change is to one lane, which has this in it now.
spec fn Buckets.has_written(
  self,
  before: Buckets,
  slot: Size,
  link: Link,
  lane: Lane,
  cell: Cell?,
) -> Bool {
  was = before.chains()
  @has_same_shape(before)
    and @chains().differs_only_in(was, slot, link)
    and @chains().block(slot, link).cells()
      == was.block(slot, link).cells().with_item_at(lane, cell)
}

proof fn newest_gained_a_cell(before: Buckets, after: Buckets, slot: Size, lane: Lane, cell: Cell) {
  spec was = before.chains()

  require before.is_whole(), slot < before.count(), was.slots[slot].next() != no_link

  spec newest = was.slots[slot].next()

  require was.is_packed_but(newest), after.has_written(before, slot, newest, lane, cell)
  require was.cell(slot, newest, lane) is none, after.chains().block(slot, newest).size() > 0

  claim after.has_swapped(before, slot, none, cell) and after.chains().is_packed()

  lane_was_written(before, after, slot, newest, lane)
}

proof fn lone_block_lost_a_cell(before: Buckets, after: Buckets, found: Found) {
  spec was = before.chains()

  require before.is_valid(),
    was.has_block(found.slot, found.link),
    was.slots[found.slot].next() == no_link
  require after.has_written(before, found.slot, no_link, found.lane, none)

  claim after.has_swapped(before, found.slot, was.cell(found.slot, found.link, found.lane), none)
  claim after.chains().is_packed() and after.chains().has_same_spots(was, found)

  prove found.link == no_link
  lane_was_written(before, after, found.slot, no_link, found.lane)
}

proof fn newest_lost_a_cell(before: Buckets, after: Buckets, slot: Size, lane: Lane) {
  spec was = before.chains()

  require before.is_valid(), slot < before.count(), was.slots[slot].next() != no_link

  spec newest = was.slots[slot].next()

  require after.has_written(before, slot, newest, lane, none)

  claim after.has_swapped(before, slot, was.cell(slot, newest, lane), none)
  claim after.chains().is_packed_but(newest) and after.chains().slots == was.slots

  lane_was_written(before, after, slot, newest, lane)
}

// A cell has moved from a chain's newest block, to take the place of one that was found.
proof fn hole_was_filled(
  before: Buckets,
  popped: Buckets,
  after: Buckets,
  found: Found,
  filler: Cell,
) {
  spec was = before.chains()
  spec slot = found.slot

  require before.is_valid(), was.has_block(slot, found.link)

  spec newest = was.slots[slot].next()

  require newest != no_link, newest != found.link, was.has_block(slot, newest)

  spec lane = was.block(slot, newest).first_lane()

  require 0 <= lane < block_cells, was.cell(slot, newest, lane) == filler
  require popped.has_written(before, slot, newest, lane, none)
  require after.has_written(popped, slot, found.link, found.lane, filler)
  require after.chains().block(slot, found.link).size() == was.block(slot, found.link).size()

  claim after.has_swapped(before, slot, was.cell(slot, found.link, found.lane), none)
  claim after.chains().is_packed_but(newest) and after.chains().has_same_spots(was, found)

  newest_lost_a_cell(before, popped, slot, lane)
  lane_was_written(popped, after, slot, found.link, found.lane)
  prove popped.chains().cell(slot, found.link, found.lane) == was.cell(slot, found.link, found.lane)
  prove after.chains().cell(slot, found.link, found.lane) == filler
}

// Whether a cell that was found is gone, which may have left the block at `empty` with no cells.
spec fn Buckets.has_lost(self, before: Buckets, found: Found, empty: Link) -> Bool {
  was = before.chains()
  @has_swapped(before, found.slot, was.cell(found.slot, found.link, found.lane), none)
    and @chains().is_packed_but(empty)
    and @chains().has_same_spots(was, found)
}

proof fn empty_block_was_released(
  before: Buckets,
  lighter: Buckets,
  after: Buckets,
  found: Found,
  empty: Block,
) {
  require lighter.has_swapped(
    before,
    found.slot,
    before.chains().cell(found.slot, found.link, found.lane),
    none,
  )
  require lighter.chains().has_same_spots(before.chains(), found)
  require after.has_given_up(lighter, found.slot, [empty]), empty.size() == 0

  claim after.has_lost(before, found, no_link)

  block.empty_block_has_no_items(empty)
  prove every bucket: Bucket {
    every item: Item { count_among([empty], bucket, item) == 0 }
  }
}

// An empty block has gone in at the front of a chain.
proof fn block_was_linked(before: Buckets, after: Buckets, slot: Size) {
  spec was = before.chains()
  spec now = after.chains()
  spec last = was.overflow.size

  require before.is_whole(), after.has_same_shape(before)
  require slot < was.slots.size, now.slots.size == was.slots.size, now.overflow.size == last + 1
  require every each in 0..was.slots.size { each == slot or now.slots[each] == was.slots[each] }
  require now.slots[slot].cells() == was.slots[slot].cells(), now.slots[slot].next() == last + 1
  require now.overflow == was.overflow + [now.overflow[last]], now.overflow[last].owner == slot
  require now.overflow[last].block.size() == 0,
    now.overflow[last].block.next() == was.slots[slot].next()
  require now.ranks == was.ranks + [was.rank(was.slots[slot].next()) + 1]

  require was.is_packed(),
    was.slots[slot].size() == block_cells,
    now.slots[slot].size() == block_cells
  require was.slots[slot].next() == no_link
    or was.block(slot, was.slots[slot].next()).size() == block_cells

  claim after.has_swapped(before, slot, none, none) and now.is_packed_but(Link(last + 1))

  prove now.is_linked()
  block.empty_block_has_no_items(now.overflow[last].block)
}

// Whether a slot's newest overflow block is gone and the last one has moved into the gap, with
// `moved_to` in each link that named the last.
spec fn Chains.is_release_of(self, before: Chains, slot: Size, moved_to: Link) -> Bool {
  require slot < before.slots.size, 1 <= before.slots[slot].next() <= before.overflow.size

  gap = before.slots[slot].next()
  last = before.overflow.size
  @slots.size == before.slots.size
    and @overflow.size == last - 1
    and before.ranks.size == last
    and @ranks == before.ranks.swap_removed(gap - 1)
    and (every each in 0..@slots.size {
      next = if each == slot {
        before.overflow[gap - 1].block.next()
      } else {
        before.slots[each].next()
      }

      is_relinked(@slots[each], before.slots[each], if next == last { moved_to } else { next })
    })
    and every k in 0..last - 1 {
      was = before.overflow[if k == gap - 1 { last - 1 } else { k }]
      @overflow[k].owner == was.owner
        and is_relinked(
          @overflow[k].block,
          was.block,
          if was.block.next() == last { moved_to } else { was.block.next() },
        )
    }
}

spec fn is_relinked(block: Block, was: Block, next: Link) -> Bool {
  block.cells() == was.cells() and block.size() == was.size() and block.next() == next
}

// Only one block linked to the last, so changing that link finishes a release.
proof fn moved_block_was_relinked(
  was: Chains,
  unlinked: Chains,
  now: Chains,
  slot: Size,
  link: Link,
) {
  spec last = was.overflow.size

  require was.is_linked(), slot < was.slots.size, 1 <= was.slots[slot].next() < last
  require unlinked.is_release_of(was, slot, Link(last))

  spec gap = was.slots[slot].next()
  spec owner = was.overflow[last - 1].owner

  require now.has_same_other_blocks(unlinked, owner, link),
    unlinked.block(owner, link).next() == last
  require is_relinked(now.block(owner, link), unlinked.block(owner, link), gap)

  claim now.is_release_of(was, slot, gap)

  prove every each in 0..now.slots.size {
    if unlinked.slots[each].next() == last { each == owner and link == no_link }
  }

  prove every k in 0..last - 1 {
    if unlinked.overflow[k].block.next() == last { link == k + 1 }
  }
}

proof fn block_was_released(was: Chains, now: Chains, slot: Size) {
  require was.is_linked(), slot < was.slots.size, 1 <= was.slots[slot].next() <= was.overflow.size

  spec gap = was.slots[slot].next()

  require was.is_packed_but(gap), now.is_release_of(was, slot, gap)

  claim now.is_linked()
  claim now.is_packed()
  claim every each: Size {
    every bucket: Bucket {
      every item: Item {
        now.count(each, bucket, item)
          == was.count(each, bucket, item) - was.overflow[gap - 1].count(each, bucket, item)
      }
    }
  } by {
    rest = was.overflow.swap_removed(gap - 1)
    same_counts_add_up(now.overflow, rest, each, bucket, bucket, item)
  }
}

proof fn same_counts_add_up(
  a: [Overflow],
  b: [Overflow],
  slot: Int,
  in_a: Bucket,
  in_b: Bucket,
  item: Item,
) {
  require a.size == b.size,
    every k in 0..a.size { a[k].count(slot, in_a, item) == b[k].count(slot, in_b, item) }

  claim a.sum(each => each.count(slot, in_a, item)) == b.sum(each => each.count(slot, in_b, item))
}

// A change to the cells of one bucket is the same change to the table's items.
proof fn cells_were_swapped(
  before: Buckets,
  after: Buckets,
  bucket: Bucket,
  gone: Cell?,
  added: Cell?,
) {
  spec count = before.count()

  require before.is_valid(), count <= bucket < 2 * count
  require after.has_swapped(before, slot_of(bucket), gone, added), after.chains().is_packed()
  require if gone is some(cell) { covers(bucket, cell.item(bucket).position) }
  require if added is some(cell) { fits(cell.item(bucket), bucket, count) }

  claim after.has_changed(before, item_in(gone, bucket), item_in(added, bucket))

  slot_is_its_own(bucket, count)
  prove after.chains().is_placed(count)
  prove every item: Item {
    after.count_of(item)
      == before.count_of(item)
        - Int(item_in(gone, bucket) == item)
        + Int(item_in(added, bucket) == item)
  } by {
    one_bucket_covers(item.position, bucket, count)
  }
}

spec fn item_in(lane: Cell?, bucket: Bucket) -> Item? {
  if lane is some(cell) { cell.item(bucket) } else { none }
}

proof fn slot_is_its_own(bucket: Bucket, count: BucketCount) {
  require count <= bucket < 2 * count

  claim every other: Bucket {
    if count <= other < 2 * count and other != bucket { slot_of(other) != slot_of(bucket) }
  } by {
    address.slots_are_not_shared(min(other, bucket), max(other, bucket), count)
  }
}

proof fn cell_was_added(before: Buckets, after: Buckets, home: Home, entry: u32, cell: Cell) {
  require before.is_valid(), before.is_current(home), entry <= before.turn.entry_mask
  require cell == Cell.new(home.position, home.level, entry)
  require after.has_swapped(before, home.slot, none, cell), after.chains().is_packed()

  spec item = item_for(home.position, entry)
  spec bucket = bucket_of(home.position, before.count())
  claim after.has_changed(before, none, item)
  claim cell.item(bucket) == item and bucket_of(item.position, before.count()) == bucket

  unused_bit_is_ignored(home.position, before.count())
  one_bucket_covers(home.position, bucket, before.count())
  one_bucket_covers(item.position, bucket, before.count())
  block.masks_grow_with_the_level(level_of(before.count()), home.level)
  cells_were_swapped(before, after, bucket, none, cell)
}

proof fn cell_was_removed(before: Buckets, after: Buckets, found: Found) {
  spec cell = before.chains().cell(found.slot, found.link, found.lane)

  require before.is_valid(), before.holds(found)
  require after.has_swapped(before, found.slot, cell, none), after.chains().is_packed()

  claim after.has_changed(before, found.item, none)

  bucket = bucket_of(found.item.position, before.count())
  one_bucket_covers(found.item.position, bucket, before.count())
  cells_were_swapped(before, after, bucket, cell, none)
}

proof fn cell_was_renumbered(
  before: Buckets,
  after: Buckets,
  slot: Size,
  link: Link,
  lane: Lane,
  item: Item,
  to: u32,
) {
  spec was = before.chains().cell(slot, link, lane)

  require before.can_renumber(item, item.entry, to), before.is_at(slot, link, lane, item)
  require was is some(cell)
    and after.has_written(before, slot, link, lane, cell.renumbered(item.entry, to))
  require after.chains().block(slot, link).size() == before.chains().block(slot, link).size()

  claim after.has_changed(before, item, Item { ..item, entry: to })

  lane_was_written(before, after, slot, link, lane)
  prove after.chains().is_packed()
  bucket = bucket_of(item.position, before.count())
  one_bucket_covers(item.position, bucket, before.count())
  block.masks_grow_with_the_level(level_of(before.count()), level_of(bucket))
  if was is some(cell) {
    block.renumbering_keeps_the_position(cell, bucket, to)
    cells_were_swapped(before, after, bucket, cell, cell.renumbered(item.entry, to))
  }
}
