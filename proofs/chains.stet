// The buckets' blocks as two plain lists, and what each kind of edit does to their chains.

part of buckets

// Each overflow block's place in its chain, counting from 1 at the oldest, which comes last.
spec data Ranks { of: List<Int> = [] }

spec fn Ranks.with_one_before(self, next: Link) -> Ranks {
  Ranks { of: @of + [(@of.get(next - 1) else 0) + 1] }
}

spec fn Ranks.without(self, link: Link) -> Ranks {
  if 1 <= link <= @of.size { Ranks { of: @of.swap_removed(link - 1) } } else { self }
}

spec data Chains { slots: List<Block>, overflow: List<Overflow>, ranks: List<Int> }

spec fn Buckets.chains(self) -> Chains {
  Chains { slots: @slots.items(), overflow: @overflow.items(), ranks: @ranks.of }
}

spec fn Buckets.is_whole(self) -> Bool {
  @slots.size == @count() and @slots.is_snug() and @overflow.is_snug() and @chains().is_linked()
}

// Whether a link names one of a slot's blocks. no_link names the one in the slot.
spec fn Chains.has_block(self, slot: Int, link: Int) -> Bool {
  0 <= slot < @slots.size
    and (link == 0 or (1 <= link <= @overflow.size and @overflow[link - 1].owner == slot))
}

spec fn Chains.block(self, slot: Int, link: Int) -> Block {
  require @has_block(slot, link)

  if link == 0 { @slots[slot] } else { @overflow[link - 1].block }
}

spec fn Chains.cell(self, slot: Int, link: Int, lane: Lane) -> Cell? {
  if @has_block(slot, link) { @block(slot, link).cells()[lane] } else { none }
}

spec fn Chains.rank(self, link: Int) -> Int {
  if 1 <= link <= @ranks.size { @ranks[link - 1] } else { 0 }
}

spec fn Chains.comes_before(self, a: Int, b: Int) -> Bool {
  b != 0 and (a == 0 or @rank(a) > @rank(b))
}

// Following a slot's links visits each overflow block that it owns, once, and no other.
spec fn Chains.is_linked(self) -> Bool {
  opaque
  @ranks.size == @overflow.size
    and @overflow.size < 1 << 32
    and (every slot in 0..@slots.size { @has_block(slot, @slots[slot].next()) })
    and (every k in 0..@overflow.size {
      @has_block(@overflow[k].owner, @overflow[k].block.next())
        and @ranks[k] == @rank(@overflow[k].block.next()) + 1
        and 1 <= @ranks[k] <= @rank(@slots[@overflow[k].owner].next())
    })
    and every k in 0..@overflow.size {
      every j in 0..@overflow.size {
        if @overflow[j].owner == @overflow[k].owner and @ranks[j] == @ranks[k] { j == k }
      }
    }
}

// No overflow block is empty, and only a chain's newest block has room.
spec fn Chains.is_packed(self) -> Bool { @is_packed_but(no_link) }

// The same, partway through a change that has left one block empty.
spec fn Chains.is_packed_but(self, empty: Link) -> Bool {
  opaque
  (every slot in 0..@slots.size {
    @slots[slot].next() == no_link or @slots[slot].size() == block_cells
  })
    and every k in 0..@overflow.size {
      (@overflow[k].block.size() > 0 or k + 1 == empty)
        and (@overflow[k].block.size() == block_cells or @is_newest(k + 1))
    }
}

spec fn Chains.is_newest(self, link: Int) -> Bool {
  1 <= link <= @overflow.size
    and @overflow[link - 1].owner < @slots.size
    and @slots[@overflow[link - 1].owner].next() == link
}

// How many cells in a slot's chain stand for an item, if the slot holds this bucket.
spec fn Chains.count(self, slot: Int, bucket: Bucket, item: Item) -> Int {
  opaque

  claim result >= 0

  own = if 0 <= slot < @slots.size { @slots[slot].count(bucket, item) } else { 0 }
  own + @overflow.sum(each => each.count(slot, bucket, item))
}

spec fn Overflow.count(self, slot: Int, bucket: Bucket, item: Item) -> Int {
  claim result >= 0

  if @owner == slot { @block.count(bucket, item) } else { 0 }
}

// In a table of `count` buckets, each cell is in the one that covers its position, and its entry
// fits in the turn's mask.
spec fn Chains.is_placed(self, count: BucketCount) -> Bool {
  opaque
  every bucket: Bucket {
    every item: Item {
      if count <= bucket < 2 * count and @count(slot_of(bucket), bucket, item) > 0 {
        fits(item, bucket, count)
      }
    }
  }
}

spec fn fits(item: Item, bucket: Bucket, count: BucketCount) -> Bool {
  covers(bucket, item.position) and item.entry <= entry_mask(level_of(count))
}

// The blocks before the next one in a chain are this one and those before it.
proof fn no_block_is_skipped(chains: Chains, slot: Size, link: Link) {
  require chains.is_linked(), chains.has_block(slot, link)

  spec next = chains.block(slot, link).next()
  claim chains.has_block(slot, next)
  claim every other: Link {
    if chains.has_block(slot, other) {
      (next == no_link or chains.comes_before(other, next))
        == (other == link or chains.comes_before(other, link))
    }
  }
}

proof fn block_is_counted(chains: Chains, slot: Int, link: Int, bucket: Bucket, item: Item) {
  require chains.has_block(slot, link)

  claim chains.block(slot, link).count(bucket, item) <= chains.count(slot, bucket, item)
}

// Names a block that has one of the cells which a chain counts.
spec fn Chains.link_with(self, slot: Int, bucket: Bucket, item: Item) -> Int {
  opaque

  claim if 0 <= slot < @slots.size and @count(slot, bucket, item) > 0 {
    @has_block(slot, result) and @block(slot, result).count(bucket, item) > 0
  }

  if @overflow.find_where(each => each.count(slot, bucket, item) > 0) is some(k) {
    k + 1
  } else {
    0
  }
}
