// Why a cell is where the mapping says, between any two steps.

part of buckets

spec fn Buckets.is_candidate(self, home: Home, link: Link, lane: Int) -> Bool {
  0 <= lane < block_cells
    and @chains().has_block(home.slot, link)
    and @chains().block(home.slot, link).cells()[lane] is some(cell)
    and cell.may_have(home.position)
}

spec fn Buckets.entry_at(self, slot: Size, link: Link, lane: Int) -> u32 {
  if 0 <= lane < block_cells
      and @chains().has_block(slot, link)
      and @chains().block(slot, link).cells()[lane] is some(cell) {
    cell.entry(@turn.entry_mask)
  } else {
    0
  }
}

// Whether a search has got to this block, and has rejected every candidate before it.
spec fn Buckets.has_searched_up_to(
  self,
  home: Home,
  link: Link,
  is_wanted: fn(u32) -> Bool,
) -> Bool {
  @chains().has_block(home.slot, link) and every seen: Link {
    every lane in 0..block_cells {
      if @chains().comes_before(seen, link) and @is_candidate(home, seen, lane) {
        not is_wanted(@entry_at(home.slot, seen, lane))
      }
    }
  }
}

// Whether `lanes` has only candidates of this block, and the search has rejected the others.
spec fn Buckets.has_searched_all_but(
  self,
  home: Home,
  link: Link,
  lanes: u32,
  is_wanted: fn(u32) -> Bool,
) -> Bool {
  lanes < 1 << block_cells and every lane in 0..block_cells {
    if has_bit32(lanes, lane) {
      @is_candidate(home, link, lane)
    } else if @is_candidate(home, link, lane) {
      not is_wanted(@entry_at(home.slot, link, lane))
    }
  }
}

proof fn lowest_bit(lanes: u32) {
  require lanes != 0
  claim has_bit32(lanes, lanes.trailing_zeros())
  claim every lane in 0..32 {
    has_bit32(lanes & (lanes - 1), lane)
      == (has_bit32(lanes, lane) and lane != lanes.trailing_zeros())
  }
}

// Of the buckets in use, just one covers a position, and that's the one that bucket_of returns.
proof fn one_bucket_covers(position: Position, bucket: Bucket, count: BucketCount) {
  require count <= bucket < 2 * count

  claim covers(bucket, position) == (bucket_of(position, count) == bucket)
  claim level_of(count) <= level_of(bucket)
  claim slot_of(bucket) < count
}

proof fn cell_is_in_its_bucket(buckets: Buckets, home: Home, link: Link, lane: Int) {
  spec chains = buckets.chains()
  spec bucket = bucket_of(home.position, buckets.count())
  claim if buckets.is_valid()
      and buckets.is_current(home)
      and chains.has_block(home.slot, link)
      and 0 <= lane < block_cells
      and chains.block(home.slot, link).cells()[lane] is some(cell) {
    bucket_of(cell.item(bucket).position, buckets.count()) == bucket
      and cell.entry(buckets.turn.entry_mask) == cell.item(bucket).entry
      and buckets.count_of(cell.item(bucket)) > 0
  }

  if buckets.is_valid()
      and buckets.is_current(home)
      and chains.has_block(home.slot, link)
      and 0 <= lane < block_cells
      and chains.block(home.slot, link).cells()[lane] is some(cell) {
    item = cell.item(bucket)
    prove chains.block(home.slot, link).count(bucket, item) > 0
    block_is_counted(chains, home.slot, link, bucket, item)
    prove fits(item, bucket, buckets.count())
    one_bucket_covers(item.position, bucket, buckets.count())
    block.narrower_mask_reads_the_entry(cell, bucket, level_of(buckets.count()))
  }
}

proof fn unused_bit_is_ignored(position: Position, count: BucketCount) {
  claim bucket_of(position & ~1, count) == bucket_of(position, count)
}

proof fn every_item_has_a_candidate(buckets: Buckets, home: Home) {
  claim every entry: u32 {
    if buckets.is_valid()
        and buckets.is_current(home)
        and buckets.count_of(item_for(home.position, entry)) > 0 {
      any link: Link {
        any lane in 0..block_cells {
          buckets.is_candidate(home, link, lane)
            and buckets.entry_at(home.slot, link, lane) == entry
        }
      }
    }
  } by {
    chains = buckets.chains()
    item = item_for(home.position, entry)
    bucket = bucket_of(home.position, buckets.count())
    unused_bit_is_ignored(home.position, buckets.count())
    one_bucket_covers(home.position, bucket, buckets.count())
    link = chains.link_with(home.slot, bucket, item)
    lane = chains.block(home.slot, link).lane_with(bucket, item)
    cell_is_in_its_bucket(buckets, home, Link(link), lane)
    if chains.block(home.slot, link).cells()[lane] is some(cell) {
      block.tag_is_the_items(cell, bucket, home.position)
    }

    prove buckets.is_candidate(home, Link(link), lane)
      and buckets.entry_at(home.slot, Link(link), lane) == entry
  }
}

proof fn lone_block_decides(buckets: Buckets, home: Home, block: Block) {
  require buckets.is_valid(),
    buckets.is_current(home),
    buckets.chains().slots.get(home.slot) == block

  claim if block.candidates(home.position) == 0 and block.next() == no_link {
    every entry: u32 { buckets.count_of(item_for(home.position, entry)) == 0 }
  }

  if block.candidates(home.position) == 0 and block.next() == no_link {
    every_item_has_a_candidate(buckets, home)
    prove every link: Link {
      if buckets.chains().has_block(home.slot, link) { link == no_link }
    }
  }
}

// A search that has finished one block can go on to the next, or else has rejected every item.
proof fn block_was_searched(buckets: Buckets, home: Home, link: Link, is_wanted: fn(u32) -> Bool) {
  require buckets.is_valid(), buckets.is_current(home)
  require buckets.has_searched_up_to(home, link, is_wanted),
    buckets.has_searched_all_but(home, link, 0, is_wanted)

  spec next = buckets.chains().block(home.slot, link).next()
  claim if next != no_link { buckets.has_searched_up_to(home, next, is_wanted) }
  claim if next == no_link {
    every entry: u32 {
      if buckets.count_of(item_for(home.position, entry)) > 0 { not is_wanted(entry) }
    }
  }

  chains = buckets.chains()
  no_block_is_skipped(chains, home.slot, link)
  if next == no_link {
    prove every seen: Link {
      every lane in 0..block_cells {
        if buckets.is_candidate(home, seen, lane) {
          not is_wanted(buckets.entry_at(home.slot, seen, lane))
        }
      }
    }

    every_item_has_a_candidate(buckets, home)
  }
}
