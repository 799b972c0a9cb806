// Why a step of growing or shrinking keeps every item.

part of buckets

// Whether the cells of some blocks from this bucket can go in a table of `count` buckets.
spec fn all_fit(blocks: [Block], bucket: Bucket, count: BucketCount) -> Bool {
  every item: Item {
    if count_among(blocks, bucket, item) > 0 { fits(item, bucket, count) }
  }
}

spec fn Buckets.has_gained(self, before: Buckets, blocks: [Block], bucket: Bucket) -> Bool {
  @is_valid() and every item: Item {
    @count_of(item) == before.count_of(item) + count_among(blocks, bucket, item)
  }
}

proof fn one_more_block(blocks: [Block], at: Int, bucket: Bucket) {
  require 0 <= at < blocks.size

  claim every item: Item {
    count_among(blocks[..at + 1], bucket, item)
      == count_among(blocks[..at], bucket, item) + blocks[at].count(bucket, item)
  }

  claim every item: Item {
    blocks[at].count(bucket, item) <= count_among(blocks, bucket, item)
  } by {
    sum_without(blocks, at, block => block.count(bucket, item))
  }
}

proof fn one_more_was_given_up(
  first: Buckets,
  before: Buckets,
  after: Buckets,
  slot: Size,
  blocks: [Block],
  block: Block,
) {
  require before.has_given_up(first, slot, blocks), after.has_given_up(before, slot, [block])

  claim after.has_given_up(first, slot, blocks + [block])

  prove every bucket: Bucket {
    every item: Item {
      count_among(blocks + [block], bucket, item)
        == count_among(blocks, bucket, item) + count_among([block], bucket, item)
    }
  }
}

// A slot that has no overflow block counts only its own block's cells.
proof fn lone_block_is_the_chain(chains: Chains, slot: Size, bucket: Bucket, item: Item) {
  require chains.is_linked(), slot < chains.slots.size, chains.slots[slot].next() == no_link

  claim chains.count(slot, bucket, item) == chains.slots[slot].count(bucket, item)

  prove every each in chains.overflow { each.count(slot, bucket, item) == 0 }
}

// Whether the block in the retired bucket's slot has been split, with its odd half in a new slot.
spec fn Chains.is_split_of(self, before: Chains, retired: BucketCount) -> Bool {
  slot = slot_of(retired)
  retired < address.max_buckets
    and slot < retired
    and before.slots.size == retired
    and @slots.size == retired + 1
    and @overflow == before.overflow
    and @ranks == before.ranks
    and (every each in 0..retired { each == slot or @slots[each] == before.slots[each] })
    and before.slots[slot].next() == no_link
    and @slots[slot].next() == no_link
    and @slots[retired].next() == no_link
    and block.is_half(@slots[slot], before.slots[slot], level_of(retired), false)
    and block.is_half(@slots[retired], before.slots[slot], level_of(retired), true)
}

proof fn split_keeps_the_chains(was: Chains, now: Chains, retired: BucketCount) {
  require was.is_linked(), was.is_packed(), now.is_split_of(was, retired)

  claim now.is_linked() and now.is_packed()
}

// What a split leaves in each bucket that's in use after it.
proof fn count_after_split(
  was: Chains,
  now: Chains,
  retired: BucketCount,
  bucket: Bucket,
  item: Item,
) {
  require was.is_linked(), now.is_linked(), now.is_split_of(was, retired), was.is_placed(retired)
  require retired < bucket <= 2 * retired + 1

  claim now.count(slot_of(bucket), bucket, item)
    == if bucket < 2 * retired {
      was.count(slot_of(bucket), bucket, item)
    } else if covers(bucket, item.position) {
      was.count(slot_of(retired), retired, item)
    } else {
      0
    }

  slot = slot_of(retired)
  if bucket < 2 * retired {
    address.slots_are_not_shared(retired, bucket, retired)
    one_bucket_covers(item.position, bucket, retired)
  } else {
    address.growth_reuses_the_retired_slot(retired)
    lone_block_is_the_chain(was, slot, retired, item)
    lone_block_is_the_chain(now, slot, 2 * retired, item)
    lone_block_is_the_chain(now, retired, 2 * retired + 1, item)
    block.halves_share_the_items(
      was.slots[slot],
      now.slots[slot],
      now.slots[retired],
      retired,
      item,
    )
    block.halves_cover_the_bucket(retired, item.position)
  }
}

// A table that has given up a bucket's overflow blocks lacks just their items.
proof fn overflow_was_taken(before: Buckets, after: Buckets, bucket: Bucket, blocks: [Block]) {
  spec count = before.count()

  require before.is_valid(),
    count <= bucket < 2 * count,
    after.has_given_up(before, slot_of(bucket), blocks)

  claim after.is_valid() and all_fit(blocks, bucket, count)
  claim before.has_gained(after, blocks, bucket)

  slot_is_its_own(bucket, count)
  prove every item: Item {
    0 <= count_among(blocks, bucket, item) <= before.count_in(bucket, item)
  } by {
    prove after.count_in(bucket, item) >= 0
  }

  prove all_fit(blocks, bucket, count)
  prove after.chains().is_placed(count)
  prove every item: Item {
    before.count_of(item) == after.count_of(item) + count_among(blocks, bucket, item)
  } by {
    one_bucket_covers(item.position, bucket, count)
  }
}

proof fn bucket_was_split(first: Buckets, before: Buckets, after: Buckets, blocks: [Block]) {
  spec retired = first.count()
  spec was = before.chains()
  spec now = after.chains()

  require first.is_valid(), before.has_given_up(first, slot_of(retired), blocks)
  require after.count() == retired + 1,
    after.slots.is_snug(),
    after.overflow.is_snug(),
    now.is_split_of(was, retired)

  claim after.is_valid() and all_fit(blocks, retired, retired + 1)
  claim first.has_gained(after, blocks, retired)

  overflow_was_taken(first, before, retired, blocks)
  split_keeps_the_chains(was, now, retired)
  block.masks_grow_with_the_level(level_of(retired), level_of(retired + 1))
  prove every bucket: Bucket {
    every item: Item {
      if retired < bucket < 2 * retired + 2 and now.count(slot_of(bucket), bucket, item) > 0 {
        fits(item, bucket, retired + 1)
      }
    }
  } by {
    count_after_split(was, now, retired, bucket, item)
  }

  prove now.is_placed(retired + 1)
  prove every item: Item { after.count_of(item) == before.count_of(item) } by {
    bucket = bucket_of(item.position, retired + 1)
    address.growth_empties_one_bucket(item.position, retired)
    one_bucket_covers(item.position, bucket, retired + 1)
    one_bucket_covers(item.position, retired, retired)
    block.halves_cover_the_bucket(retired, item.position)
    count_after_split(was, now, retired, bucket, item)
  }
}

// A valid table has an item only in the bucket that covers it.
proof fn item_is_in_one_bucket(buckets: Buckets, bucket: Bucket, item: Item) {
  require buckets.is_valid(), buckets.count() <= bucket < 2 * buckets.count()

  claim buckets.count_in(bucket, item)
    == if covers(bucket, item.position) { buckets.count_of(item) } else { 0 }

  one_bucket_covers(item.position, bucket, buckets.count())
}

proof fn only_the_retired_bucket_moved(before: Buckets, after: Buckets) {
  spec retired = before.count()

  require before.is_valid(), after.count() == retired + 1, after.holds_the_same_as(before)

  claim after.has_retired_one_bucket(before)

  prove every item: Item {
    after.count_in(2 * retired, item) + after.count_in(2 * retired + 1, item)
      == before.count_in(retired, item)
  } by {
    item_is_in_one_bucket(before, retired, item)
    item_is_in_one_bucket(after, 2 * retired, item)
    item_is_in_one_bucket(after, 2 * retired + 1, item)
    block.halves_cover_the_bucket(retired, item.position)
  }

  prove every item: Item {
    every bucket in retired + 1..2 * retired {
      after.count_in(bucket, item) == before.count_in(bucket, item)
    }
  } by {
    item_is_in_one_bucket(before, bucket, item)
    item_is_in_one_bucket(after, bucket, item)
  }
}
