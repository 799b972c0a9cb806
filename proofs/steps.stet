// Why a step of growing or shrinking keeps every item.

part of buckets

// Whether the cells of some blocks from this bucket can go in a table of `count` buckets.
spec fn all_fit(blocks: [Block], bucket: Bucket, count: BucketCount) -> Bool {
  every item: Item {
    if count_among(blocks, bucket, item) > 0 { fits(item, bucket, count) }
  }
}

spec fn Buckets.has_gained(self, before: Buckets, blocks: [Block], bucket: Bucket) -> Bool {
  @is_valid() and every item: Item {
    @count_of(item) == before.count_of(item) + count_among(blocks, bucket, item)
  }
}

proof fn one_more_was_given_up(
  first: Buckets,
  before: Buckets,
  after: Buckets,
  slot: Size,
  blocks: [Block],
  block: Block,
) {
  require before.has_given_up(first, slot, blocks), after.has_given_up(before, slot, [block])

  claim after.has_given_up(first, slot, blocks + [block])

  prove every bucket: Bucket {
    every item: Item {
      count_among(blocks + [block], bucket, item)
        == count_among(blocks, bucket, item) + count_among([block], bucket, item)
    }
  }
}

// A slot that has no overflow block counts only its own block's cells.
proof fn lone_block_is_the_chain(chains: Chains, slot: Size, bucket: Bucket, item: Item) {
  require chains.is_linked(), slot < chains.slots.size, chains.slots[slot].next() == no_link

  claim chains.count(slot, bucket, item) == chains.slots[slot].count(bucket, item)

  prove every each in chains.overflow { each.count(slot, bucket, item) == 0 }
}

// Whether the block in the retired bucket's slot has been split, with its odd half in a new slot.
spec fn Chains.is_split_of(self, before: Chains, retired: BucketCount) -> Bool {
  slot = slot_of(retired)
  retired < address.max_buckets
    and slot < retired
    and before.slots.size == retired
    and @slots.size == retired + 1
    and @overflow == before.overflow
    and @ranks == before.ranks
    and (every each in 0..retired { each == slot or @slots[each] == before.slots[each] })
    and before.slots[slot].next() == no_link
    and @slots[slot].next() == no_link
    and @slots[retired].next() == no_link
    and block.is_half(@slots[slot], before.slots[slot], level_of(retired), false)
    and block.is_half(@slots[retired], before.slots[slot], level_of(retired), true)
}

proof fn split_keeps_the_chains(was: Chains, now: Chains, retired: BucketCount) {
  require was.is_linked(), was.is_packed(), now.is_split_of(was, retired)

  claim now.is_linked() and now.is_packed()
}

// What a split leaves in each bucket that's in use after it.
proof fn count_after_split(
  was: Chains,
  now: Chains,
  retired: BucketCount,
  bucket: Bucket,
  item: Item,
) {
  require was.is_linked(), now.is_linked(), now.is_split_of(was, retired), was.is_placed(retired)
  require retired < bucket <= 2 * retired + 1

  claim now.count(slot_of(bucket), bucket, item)
    == if bucket < 2 * retired {
      was.count(slot_of(bucket), bucket, item)
    } else if covers(bucket, item.position) {
      was.count(slot_of(retired), retired, item)
    } else {
      0
    }

  slot = slot_of(retired)
  if bucket < 2 * retired {
    address.slots_are_not_shared(retired, bucket, retired)
    one_bucket_covers(item.position, bucket, retired)
  } else {
    address.growth_reuses_the_retired_slot(retired)
    lone_block_is_the_chain(was, slot, retired, item)
    lone_block_is_the_chain(now, slot, 2 * retired, item)
    lone_block_is_the_chain(now, retired, 2 * retired + 1, item)
    block.halves_share_the_items(
      was.slots[slot],
      now.slots[slot],
      now.slots[retired],
      retired,
      item,
    )
    block.halves_cover_the_bucket(retired, item.position)
  }
}

// A table that has given up a bucket's overflow blocks lacks just their items.
proof fn overflow_was_taken(before: Buckets, after: Buckets, bucket: Bucket, blocks: [Block]) {
  spec count = before.count()

  require before.is_valid(),
    count <= bucket < 2 * count,
    after.has_given_up(before, slot_of(bucket), blocks)

  claim after.is_valid() and all_fit(blocks, bucket, count)
  claim before.has_gained(after, blocks, bucket)

  slot_is_its_own(bucket, count)
  prove every item: Item {
    0 <= count_among(blocks, bucket, item) <= before.count_in(bucket, item)
  }

  prove all_fit(blocks, bucket, count)
  prove after.chains().is_placed(count)
  prove every item: Item {
    before.count_of(item) == after.count_of(item) + count_among(blocks, bucket, item)
  } by {
    one_bucket_covers(item.position, bucket, count)
  }
}

proof fn bucket_was_split(first: Buckets, before: Buckets, after: Buckets, blocks: [Block]) {
  spec retired = first.count()
  spec was = before.chains()
  spec now = after.chains()

  require first.is_valid(), before.has_given_up(first, slot_of(retired), blocks)
  require after.count() == retired + 1,
    after.slots.is_snug(),
    after.overflow.is_snug(),
    now.is_split_of(was, retired)

  claim after.is_valid() and all_fit(blocks, retired, retired + 1)
  claim first.has_gained(after, blocks, retired)

  overflow_was_taken(first, before, retired, blocks)
  split_keeps_the_chains(was, now, retired)
  prove every bucket: Bucket {
    every item: Item {
      if retired < bucket < 2 * retired + 2 and now.count(slot_of(bucket), bucket, item) > 0 {
        fits(item, bucket, retired + 1)
      }
    }
  } by {
    count_after_split(was, now, retired, bucket, item)
  }

  prove every item: Item { after.count_of(item) == before.count_of(item) } by {
    bucket = bucket_of(item.position, retired + 1)
    address.growth_empties_one_bucket(item.position, retired)
    one_bucket_covers(item.position, bucket, retired + 1)
    count_after_split(was, now, retired, bucket, item)
  }
}

// A valid table has an item only in the bucket that covers it.
proof fn item_is_in_one_bucket(buckets: Buckets, bucket: Bucket, item: Item) {
  require buckets.is_valid(), buckets.count() <= bucket < 2 * buckets.count()

  claim buckets.count_in(bucket, item)
    == if covers(bucket, item.position) { buckets.count_of(item) } else { 0 }

  one_bucket_covers(item.position, bucket, buckets.count())
}

proof fn only_the_retired_bucket_moved(before: Buckets, after: Buckets) {
  spec retired = before.count()

  require before.is_valid(), after.count() == retired + 1, after.holds_the_same_as(before)

  claim after.has_retired_one_bucket(before)

  prove every item: Item {
    after.count_in(2 * retired, item) + after.count_in(2 * retired + 1, item)
      == before.count_in(retired, item)
  } by {
    item_is_in_one_bucket(before, retired, item)
    block.halves_cover_the_bucket(retired, item.position)
  }
}

// Whether a slot's blocks have been rewritten for a merge, either before `link` or all of them, and
// nothing else has changed.
spec fn Chains.is_unsplit_up_to(
  self,
  before: Chains,
  slot: Size,
  link: Link?,
  level: Level,
) -> Bool {
  level <= 30
    and @slots.size == before.slots.size
    and @overflow.size == before.overflow.size
    and @ranks == before.ranks
    and before.has_block(slot, link else no_link)
    and (every each in 0..@slots.size {
      is_unsplit_if(each == slot and link != no_link, @slots[each], before.slots[each], level)
    })
    and every k in 0..@overflow.size {
      is_done = before.overflow[k].owner == slot
        and (link is none or before.comes_before(k + 1, link else no_link))
      @overflow[k].owner == before.overflow[k].owner
        and is_unsplit_if(is_done, @overflow[k].block, before.overflow[k].block, level)
    }
}

spec fn is_unsplit_if(is_done: Bool, now: Block, was: Block, level: Level) -> Bool {
  require level <= 30

  if is_done {
    block.is_unsplit(now, was, level) and now.next() == was.next() and now.size() == was.size()
  } else {
    now == was
  }
}

proof fn one_more_was_unsplit(
  first: Chains,
  before: Chains,
  after: Chains,
  slot: Size,
  link: Link,
  level: Level,
) {
  require first.is_linked(),
    before.is_unsplit_up_to(first, slot, link, level),
    after.differs_only_in(before, slot, link)
  require is_unsplit_if(true, after.block(slot, link), before.block(slot, link), level)

  spec next = after.block(slot, link).next()
  claim after.is_unsplit_up_to(first, slot, if next == no_link { none } else { some(next) }, level)

  prove before.block(slot, link) == first.block(slot, link)
}

// Whether the last slot is gone, and nothing else has changed.
spec fn Buckets.has_popped(self, before: Buckets, odd: Block) -> Bool {
  was = before.chains()
  @count() == before.count() - 1
    and @slots.is_snug()
    and @overflow.is_snug()
    and odd.next() == no_link
    and was.slots == @chains().slots + [odd]
    and was.overflow == @chains().overflow
    and was.ranks == @chains().ranks
}

proof fn last_slot_was_popped(
  first: Buckets,
  before: Buckets,
  after: Buckets,
  odd: Block,
  blocks: [Block],
) {
  require before.has_given_up(first, after.count(), blocks), after.has_popped(before, odd)

  claim after.is_whole() and after.chains().is_packed() and slot_of(after.count()) < after.count()

  prove every each in before.chains().overflow { each.owner != after.count() }
  prove after.chains().is_linked()
}

proof fn unsplit_keeps_the_chains(was: Chains, now: Chains, slot: Size, level: Level) {
  require was.is_linked(), was.is_packed(), now.is_unsplit_up_to(was, slot, none, level)

  claim now.is_linked() and now.is_packed()
}

// What rewriting the even bucket's chain leaves in each bucket that's in use after a merge.
proof fn count_after_unsplit(
  was: Chains,
  now: Chains,
  merged: BucketCount,
  bucket: Bucket,
  item: Item,
) {
  spec slot = slot_of(merged)

  require merged < address.max_buckets, merged <= bucket < 2 * merged, was.slots.size == merged
  require now.is_unsplit_up_to(was, slot, none, level_of(merged))
  require every each: Item {
    if was.count(slot, 2 * merged, each) > 0 { each.entry <= entry_mask(level_of(merged)) }
  }

  spec old_bucket = if bucket == merged { 2 * merged } else { bucket }
  claim now.count(slot_of(bucket), bucket, item) == was.count(slot_of(bucket), old_bucket, item)

  one_bucket_covers(item.position, bucket, merged)
  if bucket == merged {
    prove every link in 0..was.overflow.size + 1 {
      if was.has_block(slot, link) {
        now.block(slot, link).count(merged, item) == was.block(slot, link).count(2 * merged, item)
      }
    } by {
      prove every each: Item {
        was.block(slot, link).count(2 * merged, each) <= was.count(slot, 2 * merged, each)
      } by {
        block_is_counted(was, slot, link, 2 * merged, each)
      }

      block.unsplit_keeps_the_items(now.block(slot, link), was.block(slot, link), merged, item)
    }

    prove now.block(slot, 0).count(merged, item) == was.block(slot, 0).count(2 * merged, item)
  } else {
    address.slots_are_not_shared(merged, bucket, merged)
  }

  same_counts_add_up(now.overflow, was.overflow, slot_of(bucket), bucket, old_bucket, item)
}

proof fn buckets_were_merged(
  first: Buckets,
  before: Buckets,
  popped: Buckets,
  after: Buckets,
  odd: Block,
  blocks: [Block],
) {
  spec merged = after.count()
  spec now = after.chains()

  require first.is_valid(), first.entries_fit(merged)
  require before.has_given_up(first, merged, blocks), popped.has_popped(before, odd)
  require after.has_same_shape(popped),
    now.is_unsplit_up_to(popped.chains(), slot_of(merged), none, level_of(merged))

  spec newest = 2 * merged + 1
  claim after.is_valid() and all_fit(blocks, newest, merged)
  claim every item: Item {
    if odd.count(newest, item) > 0 { fits(item, newest, merged) }
  }

  claim every item: Item {
    first.count_of(item)
      == after.count_of(item) + odd.count(newest, item) + count_among(blocks, newest, item)
  }

  address.growth_reuses_the_retired_slot(merged)
  overflow_was_taken(first, before, newest, blocks)
  last_slot_was_popped(first, before, popped, odd, blocks)
  unsplit_keeps_the_chains(popped.chains(), now, slot_of(merged), level_of(merged))
  prove every item: Item { 0 <= count_among(blocks, newest, item) }
  prove before.entries_fit(merged)
  prove every bucket: Bucket {
    every item: Item {
      if merged <= bucket < 2 * merged and after.count_in(bucket, item) > 0 {
        fits(item, bucket, merged)
      }
    }
  } by {
    count_after_merge(before, popped, after, odd, bucket, item)
  }

  prove now.is_placed(merged)
  prove every item: Item {
    before.count_of(item) == after.count_of(item) + odd.count(newest, item)
      and if odd.count(newest, item) > 0 { covers(newest, item.position) }
  } by {
    bucket = bucket_of(item.position, merged)
    one_bucket_covers(item.position, bucket, merged)
    one_bucket_covers(item.position, merged, merged)
    block.halves_cover_the_bucket(merged, item.position)
    count_after_merge(before, popped, after, odd, bucket, item)
    item_is_in_one_bucket(before, newest, item)
    lone_block_is_the_chain(before.chains(), merged, newest, item)
  }
}

// Until the odd bucket's cells are added, the merged one has the even one's items.
proof fn count_after_merge(
  before: Buckets,
  popped: Buckets,
  after: Buckets,
  odd: Block,
  bucket: Bucket,
  item: Item,
) {
  spec merged = after.count()

  require before.is_valid(),
    before.entries_fit(merged),
    popped.has_popped(before, odd),
    popped.count() == merged
  require after.chains().is_unsplit_up_to(popped.chains(), slot_of(merged), none, level_of(merged))
  require merged <= bucket < 2 * merged

  spec old_bucket = if bucket == merged { 2 * merged } else { bucket }
  claim after.count_in(bucket, item)
    == if covers(old_bucket, item.position) { before.count_of(item) } else { 0 }
  claim if covers(old_bucket, item.position) { covers(bucket, item.position) }

  address.growth_reuses_the_retired_slot(merged)
  block.halves_cover_the_bucket(merged, item.position)
  one_bucket_covers(item.position, bucket, merged)
  one_bucket_covers(item.position, merged, merged)
  prove every each: Item {
    if popped.chains().count(slot_of(merged), 2 * merged, each) > 0 {
      each.entry <= entry_mask(level_of(merged))
    }
  } by {
    prove popped.chains().count(slot_of(merged), 2 * merged, each)
      == before.count_in(2 * merged, each)
    item_is_in_one_bucket(before, 2 * merged, each)
  }

  count_after_unsplit(popped.chains(), after.chains(), merged, bucket, item)
  prove popped.chains().count(slot_of(bucket), old_bucket, item)
    == before.count_in(old_bucket, item)
}
