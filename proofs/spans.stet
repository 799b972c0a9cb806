// Why going through a bucket's chain lists each entry of a span once.

part of buckets

// How many cells stand for an item in the blocks of a chain that come after this one.
spec fn Chains.count_after(self, link: Int, bucket: Bucket, item: Item) -> Int {
  opaque
  range_list(0, @overflow.size).sum(k => @count_if_after(k, link, bucket, item))
}

spec fn Chains.count_if_after(self, k: Int, link: Int, bucket: Bucket, item: Item) -> Int {
  if 0 <= k < @overflow.size and @comes_before(link, k + 1) {
    @overflow[k].count(slot_of(bucket), bucket, item)
  } else {
    0
  }
}

proof fn chain_starts_in_its_slot(chains: Chains, bucket: Bucket, item: Item) {
  spec slot = slot_of(bucket)

  require chains.has_block(slot, no_link)

  claim chains.count(slot, bucket, item)
    == chains.block(slot, no_link).count(bucket, item) + chains.count_after(no_link, bucket, item)
}

proof fn next_block_is_counted(chains: Chains, link: Link, bucket: Bucket, item: Item) {
  spec slot = slot_of(bucket)

  require chains.is_linked(), chains.has_block(slot, link)

  spec next = chains.block(slot, link).next()
  claim chains.has_block(slot, next)
  claim chains.count_after(link, bucket, item)
    == if next == no_link {
      0
    } else {
      chains.block(slot, next).count(bucket, item) + chains.count_after(next, bucket, item)
    }

  no_block_is_skipped(chains, slot, link)
  if next == no_link {
    prove every k in 0..chains.overflow.size { chains.count_if_after(k, link, bucket, item) == 0 }
  } else {
    sum_differs_at(
      range_list(0, chains.overflow.size),
      next - 1,
      k => chains.count_if_after(k, link, bucket, item),
      k => chains.count_if_after(k, next, bucket, item),
    )
  }
}

// Whether `rest` is one of a bucket's blocks, less some of its cells.
spec fn Buckets.is_part_of_block(self, bucket: Bucket, link: Link, rest: Block) -> Bool {
  @chains().has_block(slot_of(bucket), link)
    and rest.next() == @chains().block(slot_of(bucket), link).next()
    and every item: Item {
      rest.count(bucket, item) <= @chains().block(slot_of(bucket), link).count(bucket, item)
    }
}

// Whether a span's entries have been appended, but for those in `rest` and the blocks after it.
spec fn Buckets.has_listed(
  self,
  span: Span,
  link: Link,
  rest: Block,
  before: [u32],
  entries: [u32],
) -> Bool {
  opaque
  bucket = bucket_of(span.first, @count())
  every item: Item {
    if @is_only_with_its_entry(item) {
      entries.count_of(item.entry)
        == before.count_of(item.entry)
          + if span.has(item.position) {
            @count_of(item) - rest.count(bucket, item) - @chains().count_after(link, bucket, item)
          } else {
            0
          }
    }
  }
}

proof fn nothing_is_listed_yet(buckets: Buckets, span: Span, entries: [u32]) {
  require buckets.is_valid(), span.is_in_one_bucket(buckets.count())

  spec bucket = bucket_of(span.first, buckets.count())
  spec chains = buckets.chains()
  claim chains.has_block(slot_of(bucket), no_link)
    and buckets.has_listed(span, no_link, chains.block(slot_of(bucket), no_link), entries, entries)

  one_bucket_covers(span.first, bucket, buckets.count())
  prove every item: Item {
    chains.count(slot_of(bucket), bucket, item)
      == chains.block(slot_of(bucket), no_link).count(bucket, item)
        + chains.count_after(no_link, bucket, item)
  } by {
    chain_starts_in_its_slot(chains, bucket, item)
  }
}

proof fn cell_was_listed(
  buckets: Buckets,
  span: Span,
  link: Link,
  before: Block,
  rest: Block,
  cell: Cell,
  first: [u32],
  listed: [u32],
  entries: [u32],
) {
  spec bucket = bucket_of(span.first, buckets.count())
  spec lane = before.first_lane()

  require buckets.is_valid(), buckets.is_part_of_block(bucket, link, before)
  require buckets.has_listed(span, link, before, first, listed)
  require 0 <= lane < block_cells, before.cells()[lane] == cell, rest.next() == before.next()
  require rest.cells() == before.cells().with_item_at(lane, none)
  require entries
    == if span.has(cell.position(bucket)) {
      listed + [cell.entry(entry_mask(level_of(bucket)))]
    } else {
      listed
    }

  claim buckets.is_part_of_block(bucket, link, rest)
  claim buckets.has_listed(span, link, rest, first, entries)

  popped = cell.item(bucket)
  cell_was_popped(before, rest, cell, bucket)
  block_is_counted(buckets.chains(), slot_of(bucket), link, bucket, popped)
  prove fits(popped, bucket, buckets.count())
  one_bucket_covers(popped.position, bucket, buckets.count())
  prove buckets.count_of(popped) > 0
  prove entries == if span.has(popped.position) { listed + [popped.entry] } else { listed }
}

proof fn block_was_listed(
  buckets: Buckets,
  span: Span,
  link: Link,
  rest: Block,
  first: [u32],
  entries: [u32],
) {
  spec bucket = bucket_of(span.first, buckets.count())
  spec chains = buckets.chains()

  require buckets.is_valid(), buckets.is_part_of_block(bucket, link, rest), rest.size() == 0
  require buckets.has_listed(span, link, rest, first, entries)

  spec next = rest.next()
  claim chains.has_block(slot_of(bucket), next)
  claim if next != no_link {
    buckets.has_listed(span, next, chains.block(slot_of(bucket), next), first, entries)
  }

  claim if next == no_link {
    every item: Item {
      if buckets.is_only_with_its_entry(item) {
        entries.count_of(item.entry)
          == first.count_of(item.entry)
            + if span.has(item.position) { buckets.count_of(item) } else { 0 }
      }
    }
  }

  empty_block_has_no_items(rest)
  prove every item: Item {
    chains.count_after(link, bucket, item)
      == if next == no_link {
        0
      } else {
        chains.block(slot_of(bucket), next).count(bucket, item)
          + chains.count_after(next, bucket, item)
      }
  } by {
    next_block_is_counted(chains, link, bucket, item)
  }
}
