// The table itself, which finds an entry's number from its key's position. It never sees a key.
//
// A bucket is a block in its slot, and a chain of overflow blocks if it needs them. No overflow
// block is empty, and the newest comes first in its chain. All of a chain's other blocks are full,
// including the one in the slot.

part proofs/chains, proofs/buckets, proofs/edits, proofs/steps, proofs/spans

import ./address { Bucket, BucketCount, Level, Position, bucket_level, bucket_of, slot_of }
import ./block {
  cell_was_popped, empty_block_has_no_items, Block, Cell, Item, Lane, Link, block_bytes,
  block_cells, covers, entry_mask, item_for, level_of, no_link, stands_for,
}
import ./pages { Pages }
import ./route { Span }
import ./turn { Home, Turn, home_of }

// `owner` is the slot whose chain has this block.
type Overflow { block: Block, owner: u32 }

const overflow_bytes = block_bytes + 4

// Where a cell was found. Any change to the table makes it stale. `link` is no_link if the cell is
// in the slot's own block.
pub type Found {
  slot: Size,
  link: Link,
  lane: Lane,
  pub readonly entry: u32,
  pub readonly item: ProofOnly<Item>,
}

// A lane of a slot's own block. Its cell stays there until it's removed or the table takes a step.
pub type Spot { slot: Size, lane: Lane }

// Every entry's number has to fit in the turn's entry_mask, even after a shrinking step. The claims
// are about a table that `is_valid`, and every change keeps it so.
pub type Buckets {
  slots: Pages<Block>,
  overflow: Pages<Overflow>,
  turn: Turn,
  ranks: ProofOnly<Ranks>,
}

pub fn Buckets.new() -> Buckets {
  claim result.is_valid() and result.count() == 1
  claim every item: Item { result.count_of(item) == 0 }

  var slots = Pages<Block>.new()
  slots.push(Block.new())
  Buckets { slots, overflow: Pages.new(), turn: Turn.new(1), ranks: proof_only(Ranks {}) }
}

pub fn Buckets.count(self) -> BucketCount { @turn.count }

pub inline fn Buckets.home(self, position: Position) -> Home { @turn.home(position) }

pub inline fn Buckets.prefetch(self, position: Position) { @slots.prefetch(@home(position).slot) }

fn Buckets.linked(self, link: Link) -> edit Block { @overflow.at(link - 1).block }

fn Buckets.block(self, slot: Size, link: Link) -> edit Block {
  if link == no_link { @slots.at(slot) } else { @linked(link) }
}

// Returns the first cell in the slot's own block that may have this position. If the key is in the
// table, this is its cell 99 times in 100.
pub inline fn Buckets.guess(self, home: Home) -> Found? {
  claim if @is_valid() and @is_current(home) and result is some(found) { @holds(found) }

  block = @slots.at(home.slot)
  lanes = block.candidates(home.position)
  if lanes == 0 { return none }
  lane = lanes.trailing_zeros()
  proof cell_is_in_its_bucket(self, home, no_link, lane)
  @found_at(home, no_link, lane, block.cell(lane))
}

inline fn Buckets.found_at(self, home: Home, link: Link, lane: Lane, cell: Cell) -> Found {
  Found {
    slot: home.slot,
    link,
    lane,
    entry: cell.entry(@turn.entry_mask),
    item: proof_only(cell.item(bucket_of(home.position, @count()))),
  }
}

// Returns true only if no cell has this position, and 98 times in 100 if none does.
pub inline fn Buckets.rules_out(self, home: Home) -> Bool {
  claim if @is_valid() and @is_current(home) and result {
    every entry: u32 { @count_of(item_for(home.position, entry)) == 0 }
  }

  block = @slots.at(home.slot)
  proof if @is_valid() and @is_current(home) { lone_block_decides(self, home, block) }
  block.candidates(home.position) == 0 and block.next() == no_link
}

// Finds the cell that may have this position, and has an entry that `is_wanted` accepts.
pub inline fn Buckets.find(self, home: Home, is_wanted: fn(u32) -> Bool) -> Found? {
  spec is_ready = @is_valid() and @is_current(home)
  claim if is_ready and result is some(found) { @holds(found) and is_wanted(found.entry) }
  claim if is_ready and result is none {
    every entry: u32 {
      if @count_of(item_for(home.position, entry)) > 0 { not is_wanted(entry) }
    }
  }

  var link = no_link
  loop {
    invariant if is_ready { @has_searched_up_to(home, link, is_wanted) }

    block = @block(home.slot, link)
    prove if is_ready { block == @chains().block(home.slot, link) }
    var lanes = block.candidates(home.position)
    while lanes != 0 {
      invariant if is_ready { @has_searched_all_but(home, link, lanes, is_wanted) }

      lane = lanes.trailing_zeros()
      proof cell_is_in_its_bucket(self, home, link, lane)
      proof lowest_bit(lanes)
      found = @found_at(home, link, lane, block.cell(lane))
      if is_wanted(found.entry) { return found }
      lanes &= lanes - 1
    }

    proof if is_ready { block_was_searched(self, home, link, is_wanted) }
    link = block.next()
    if link == no_link { return none }
  }
}

// Appends the entries whose positions are in a span, which has to lie within one bucket.
pub fn Buckets.list_entries(self, span: Span, edit entries: List<u32>) {
  spec is_ready = @is_valid() and span.is_in_one_bucket(@count())
  claim if is_ready {
    every item: Item {
      if @is_only_with_its_entry(item) {
        entries.count_of(item.entry)
          == (old entries).count_of(item.entry)
            + if span.has(item.position) { @count_of(item) } else { 0 }
      }
    }
  }

  bucket = bucket_of(span.first, @count())
  mask = entry_mask(bucket_level(bucket))
  var link = no_link
  proof if is_ready { nothing_is_listed_yet(self, span, entries) }
  loop {
    invariant if is_ready {
      @chains().has_block(slot_of(bucket), link)
        and @has_listed(span, link, @chains().block(slot_of(bucket), link), old entries, entries)
    }

    var rest = copy @block(slot_of(bucket), link)
    while rest.size() > 0 {
      // The span's entries have been listed, but for those in `rest` and in the later blocks.
      invariant if is_ready {
        @is_part_of_block(bucket, link, rest)
          and @has_listed(span, link, rest, old entries, entries)
      }

      spec (before, listed) = (rest, entries)
      cell = rest.pop()
      if span.has(cell.position(bucket)) { entries.push(cell.entry(mask)) }
      proof if is_ready {
        cell_was_listed(self, span, link, before, rest, cell, old entries, listed, entries)
      }
    }

    proof if is_ready {
      block_was_listed(self, span, link, rest, old entries, entries)
    }

    link = rest.next()
    if link == no_link { return }
  }
}

// Returns where the cell went, unless that's an overflow block.
pub inline fn Buckets.add(edit self, home: Home, entry: u32) -> ignorable Spot? {
  require entry <= @turn.entry_mask

  spec is_ready = (old self).is_valid() and (old self).is_current(home)
  spec item = item_for(home.position, entry)
  claim if is_ready { @has_changed(old self, none, item) }
  claim if is_ready and result is some(spot) { @holds_at(spot, item) }

  cell = Cell.new(home.position, home.level, entry)
  edit block = @slots.at(home.slot)
  spot: Spot? = if block.is_full() {
    @add_to_overflow(home.slot, cell)
    none
  } else {
    lane = block.add(cell)
    proof if is_ready { lane_was_written(old self, self, home.slot, no_link, lane) }
    Spot { slot: home.slot, lane }
  }

  proof if is_ready { cell_was_added(old self, self, home, entry, cell) }
  spot
}

fn Buckets.add_to_overflow(edit self, slot: Size, cell: Cell) {
  spec is_ready =
    (old self).is_valid() and slot < (old self).count() and (old self).slots.items()[slot].is_full()
  claim if is_ready {
    @has_swapped(old self, slot, none, cell) and @chains().is_packed()
  }

  next = @slots.at(slot).next()
  if next == no_link or @linked(next).is_full() {
    var block = Block.new()
    block.set_next(next)
    @overflow.push(Overflow { block, owner: u32(slot) })
    @slots.at(slot).set_next(Link(@overflow.size))
    @ranks = proof_only(@ranks.with_one_before(next))
    proof if is_ready { block_was_linked(old self, self, slot) }
  }

  spec before = self
  newest = @slots.at(slot).next()
  lane = @linked(newest).add(cell)
  proof if is_ready { newest_gained_a_cell(before, self, slot, lane, cell) }
}

// Makes a cell refer to another entry.
pub inline fn Buckets.renumber_at(edit self, spot: Spot, from: u32, to: u32) {
  claim every item: Item {
    if (old self).can_renumber(item, from, to) and (old self).holds_at(spot, item) {
      @has_changed(old self, item, Item { ..item, entry: to })
    }
  } by {
    cell_was_renumbered(old self, self, spot.slot, no_link, spot.lane, item, to)
  }

  @slots.at(spot.slot).renumber(spot.lane, from, to)
}

// Makes the cell that has this position refer to another entry.
pub inline fn Buckets.renumber(edit self, position: Position, from: u32, to: u32) {
  spec item = item_for(position, from)
  spec is_ready =
    (old self).can_renumber(item, from, to) and (old self).is_only_with_its_entry(item)
  claim if is_ready { @has_changed(old self, item, item_for(position, to)) }

  if @guess(@home(position)) is some(found) and found.entry == from {
    @renumber_at(Spot { slot: found.slot, lane: found.lane }, from, to)
  } else {
    @search_and_renumber(position, from, to)
  }
}

fn Buckets.search_and_renumber(edit self, position: Position, from: u32, to: u32) {
  spec item = item_for(position, from)
  spec is_ready =
    (old self).can_renumber(item, from, to) and (old self).is_only_with_its_entry(item)
  claim if is_ready { @has_changed(old self, item, item_for(position, to)) }

  found = @find_entry(position, from)
  prove if is_ready { found.item == item }
  prove if is_ready {
    @block(found.slot, found.link) == @chains().block(found.slot, found.link)
  }

  @block(found.slot, found.link).renumber(found.lane, from, to)
  proof if is_ready {
    prove @chains().differs_only_in((old self).chains(), found.slot, found.link)
    cell_was_renumbered(old self, self, found.slot, found.link, found.lane, item, to)
  }
}

// Finds the cell of an entry that's in the table.
pub inline fn Buckets.find_entry(self, position: Position, entry: u32) -> Found {
  claim if @is_valid() { @holds(result) and result.entry == entry }

  @find(@home(position), each => each == entry) else panic("a key's hash has changed")
}

// Removes a cell, and returns its entry.
pub inline fn Buckets.remove(edit self, found: Found) -> ignorable u32 {
  spec is_ready = (old self).is_valid() and (old self).holds(found)
  claim result == found.entry
  claim if is_ready { @has_changed(old self, found.item, none) }
  claim every spot: Spot {
    every item: Item {
      if is_ready and item != found.item and (old self).holds_at(spot, item) {
        @holds_at(spot, item)
      }
    }
  }

  edit block = @slots.at(found.slot)
  if block.next() == no_link {
    block.remove(found.lane)
    proof if is_ready { lone_block_lost_a_cell(old self, self, found) }
  } else {
    @remove_from_chain(found)
  }

  proof if is_ready { cell_was_removed(old self, self, found) }
  found.entry
}

// Removes a cell, and fills its lane from the one block of its chain that needn't be full.
fn Buckets.remove_from_chain(edit self, found: Found) {
  spec was = (old self).chains()
  spec is_ready =
    (old self).is_valid() and (old self).holds(found) and was.slots[found.slot].next() != no_link
  claim if is_ready { @has_lost(old self, found, no_link) }

  newest = @slots.at(found.slot).next()
  if found.link == newest {
    @linked(newest).remove(found.lane)
    proof if is_ready { newest_lost_a_cell(old self, self, found.slot, found.lane) }
  } else {
    filler = @linked(newest).pop()
    spec popped = self
    prove if is_ready { popped.chains().differs_only_in(was, found.slot, newest) }
    prove if is_ready {
      @block(found.slot, found.link) == was.block(found.slot, found.link)
    }

    @block(found.slot, found.link).set(found.lane, filler)
    prove if is_ready {
      @chains().differs_only_in(popped.chains(), found.slot, found.link)
    }

    proof if is_ready { hole_was_filled(old self, popped, self, found, filler) }
  }

  spec lighter = self
  prove if is_ready {
    @has_lost(old self, found, newest) and @chains().slots[found.slot].next() == newest
  }

  if @linked(newest).size() == 0 {
    _empty = @release_overflow(found.slot)
    proof if is_ready {
      empty_block_was_released(old self, lighter, self, found, _empty)
    }
  }
}

// Retires the most crowded bucket into two new ones, and returns how many cells it held.
pub fn Buckets.grow(edit self) -> Size {
  spec was = old self
  claim @count() == was.count() + 1
  claim if was.is_valid() { @holds_the_same_as(was) and @has_retired_one_bucket(was) }

  retired = @count()
  slot = slot_of(retired)
  overflow = @take_overflow(slot)
  spec unchained = self
  edit block = @slots.at(slot)
  var moved = block.size()
  odd = block.split(@turn.level())
  prove if was.is_valid() {
    @slots.items() == unchained.slots.items().with_item_at(slot, @slots.items()[slot])
  }

  @slots.push(odd)
  @turn = Turn.new(retired + 1)
  @slots.prefetch(slot_of(retired + 1))  // The next step will read this.
  proof if was.is_valid() { bucket_was_split(was, unchained, self, overflow) }
  moved += @add_blocks(overflow, retired)
  proof if was.is_valid() { only_the_retired_bucket_moved(was, self) }
  moved
}

// Undoes the last growth step, and returns how many cells it moved. The even one of the two newest
// buckets is already in the slot where they merge, so only the odd one's cells move.
pub fn Buckets.shrink(edit self) -> Size {
  require @count() > 1

  spec was = old self
  spec is_ready = was.is_valid() and was.entries_fit(was.count() - 1)
  claim @count() == was.count() - 1
  claim if is_ready { @holds_the_same_as(was) and was.has_retired_one_bucket(self) }

  merged = @count() - 1
  overflow = @take_overflow(merged)
  spec unchained = self
  odd = @slots.pop()
  @turn = Turn.new(merged)
  @slots.prefetch(slot_of(max(merged - 1, 1)))  // The next step will merge into this.
  spec popped = self
  proof if is_ready { last_slot_was_popped(was, unchained, self, odd, overflow) }
  @unsplit_chain(slot_of(merged))
  proof if is_ready {
    buckets_were_merged(was, unchained, popped, self, odd, overflow)
  }

  moved = @add_cells(odd, 2 * merged + 1) + @add_blocks(overflow, 2 * merged + 1)
  proof if is_ready { only_the_retired_bucket_moved(self, was) }
  moved
}

// Rewrites the cells in a slot's chain for the bucket that retires next.
inline fn Buckets.unsplit_chain(edit self, slot: Size) {
  spec was = (old self).chains()
  spec is_ready =
    (old self).is_whole() and slot < (old self).count() and (old self).count() < address.max_buckets
  claim @count() == (old self).count()
  claim if is_ready {
    @has_same_shape(old self) and @chains().is_unsplit_up_to(was, slot, none, level_of(@count()))
  }

  level = @turn.level()
  var link = no_link
  loop {
    invariant if is_ready {
      @has_same_shape(old self) and @chains().is_unsplit_up_to(was, slot, link, level)
    }

    spec before = @chains()
    prove if is_ready {
      before.has_block(slot, link) and @block(slot, link) == before.block(slot, link)
    }

    edit even = @block(slot, link)
    even.unsplit(level)
    next = even.next()
    prove if is_ready { @chains().differs_only_in(before, slot, link) }
    proof if is_ready {
      one_more_was_unsplit(was, before, @chains(), slot, link, level)
    }

    if next == no_link { break }
    link = next
  }
}

inline fn Buckets.add_blocks(edit self, blocks: [Block], bucket: Bucket) -> Size {
  spec was = old self
  spec is_ready = was.is_valid() and all_fit(blocks, bucket, was.count())
  claim @count() == was.count()
  claim if is_ready { @has_gained(was, blocks, bucket) }

  var added = 0
  for done, block in blocks {
    invariant if is_ready { @has_gained(was, blocks[..done], bucket) }

    added += @add_cells(block, bucket)
  }

  added
}

// Adds the cells of a block from a bucket that's no longer in use, and returns how many it had.
inline fn Buckets.add_cells(edit self, block: Block, bucket: Bucket) -> Size {
  spec was = old self
  spec is_ready = was.is_valid() and every item: Item {
    if block.count(bucket, item) > 0 { fits(item, bucket, was.count()) }
  }

  claim @count() == was.count()
  claim if is_ready {
    @is_valid() and every item: Item {
      @count_of(item) == was.count_of(item) + block.count(bucket, item)
    }
  }

  mask = entry_mask(bucket_level(bucket))
  var rest = copy block
  for done in 0..block.size() {
    invariant @count() == was.count() and rest.size() == block.size() - done
    invariant every item: Item { rest.count(bucket, item) <= block.count(bucket, item) }
    invariant if is_ready {
      @is_valid() and every item: Item {
        @count_of(item) + rest.count(bucket, item) == was.count_of(item) + block.count(bucket, item)
      }
    }

    spec before = rest
    cell = rest.pop()
    proof cell_was_popped(before, rest, cell, bucket)
    @add(@home(cell.position(bucket)), cell.entry(mask))
  }

  proof empty_block_has_no_items(rest)
  block.size()
}

// Takes a bucket's overflow blocks out of the table.
inline fn Buckets.take_overflow(edit self, slot: Size) -> List<Block> {
  spec is_ready = (old self).is_valid() and slot < (old self).count()
  claim @count() == (old self).count()
  claim if is_ready {
    @has_given_up(old self, slot, result) and @chains().slots[slot].next() == no_link
  }

  var blocks = List<Block>()
  while @slots.at(slot).next() != no_link {
    invariant if is_ready { @has_given_up(old self, slot, blocks) }

    spec before = self
    spec taken = blocks
    blocks.push(@release_overflow(slot))
    proof if is_ready {
      one_more_was_given_up(old self, before, self, slot, taken, blocks[taken.size])
    }
  }

  blocks
}

// Takes out a bucket's first overflow block. The last one in the pages moves into the gap, so there
// are never any holes, and whole pages can be given back.
fn Buckets.release_overflow(edit self, slot: Size) -> Block {
  spec was = (old self).chains()
  spec is_ready = (old self).is_whole()
    and slot < was.slots.size
    and was.slots[slot].next() != no_link
    and was.is_packed_but(was.slots[slot].next())
  claim if is_ready {
    @has_given_up(old self, slot, [result]) and result == was.block(slot, was.slots[slot].next())
  }

  gap = @slots.at(slot).next()
  last = Link(@overflow.size)
  released = @overflow.swap_remove(gap - 1).block
  @ranks = proof_only(@ranks.without(gap))
  @slots.at(slot).set_next(released.next())
  spec unlinked = @chains()
  prove if is_ready { unlinked.is_release_of(was, slot, last) }
  if gap != last {
    owner = @overflow.at(gap - 1).owner
    var before = no_link
    prove if is_ready { owner == was.overflow[last - 1].owner }
    while @block(owner, before).next() != last {
      invariant if is_ready { unlinked.has_block(owner, before) }

      before = @block(owner, before).next()
    }

    @block(owner, before).set_next(gap)
    proof if is_ready {
      prove @chains().has_same_other_blocks(unlinked, owner, before)
      moved_block_was_relinked(was, unlinked, @chains(), slot, before)
    }
  }

  proof if is_ready { block_was_released(was, @chains(), slot) }
  released
}

// A probe is the reading of one block.
pub data Probes {
  // The mean for a key that's in the map, or 0 if it's empty.
  hit: F64,
  // The mean for a key that isn't, which is likelier to fall in a crowded bucket.
  miss: F64,
  // The most that any lookup takes.
  worst: Size,
}

pub fn Buckets.probes(self) -> Probes {
  var cells = 0, hit_total = 0, miss = 0.0, worst = 0
  for bucket in @count()..2 * @count() {
    var link = no_link, depth = 0
    loop {
      block = @block(slot_of(bucket), link)
      depth += 1
      cells += block.size()
      hit_total += depth * block.size()
      link = block.next()
      if link == no_link { break }
    }

    share = (1.0 + 1.0 / F64(bucket)).log2()
    miss += share * F64(depth)
    worst = max(worst, depth)
  }

  Probes { hit: if cells == 0 { 0.0 } else { F64(hit_total) / F64(cells) }, miss, worst }
}

pub fn Buckets.overflow_blocks(self) -> Size { @overflow.size }

pub fn Buckets.page_count(self) -> Size { @slots.page_count() + @overflow.page_count() }

pub fn Buckets.bytes(self) -> Size {
  @slots.capacity * block_bytes + @overflow.capacity * overflow_bytes
}

// The claims are written in these terms, which are never compiled.

// The chains are as the top of this file says, and each cell is in the bucket that covers its
// position.
pub spec fn Buckets.is_valid(self) -> Bool {
  @is_whole() and @chains().is_packed() and @chains().is_placed(@count())
}

// How many cells of a bucket that's in use stand for an item.
pub spec fn Buckets.count_in(self, bucket: Bucket, item: Item) -> Int {
  @chains().count(slot_of(bucket), bucket, item)
}

// The same, in the bucket where address.stet says that the item belongs.
pub spec fn Buckets.count_of(self, item: Item) -> Int {
  @count_in(bucket_of(item.position, @count()), item)
}

pub spec fn Buckets.is_current(self, home: Home) -> Bool {
  home == home_of(home.position, @count())
}

// Whether a Found is still where its item's cell is.
pub spec fn Buckets.holds(self, found: Found) -> Bool {
  @is_at(found.slot, found.link, found.lane, found.item)
    and found.entry == found.item.entry
    and @count_of(found.item) > 0
}

// Whether a table is valid, and holds what it did before, but for one item less or more or both.
pub spec fn Buckets.has_changed(self, before: Buckets, gone: Item?, added: Item?) -> Bool {
  @is_valid() and @count() == before.count() and every item: Item {
    @count_of(item) == before.count_of(item) - Int(gone == item) + Int(added == item)
  }
}

// Whether a table is valid, and every item that it held before is where the mapping now says.
pub spec fn Buckets.holds_the_same_as(self, before: Buckets) -> Bool {
  @is_valid() and every item: Item { @count_of(item) == before.count_of(item) }
}

// Whether the lowest bucket's items are now in two new ones, and each other bucket has just what it
// had.
pub spec fn Buckets.has_retired_one_bucket(self, before: Buckets) -> Bool {
  retired = before.count()
  retired < address.max_buckets and every item: Item {
    @count_in(2 * retired, item) + @count_in(2 * retired + 1, item)
        == before.count_in(retired, item)
      and every bucket in retired + 1..2 * retired {
        @count_in(bucket, item) == before.count_in(bucket, item)
      }
  }
}

// Whether every entry's number would fit in a table of `count` buckets.
pub spec fn Buckets.entries_fit(self, count: BucketCount) -> Bool {
  every item: Item {
    if @count_of(item) > 0 { item.entry <= entry_mask(level_of(count)) }
  }
}

pub spec fn Buckets.holds_at(self, spot: Spot, item: Item) -> Bool {
  @is_at(spot.slot, no_link, spot.lane, item)
}

pub spec fn Buckets.can_renumber(self, item: Item, from: u32, to: u32) -> Bool {
  @is_valid() and item.entry == from and to <= entry_mask(level_of(@count()))
}

pub spec fn Buckets.is_only_with_its_entry(self, item: Item) -> Bool {
  every other: Item {
    if @count_of(other) > 0 and other.entry == item.entry { other == item }
  }
}

spec fn Buckets.is_at(self, slot: Size, link: Link, lane: Lane, item: Item) -> Bool {
  bucket = bucket_of(item.position, @count())
  slot == slot_of(bucket)
    and @chains().has_block(slot, link)
    and stands_for(@chains().block(slot, link).cells()[lane], bucket, item)
}
