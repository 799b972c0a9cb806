// The table itself, which finds an entry's number from its key's position. It never sees a key.
//
// A bucket is a block of 64 bytes in its slot, and a chain of overflow blocks if it needs them. No
// overflow block is empty, and the newest comes first in its chain. All of a chain's other blocks
// are full, including the one in the slot.

import ./address { Position, bucket_of, slot_at, slot_of }
import ./pages { Pages }

const block_cells = 7
const block_bytes = 64

// Keeping the whole position lets a step move a key without reading or hashing it, and lets a
// lookup pass over nearly every other key.
pub data Cell { position: Position, entry: u32 }

// Names an overflow block by its index plus one, so that 0 can end a chain.
type Link = u32

const no_link: Link = 0

// `head` has each cell's position, and then the number of cells. The compiler compares all eight
// with one vector instruction, which it doesn't do for an array of seven.
type Block {
  head: [u32; block_cells + 1] = [0; block_cells + 1],
  entries: [u32; block_cells] = [0; block_cells],
  next: Link = no_link,
}

fn Block.size(self) -> u32 { @head[block_cells] }

fn Block.cell(self, lane: Int) -> Cell { Cell { position: @head[lane], entry: @entries[lane] } }

fn Block.set(edit self, lane: Int, cell: Cell) {
  @entries[lane] = cell.entry
  @head[lane] = cell.position
}

fn Block.push(edit self, cell: Cell) {
  size = @size()
  @set(size, cell)
  @head[block_cells] = size + 1
}

fn Block.pop(edit self) -> Cell {
  @head[block_cells] -= 1
  @cell(@size())
}

// Returns the lane of the cell that has this position, and an entry that `is_wanted` accepts.
inline fn Block.find(self, position: Position, is_wanted: fn(u32) -> Bool) -> Int? {
  var lanes: u32 = 0
  for lane in 0..block_cells + 1 {
    lanes |= if @head[lane] == position { u32(1) << lane } else { 0 }
  }

  lanes &= (u32(1) << @size()) - 1
  while lanes != 0 {
    lane = lanes.trailing_zeros()
    if is_wanted(@entries[lane]) { return lane }
    lanes &= lanes - 1
  }

  none
}

// Where a cell was found. Any change to the table makes it stale. `link` is no_link if the cell is
// in the slot's own block.
pub type Found { slot: Size, link: Link, lane: Int, pub readonly entry: u32 }

pub type Buckets { slots: Pages<Block>, overflow: Pages<Block> }

pub fn Buckets.new() -> Buckets {
  var slots = Pages<Block>.new()
  slots.push(Block {})
  Buckets { slots, overflow: Pages.new() }
}

pub fn Buckets.count(self) -> Size { @slots.size }

fn Buckets.linked(self, link: Link) -> edit Block { @overflow.at(link - 1) }

fn Buckets.block(self, slot: Size, link: Link) -> edit Block {
  if link == no_link { @slots.at(slot) } else { @linked(link) }
}

// Finds the cell that has this position, and an entry that `is_wanted` accepts.
pub inline fn Buckets.find(self, position: Position, is_wanted: fn(u32) -> Bool) -> Found? {
  slot = slot_at(position, @count())
  block = @slots.at(slot)
  if block.find(position, is_wanted) is some(lane) {
    return Found { slot, link: no_link, lane, entry: block.entries[lane] }
  }

  if block.next == no_link { none } else { @find_in_overflow(slot, position, is_wanted) }
}

// Few lookups get this far, so it's apart from the loop-free path in `find`.
fn Buckets.find_in_overflow(
  self,
  slot: Size,
  position: Position,
  is_wanted: fn(u32) -> Bool,
) -> Found? {
  var link = @slots.at(slot).next
  while link != no_link {
    block = @linked(link)
    if block.find(position, is_wanted) is some(lane) {
      return Found { slot, link, lane, entry: block.entries[lane] }
    }

    link = block.next
  }

  none
}

pub inline fn Buckets.add(edit self, cell: Cell) {
  slot = slot_at(cell.position, @count())
  edit block = @slots.at(slot)
  if block.size() < block_cells { block.push(cell) } else { @add_to_overflow(slot, cell) }
}

fn Buckets.add_to_overflow(edit self, slot: Size, cell: Cell) {
  next = @slots.at(slot).next
  if next == no_link or @linked(next).size() == block_cells {
    @overflow.push(Block { next })
    @slots.at(slot).next = Link(@overflow.size)
  }

  @linked(@slots.at(slot).next).push(cell)
}

// Makes a cell refer to another entry.
pub fn Buckets.renumber(edit self, found: Found, entry: u32) {
  @block(found.slot, found.link).entries[found.lane] = entry
}

// Removes a cell, and fills its lane from the one block of its chain that needn't be full.
pub inline fn Buckets.remove(edit self, found: Found) {
  edit block = @slots.at(found.slot)
  if block.next == no_link { block.set(found.lane, block.pop()) } else { @remove_from_chain(found) }
}

fn Buckets.remove_from_chain(edit self, found: Found) {
  newest = @slots.at(found.slot).next
  filler = @linked(newest).pop()
  @block(found.slot, found.link).set(found.lane, filler)
  if @linked(newest).size() == 0 { _ = @release_overflow(found.slot) }
}

// Retires the most crowded bucket into two new ones, and returns how many cells it held.
pub fn Buckets.grow(edit self) -> Size {
  retired = @count()
  slot = slot_of(retired)
  overflow = @take_overflow(slot)
  block = @slots.at(slot)
  var halves = [Block {}; 2]
  for lane in 0..block.size() {
    cell = block.cell(lane)
    halves[bucket_of(cell.position, retired + 1) & 1].push(cell)
  }

  @slots.at(slot) = halves[0]
  @slots.push(halves[1])
  @slots.prefetch(slot_of(retired + 1))  // The next step will read this.
  for each in overflow { @add_cells(each) }
  block.size() + overflow.sum(each => Int(each.size()))
}

// Undoes the last growth step, and returns how many cells it moved. The even one of the two newest
// buckets is already in the slot where they merge, so only the odd one's cells move.
pub fn Buckets.shrink(edit self) -> Size {
  require @count() > 1

  overflow = @take_overflow(@count() - 1)
  block = @slots.pop()
  @slots.prefetch(slot_of(max(@count() - 1, 1)))  // The next step will merge into this.
  @add_cells(block)
  for each in overflow { @add_cells(each) }
  block.size() + overflow.sum(each => Int(each.size()))
}

fn Buckets.add_cells(edit self, block: Block) {
  for lane in 0..block.size() { @add(block.cell(lane)) }
}

// Takes a bucket's overflow blocks out of the table. Call it before changing the number of buckets,
// since release_overflow finds other chains by their positions.
fn Buckets.take_overflow(edit self, slot: Size) -> List<Block> {
  var blocks = List<Block>()
  while @slots.at(slot).next != no_link { blocks.push(@release_overflow(slot)) }
  blocks
}

// Takes out a bucket's first overflow block. The last one in the pages moves into the gap, so there
// are never any holes, and whole pages can be given back.
fn Buckets.release_overflow(edit self, slot: Size) -> Block {
  gap = @slots.at(slot).next
  last = Link(@overflow.size)
  released = @overflow.swap_remove(gap - 1)
  @slots.at(slot).next = released.next
  if gap != last {
    owner = slot_at(@linked(gap).cell(0).position, @count())
    var before = no_link
    while @block(owner, before).next != last { before = @block(owner, before).next }
    @block(owner, before).next = gap
  }

  released
}

// A probe is the reading of one block.
pub data Probes {
  // The mean for a key that's in the map, or 0 if it's empty.
  hit: F64,
  // The mean for a key that isn't, which is likelier to fall in a crowded bucket.
  miss: F64,
  // The most that any lookup takes.
  worst: Size,
}

pub fn Buckets.probes(self) -> Probes {
  var cells = 0, hit_total = 0, miss = 0.0, worst = 0
  for bucket in @count()..2 * @count() {
    var link = no_link, depth = 0
    loop {
      block = @block(slot_of(bucket), link)
      depth += 1
      cells += block.size()
      hit_total += depth * block.size()
      link = block.next
      if link == no_link { break }
    }

    share = (1.0 + 1.0 / F64(bucket)).log2()
    miss += share * F64(depth)
    worst = max(worst, depth)
  }

  Probes { hit: if cells == 0 { 0.0 } else { F64(hit_total) / F64(cells) }, miss, worst }
}

pub fn Buckets.overflow_blocks(self) -> Size { @overflow.size }

pub fn Buckets.page_count(self) -> Size { @slots.page_count() + @overflow.page_count() }

pub fn Buckets.bytes(self) -> Size { (@slots.capacity + @overflow.capacity) * block_bytes }
