// A block is one cache line of a bucket. It has up to 11 cells, each of which leads from a key's
// position to the number of its entry.
//
// A cell takes 5 bytes, and still has all of the position that any table could use. So a step moves
// a key without reading or hashing it. That fits because a bucket's number gives the position's
// high bits, and each time a table doubles, it gives one more and an entry's number needs one more.
// In a bucket of level L:
//
//     position:  | L bits that choose the bucket | 23 - L middle bits | 8 bits of tag | 1 unused |
//     word:      | 23 - L middle bits | 9 + L bits of entry |
//
// From level 23 on, there are no middle bits. Each further level chooses the bucket with one more
// of the tag's bits, which doubles how often a tag matches by chance.

part proofs/block

import ./address { Bucket, Level, Position, bucket_level }

pub const block_cells = 11
pub const block_bytes = 64

pub type Lane = Int where 0 <= it < block_cells

const all_lanes = (1 << block_cells) - 1

// Names an overflow block by its index plus one, so that 0 can end a chain.
pub type Link = u32

pub const no_link: Link = 0

pub type Cell { tag: u8, word: u32 }

// The bits of a word that hold its entry.
pub inline fn entry_mask(level: Level) -> u32 { u32.wrap((512 << level) - 1) }

inline fn tag_of(position: Position) -> u8 { u8.wrap(position >> 1) }

// What a cell keeps of a position, which is all but its unused bit.
pub inline fn stored_position(position: Position) -> Position { position & ~1 }

// The entry has to fit in the level's entry_mask.
pub inline fn Cell.new(position: Position, level: Level, entry: u32) -> Cell {
  claim every bucket: Bucket {
    if level_of(bucket) == level and covers(bucket, position) and entry <= entry_mask(level) {
      result.item(bucket) == item_for(position, entry)
    }
  } by {
    cells_read_back(position, entry, bucket)
  }

  Cell { tag: tag_of(position), word: u32.wrap(u64(position & ~511) << level) | entry }
}

pub inline fn Cell.entry(self, mask: u32) -> u32 { @word & mask }

// Returns the position of a cell that's in this bucket, with 0 for its unused bit.
pub inline fn Cell.position(self, bucket: Bucket) -> Position {
  claim if covers(bucket, @item(bucket).position) { result == @item(bucket).position }

  level = bucket_level(bucket)
  u32.wrap(bucket << (32 - level)) | ((@word >> level) & ~511) | (u32(@tag) << 1)
}

// `head` has the tags and then the link, and `body` has the words and then a bit for each lane
// that's in use. The compiler makes the best vector code from loops over whole arrays of these
// sizes.
pub type Block { head: [u8; 16], body: [u32; block_cells + 1] }
  claim @body[block_cells] <= all_lanes

const link_at = 12

pub inline fn Block.new() -> Block {
  claim result.size() == 0 and result.next() == no_link

  Block { head: [0; 16], body: [0; block_cells + 1] }
}

pub inline fn Block.next(self) -> Link { @head.load_le32(link_at) }

pub inline fn Block.set_next(edit self, link: Link) {
  claim @next() == link and @size() == (old self).size()
  claim @cells() == (old self).cells()

  @head.store_le32(link_at, link)
}

inline fn Block.used(self) -> u32 { @body[block_cells] }

inline fn Block.set_used(edit self, lanes: u32) {
  proved require lanes <= all_lanes

  @body[block_cells] = lanes
}

pub inline fn Block.size(self) -> Size { @used().count_ones() }

pub inline fn Block.is_full(self) -> Bool {
  claim result == (@size() == block_cells)

  @used() == all_lanes
}

pub inline fn Block.cell(self, lane: Lane) -> Cell {
  claim if @cells()[lane] is some(cell) { result == cell }

  Cell { tag: @head[lane], word: @body[lane] }
}

pub inline fn Block.set(edit self, lane: Lane, cell: Cell) {
  claim if (old self).cells()[lane] is not none {
    @cells() == (old self).cells().with_item_at(lane, some(cell))
  }

  claim @next() == (old self).next() and @size() == (old self).size()

  @head[lane] = cell.tag
  @body[lane] = cell.word
}

// Puts a cell in a free lane, and returns which. The block mustn't be full.
pub inline fn Block.add(edit self, cell: Cell) -> ignorable Lane {
  claim (old self).cells()[result] is none
  claim @cells() == (old self).cells().with_item_at(result, some(cell))
  claim @next() == (old self).next() and @size() == (old self).size() + 1

  used = @used()
  lane: Lane = (~used).trailing_zeros()
  @set(lane, cell)
  @set_used(used | (used + 1))
  lane
}

pub inline fn Block.remove(edit self, lane: Lane) {
  claim @cells() == (old self).cells().with_item_at(lane, none)
  claim @size() == (old self).size() - Int((old self).cells()[lane] is not none)
  claim @next() == (old self).next()

  @set_used(@used() & ~(u32(1) << lane))
}

// Takes out any one cell. The block mustn't be empty.
pub inline fn Block.pop(edit self) -> Cell {
  spec first = (old self).first_lane()
  claim first < block_cells and (old self).cells()[first] == result
  claim @cells() == (old self).cells().with_item_at(first, none)
  claim @next() == (old self).next() and @size() == (old self).size() - 1

  lane = @used().trailing_zeros()
  @remove(lane)
  @cell(lane)
}

pub inline fn Block.renumber(edit self, lane: Lane, from: u32, to: u32) {
  claim if (old self).cells()[lane] is some(cell) {
    @cells() == (old self).cells().with_item_at(lane, some(cell.renumbered(from, to)))
  }

  claim @next() == (old self).next() and @size() == (old self).size()

  @body[lane] ^= from ^ to
}

// Returns the lanes whose cells may have this position. About 1 in 256 of the others is among them.
pub inline fn Block.candidates(self, position: Position) -> u32 {
  claim result <= all_lanes
  claim every lane in 0..block_cells {
    has_bit32(result, lane) == (@cells()[lane] is some(cell) and cell.may_have(position))
  }

  tag = tag_of(position)
  @used() & lanes_where(16, lane => @head[lane] == tag)
}

inline fn lanes_where(count: Size, holds: fn(Int) -> Bool) -> u32 {
  claim every lane in 0..32 { has_bit32(result, lane) == (lane < count and holds(lane)) }

  var lanes: u32 = 0
  for lane in 0..count {
    lanes |= if holds(lane) { u32(1) << lane } else { 0 }
  }

  lanes
}

// Divides a block that has no link between two buckets of the next level. It keeps the even one's
// cells, and returns the odd one's. No cell changes its lane, so this needs no loop over them.
pub inline fn Block.split(edit self, level: Level) -> Block {
  // halves_share_the_items says what this means for the items.
  claim if level <= 30 {
    is_half(self, old self, level, false) and is_half(result, old self, level, true)
  }

  claim @size() + result.size() == (old self).size()
  claim @next() == (old self).next() and result.next() == @next()

  odd_lanes = if level < 23 {
    lanes_where(block_cells + 1, lane => i32.wrap(@body[lane]) < 0)
  } else {
    lanes_where(block_cells, lane => (@head[lane] >> (30 - level)) & 1 == 1)
  }

  mask = entry_mask(level)
  used = @used()
  for lane in 0..block_cells + 1 {
    @body[lane] = (@body[lane] & mask) | ((@body[lane] & ~mask) <<% 1)
  }

  prove every lane in 0..block_cells { @body[lane] == deeper((old self).cell(lane), level).word }
  prove if level <= 30 {
    every lane in 0..block_cells {
      has_bit32(odd_lanes, lane) == is_odd((old self).cell(lane), level)
    }
  }

  proof masks_divide(used, odd_lanes)

  var odd = copy self
  odd.body[block_cells] = used & odd_lanes
  @body[block_cells] = used & ~odd_lanes
  odd
}

// Rewrites an even bucket's cells for the bucket that it came from, which has this level.
pub inline fn Block.unsplit(edit self, level: Level) {
  // unsplit_keeps_the_items says what this means for the items.
  claim if level <= 30 { is_unsplit(self, old self, level) }
  claim @next() == (old self).next() and @size() == (old self).size()

  mask = entry_mask(level + 1)
  used = @used()
  for lane in 0..block_cells + 1 {
    @body[lane] = (@body[lane] & mask) | ((@body[lane] & ~mask) >> 1)
  }

  @body[block_cells] = used
}

// The claims are written in these terms, which are never compiled.

// What a cell stands for. The position's unused bit is 0.
pub data Item { position: Position, entry: u32 }

pub spec fn item_for(position: Position, entry: u32) -> Item {
  Item { position: position & ~1, entry }
}

// This doesn't call bucket_level, so that the claims would catch a slip in that.
pub spec fn level_of(bucket: Bucket) -> Level { bucket.bit_width() - 1 }

// Whether a bucket's number is a 1 followed by the position's first bits.
pub spec fn covers(bucket: Bucket, position: Position) -> Bool {
  opaque
  ((1 << 32) + Int(position)) >> (32 - level_of(bucket)) == bucket
}

// Reads a cell that's in this bucket, by the layout at the top of this file.
pub spec fn Cell.item(self, bucket: Bucket) -> Item {
  opaque
  level = level_of(bucket)
  high = u32.wrap(bucket << (32 - level)) | (@word >> level)
  Item { position: (high & ~511) | (u32(@tag) << 1), entry: @word & entry_mask(level) }
}

pub spec fn Cell.may_have(self, position: Position) -> Bool { @tag == tag_of(position) }

pub spec fn Cell.renumbered(self, from: u32, to: u32) -> Cell {
  Cell { tag: @tag, word: @word ^ from ^ to }
}

// What's in each lane.
pub spec fn Block.cells(self) -> [Cell?] {
  opaque

  claim result.size == block_cells
  claim every lane in 0..block_cells { result[lane] == @in_lane(lane) }

  range_list(0, block_cells).map(lane => @in_lane(lane))
}

pub spec fn Block.first_lane(self) -> Int { @used().trailing_zeros() }

spec fn Block.in_lane(self, lane: Int) -> Cell? {
  require 0 <= lane < block_cells

  if has_bit32(@body[block_cells], lane) {
    Cell { tag: @head[lane], word: @body[lane] }
  } else {
    none
  }
}

// How many cells stand for an item, if the block is in this bucket.
pub spec fn Block.count(self, bucket: Bucket, item: Item) -> Int {
  claim 0 <= result

  @cells().count(lane => stands_for(lane, bucket, item))
}

pub spec fn stands_for(lane: Cell?, bucket: Bucket, item: Item) -> Bool {
  lane is some(cell) and cell.item(bucket) == item
}
