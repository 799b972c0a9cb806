// The spiral's mapping for one number of buckets, with all that doesn't depend on the key worked
// out beforehand.

import ./address { BucketCount, Level, Position, bucket_level, bucket_of }
import ./block { level_of }
import ./loads { Loads }

pub type Turn {
  pub readonly count: BucketCount,
  // How many of a position's bits are left over after they've chosen the bucket that retires next.
  spare_bits: Int where 1 <= it <= 32,
  // Positions below this are in the newer buckets, which use one more bit.
  boundary: Position,
  // No table has so many keys that an entry's number needs more bits than these.
  pub readonly entry_mask: u32,
}
  claim @spare_bits == 32 - level_of(@count)
  claim @boundary == u32.wrap(@count << @spare_bits)
  claim @entry_mask == block.entry_mask(level_of(@count))

// Where a position belongs. A step makes it stale.
pub data Home { position: Position, slot: Size, level: Level }

pub inline fn Turn.new(count: BucketCount) -> Turn {
  level = bucket_level(count)
  boundary = u32.wrap(count << (32 - level))
  Turn { count, spare_bits: 32 - level, boundary, entry_mask: block.entry_mask(level) }
}

// The level of the bucket that retires next.
pub inline fn Turn.level(self) -> Level { 32 - @spare_bits }

// This isn't marked `inline`, so that its guards are proved once and not again in each caller.
pub fn Turn.home(self, position: Position) -> Home {
  // So what address.stet proves of its mapping holds for the map's too.
  claim result == home_of(position, @count)

  spec path = (1 << 32) + Int(position)
  prove (position < @boundary) == ((path >> @spare_bits) < @count) by bits
  prove (path >> (@spare_bits - Int(position < @boundary))) == bucket_of(position, @count)
  spare_bits = @spare_bits - Int(position < @boundary)
  bucket = (Int(position) | (1 << 32)) >> spare_bits
  Home { position, slot: (bucket >> bucket.trailing_zeros()) >> 1, level: 32 - spare_bits }
}

// Where address.stet's plain mapping puts a position.
pub spec fn home_of(position: Position, count: BucketCount) -> Home {
  bucket = bucket_of(position, count)
  Home { position, slot: address.slot_of(bucket), level: level_of(bucket) }
}

// A table that's within its threshold has room in a cell for the next entry's number.
pub proof fn entries_fit(loads: Loads, size: u32, count: BucketCount) {
  require not loads.should_grow(size, count)

  claim size <= Turn.new(count).entry_mask
}
