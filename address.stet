// Spiral storage's mapping from a hash to a bucket, and from a bucket to the slot that stores it.
//
// A table of n buckets uses those numbered from n up to 2n. It grows by retiring bucket n, whose
// keys go to the new buckets 2n and 2n + 1, and shrinks by undoing that. A bucket's share of the
// keys is inversely proportional to its number, so the next to retire is always the most crowded,
// and the spread of loads is the same at every size.
//
//     slot = slot_of(bucket_of(position_of(hash), bucket_count))

pub module

must not panic

// Where a key lies along one turn of the spiral, as a fraction of 2^32. It doesn't depend on the
// table's size.
pub type Position = u32

// With more buckets than this, a Position would have too few bits to choose among them.
pub const max_buckets = 1 << 31

pub type BucketCount = Int where 1 <= it <= max_buckets
pub type Bucket = Int where 1 <= it < 2 * max_buckets

// How many of a position's bits choose a bucket.
internal type Level = Int where 0 <= it <= 32

// As fractions of 2^64, these are 1 - ln 2 and 3 ln 2 - 2. They give position_of's curve the slope
// of 2^x at both ends, so that there's no jump in load where one turn meets the next.
const base_weight: u64 = 0x4e8d_e808_2e30_8654
const added_weight: u64 = 0x1456_47e7_756e_6d03

// Takes a hash as a fraction x of 2^64, and returns 2^x - 1 to within 0.001. So evenly spread
// hashes lie twice as thickly at the start of a turn as at its end.
pub inline fn position_of(hash: u64) -> Position {
  // The curve is x - x (1 - x) (base_weight + added_weight x).
  bend = hash.mul_high(~hash)
  weight = base_weight + hash.mul_high(added_weight)
  u32((hash - bend.mul_high(weight)) >> 32)
}

// The same curve with fewer instructions, for SpiralMap. It rounds differently, so about one hash
// in 2^32 gets a position that's 1 away from position_of's.
internal fn quick_position_of(hash: u64) -> Position {
  claim (Int(result) - Int(position_of(hash))).abs() <= 1

  proof curves_differ_by_rounding(hash)
  inner = (base_weight - added_weight) + hash.mul_high(added_weight)
  u32(hash.mul_high((~base_weight + 1) + hash.mul_high(inner)) >> 32)
}

// Returns the bucket that holds a position, in a table of `count` buckets. Written in binary, it's
// a 1 followed by just enough of the position's bits to make a number that's in use.
pub inline fn bucket_of(position: Position, count: BucketCount) -> Bucket {
  claim count <= result < 2 * count

  path = (1 << 32) + Int(position)
  shift = 33 - count.bit_width()
  is_retired = (path >> shift) < count
  path >> (shift - Int(is_retired))
}

// A bucket's number is a leading 1, and then the bits that choose it.
internal inline fn bucket_level(bucket: Bucket) -> Level { bucket.bit_width() - 1 }

// Returns the slot that stores a bucket. An even bucket takes over the slot of the one that it came
// from, and an odd one gets the next new slot, so n buckets fill exactly the slots below n.
pub inline fn slot_of(bucket: Bucket) -> Size { bucket >> (bucket.trailing_zeros() + 1) }

// Where a position is stored, in a table of `count` buckets.
pub inline fn slot_at(position: Position, count: BucketCount) -> Size {
  claim result < count

  slot_of(bucket_of(position, count))
}

// A growth step changes the bucket only of the retired bucket's positions, and sends those to the
// two new ones. Read backward, this describes a shrinking step.
pub proof fn growth_empties_one_bucket(position: Position, count: BucketCount) {
  require count < max_buckets

  spec before = bucket_of(position, count)
  spec after = bucket_of(position, count + 1)
  claim if before == count { after == 2 * count or after == 2 * count + 1 } else { after == before }
}

// One new bucket reuses the retired one's slot, and the other takes the first slot that's unused.
pub proof fn growth_reuses_the_retired_slot(count: BucketCount) {
  require count < max_buckets

  claim slot_of(2 * count) == slot_of(count)
  claim slot_of(2 * count + 1) == count
}

// Two buckets that are in use together never share a slot.
pub proof fn slots_are_not_shared(a: Bucket, b: Bucket, count: BucketCount) {
  require count <= a < b < 2 * count

  claim slot_of(a) != slot_of(b)
}

// Before their low 32 bits are dropped, the two curves are only a few units apart. They're the same
// cubic, and each product that's rounded down loses less than a unit.
proof fn curves_differ_by_rounding(hash: u64) {
  spec one = 1 << 64
  spec x = Int(hash)
  spec added = x * Int(added_weight) / one
  spec weight = Int(base_weight) + added
  spec bend = x * (one - 1 - x) / one
  spec sag = bend * weight / one
  spec inner = weight - Int(added_weight)
  spec middle = x * inner / one
  spec outer = one - Int(base_weight) + middle
  spec quick = x * outer / one
  claim -8 <= (x - sag) - quick <= 8

  scaled_rounding(x * Int(added_weight), x)
  scaled_rounding(x * (one - 1 - x), weight)
  scaled_rounding(x * inner, x)
}

// Rounding a product down, and then multiplying it by a fraction, loses less than a unit.
proof fn scaled_rounding(product: Int, factor: Int) {
  spec one = 1 << 64

  require 0 <= product, 0 <= factor <= one

  claim 0 <= product * factor - product / one * factor * one <= one * one
}
