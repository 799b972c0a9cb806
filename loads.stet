// Decides when a table takes a step.

must not panic

import ./address { BucketCount }

// Two thresholds, in keys per bucket. A bucket has room for 11 keys before it overflows, and the
// most crowded one has about 1.44 times the average.
pub data Loads { grow_above: u8 = 4, shrink_at: u8 = 2 } where 1 <= shrink_at < grow_above

pub fn Loads.should_grow(self, size: Size, buckets: BucketCount) -> Bool {
  size > Int(@grow_above) * buckets
}

// This asks about the load that the table would have after the step. Otherwise a table of a few
// buckets could cross both thresholds at once.
pub fn Loads.should_shrink(self, size: Size, buckets: BucketCount) -> Bool {
  buckets > 1 and size <= Int(@shrink_at) * (buckets - 1)
}

// Whichever way the table steps between `buckets` and `buckets + 1`, its size has to move by more
// than `buckets` keys before it steps back.
pub proof fn no_seesaw(loads: Loads, buckets: BucketCount, grew_at: Size, shrank_at: Size) {
  require buckets < address.max_buckets
  require loads.should_grow(grew_at, buckets), loads.should_shrink(shrank_at, buckets + 1)

  claim grew_at - shrank_at > buckets
}

pub spec fn Loads.is_settled(self, size: Size, buckets: BucketCount) -> Bool {
  not @should_grow(size, buckets) and not @should_shrink(size, buckets)
}

pub proof fn one_step_settles_an_insert(loads: Loads, size: u32, buckets: BucketCount) {
  require loads.is_settled(size, buckets)

  spec larger = Int(size) + 1
  claim loads.is_settled(larger, buckets + Int(loads.should_grow(larger, buckets)))
}

pub proof fn one_step_settles_a_removal(loads: Loads, size: Size, buckets: BucketCount) {
  require size > 0, loads.is_settled(size, buckets)

  claim loads.is_settled(size - 1, buckets - Int(loads.should_shrink(size - 1, buckets)))
}
