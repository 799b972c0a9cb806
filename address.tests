import splitmix

// Five buckets are numbered 5 to 9. Bucket 8 came from 4, 2 and 1, and still has the first slot.
test slot_of {
  5 => 2
  6 => 1
  7 => 3
  8 => 0
  9 => 4
}

test bucket_of {
  0, 1                     => 1
  0xffff_ffff, 1           => 1
  0, 5                     => 8
  0x3fff_ffff, 5           => 9
  0x4000_0000, 5           => 5
  0xffff_ffff, 5           => 7
  0, max_buckets           => max_buckets
  0xffff_ffff, max_buckets => 0xffff_ffff
}

test "a position follows the exponential curve" (n: u64) {
  for hash in [n, splitmix.mix(n), ~n] {
    exact = F64(2).pow(F64(hash) / F64(2).powi(64)) - 1.0
    expect (F64(position_of(hash)) / F64(1 << 32) - exact).abs() < 0.001
  }
}

test "each bucket's share is within 1% of the ideal, so the next to retire has the largest" {
  count = each(2, 5, 16, 23, 31)
  samples = 1 << 16
  var hits = List.filled(2 * count, 0)
  for i in 0..samples { hits[bucket_of(position_of(u64(i) << 48), count)] += 1 }
  for bucket in count..2 * count {
    ideal = (F64(bucket + 1) / F64(bucket)).ln() / F64(2).ln()
    expect (F64(hits[bucket]) / F64(samples) / ideal - 1.0).abs() < 0.01
    expect hits[bucket] <= hits[count]
  }
}

test "the quick curve is within 1 of the exact one" (n: u64) {
  for hash in [n, splitmix.mix(n), ~n] {
    expect (Int(quick_position_of(hash)) - Int(position_of(hash))).abs() <= 1
  }
}
