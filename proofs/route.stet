// Why a route passes each position once.

part of route

// A span's positions are just those whose places come next on the route.
proof fn span_is_next(route: Route, place: u32, shared_bits: Int) {
  require route.stretch_bits <= shared_bits <= 31

  spec low_bits = u32.max_value() >> shared_bits
  spec first = route.reorder(place)
  claim every position: Position {
    (first <= position <= first | low_bits)
      == (place <= route.reorder(position) <= place | low_bits)
  } by {
    other = route.reorder(position)
    reordering_twice_changes_nothing(route, place)
    order_within_a_stretch(place, other, first, position, route.stretch_bits, shared_bits)
  }
}

proof fn reordering_twice_changes_nothing(route: Route, number: u32) {
  spec low_bits = u32.max_value() >> route.stretch_bits
  claim route.reorder(route.reorder(number)) == number
  claim route.reorder(number) & low_bits == number & low_bits
}

// Whether one number is in another's span depends only on their low bits, and on whether they share
// a stretch.
proof fn order_within_a_stretch(
  a: u32,
  b: u32,
  c: u32,
  d: u32,
  stretch_bits: Int,
  shared_bits: Int,
) {
  require 0 <= stretch_bits <= shared_bits <= 31

  spec stretch = u32.max_value() >> stretch_bits
  spec low_bits = u32.max_value() >> shared_bits

  require a & stretch == c & stretch, b & stretch == d & stretch
  require (a ^ b <= stretch) == (c ^ d <= stretch)

  claim (a <= b <= a | low_bits) == (c <= d <= c | low_bits)
}

proof fn span_is_in_its_bucket(first: Position, count: BucketCount, shared_bits: Int) {
  require bucket_of(first, count).bit_width() - 1 <= shared_bits <= 31

  claim Span { first, last: first | (u32.max_value() >> shared_bits) }.is_in_one_bucket(count)
}
