// The order in which a walk goes through the positions, and how far it has got.
//
// A key keeps its position whatever the table does, so a route that passes each position once
// passes each key once. But if it went straight from the first position to the last, a second map
// that was filled in that order would have all its keys in a few buckets. So the positions are
// divided into equal stretches of a key or two, and those are taken in the order of their numbers
// read backward in binary: 0, 4, 2, 6, 1, 5, 3, 7. The part that's done is always spread evenly.

part proofs/route

must not panic

import ./address { BucketCount, Position, bucket_level, bucket_of }

const position_count = 1 << 32

pub type Route {
  // How many of a position's high bits number its stretch.
  stretch_bits: Int where 0 <= it <= 31,
  // How many positions have been passed.
  pub readonly passed: Int where 0 <= it <= position_count,
}

// The positions from `first` to `last`, including both.
pub data Span { first: Position, last: Position }

pub fn Span.has(self, position: Position) -> Bool { @first <= position <= @last }

pub spec fn Span.is_in_one_bucket(self, count: BucketCount) -> Bool {
  opaque
  every position: Position {
    if @has(position) { bucket_of(position, count) == bucket_of(@first, count) }
  }
}

// The stretches go by the keys and not the buckets, since a bucket may have hundreds of keys.
pub fn Route.new(key_count: Size) -> Route {
  require key_count <= position_count
  claim every position: Position { not is_behind_route(position, result) }

  Route { stretch_bits: max(key_count - 1, 1).bit_width() - 1, passed: 0 }
}

pub fn Route.has_ended(self) -> Bool {
  claim if result {
    every position: Position { is_behind_route(position, self) }
  }

  @passed == position_count
}

pub fn Route.has_passed(self, position: Position) -> Bool {
  claim result == is_behind_route(position, self)

  @reorder(position) < @passed
}

// The claims' term for has_passed.
pub spec fn is_behind_route(position: Position, route: Route) -> Bool {
  opaque
  route.reorder(position) < route.passed
}

// Passes the next positions, up to the end of their stretch or of their bucket in a table of
// `count` buckets, whichever comes first. So a span has few keys, however much the table has grown.
pub fn Route.advance(edit self, count: BucketCount) -> Span? {
  spec was = old self
  claim (result is none) == was.has_ended()
  claim if result is none { self == was } else { @passed > was.passed }
  claim if result is some(span) {
    span.is_in_one_bucket(count) and every position: Position {
      Int(is_behind_route(position, self))
        == Int(is_behind_route(position, was)) + Int(span.has(position))
    }
  }

  place = try u32.of(@passed)
  first = @reorder(place)
  shared_bits = max(@stretch_bits, bucket_level(bucket_of(first, count)))
  low_bits = u32.max_value() >> shared_bits
  proof span_is_next(self, place, shared_bits)
  proof span_is_in_its_bucket(first, count, shared_bits)
  @passed = Int(place | low_bits) + 1
  Span { first, last: first | low_bits }
}

// Reverses the bits that number a stretch. That turns a place on the route into the position that's
// there, and a position into its place.
fn Route.reorder(self, number: u32) -> u32 {
  low_bits = u32.max_value() >> @stretch_bits
  u32.wrap(u64(number.reverse_bits()) << (32 - @stretch_bits)) | (number & low_bits)
}
