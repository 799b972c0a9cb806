fn spans_of(take route: Route, count: BucketCount) -> List<Span> {
  var spans = List<Span>()
  while route.advance(count) is some(span) { spans.push(span) }
  expect route.has_ended()
  spans
}

test "the stretches come in the order of their numbers read backward" {
  expect spans_of(Route.new(16), 1).map(span => span.first >> 29) == [0, 4, 2, 6, 1, 5, 3, 7]
}

test "a stretch has one or two keys on average" {
  (key_count, stretches) = each((0, 1), (1, 1), (2, 1), (3, 2), (4, 2), (5, 4), (1024, 512))
  expect spans_of(Route.new(key_count), 1).size == stretches
}

test "a span ends with its bucket, if that's smaller than its stretch" {
  expect spans_of(Route.new(0), 3).map(span => span.last) == [0x3fff_ffff, 0x7fff_ffff, 0xffff_ffff]
}

test "the largest map's stretches have two positions" {
  var route = Route.new(1 << 32)
  expect route.advance(address.max_buckets) == Span { first: 0, last: 1 }
  expect route.advance(1) == Span { first: 1 << 31, last: (1 << 31) + 1 }
}

test "the spans cover each position once, however the table changes" (
  key_count: u8,
  sizes: [u8; 7],
) {
  var route = Route.new(key_count), spans = List<Span>()
  while not route.has_ended() {
    count = Int(sizes[spans.size % 7]) + 1
    span = route.advance(count) else panic("the route hasn't ended")
    expect bucket_of(span.first, count) == bucket_of(span.last, count)
    spans.push(span)
  }

  expect spans.size <= Int(key_count) + Int(sizes.max() else 0) + 1
  var covered = 0
  for span in spans.sorted_by(span => span.first) {
    expect span.first == covered and span.first <= span.last
    covered = Int(span.last) + 1
  }

  expect covered == 1 << 32
}
