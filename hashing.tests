import ./spiral { SpiralMap }
import ./tests/support/keys { Part, Recipe, ViewedPart }
import ./tests/support/maps { is_level }

type Shape = dot | circle(u8) | square(u8)
data Label { name: Text, shape: Shape, weight: Int? }
type Shelf { labels: List<Label> }
type LabelId = index of Shelf.labels
type Usd = Decimal(2)
type Percent = Int where 0 <= it <= 100

fn are_distinct<K: Hash>(keys: [K]) -> Bool {
  Set.of(keys.map(key => key.hash(0))).size == keys.size
}

// Counts 16,384 keys into 256 bins by their hashes' top bits, and makes a chi-squared test. Random
// hashes score 255, give or take 23.
fn is_spread_evenly<K: Hash>(seed: u64, key_for: fn(Int) -> K) -> Bool {
  var bins = [0; 256]
  for n in 0..256 * 64 { bins[Int(key_for(n).hash(seed) >> 56)] += 1 }
  bins.sum(count => (count - 64) * (count - 64)) / 64 < 255 + 4 * 23
}

test "keys that follow a pattern are spread evenly" {
  seed = each(u64(0), 1)
  expect is_spread_evenly(seed, n => n)
  expect is_spread_evenly(seed, n => n << 48)
  expect is_spread_evenly(seed, n => (n / 128, n % 128))
  expect is_spread_evenly(seed, n => "{n}")
  expect is_spread_evenly(seed, n => "/users/{n}/pictures/the-largest-size.png")
}

test "every byte of a text counts, and so does its size" {
  var texts = List<Text>()
  for size in 0..70 {
    texts.push("a".repeat(size))
    for at in 0..size { texts.push("a".repeat(at) + "b" + "a".repeat(size - at - 1)) }
  }

  expect are_distinct(texts)
}

test "every part of a key counts, and so does their order" {
  expect are_distinct<Shape>([:dot, :circle(0), :circle(1), :square(0)])
  expect are_distinct<(Text, Text)>([("ab", ""), ("a", "b"), ("b", "a"), ("", "ab")])
  expect are_distinct<List<Int>>([[], [0], [0, 0], [0, 1], [1, 0]])
  expect are_distinct<[u8; 2]>([[0, 1], [1, 0]])
  expect are_distinct<i128>([0, 1, 1 << 64, -1])
  expect are_distinct<(Bool, Char, Percent)>([
    (true, 'a', 1),
    (false, 'a', 1),
    (true, 'b', 1),
    (true, 'a', 2),
  ])
  expect are_distinct<(i8, i16, i32)>([(-1, 0, 0), (0, -1, 0), (0, 0, -1)])
  expect are_distinct<(u16, u32, u64)>([(1, 0, 0), (0, 1, 0), (0, 0, 1)])
  expect are_distinct<Str>(["a", "b"]) and are_distinct<[u8]>(["a".bytes, "b".bytes])
  expect are_distinct([LabelId(0), LabelId(1)]) and are_distinct<Usd>([1.25, 1.26])
  expect are_distinct([
    Label { name: "a", shape: :dot, weight: none },
    Label { name: "a", shape: :dot, weight: 0 },
    Label { name: "b", shape: :dot, weight: 0 },
  ])
}

fn are_distinct_keys<K: MapKey>(keys: [K]) -> Bool { are_distinct(keys) }

test "each of the prelude's other kinds of value can be a key, to its last digit" (n: i32) {
  (length, next) = (Int(n) * 1us, (Int(n) + 1) * 1us)
  start = MonotonicTime.distant_past() + 24h
  expect are_distinct_keys([length, next])
  expect are_distinct_keys([Moment.epoch() + length, Moment.epoch() + next])
  expect are_distinct_keys([start + length, start + next, MonotonicTime.distant_future()])
  expect are_distinct_keys<Size>([0, 1]) and are_distinct_keys<SafeInt>([0, 1])
  expect are_distinct_keys<Ascii>([0, 1]) and are_distinct_keys<Char>(['a', 'b'])
  expect are_distinct_keys([Box.of(0), Box.of(1)])
  expect are_distinct_keys([Frozen.of(0), Frozen.of(1)])
  expect are_distinct_keys([()]) and are_distinct_keys<Round>([:up, :down])
}

test "the seed changes the hash" (label: Label) {
  expect Hash.hash(label, 1) != Hash.hash(label, 2)
}

fn is_mixed_once<K: Hash + Owned>(take part: K, state: u64) -> Bool {
  hash = part.hash(state)
  Hash.hash(Box.of(part), state) == hash
}

test "a part with the built-in hash isn't mixed again" (label: Label, n: u8, state: u64) {
  expect is_mixed_once(label, state) and is_mixed_once(label.shape, state)
  expect is_mixed_once(label.name, state) and is_mixed_once(n, state)
  expect is_mixed_once([n, n], state) and is_mixed_once(List.filled(2, n), state)
  expect is_mixed_once(n > 0, state) and is_mixed_once(Char(n), state)
  expect is_mixed_once(i128(n), state) and is_mixed_once<Percent>(n % 100, state)
  expect is_mixed_once(LabelId(n), state) and is_mixed_once(Usd(0.01) * n, state)
  expect is_mixed_once(Int(n) * 1s, state) and is_mixed_once(Moment.epoch(), state)
  expect is_mixed_once(MonotonicTime.distant_past(), state)
}

// Picks keys that crowd under one seed, as an attacker who knew it could, and changes to the other.
fn expect_spread_by<K: MapKey>(first_seed: u64, seed: u64, key_for: fn(Int) -> K) {
  var map = SpiralMap<K, ()>.new(seed: first_seed), n = 0
  while map.size < 1000 {
    key = key_for(n)
    if position_of_key(key, first_seed) >> 28 == 0 { map.put(key, ()) }
    n += 1
  }

  expect map.probes().hit > 2.0
  map.reseed(seed)
  expect is_level(map.probes())
}

test "any new seed spreads keys whose own hashes differ" (recipe: Recipe, a: u64, b: u64, bit: u8) {
  for seed in [b, a ^ (u64(1) << (bit % 64))] {
    if seed == a { continue }
    expect_spread_by(a, seed, number => Part { number, recipe })
    expect_spread_by(a, seed, number => ViewedPart { part: Part { number, recipe } })
    expect_spread_by(a, seed, number => (1, Part { number, recipe }))
    expect_spread_by(a, seed, number => (Part { number, recipe }, 1))
  }
}
