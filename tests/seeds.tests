// Gives maps new seeds, written as a caller would write it. See also walks/new_seeds.tests, and
// hashing.tests for keys that are picked to crowd under any seed.
import sim
import spiral { Hash, Loads, SpiralMap }
import ./support/keys { Id, Numbered, Style }
import ./support/maps { int_map, is_level, map_of }
import ./support/values { Ticket }

test "a new seed places the keys as if the map had always had it, and changes nothing else" {
  var map = int_map(10_000)
  (steps, twin) = (map.steps, int_map(10_000, seed: 12_345))
  expect map.probes() != twin.probes()
  map.reseed(12_345)
  for key in 0..10_000 { expect map.get(key) == key }
  expect not map.has(10_000) and map.keys() == List.filled_by(10_000, n => n)
  expect map.bucket_count() == 2500 and map.steps == steps
  expect steps.grown == 2499 and steps.shrunk == 0
  expect map.probes() == twin.probes()
  expect map.memory().overflow_blocks == twin.memory().overflow_blocks
}

fn put_numbered(edit map: SpiralMap<Numbered, Int>) {
  for number in 0..1000 { map.put(Numbered { number }, number) }
}

// Careful: under the seed 1, these tests expect no overflow at all. That's luck, and holds for only
// about half of the numbers that would do as mixing.stet's state_scrambler. So if you change the
// mixing and see a block or two of overflow, it needn't be a fault.
fn expect_numbered(map: SpiralMap<Numbered, Int>, worst: Size, overflow_blocks: Size) {
  for number in 0..1000 { expect map.get(Numbered { number }) == number }
  expect map.probes().worst == worst and map.memory().overflow_blocks == overflow_blocks
}

test "a new seed spreads crowded keys, and the old one crowds them again" {
  var map = SpiralMap<Numbered, Int>.new()
  put_numbered(edit map)
  expect_numbered(map, 91, 90)
  map.reseed(1)
  expect_numbered(map, 1, 0)
  expect map.memory().bucket_bytes == 256 * 64  // The overflow blocks' page has gone too.
  map.reseed(0)
  expect_numbered(map, 91, 90)
}

test "a map that has shrunk keeps its buckets and its order" {
  var map = int_map(10_000)
  for key in 0..9000 { map.remove(key) }
  (keys, steps) = (map.keys(), map.steps)
  expect map.bucket_count() == 500
  map.reseed(12_345)
  expect map.bucket_count() == 500 and map.steps.shrunk == 2000 and map.keys() == keys
  for key in 10_000..11_000 { map.put(key, key) }
  expect map.steps == steps
  map.put(11_000, 11_000)
  expect map.bucket_count() == 501
}

test "a removal can come straight after a new seed, and the thresholds are kept" {
  var map = SpiralMap<Text, Int>.new(Loads { grow_above: 6, shrink_at: 3 })
  for n in 0..600 { map.put("user{n}", n) }
  map.reseed(9)
  expect map.remove("user0") == 0 and map.keys()[0] == "user599" and map.size == 599
  for n in 1..600 { expect map.get("user{n}") == n }
  map.put("user0", 0)
  expect map.bucket_count() == 100
  map.put("user600", 600)
  expect map.bucket_count() == 101
}

test "an emptied map keeps its latest seed, and a copy keeps its own" {
  var map = SpiralMap<Numbered, Int>.new()
  map.reseed(1)
  put_numbered(edit map)
  expect_numbered(map, 1, 0)
  copied = copy map
  map.reseed(0)
  map.clear()
  put_numbered(edit map)
  expect_numbered(map, 91, 90)
  expect_numbered(copied, 1, 0)
  expect map == copied
}

test "the seed that a map already has does nothing" {
  var map = int_map(1000, seed: 5)
  before = (map.keys(), map.probes(), map.steps, map.memory())
  expect sim.bytes_allocated(() => map.reseed(5)) == 0
  expect (map.keys(), map.probes(), map.steps, map.memory()) == before
}

test "a new seed asks for no memory but its buckets, so it copies no key or value" {
  var tickets = SpiralMap<Text, Ticket>.new()
  texts = List.filled_by(4096, n => "{n}".pad_start(100))
  for text in texts { _ = tickets.put(text, Ticket { number: 0, text }) }

  // There's one page of buckets, of 64 KB, and a few overflow blocks.
  expect sim.bytes_allocated(() => tickets.reseed(1)) < 68_000
  for text in texts { expect tickets.get(text)?.text == text }
}

test "a new seed spreads crowded Ids, whether or not their hash uses its state" {
  style = each(Style.plain, :xor)

  // Under the seed 0, an Id goes where its number would as an integer key.
  var ids = List<Id>(), number = u64(0)
  while ids.size < 2000 {
    if number.hash(0) >> 56 == 0 { ids.push(Id { number, style }) }
    number += 1
  }

  var map = map_of(ids.size, n => ids[n])
  expect map.probes().hit >= 20.0
  for seed in [u64(1), 12_345, 1 << 63] {
    map.reseed(seed)
    probes = map.probes()
    expect is_level(probes) and probes == map_of(ids.size, n => ids[n], seed: seed).probes()
    for n, id in ids { expect map.get(id) == n }
  }
}
