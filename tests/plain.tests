// Compares a SpiralMap with the plainest table that grows by the same spiral, on every answer but
// the bytes in use. The plain one shares only the hash and the public mapping with it.
import random
import sim
import spiral { Hash, Loads, MapKey, Probes, SpiralMap, Steps }
import spiral/address { bucket_of, position_of }

// std's Map keeps the entries and their order, and the buckets are worked out from `positions`.
type PlainMap<K: MapKey> {
  loads: Loads,
  seed: u64,
  has_own_hash: Bool = false,
  entries: Map<K, Int> = Map(),
  positions: Map<K, u32> = Map(),
  bucket_count: Int = 1,
  steps: Steps = Steps {},
}

fn PlainMap.keys_in(self, bucket: Int) -> Int {
  @positions.count((_, position) => bucket_of(position, @bucket_count) == bucket)
}

fn PlainMap.place(edit self, key: K) {
  // A caller's own hash is spread by hashing it as a number, with a state that comes from the seed.
  (hash, factor) = (key.hash(@seed), u64(0xba7c_9045_f12c_7f99))
  state = (@seed *% factor) ^ @seed.mul_high(factor)
  @positions.put(key, position_of(if @has_own_hash { hash.hash(state) } else { hash }))
}

fn PlainMap.reseed(edit self, seed: u64) {
  @seed = seed
  for key in @entries.keys() { @place(key) }
}

fn PlainMap.put(edit self, key: K, value: Int) -> Int? {
  @place(key)
  if @positions.size > Int(@loads.grow_above) * @bucket_count {
    @steps.keys_moved += @keys_in(@bucket_count)
    @steps.grown += 1
    @bucket_count += 1
  }

  @entries.put(key, value)
}

fn PlainMap.remove(edit self, key: K) -> Int? {
  value = try @entries.swap_remove(key)
  @positions.swap_remove(key)
  if @bucket_count > 1 and @positions.size <= Int(@loads.shrink_at) * (@bucket_count - 1) {
    @steps.keys_moved += @keys_in(2 * @bucket_count - 1)
    @steps.shrunk += 1
    @bucket_count -= 1
  }

  value
}

// Returns how many keys are in each block of each bucket. Only a chain's second needn't be full.
fn PlainMap.chains(self) -> List<List<Int>> {
  var sizes = List.filled(@bucket_count, 0)
  for _, position in @positions {
    sizes[bucket_of(position, @bucket_count) - @bucket_count] += 1
  }

  sizes.map(size => {
    var chain = List.filled(max(size - 1, 0) / 11, 11)
    chain.insert(min(chain.size, 1), size - chain.sum())
    chain
  })
}

fn PlainMap.probes(self) -> Probes {
  var hits = 0, miss = 0.0, worst = 0
  for n, chain in @chains() {
    for depth, size in chain { hits += (depth + 1) * size }
    miss += (1.0 + 1.0 / F64(@bucket_count + n)).log2() * F64(chain.size)
    worst = max(worst, chain.size)
  }

  Probes { hit: F64(hits) / F64(max(@entries.size, 1)), miss, worst }
}

type Pair<K: MapKey> { map: SpiralMap<K, Int>, plain: PlainMap<K> }

fn Pair.new(loads: Loads, seed: u64) -> Pair<K> {
  Pair { map: SpiralMap.new(loads, seed), plain: PlainMap { loads, seed } }
}

// Drops the keys whose values are multiples of `factor`.
fn Pair.drop_multiples(edit self, factor: Int) {
  @map.retain((_, edit value) => value % factor != 0)
  for entry in @plain.entries.entry_list().reversed() {
    if entry.value % factor == 0 { _ = @plain.remove(entry.key) }
  }
}

fn Pair.reseed(edit self, seed: u64) {
  @map.reseed(seed)
  @plain.reseed(seed)
  @expect_same()
}

fn Pair.expect_same(self) {
  expect @map.keys() == @plain.entries.keys() and @map.values() == @plain.entries.values()
  var listed = List<(K, Int)>()
  for (key, value) in @map.iter() { listed.push((key, value)) }
  expect listed == @plain.entries.map((key, value) => (key, value))
  expect @map.bucket_count() == @plain.bucket_count and @map.steps == @plain.steps
  expect @map.probes() == @plain.probes()
  expect @map.memory().overflow_blocks == @plain.chains().sum(chain => chain.size - 1)
}

// Fills the maps with `count` keys, turns those over, drops some and removes the rest, with new
// seeds in between. `pick` chooses a number below its argument.
fn compare_jobs<K: MapKey>(
  edit pair: Pair<K>,
  count: Int,
  pick: fn(Int) -> Int,
  key_for: fn(Int) -> K,
  view_of: fn(Int) -> K.View,
) {
  for n in 0..count {
    expect pair.map.put(key_for(n), n) == pair.plain.put(key_for(n), n)
    other = pick(count)
    expect pair.map.get(view_of(other)) == pair.plain.entries.get(key_for(other))
  }

  pair.expect_same()
  pair.reseed(u64(pick(4)))
  for n in 0..count {
    old_key = pick(2 * count)
    expect pair.map.remove(view_of(old_key)) == pair.plain.remove(key_for(old_key))
    new_key = pick(2 * count)
    before = pair.plain.entries.get(key_for(new_key)) else n
    expect pair.map.get_or_insert(view_of(new_key), n) == before
    _ = pair.plain.put(key_for(new_key), before)
  }

  pair.expect_same()
  pair.drop_multiples(1 + pick(4))
  pair.expect_same()
  pair.reseed(u64(pick(4)))
  for n in 0..2 * count {
    expect pair.map.remove(view_of(n)) == pair.plain.remove(key_for(n))
    if n % 128 == 0 { pair.expect_same() }
  }

  pair.expect_same()
}

// Texts of every size up to 70 bytes, which differ only near their ends.
const texts: List<Text> =
  List.filled_by(4000, n => "{n / 70}".pad_start(n % 70, '.') + ".".repeat(n % 2))

fn compare_ints(loads: Loads, seed: u64, count: Int, pick: fn(Int) -> Int) {
  var pair = Pair<Int>.new(loads, seed)
  compare_jobs(edit pair, count, pick, n => n * 1_000_003, n => n * 1_000_003)
}

fn compare_texts(loads: Loads, seed: u64, count: Int, pick: fn(Int) -> Int) {
  var pair = Pair<Text>.new(loads, seed)
  compare_jobs(edit pair, count, pick, n => texts[n], n => texts[n][..])
}

// It has a View, and a hash of its own with only 12 bits, so some keys collide.
data Tag { text: Text }

Tag is MapKey {
  View = Str
  fn hash_view(view: Str, state: u64) -> u64 { view.hash(state) >> 52 }
  fn matches(self, view: Str) -> Bool { @text == view }
  fn from_view(view: Str) -> Tag { Tag { text: view } }
  fn as_view(self) -> Str { @text }
}

fn compare_tags(loads: Loads, seed: u64, count: Int, pick: fn(Int) -> Int) {
  var pair = Pair<Tag>.new(loads, seed)
  pair.plain.has_own_hash = true
  compare_jobs(edit pair, count, pick, n => Tag { text: texts[n] }, n => texts[n][..])
}

test "generated jobs get the plain table's answers" (count: u8, loads: Loads, seed: u64) {
  for each_loads in [loads, Loads {}] {
    compare_ints(each_loads, seed, count, limit => Sim.below(limit))
    compare_texts(each_loads, seed, count, limit => Sim.below(limit))
    compare_tags(each_loads, seed, count, limit => Sim.below(limit))
  }
}

test "jobs of several pages get the plain table's answers" {
  loads =
    each(Loads {}, Loads { grow_above: 2, shrink_at: 1 }, Loads { grow_above: 255, shrink_at: 99 })
  var rng = random.new(1)
  compare_ints(loads, 0, 2000, limit => rng.below(limit))
  compare_texts(loads, 0, 2000, limit => rng.below(limit))
  compare_tags(loads, 0, 2000, limit => rng.below(limit))
}
