// Hashes keys. Integers, text, times, lists and optionals work as they are, and so do tuples,
// variants and `data` records that are made of those.
//
// Careful: the hash is quick and not cryptographic. If an attacker chooses the keys, give the key's
// type a line of its own that calls std's siphash.

import type_parts { Array, Slice }
import ./short_text { ShortText }

pub trait Hash reads {
  // For any one state, equal values must give the same result. Others should give different ones,
  // and it doesn't matter in which bits. It needn't use the state.
  hash(self, state: u64) -> u64 uses nothing

  internal const kind: HashKind = :own
}

// Says how much more mixing a type's hash gets.
//
//                 as a whole key           as a part of a larger key
//     own         mixed with the seed      mixed with the state
//     built_in    mixed once more          used as it is
//     direct      used as it is            used as it is
//
// A caller's hash is always `own`. A new type in this package is `built_in`, provided that its hash
// mixes its value with all of the state. `direct` is a shortcut for the commonest keys, whose
// hashes end with mix_word, since doing that twice slows Ints by 10%. Changing a type's kind moves
// its keys, and so changes the order of a walk.
internal type HashKind = own | built_in | direct

// A type that a SpiralMap can have as its key, which is any that has a Hash and owns its contents.
// It's looked up by its View, so that a Str can find a Text and a slice can find a List without
// being copied. Any other type is its own View, unless it has a line.
//
// A type with a line gets its Hash from hash_view, so a key and its View always hash alike.
pub trait MapKey: Hash + Key + Copy + Owned {
  // This doesn't ask for Hash, so that a map can't use the View's own hash in place of the key's.
  type View
  hash_view(view: Self.View, state: u64) -> u64 uses nothing

  // A View has to match just the key that from_view makes of it, and as_view has to undo from_view.
  matches(self, view: Self.View) -> Bool uses nothing
  from_view(view: Self.View) -> Self uses nothing
  as_view(self) -> Self.View uses nothing

  internal const has_one_hash: Bool = refuse_two_hashes<Self>()

  // The rest let a map compare a Text by a copy of it. Leave them out of a line of your own.
  const has_short_copies: Bool = false
  short_copy(self) -> ShortText? uses nothing { none }
  short_copy_of_view(_view: Self.View) -> ShortText? uses nothing { none }
}

// A line for Hash would replace the one that hash_view gives, for keys but not for their Views.
fn refuse_two_hashes<K: MapKey>() -> Bool {
  if K.facts.has_line<MapKey>() and K.facts.has_line<Hash>() {
    fail Refused {
      message: "This key has two hashes. Remove its `Hash` line, and put that hash in `hash_view`.",
    }
  }

  true
}

Text is MapKey {
  View = Str
  fn hash_view(view: Str, state: u64) -> u64 { view.hash(state) }
  fn matches(self, view: Str) -> Bool { self == view }
  fn from_view(view: Str) -> Text { view }
  fn as_view(self) -> Str { self }

  has_short_copies = true
  inline fn short_copy(self) -> ShortText? { ShortText.of(@bytes) }
  inline fn short_copy_of_view(view: Str) -> ShortText? { ShortText.of(view.bytes) }
}

List<T: Hash + Key + Copy + Owned> is MapKey {
  View = [T]
  fn hash_view(view: [T], state: u64) -> u64 { view.hash(state) }
  fn matches(self, view: [T]) -> Bool { self == view }
  fn from_view(view: [T]) -> List<T> { view }
  fn as_view(self) -> [T] { self }
}

every other Hash is MapKey {
  View = Self
  fn hash_view(view: Self, state: u64) -> u64 { view.hash(state) }
  fn matches(self, view: Self) -> Bool { self == view }
  fn from_view(view: Self) -> Self { view }
  fn as_view(self) -> Self { self }  // This copies the key, so a map doesn't call it.
}

// Makes the high bits of a K's hash, which choose the bucket, depend on all 64 and on the seed.
pub inline fn spread<K: Hash>(hash: u64, seed: u64) -> u64 {
  match K.kind {
    :own => mix_own_hash(hash, seed)
    // This hash has the seed in it already, so the last round needs no state.
    :built_in => mix_word(hash, 0)
    :direct => hash
  }
}

// Mixes one part of a larger key into the state that the parts before it have left.
inline fn mix_part<T: Hash>(part: T, state: u64) -> u64 {
  hash = part.hash(state)
  match T.kind {
    :own => mix_own_hash(hash, state)
    :built_in | :direct => hash
  }
}

// A caller's hash may ignore its state, or barely change it, so this mixes the two again. The state
// is scrambled first, or a hash such as `state ^ id` would cancel it.
inline fn mix_own_hash(hash: u64, state: u64) -> u64 {
  mix_word(hash, fold(state, state_scrambler))
}

// A caller's hash that multiplied its state by the same number could cancel the scrambled state
// too. So this is one that they're unlikely to use, and not a well-known one such as the golden
// ratio. One test in tests/seeds.tests passes with only about half of the numbers that would do.
const state_scrambler: u64 = 0xba7c_9045_f12c_7f99

inline fn mix_word(word: u64, state: u64) -> u64 {
  fold(word ^ state ^ 0x4528_21e6_38d0_1377, 0xbe54_66cf_34e9_0c6d) *% 0x9e37_79b9_7f4a_7c15
}

// Multiplies two words, and folds the product's halves together.
inline fn fold(a: u64, b: u64) -> u64 { (a *% b) ^ a.mul_high(b) }

// Takes 16 bytes with each multiplication. The last read may overlap the one before it.
fn mix_bytes(bytes: [u8], state: u64) -> u64 {
  claim never panics
  claim terminates

  size = bytes.size
  secret = state ^ 0x243f_6a88_85a3_08d3
  var mixed = state.rotate_left(32) ^ 0x9319_8a2e_8370_f344
  if size >= 8 {
    var at = 0
    while at + 16 < size {
      mixed = fold(bytes.load_le64(at) ^ secret, bytes.load_le64(at + 8) ^ mixed)
      at += 16
    }

    mixed = fold(bytes.load_le64(max(size - 16, 0)) ^ secret, bytes.load_le64(size - 8) ^ mixed)
  } else if size >= 4 {
    mixed = fold(u64(bytes.load_le32(0)) ^ secret, u64(bytes.load_le32(size - 4)) ^ mixed)
  } else if size > 0 {
    word = (u64(bytes[0]) << 16) | (u64(bytes[size / 2]) << 8) | u64(bytes[size - 1])
    mixed = fold(word ^ secret, mixed)
  }

  mix_word(u64(size), mixed)
}

fn mix_items<T: Hash>(items: [T], state: u64) -> u64 {
  var mixed = mix_word(u64(items.size), state)
  for item in items { mixed = mix_part(item, mixed) }
  mixed
}

Int is Hash {
  kind = :direct
  fn hash(self, state: u64) -> u64 { mix_word(u64.wrap(self), state) }
}

i8 is Hash {
  kind = :direct
  fn hash(self, state: u64) -> u64 { mix_word(u64.wrap(self), state) }
}

i16 is Hash {
  kind = :direct
  fn hash(self, state: u64) -> u64 { mix_word(u64.wrap(self), state) }
}

i32 is Hash {
  kind = :direct
  fn hash(self, state: u64) -> u64 { mix_word(u64.wrap(self), state) }
}

u8 is Hash {
  kind = :direct
  fn hash(self, state: u64) -> u64 { mix_word(self, state) }
}

u16 is Hash {
  kind = :direct
  fn hash(self, state: u64) -> u64 { mix_word(self, state) }
}

u32 is Hash {
  kind = :direct
  fn hash(self, state: u64) -> u64 { mix_word(self, state) }
}

u64 is Hash {
  kind = :direct
  fn hash(self, state: u64) -> u64 { mix_word(self, state) }
}

Bool is Hash {
  kind = :built_in
  fn hash(self, state: u64) -> u64 { mix_word(u64(Int(self)), state) }
}

Char is Hash {
  kind = :built_in
  fn hash(self, state: u64) -> u64 { mix_word(u64(Int(self)), state) }
}

Text is Hash {
  kind = :direct
  fn hash(self, state: u64) -> u64 { mix_bytes(@bytes, state) }
}

Str is Hash {
  kind = :built_in
  fn hash(self, state: u64) -> u64 { mix_bytes(@bytes, state) }
}

Slice<T: Hash> is Hash {
  kind = :built_in
  fn hash(self, state: u64) -> u64 { mix_items(self, state) }
}

List<T: Hash> is Hash {
  kind = :built_in
  fn hash(self, state: u64) -> u64 { mix_items(self, state) }
}

Array<T: Hash, n> is Hash {
  kind = :built_in
  fn hash(self, state: u64) -> u64 { mix_items(self, state) }
}

i128 is Hash {
  kind = :built_in
  fn hash(self, state: u64) -> u64 {
    mix_word(u64.wrap(self >> 64), mix_word(u64.wrap(self), state))
  }
}

// The times don't fit the block for wrappers, and a caller isn't allowed to give them lines.
Duration is Hash {
  kind = :built_in
  fn hash(self, state: u64) -> u64 { @micros().hash(state) }
}

Moment is Hash {
  kind = :built_in
  fn hash(self, state: u64) -> u64 { @micros().hash(state) }
}

MonotonicTime is Hash {
  kind = :built_in
  fn hash(self, state: u64) -> u64 { (self - MonotonicTime.distant_past()).hash(state) }
}

// This has to be the first block, so that it answers for every type that has a line for MapKey.
every MapKey is Hash {
  fn hash(self, state: u64) -> u64 { Self.hash_view(@as_view(), state) }
}

every Index is Hash {
  kind = :built_in
  fn hash(self, state: u64) -> u64 { Int(self).hash(state) }
}

every Decimal is Hash {
  kind = :built_in
  fn hash(self, state: u64) -> u64 { @units.hash(state) }
}

every record of Hash is Hash {
  kind = :built_in
  fn hash(self, state: u64) -> u64 {
    var mixed = state
    for part in Self { mixed = mix_part(self[part], mixed) }
    mixed
  }
}

every wrapper of Hash is Hash {
  kind = :built_in
  fn hash(self, state: u64) -> u64 {
    var mixed = state
    for part in Self { mixed = mix_part(self[part], mixed) }
    mixed
  }
}

every variant of Hash is Hash {
  kind = :built_in
  fn hash(self, state: u64) -> u64 {
    match self {
      for case(values) => {
        var mixed = mix_word(u64(case.index), state)
        for part in case { mixed = mix_part(values[part], mixed) }
        mixed
      }
    }
  }
}

// What a map takes for granted of its keys, which its claims have as a condition. A key is equal
// only to itself, and a view or a short copy stands for just one key.
pub spec fn is_lawful<K: MapKey>() -> Bool {
  opaque
  (every key: K { is_lawful_key(key) })
    and every view: K.View { is_view_of(view, K.from_view(view)) }
}

pub spec fn is_lawful_key<K: MapKey>(key: K) -> Bool {
  (every other: K { (other == key) == identical(other, key) })
    and if key.short_copy() is some(short) {
      K.has_short_copies and every other: K {
        ((other.short_copy() else short_text.too_long) == short) == identical(other, key)
      }
    }
}

pub spec fn is_view_of<K: MapKey>(view: K.View, key: K) -> Bool {
  K.short_copy_of_view(view) == key.short_copy()
    and (every seed: u64 { K.hash_view(view, seed) == key.hash(seed) })
    and every other: K { other.matches(view) == identical(other, key) }
}
