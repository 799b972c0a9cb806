// What a map asks of its keys, and how it turns them into positions. built_in_keys.stet gives
// these traits to integers, text, times, lists and optionals, and to the tuples, variants and
// `data` records that are made of those.
//
// Careful: the built-in hash is quick and not cryptographic. If an attacker chooses the keys, give
// the key's type a line of its own that calls std's siphash.

part built_in_keys, proofs/hashing

import type_parts { Array, Slice }
import ./address { Position, quick_position_of }
import ./mixing { mix_bytes, mix_own_hash, mix_word }
import ./short_text { ShortText }

pub trait Hash reads {
  // For any one state, equal values must give the same result. Others should give different ones,
  // and it doesn't matter in which bits. It needn't use the state.
  hash(self, state: u64) -> u64 uses nothing

  internal const kind: HashKind = :own
}

// Says how much more mixing a type's hash gets.
//
//                 as a whole key           as a part of a larger key
//     own         mixed with the seed      mixed with the state
//     built_in    mixed once more          used as it is
//     direct      used as it is            used as it is
//
// A caller's hash is always `own`. A new type in this package is `built_in`, provided that its hash
// mixes its value with all of the state. `direct` is a shortcut for the commonest keys, whose
// hashes end with mix_word, since doing that twice slows Ints by 10%. Changing a type's kind moves
// its keys, and so changes the order of a walk.
internal type HashKind = own | built_in | direct

// A type that a SpiralMap can have as its key, which is any that has a Hash and owns its contents.
// It's looked up by its View, so that a Str can find a Text and a slice can find a List without
// being copied. Any other type is its own View, unless it has a line.
//
// A type with a line gets its Hash from hash_view, so a key and its View always hash alike.
pub trait MapKey: Hash + Key + Copy + Owned {
  // This doesn't ask for Hash, so that a map can't use the View's own hash in place of the key's.
  type View
  hash_view(view: Self.View, state: u64) -> u64 uses nothing

  // A View has to match just the key that from_view makes of it, and as_view has to undo from_view.
  matches(self, view: Self.View) -> Bool uses nothing
  from_view(view: Self.View) -> Self uses nothing
  as_view(self) -> Self.View uses nothing

  internal const has_one_hash: Bool = refuse_two_hashes<Self>()

  // The rest let a map compare a Text by a copy of it. Leave them out of a line of your own.
  const has_short_copies: Bool = false
  short_copy(self) -> ShortText? uses nothing { none }
  short_copy_of_view(_view: Self.View) -> ShortText? uses nothing { none }
}

// A line for Hash would replace the one that hash_view gives, for keys but not for their Views.
fn refuse_two_hashes<K: MapKey>() -> Bool {
  if K.facts.has_line<MapKey>() and K.facts.has_line<Hash>() {
    fail Refused {
      message: "This key has two hashes. Remove its `Hash` line, and put that hash in `hash_view`.",
    }
  }

  true
}

pub inline fn position_of_key<K: Hash>(key: K, seed: u64) -> Position {
  quick_position_of(spread<K>(key.hash(seed), seed))
}

pub inline fn position_of_view<K: MapKey>(view: K.View, seed: u64) -> Position {
  quick_position_of(spread<K>(K.hash_view(view, seed), seed))
}

// Makes the high bits of a K's hash, which choose the bucket, depend on all 64 and on the seed.
inline fn spread<K: Hash>(hash: u64, seed: u64) -> u64 {
  match K.kind {
    :own => mix_own_hash(hash, seed)
    // This hash has the seed in it already, so the last round needs no state.
    :built_in => mix_word(hash, 0)
    :direct => hash
  }
}

// Mixes one part of a larger key into the state that the parts before it have left.
inline fn mix_part<T: Hash>(part: T, state: u64) -> u64 {
  hash = part.hash(state)
  match T.kind {
    :own => mix_own_hash(hash, state)
    :built_in | :direct => hash
  }
}
