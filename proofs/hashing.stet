// The terms that the claims use about keys, which are never compiled.

part of hashing

// What a map takes for granted of its keys, which its claims have as a condition. A key is equal
// only to itself, and a view or a short copy stands for just one key.
pub spec fn is_lawful<K: MapKey>() -> Bool {
  opaque
  (every key: K { is_lawful_key(key) })
    and every view: K.View { is_view_of(view, K.from_view(view)) }
}

pub spec fn is_lawful_key<K: MapKey>(key: K) -> Bool {
  (every other: K { (other == key) == identical(other, key) })
    and if key.short_copy() is some(short) {
      K.has_short_copies and every other: K {
        ((other.short_copy() else short_text.too_long) == short) == identical(other, key)
      }
    }
}

pub spec fn is_view_of<K: MapKey>(view: K.View, key: K) -> Bool {
  K.short_copy_of_view(view) == key.short_copy()
    and (every seed: u64 { K.hash_view(view, seed) == key.hash(seed) })
    and every other: K { other.matches(view) == identical(other, key) }
}
