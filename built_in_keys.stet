// The types that can be keys with no line of the caller's: how each is looked up, and its hash.

part of hashing

Text is MapKey {
  View = Str
  fn hash_view(view: Str, state: u64) -> u64 { view.hash(state) }
  fn matches(self, view: Str) -> Bool { self == view }
  fn from_view(view: Str) -> Text { view }
  fn as_view(self) -> Str { self }

  has_short_copies = true
  inline fn short_copy(self) -> ShortText? { ShortText.of(@bytes) }
  inline fn short_copy_of_view(view: Str) -> ShortText? { ShortText.of(view.bytes) }
}

List<T: Hash + Key + Copy + Owned> is MapKey {
  View = [T]
  fn hash_view(view: [T], state: u64) -> u64 { view.hash(state) }
  fn matches(self, view: [T]) -> Bool { self == view }
  fn from_view(view: [T]) -> List<T> { view }
  fn as_view(self) -> [T] { self }
}

every other Hash is MapKey {
  View = Self
  fn hash_view(view: Self, state: u64) -> u64 { view.hash(state) }
  fn matches(self, view: Self) -> Bool { self == view }
  fn from_view(view: Self) -> Self { view }
  fn as_view(self) -> Self { self }  // This copies the key, so a map doesn't call it.
}

fn mix_items<T: Hash>(items: [T], state: u64) -> u64 {
  var mixed = mix_word(u64(items.size), state)
  for item in items { mixed = mix_part(item, mixed) }
  mixed
}

Int is Hash {
  kind = :direct
  fn hash(self, state: u64) -> u64 { mix_word(u64.wrap(self), state) }
}

i8 is Hash {
  kind = :direct
  fn hash(self, state: u64) -> u64 { mix_word(u64.wrap(self), state) }
}

i16 is Hash {
  kind = :direct
  fn hash(self, state: u64) -> u64 { mix_word(u64.wrap(self), state) }
}

i32 is Hash {
  kind = :direct
  fn hash(self, state: u64) -> u64 { mix_word(u64.wrap(self), state) }
}

u8 is Hash {
  kind = :direct
  fn hash(self, state: u64) -> u64 { mix_word(self, state) }
}

u16 is Hash {
  kind = :direct
  fn hash(self, state: u64) -> u64 { mix_word(self, state) }
}

u32 is Hash {
  kind = :direct
  fn hash(self, state: u64) -> u64 { mix_word(self, state) }
}

u64 is Hash {
  kind = :direct
  fn hash(self, state: u64) -> u64 { mix_word(self, state) }
}

Bool is Hash {
  kind = :built_in
  fn hash(self, state: u64) -> u64 { mix_word(u64(Int(self)), state) }
}

Char is Hash {
  kind = :built_in
  fn hash(self, state: u64) -> u64 { mix_word(u64(Int(self)), state) }
}

Text is Hash {
  kind = :direct
  fn hash(self, state: u64) -> u64 { mix_bytes(@bytes, state) }
}

Str is Hash {
  kind = :built_in
  fn hash(self, state: u64) -> u64 { mix_bytes(@bytes, state) }
}

Slice<T: Hash> is Hash {
  kind = :built_in
  fn hash(self, state: u64) -> u64 { mix_items(self, state) }
}

List<T: Hash> is Hash {
  kind = :built_in
  fn hash(self, state: u64) -> u64 { mix_items(self, state) }
}

Array<T: Hash, n> is Hash {
  kind = :built_in
  fn hash(self, state: u64) -> u64 { mix_items(self, state) }
}

i128 is Hash {
  kind = :built_in
  fn hash(self, state: u64) -> u64 {
    mix_word(u64.wrap(self >> 64), mix_word(u64.wrap(self), state))
  }
}

// The times don't fit the block for wrappers, and a caller isn't allowed to give them lines.
Duration is Hash {
  kind = :built_in
  fn hash(self, state: u64) -> u64 { @micros().hash(state) }
}

Moment is Hash {
  kind = :built_in
  fn hash(self, state: u64) -> u64 { @micros().hash(state) }
}

MonotonicTime is Hash {
  kind = :built_in
  fn hash(self, state: u64) -> u64 { (self - MonotonicTime.distant_past()).hash(state) }
}

// This has to be the first block, so that it answers for every type that has a line for MapKey.
every MapKey is Hash {
  fn hash(self, state: u64) -> u64 { Self.hash_view(@as_view(), state) }
}

every Index is Hash {
  kind = :built_in
  fn hash(self, state: u64) -> u64 { Int(self).hash(state) }
}

every Decimal is Hash {
  kind = :built_in
  fn hash(self, state: u64) -> u64 { @units.hash(state) }
}

every record of Hash is Hash {
  kind = :built_in
  fn hash(self, state: u64) -> u64 {
    var mixed = state
    for part in Self { mixed = mix_part(self[part], mixed) }
    mixed
  }
}

// This repeats the block for records, since a block or a function can only go through the parts of
// one shape.
every wrapper of Hash is Hash {
  kind = :built_in
  fn hash(self, state: u64) -> u64 {
    var mixed = state
    for part in Self { mixed = mix_part(self[part], mixed) }
    mixed
  }
}

every variant of Hash is Hash {
  kind = :built_in
  fn hash(self, state: u64) -> u64 {
    match self {
      for case(values) => {
        var mixed = mix_word(u64(case.index), state)
        for part in case { mixed = mix_part(values[part], mixed) }
        mixed
      }
    }
  }
}
