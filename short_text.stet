// A copy of a short text that has a fixed size, so that it needn't be behind a pointer.
//
// Finding a Text in a large table waits for memory three times in a row: for the bucket, for the
// entry, and for the bytes that the entry points to. Comparing a copy saves the last wait.

pub const max_short_size = 31
pub const short_text_bytes = 32

// Two of these are equal only if their texts are.
pub type ShortText { words: [u64; 4] }

// Stands in for a text that's too long, and isn't equal to any other's copy.
pub const too_long = ShortText { words: [0, 0, max_short_size + 1, 0] }

// The words may overlap in the text. The third one's low byte holds the size, in place of a byte
// that's also in one of the first two.
pub inline fn ShortText.of(bytes: [u8]) -> ShortText? {
  claim (result is not none) == (bytes.size <= 31)
  claim result != too_long

  size = bytes.size
  if size > max_short_size { return none }
  words = if size >= 16 {
    third = (bytes.load_le64(size - 16) & ~0xff) | u64(size)
    [bytes.load_le64(0), bytes.load_le64(8), third, bytes.load_le64(size - 8)]
  } else if size >= 8 {
    [bytes.load_le64(0), bytes.load_le64(size - 8), u64(size), 0]
  } else {
    [bytes.load_le64_padded(), 0, u64(size), 0]
  }

  ShortText { words }
}

// This is ==, with one branch in place of four.
pub inline fn ShortText.is_same_as(self, other: ShortText) -> Bool {
  claim result == (self == other)

  (a, b) = (@words, other.words)
  ((a[0] ^ b[0]) | (a[1] ^ b[1]) | (a[2] ^ b[2]) | (a[3] ^ b[3])) == 0
}

// A map that compares copies can't mistake one key for another, or miss one.
pub proof fn copies_match_as_texts_do(a: [u8], b: [u8]) {
  require a.size <= max_short_size

  claim (ShortText.of(a) == ShortText.of(b)) == (a == b)

  // Equal copies have the same size, and between them their words cover every byte.
  if ShortText.of(a) == ShortText.of(b) {
    size = a.size
    prove b.size == size
    if size >= 8 {
      loads_same(a, 0, b, 0)
      loads_same(a, size - 8, b, size - 8)
    }

    if size >= 16 {
      loads_same(a, 8, b, 8)
      prove every i in size - 15..size - 8 { a[i] == b[i] } by { cases i - (size - 15) }
    }

    prove every i in 0..size { a[i] == b[i] }
  }
}
