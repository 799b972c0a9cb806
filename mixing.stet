// The arithmetic that the hashes are made of. It knows nothing of keys or their types.

pub inline fn mix_word(word: u64, state: u64) -> u64 {
  fold(word ^ state ^ 0x4528_21e6_38d0_1377, 0xbe54_66cf_34e9_0c6d) *% 0x9e37_79b9_7f4a_7c15
}

// Multiplies two words, and folds the product's halves together.
inline fn fold(a: u64, b: u64) -> u64 { (a *% b) ^ a.mul_high(b) }

// A caller's hash may ignore its state, or barely change it, so this mixes the two again. The state
// is scrambled first, or a hash such as `state ^ id` would cancel it.
pub inline fn mix_own_hash(hash: u64, state: u64) -> u64 {
  mix_word(hash, fold(state, state_scrambler))
}

// A caller's hash that multiplied its state by the same number could cancel the scrambled state
// too. So this is one that they're unlikely to use, and not a well-known one such as the golden
// ratio. Some tests in tests/seeds.tests pass with only about half of the numbers that would do.
const state_scrambler: u64 = 0xba7c_9045_f12c_7f99

// Takes 16 bytes with each multiplication. The last read may overlap the one before it.
pub fn mix_bytes(bytes: [u8], state: u64) -> u64 {
  claim never panics
  claim terminates

  size = bytes.size
  secret = state ^ 0x243f_6a88_85a3_08d3
  var mixed = state.rotate_left(32) ^ 0x9319_8a2e_8370_f344
  if size >= 8 {
    var at = 0
    while at + 16 < size {
      mixed = fold(bytes.load_le64(at) ^ secret, bytes.load_le64(at + 8) ^ mixed)
      at += 16
    }

    mixed = fold(bytes.load_le64(max(size - 16, 0)) ^ secret, bytes.load_le64(size - 8) ^ mixed)
  } else if size >= 4 {
    mixed = fold(u64(bytes.load_le32(0)) ^ secret, u64(bytes.load_le32(size - 4)) ^ mixed)
  } else if size > 0 {
    word = (u64(bytes[0]) << 16) | (u64(bytes[size / 2]) << 8) | u64(bytes[size - 1])
    mixed = fold(word ^ secret, mixed)
  }

  mix_word(u64(size), mixed)
}
