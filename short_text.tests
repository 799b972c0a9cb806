fn copy_of(bytes: [u8]) -> ShortText { ShortText.of(bytes) else too_long }

test "every byte of a short text counts, and so does its size" {
  filler = each(u8(0), 'a', 0xff)
  var texts = List<List<u8>>()
  for size in 0..=max_short_size {
    texts.push(List.filled(size, filler))
    for at in 0..size {
      texts.push(List.filled_by(size, n => if n == at { filler ^ 16 } else { filler }))
    }
  }

  copies = texts.map(text => copy_of(text))
  expect Set.of(copies).size == texts.size and not copies.has(too_long)
  expect ShortText.of(List.filled(max_short_size + 1, filler)) is none
}

test "is_same_as agrees with ==" (a: ShortText, word: u8, bit: u8) {
  var b = copy a
  expect a.is_same_as(b)
  b.words[word % 4] ^= u64(1) << (bit % 64)
  expect not a.is_same_as(b)
}
