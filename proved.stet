// This file is only here for its proofs. The map's claims are for keys that are lawful, and these
// lemmas show that the usual ones are.
import siphash
import ./hashing { MapKey, is_lawful }
import ./short_text

pub data Person { first: Text, age: u8? }

pub proof fn integers_are_lawful() {
  claim is_lawful<Int>() and is_lawful<u8>() and is_lawful<u32>() and is_lawful<u64>()
}

pub proof fn texts_are_lawful() {
  claim every key: Text {
    every other: Text {
      if key.size <= 31 {
        (short_text.ShortText.of(key) == short_text.ShortText.of(other)) == (key == other)
      }
    }
  } by {
    short_text.copies_match_as_texts_do(key, other)
  }

  claim is_lawful<Text>()
}

pub proof fn lists_and_records_are_lawful() {
  claim is_lawful<List<u8>>()
  claim is_lawful<(Int, Text)>()
  claim is_lawful<Person>()
}

// This is README.md's Name.
pub data Name { text: Text }

pub Name is MapKey {
  View = Str
  fn matches(self, view: Str) -> Bool { @text == view }
  fn from_view(view: Str) -> Name { Name { text: view } }
  fn as_view(self) -> Str { @text }

  fn hash_view(view: Str, state: u64) -> u64 {
    var secret = [u8(0); 16]
    secret.store_le64(0, state)
    siphash.siphash13(secret, 0, view)
  }
}

pub proof fn keyed_names_are_lawful() { claim is_lawful<Name>() }
