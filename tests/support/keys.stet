// Keys with hashes of the caller's own, for the tests and for the programs in test/.
import spiral { Hash, MapKey }

// The simple ways in which a caller might hash a number.
pub type Style = plain | xor | times_31 | always_7

pub data Id { number: u64, style: Style = :plain }

pub Id is Hash {
  fn hash(self, state: u64) -> u64 {
    match @style {
      :plain => @number
      :xor => state ^ @number
      :times_31 => state *% 31 +% @number
      :always_7 => 7
    }
  }
}

pub fn id(number: Int, style: Style = :plain) -> Id { Id { number: u64(number), style } }

pub data Order<Number> { customer: Id, number: Number }

// A refined Int with a plain hash.
pub type Serial = Int where it >= 0

pub Serial is Hash {
  fn hash(self, _state: u64) -> u64 { u64(self) }
}

// Keys in one group have the same hash, so only comparing them can tell them apart.
pub data Clashing { id: Int, group: Int }

pub Clashing is Hash {
  fn hash(self, state: u64) -> u64 { @group.hash(state) }
}

// These all collide under the seed 0, and under no other.
pub data Numbered { number: Int }

pub Numbered is Hash {
  fn hash(self, state: u64) -> u64 {
    if state == 0 { 7 } else { u64(@number) }
  }
}

// These all collide under every seed, and a Str finds them.
pub data Seven { text: Text }

pub Seven is MapKey {
  View = Str
  fn matches(self, view: Str) -> Bool { @text == view }
  fn from_view(view: Str) -> Seven { Seven { text: view } }
  fn as_view(self) -> Str { @text }
  fn hash_view(_view: Str, _state: u64) -> u64 { 7 }
}

// Hashes of the kind that callers write. Under any one state, each gives different numbers
// different results, and that's all that it promises.
pub data Recipe { state_factor: u64, is_xor: Bool, step: u64, turn: u8 }

fn Recipe.apply(self, number: Int, state: u64) -> u64 {
  (a, b) = (state *% @state_factor, u64(number) *% (@step | 1))
  (if @is_xor { a ^ b } else { a +% b }).rotate_left(@turn % 64)
}

pub data Part { number: Int, recipe: Recipe }

pub Part is Hash {
  fn hash(self, state: u64) -> u64 { @recipe.apply(@number, state) }
}

pub data ViewedPart { part: Part }

pub ViewedPart is MapKey {
  View = Part
  fn hash_view(view: Part, state: u64) -> u64 { view.hash(state) }
  fn matches(self, view: Part) -> Bool { @part == view }
  fn from_view(view: Part) -> ViewedPart { ViewedPart { part: view } }
  fn as_view(self) -> Part { @part }
}
