import splitmix
import ./address { bucket_of, slot_at }

test "a turn maps a position as the plain mapping does" (count: BucketCount, position: Position) {
  turn = Turn.new(count)
  for each in [position, u32.wrap(splitmix.mix(position)), turn.boundary, turn.boundary -% 1] {
    expect turn.home(each).slot == slot_at(each, count)
    expect turn.home(each).level == bucket_of(each, count).bit_width() - 1
  }
}
