import ./frame { largest_size, smallest_size }
import ../test_helpers/samples { rectangle }

test "the arc is made smaller just when the frame hasn't room for it" {
  full = plain_arc(Frame {})
  for width in smallest_size..=largest_size {
    for height in smallest_size..=largest_size {
      frame = rectangle(width, height, 240)
      expect has_room_for_full_arc(frame) == (plain_arc(frame) == full)
    }
  }
}
