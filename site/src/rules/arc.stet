// The plain arc, which is how a curve begins when it's made without a pointer.
import ./curve { Curve, through }
import ./frame { Frame }
import ./geometry { nearest_point }

// At its full size, it needs this much of the frame to each side of the middle, and above it.
const room_across = 2000.0
const room_above = 1200.0

// Any frame but a thin rectangle has room.
pub fn has_room_for_full_arc(frame: Frame) -> Bool {
  frame.extent().x >= room_across and frame.extent().y >= room_above
}

pub fn plain_arc(frame: Frame) -> Curve {
  arc = through([(-1800, 600), (0, -1000), (1800, 600)])
  Curve { handles: arc.handles.map(handle => nearest_point(handle.vector() * scale_to_fit(frame))) }
}

fn scale_to_fit(frame: Frame) -> F64 {
  min(1.0, min(frame.extent().x / room_across, frame.extent().y / room_above))
}
