// The gesture that's under way. What it does to the design is in drawing.stet.
import ../rules/geometry { Vector }
import ../rules/gesture { Gesture }
import ./player

pub var gesture: Gesture? = none

// Any other finger that lands during the gesture is ignored.
var pointer_id = 0

pub fn begin(id: Int, begun: Gesture) {
  if @gesture is not none and id != @pointer_id { return }
  player.finish()
  @gesture = begun
  @pointer_id = id
}

pub fn move_to(id: Int, place: Vector) {
  if id == @pointer_id and edit @gesture is some(held) { held.move_to(place) }
}

// Returns the gesture, if this is the pointer that was making it.
pub fn finish(id: Int) -> Gesture? {
  if id == @pointer_id { @gesture.take() } else { none }
}

pub fn cancel(id: Int) {
  if id == @pointer_id { let_go() }
}

pub fn let_go() { @gesture = none }
