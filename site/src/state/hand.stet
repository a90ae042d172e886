// The gesture that's under way. It changes the design only when it's finished.
import widgets/toasts

import ../rules/design { Design, most_motifs }
import ../rules/geometry { Vector }
import ../rules/gesture { Gesture }
import ../rules/plan { Plan }
import ./player
import ./studio

pub var gesture: Gesture? = none

// Any other finger that lands during the gesture is ignored.
var pointer_id = 0

pub live draft = @gesture?.applied_to(studio.design, studio.pen) else studio.design

// The motif that's being drawn or dragged is planned and drawn apart from the rest, which stay
// still. That keeps a gesture smooth however large the design is.
pub live lifted: Int? = @gesture?.motif_in_hand(studio.design)

pub live resting_plan = if @lifted is some(index) and index < studio.design.motifs.size {
  Plan(studio.design.removing(index))
} else {
  studio.plan
}

pub live moving_plan: Plan? = if @lifted is some(index)
    and @draft.motifs.get(index) is some(motif) {
  Plan(Design { ..studio.design, motifs: [motif] })
} else {
  none
}

pub fn press(id: Int, place: Vector, slack: F64) {
  if @gesture is not none and id != @pointer_id { return }
  player.finish()
  @gesture = Gesture(studio.design, studio.selected, place, slack)
  @pointer_id = id
}

pub fn move_to(id: Int, place: Vector) {
  if id == @pointer_id and edit @gesture is some(held) { held.move_to(place) }
}

pub fn release(id: Int) {
  if id != @pointer_id { return }
  finished = @gesture.take() else return
  if finished.is_tap() {
    if finished.grip == :pencil { studio.select(finished.touched_motif(studio.design)) }
    return
  }

  next = finished.applied_to(studio.design, studio.pen)
  if finished.grip == :pencil and next == studio.design { explain_refusal() }
  studio.change(next)
}

fn explain_refusal() {
  if studio.design.is_full() {
    toasts.show("A design has room for {most_motifs} curves. Delete one to draw another.")
  } else {
    toasts.show("That was too short. Try a longer, sweeping curve.")
  }
}

pub fn cancel(id: Int) {
  if id == @pointer_id { let_go() }
}

pub fn let_go() { @gesture = none }
