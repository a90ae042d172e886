// What the gesture in hand does to the design, which changes only when the gesture is finished.
import widgets/toasts

import ../rules/design { Design, most_motifs }
import ../rules/geometry { Vector }
import ../rules/gesture { Gesture }
import ../rules/plan { Plan }
import ./editing
import ./hand
import ./selection
import ./studio

pub live draft = hand.gesture?.applied_to(studio.design, editing.pen) else studio.design

// The motif that's being drawn or dragged is planned and drawn apart from the rest, which stay
// still. That keeps a gesture smooth however large the design is.
pub live lifted: Int? = hand.gesture?.motif_in_hand(studio.design)

pub live resting_plan = if @lifted is some(index) and index < studio.design.motifs.size {
  Plan(studio.design.removing(index))
} else {
  studio.plan
}

pub live moving_plan: Plan? = if @lifted is some(index)
    and @draft.motifs.get(index) is some(motif) {
  Plan(Design { ..studio.design, motifs: [motif] })
} else {
  none
}

pub fn press(id: Int, place: Vector, slack: F64) {
  hand.begin(id, Gesture(studio.design, editing.selected, place, slack))
}

pub fn release(id: Int) {
  finished = hand.finish(id) else return
  if finished.is_tap() {
    if finished.grip == :pencil { selection.select(finished.touched_motif(studio.design)) }
    return
  }

  next = finished.applied_to(studio.design, editing.pen)
  if finished.grip == :pencil and next == studio.design { explain_refusal() }
  studio.change(next)
}

fn explain_refusal() {
  if studio.design.is_full() {
    toasts.show("A design has room for {most_motifs} curves. Delete one to draw another.")
  } else {
    toasts.show("That was too short. Try a longer, sweeping curve.")
  }
}
