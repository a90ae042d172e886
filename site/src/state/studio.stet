// The design that's being worked on, with its history and what's selected in it.
import storage
import extra/undo

import ../rules/design { Design, Style }
import ../rules/gallery { Example }
import ../rules/plan { Plan }
import ./hand

live saved = storage.slot("design", Example.whirl.design(), on.outside_change: forget())

pub live design = @saved.value

// The plan follows a gesture as it's made, before that has changed the design.
pub live plan = Plan(hand.draft)

pub var history = undo.History<Design>.new()

var chosen: Int? = none

pub live selected: Int? = if @chosen is some(index) and index < @design.motifs.size {
  index
} else {
  none
}

// The style of the next curve to be drawn.
pub var pen = Style { color: :sky }

pub fn select(motif: Int?) {
  hand.let_go()
  @chosen = motif
}

pub fn change(next: Design) {
  if next == @design { return }
  @history.record(@design)
  show(next)
}

pub fn go_back() {
  var restored = copy @design
  if @history.undo(edit restored) { show(restored) }
}

pub fn go_forward() {
  var restored = copy @design
  if @history.redo(edit restored) { show(restored) }
}

fn show(next: Design) {
  hand.let_go()

  // The selection is a position, which may now be another motif's.
  if next.motifs.size != @design.motifs.size { @chosen = none }
  @saved.set(next)
}

// Another tab has changed the design. If the history outlived that, Undo would erase its work.
fn forget() {
  select(none)
  @history.clear()
}

pub fn start_from(start: Design) {
  select(none)
  change(start)
}

pub fn clear() { change(Design { ..@design, motifs: [] }) }
