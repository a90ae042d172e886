// The design that's being worked on, with its history.
import storage
import extra/undo
import ../rules/design { Design }
import ../rules/gallery { Example }
import ../rules/plan { Plan }

// If the history outlived another tab's change, Undo would erase that tab's work.
live saved = storage.slot("design", Example.whirl.design(), on.outside_change: @history.clear())

pub live design = @saved.value
pub live plan = Plan(@design)

pub var history = undo.History<Design>.new()

pub fn change(next: Design) {
  if next == @design { return }
  @history.record(@design)
  @saved.set(next)
}

pub fn go_back() {
  var restored = copy @design
  if @history.undo(edit restored) { @saved.set(restored) }
}

pub fn go_forward() {
  var restored = copy @design
  if @history.redo(edit restored) { @saved.set(restored) }
}

pub fn clear() { change(Design { ..@design, motifs: [] }) }
