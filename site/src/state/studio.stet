// The design that's being worked on, with its history and what's selected in it.
import storage
import extra/undo

import ../rules/curve { Curve }
import ../rules/design { Design, Motif, Style }
import ../rules/gallery { Example, is_own_work, plain_arc }
import ../rules/materials { Materials }
import ../rules/plan { Plan }
import ./hand
import ./kept
import ./player

// Earlier versions of the page saved in :local, which can lose a minute's work in a crash.
live earlier = storage.slot("design", Example.whirl.design())
live saved = storage.slot("design", @earlier.value, area: :unsent, on.outside_change: forget())

pub live design = @saved.value
pub live materials = @design.materials

// The plan follows only this, so it isn't worked out again at each move in the shade picker.
live pattern = @design.pattern()

pub live plan = Plan(@pattern)

// How many threads each motif has.
pub live thread_counts = List.filled_by(@design.motifs.size, i => @plan.thread_count_for(i))

// `start` counts the times that a design has given way to another. So Undo can tell a recoloring,
// which a kept design follows, from a switch between two designs that differ only in color.
pub data Version { design: Design, start: Int }

var start = 0
live version = Version { design: @design, start: @start }

pub var history = undo.History<Version>.new()

var chosen: Int? = none

pub live selected: Int? = if @chosen is some(index) and index < @design.motifs.size {
  index
} else {
  none
}

// The style of the next curve to be drawn.
pub var pen = Style { color: :sky }

// The style that the controls show and change.
pub live style = if @selected is some(index) { @design.motifs[index].style } else { @pen }

// Whether a slider is partway through a change.
var is_unsettled = false

pub fn select(motif: Int?) {
  hand.let_go()
  player.finish()
  @chosen = motif
}

pub fn change(next: Design, is_new_start: Bool = false) {
  if next == @design { return }
  @history.record(@version)
  show(Version { design: next, start: if is_new_start { @start + 1 } else { @start } })
}

// All the changes from one pull of a slider make one step of the history.
pub fn slide(next: Design) {
  if next == @design { return }
  if not @is_unsettled { @history.record(@version) }
  show(Version { ..@version, design: next })
  @is_unsettled = true
}

pub fn settle() { @is_unsettled = false }

pub fn go_back() {
  var restored = copy @version
  if @history.undo(edit restored) { show(restored) }
}

pub fn go_forward() {
  var restored = copy @version
  if @history.redo(edit restored) { show(restored) }
}

fn show(next: Version) {
  player.finish()
  settle()

  // The selection is a position, which may now be another motif's.
  if next.design.motifs.size != @design.motifs.size { @chosen = none }

  // A gesture outlasts a recoloring, since the press that began it may have just entered a name.
  if next.start == @start and next.design.pattern() == @pattern {
    kept.recolor(@design, next.design.materials)
  } else {
    hand.let_go()
  }

  @start = next.start
  @saved.set(next.design)
}

// Another tab has changed the design. If the history outlived that, Undo would erase its work.
fn forget() {
  select(none)
  settle()
  @history.clear()
}

// The design that gives way is kept, since the history lasts only until the page is left.
pub fn start_from(next: Design) {
  if next != @design and is_own_work(@design) { kept.keep(@design) }
  select(none)
  change(next, is_new_start: true)
}

pub fn clear() { start_from(Design { ..@design, motifs: [] }) }

pub fn delete(motif: Int) { change(@design.removing(motif)) }

// This is the way to begin a curve without a pointer.
pub fn add_arc() {
  if @design.is_full() { return }
  change(@design.adding(Motif { curve: plain_arc(@design.frame), style: @pen }))
  select(@design.motifs.size - 1)
}

pub fn recolor(next: Materials, is_sliding: Bool = false) {
  recolored = Design { ..@design, materials: next }
  if is_sliding { slide(recolored) } else { change(recolored) }
}

pub fn reshape(motif: Int, curve: Curve) {
  change(@design.replacing(motif, Motif { ..@design.motifs[motif], curve }))
}

pub fn restyle(next: Style, is_sliding: Bool = false) {
  index = @selected else {
    @pen = next
    return
  }

  restyled = @design.replacing(index, Motif { ..@design.motifs[index], style: next })
  if is_sliding { slide(restyled) } else { change(restyled) }
}
