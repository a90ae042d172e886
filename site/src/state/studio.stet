// The design that's being worked on, with its history and what's selected in it.
import storage

import ../rules/curve { Curve }
import ../rules/design { Design, Motif, Style }
import ../rules/gallery { Example, is_own_work, plain_arc }
import ../rules/materials { Materials }
import ../rules/plan { Plan }
import ../rules/shelf { EntryId }
import ./hand
import ./history { Change, Version }
import ./kept
import ./player

// Earlier versions of the page saved in :local, which can lose a minute's work in a crash.
live earlier = storage.slot("design", Example.whirl.design())
live saved = storage.slot("design", @earlier.value, area: :unsent, on.outside_change: forget())

pub live design = @saved.value
pub live materials = @design.materials

// The plan follows only this, so it isn't worked out again at each move in the shade picker.
pub live pattern = @design.pattern()

pub live plan = Plan(@pattern)

// How many threads each motif has.
pub live thread_counts = List.filled_by(@design.motifs.size, i => @plan.thread_count_for(i))

live version = Version { design: @design, working_on: kept.working_entry(@design) }

var chosen: Int? = none

pub live selected: Int? = if @chosen is some(index) and index < @design.motifs.size {
  index
} else {
  none
}

// The style of the next curve to be drawn.
pub var pen = Style { color: :sky }

// The style that the controls show and change.
pub live style = if @selected is some(index) { @design.motifs[index].style } else { @pen }

pub fn select(motif: Int?) {
  hand.let_go()
  player.finish()
  @chosen = motif
}

// A slider passes `is_sliding`, and calls `history.settle` when it's let go.
pub fn change(next: Design, is_sliding: Bool = false) {
  if next == @design { return }
  working_on = @version.working_on
  is_recoloring_it = next.pattern() == @pattern and kept.shelf.holds(working_on, @design)
  made = Change {
    to: Version { design: next, working_on },
    recolors: if is_recoloring_it { working_on } else { none },
  }

  carry_out(history.record(made, from: @version, is_sliding))
}

// The design that gives way is kept, since the history lasts only until the page is left. An
// example or a link opens the entry that's identical to it, and a `row` of the list opens itself.
pub fn start_from(next: Design, row: EntryId? = none) {
  select(none)
  history.settle()
  opened = kept.shelf.entry_of(next, if row is none { @version.working_on } else { row })
  if next == @design { return kept.work_on(opened) }

  made = history.record(Change { to: Version { design: next, working_on: opened } }, from: @version)
  if is_own_work(@design) { kept.keep(@design) }
  carry_out(made)
}

pub fn undo() {
  if history.go_back(from: @version) is some(back) { carry_out(back) }
}

pub fn redo() {
  if history.go_forward(from: @version) is some(forward) { carry_out(forward) }
}

// Every change to the design that's made in this tab comes through here.
fn carry_out(made: Change) {
  next = made.to.design
  player.finish()

  // The selection is a position, which may now be another motif's.
  if next.motifs.size != @design.motifs.size { @chosen = none }

  // A gesture outlasts a recoloring, since the press that began it may have just entered a name.
  if next.pattern() != @pattern { hand.let_go() }

  if made.recolors is some(id) { kept.recolor(id, @design, next.materials) }
  kept.work_on(made.to.working_on)
  @saved.set(next)
}

// Another tab has changed the design. If the history outlived that, Undo would erase its work.
fn forget() {
  select(none)
  history.clear()
}

pub fn clear() { start_from(Design { ..@design, motifs: [] }) }

pub fn delete(motif: Int) { change(@design.removing(motif)) }

// This is the way to begin a curve without a pointer.
pub fn add_arc() {
  if @design.is_full() { return }
  change(@design.adding(Motif { curve: plain_arc(@design.frame), style: @pen }))
  select(@design.motifs.size - 1)
}

pub fn recolor(next: Materials, is_sliding: Bool = false) {
  change(Design { ..@design, materials: next }, is_sliding)
}

pub fn reshape(motif: Int, curve: Curve) {
  change(@design.replacing(motif, Motif { ..@design.motifs[motif], curve }))
}

pub fn restyle(next: Style, is_sliding: Bool = false) {
  index = @selected else {
    @pen = next
    return
  }

  change(@design.replacing(index, Motif { ..@design.motifs[index], style: next }), is_sliding)
}
