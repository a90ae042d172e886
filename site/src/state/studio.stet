// The design that's being worked on, with its history and what's selected in it.
import storage
import extra/undo

import ../rules/curve { Curve }
import ../rules/design { Design, Motif, Style }
import ../rules/gallery { Example, is_own_work, plain_arc }
import ../rules/materials { Materials }
import ../rules/plan { Plan }
import ../rules/shelf { EntryId }
import ./hand
import ./kept
import ./player

// Earlier versions of the page saved in :local, which can lose a minute's work in a crash.
live earlier = storage.slot("design", Example.whirl.design())
live saved = storage.slot("design", @earlier.value, area: :unsent, on.outside_change: forget())

pub live design = @saved.value
pub live materials = @design.materials

// The plan follows only this, so it isn't worked out again at each move in the shade picker.
pub live pattern = @design.pattern()

pub live plan = Plan(@pattern)

// How many threads each motif has.
pub live thread_counts = List.filled_by(@design.motifs.size, i => @plan.thread_count_for(i))

// `entry` is the kept design that's being worked on. `recolored` is the one that the change to this
// version recolored, which is the only one that undoing or redoing that change may touch.
pub data Version { design: Design, entry: EntryId?, recolored: EntryId? = none }

live entry = kept.working_entry(@design)
var recolored: EntryId? = none
live version = Version { design: @design, entry: @entry, recolored: @recolored }

pub var history = undo.History<Version>.new()

var chosen: Int? = none

pub live selected: Int? = if @chosen is some(index) and index < @design.motifs.size {
  index
} else {
  none
}

// The style of the next curve to be drawn.
pub var pen = Style { color: :sky }

// The style that the controls show and change.
pub live style = if @selected is some(index) { @design.motifs[index].style } else { @pen }

// Whether a slider is partway through a change.
var is_unsettled = false

pub fn select(motif: Int?) {
  hand.let_go()
  player.finish()
  @chosen = motif
}

pub fn change(next: Design) {
  if next == @design { return }
  is_recoloring_entry = next.pattern() == @pattern and kept.shelf.holds(@entry, @design)
  @history.record(@version)
  advance_to(Version {
    design: next,
    entry: @entry,
    recolored: if is_recoloring_entry { @entry } else { none },
  })
}

// All the changes from one pull of a slider make one step of the history.
pub fn slide(next: Design) {
  if next == @design { return }
  if @is_unsettled { advance_to(Version { ..@version, design: next }) } else { change(next) }
  @is_unsettled = true
}

pub fn settle() { @is_unsettled = false }

pub fn go_back() {
  var restored = copy @version
  if @history.undo(edit restored) { show(restored, recoloring: @recolored) }
}

pub fn go_forward() {
  var restored = copy @version
  if @history.redo(edit restored) { advance_to(restored) }
}

fn advance_to(next: Version) { show(next, recoloring: next.recolored) }

fn show(next: Version, recoloring: EntryId?) {
  player.finish()
  settle()

  // The selection is a position, which may now be another motif's.
  if next.design.motifs.size != @design.motifs.size { @chosen = none }

  // A gesture outlasts a recoloring, since the press that began it may have just entered a name.
  if next.design.pattern() != @pattern { hand.let_go() }

  if recoloring is some(id) { kept.recolor(id, @design, next.design.materials) }
  kept.work_on(next.entry)
  @recolored = next.recolored
  @saved.set(next.design)
}

// Another tab has changed the design. If the history outlived that, Undo would erase its work.
fn forget() {
  select(none)
  settle()
  @history.clear()
}

// The design that gives way is kept, since the history lasts only until the page is left. An
// example or a link opens the entry that's identical to it, and a `row` of the list opens itself.
pub fn start_from(next: Design, row: EntryId? = none) {
  select(none)
  settle()
  opened = kept.shelf.entry_of(next, if row is none { @entry } else { row })
  if next == @design { return kept.work_on(opened) }

  @history.record(@version)
  if is_own_work(@design) { kept.keep(@design) }
  advance_to(Version { design: next, entry: opened })
}

pub fn clear() { start_from(Design { ..@design, motifs: [] }) }

pub fn delete(motif: Int) { change(@design.removing(motif)) }

// This is the way to begin a curve without a pointer.
pub fn add_arc() {
  if @design.is_full() { return }
  change(@design.adding(Motif { curve: plain_arc(@design.frame), style: @pen }))
  select(@design.motifs.size - 1)
}

pub fn recolor(next: Materials, is_sliding: Bool = false) {
  changed = Design { ..@design, materials: next }
  if is_sliding { slide(changed) } else { change(changed) }
}

pub fn reshape(motif: Int, curve: Curve) {
  change(@design.replacing(motif, Motif { ..@design.motifs[motif], curve }))
}

pub fn restyle(next: Style, is_sliding: Bool = false) {
  index = @selected else {
    @pen = next
    return
  }

  restyled = @design.replacing(index, Motif { ..@design.motifs[index], style: next })
  if is_sliding { slide(restyled) } else { change(restyled) }
}
