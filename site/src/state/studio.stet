// The design on the screen, as the browser keeps it, and the one way to change it.
//
// A change interrupts the gesture, the preview and the selection. So their modules are imported
// here, and are given what they need to know of the design.
import storage

import ../rules/design { Design }
import ../rules/gallery { Example, is_own_work }
import ../rules/plan { Plan }
import ../rules/shelf { EntryId }
import ./hand
import ./history { Change, Version }
import ./kept
import ./player
import ./selection

// Earlier versions of the page saved in :local, which can lose a minute's work in a crash.
live earlier = storage.slot("design", Example.whirl.design())
live saved = storage.slot("design", @earlier.value, area: :unsent, on.outside_change: forget())

pub live design = @saved.value
pub live materials = @design.materials

// The plan follows only this, so it isn't worked out again at each move in the shade picker.
pub live pattern = @design.pattern()

pub live plan = Plan(@pattern)

// How many threads each motif has.
pub live thread_counts = List.filled_by(@design.motifs.size, i => @plan.thread_count_for(i))

live version = Version { design: @design, working_on: kept.working_entry(@design) }

// A slider passes `is_sliding`, and calls `history.settle` when it's let go.
pub fn change(next: Design, is_sliding: Bool = false) {
  if next == @design { return }
  made = Change {
    to: Version { ..@version, design: next },
    recolors: if next.pattern() == @pattern { kept.entry_following(@design) } else { none },
  }

  carry_out(history.record(made, from: @version, is_sliding))
}

// The design that gives way is kept, since the history lasts only until the page is left. An
// example or a link opens the entry that's identical to it, unless one was `chosen` from the list.
pub fn start_from(next: Design, chosen: EntryId? = none) {
  selection.select(none)
  history.settle()
  opened = kept.shelf.entry_of(next, if chosen is none { @version.working_on } else { chosen })
  if next == @design { return kept.work_on(opened) }

  made = history.record(Change { to: Version { design: next, working_on: opened } }, from: @version)
  if is_own_work(@design) { kept.keep(@design) }
  carry_out(made)
}

pub fn undo() {
  if history.go_back(from: @version) is some(back) { carry_out(back) }
}

pub fn redo() {
  if history.go_forward(from: @version) is some(forward) { carry_out(forward) }
}

// Every change to the design that's made in this tab comes through here.
fn carry_out(made: Change) {
  next = made.to.design
  player.finish()

  // The selection is a position, which may now be another motif's.
  if next.motifs.size != @design.motifs.size { selection.select(none) }

  // A gesture outlasts a recoloring, since the press that began it may have just entered a name.
  if next.pattern() != @pattern { hand.let_go() }

  if made.recolors is some(id) { kept.recolor(id, @design, next.materials) }
  kept.work_on(made.to.working_on)
  @saved.set(next)
}

// Another tab has changed the design. If the history outlived that, Undo would erase its work.
fn forget() {
  selection.select(none)
  history.clear()
}
