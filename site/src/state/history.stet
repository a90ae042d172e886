// What Undo and Redo would do. This only keeps the record, and studio.stet carries it out.
import extra/undo

import ../rules/design { Design }
import ../rules/shelf { EntryId }

// A design, and the kept design that was being worked on along with it.
pub data Version { design: Design, working_on: EntryId? }

// A move to another version. `recolors` is the kept design that takes its materials, if one does.
// Undo and Redo are such moves too, and recolor the entry that the original change did.
pub data Change { to: Version, recolors: EntryId? = none }

// The change that would take back the last one. Those before it, and those that have been undone,
// are in `others`.
var way_back: Change? = none
var others = undo.History<Change?>.new()

// Whether a slider is partway through the last change.
var is_unsettled = false

pub live can_undo = @others.can_undo()
pub live can_redo = @others.can_redo()

// Returns the change to carry out. All those from one pull of a slider make one step, so the first
// of them decides which entry is recolored.
pub fn record(change: Change, from: Version, is_sliding: Bool = false) -> Change {
  if not (is_sliding and @is_unsettled) {
    @others.record(@way_back)
    @way_back = Change { ..change, to: from }
  }

  @is_unsettled = is_sliding
  Change { ..change, recolors: @way_back?.recolors }
}

// The slider has been let go.
pub fn settle() { @is_unsettled = false }

pub fn go_back(from: Version) -> Change? {
  if not @can_undo { return none }
  change = turn_around(from)
  @others.undo(edit @way_back)
  change
}

pub fn go_forward(from: Version) -> Change? {
  if not @others.redo(edit @way_back) { return none }
  turn_around(from)
}

// Returns the change that's held, and holds its opposite in its place.
fn turn_around(from: Version) -> Change {
  settle()
  change = @way_back else panic("a step of the history has no change")
  @way_back = Change { ..change, to: from }
  change
}

pub fn clear() {
  settle()
  @others.clear()
  @way_back = none
}
