// The shelf, as the browser keeps it.
import json { Json }
import storage

import ../rules/design { Design }
import ../rules/materials { Materials }
import ../rules/shelf { Entry, EntryId, Shelf }

// Earlier versions of the page kept just one entry. The shelf begins with that.
live only_entry = storage.slot("bookmark", Entry {})
live first_shelf = Shelf.of(if @only_entry.found is some(entry) { [entry] } else { [] })

live saved = storage.slot("shelf", @first_shelf, area: :unsent)

pub live shelf = @saved.value

// The entry that the crafter is working on, which they opened or their winding made. It's apart
// from the shelf, so that choosing one never saves over a shelf that's coming back after a crash.
data Work is Json { entry: EntryId? = none }

live work = storage.slot("work", Work {}, area: :unsent)

// Earlier versions didn't record it, and there it was the entry that had the design on the screen.
pub fn working_entry(on_screen: Design) -> EntryId? {
  if @work.found is some(found) { found.entry } else { @shelf.entry_of(on_screen, none) }
}

// That entry follows a recoloring only while it's the very design on the screen.
pub fn entry_following(on_screen: Design) -> EntryId? {
  working_on = working_entry(on_screen)
  if @shelf.entry_has_design(working_on, on_screen) { working_on } else { none }
}

pub fn work_on(id: EntryId?) {
  if @work.found != (Work { entry: id }) { @work.set(Work { entry: id }) }
}

pub fn mark(design: Design, steps_done: Int) {
  if @saved.change(it => it.mark(design, steps_done)) is some(made) { work_on(made) }
}

pub fn keep(design: Design) { @saved.change(it => it.keep(design)) }

pub fn recolor(id: EntryId, design: Design, materials: Materials) {
  @saved.change(it => it.recolor(id, design, materials))
}

pub fn discard(id: EntryId) { @saved.change(it => it.discard(id)) }
