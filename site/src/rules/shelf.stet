// The designs that a crafter may come back to, and how far each has been wound. Each of these kept
// designs is an entry on the shelf.
import json { Json }
import ./design { Design }
import ./materials { Materials }

// An entry keeps its id whatever its colors, and no later entry is given it.
pub type EntryId = Int

// A place goes with its whole pattern, so that it never points into another winding. Designs that
// differ only in their materials have the same steps, and so they share a place.
pub data Entry is Json { design: Design = Design {}, steps_done: Int = 0, id: EntryId = 0 }

pub type Shelf { pub readonly entries: List<Entry> = [], next_id: EntryId = 0 }
  claim are_numbered(@entries, @next_id)

fn are_numbered(entries: [Entry], next_id: EntryId) -> Bool {
  claim result == every j, later in entries {
    later.id < next_id and every i in 0..j { entries[i].id != later.id }
  }

  for j, later in entries {
    if later.id >= next_id or entries[..j].any(entry => entry.id == later.id) { return false }
  }

  true
}

// Earlier versions of the page gave no ids, so those are given as it's read. This isn't a new
// version of the type, which a tab that's been left open would fail to read, and then save over.
// The entries have always been saved as `pieces`.
pub data SavedShelf is Json { pieces: List<Entry> = [], next_id: EntryId = 0 }

pub Shelf is Json

pub Shelf is StandIn {
  fn stand_in(self) -> SavedShelf { SavedShelf { pieces: @entries, next_id: @next_id } }

  fn from_stand_in(take saved: SavedShelf) -> Shelf? {
    // Every saved entry opens, with its design and its place.
    claim result is some(shelf) and are_alike_but_for_ids(shelf.entries, old saved.pieces)

    if not are_numbered(saved.pieces, saved.next_id) { return Shelf.of(saved.pieces) }
    Shelf { entries: saved.pieces, next_id: saved.next_id }
  }
}

spec fn are_alike_but_for_ids(a: [Entry], b: [Entry]) -> Bool {
  a.size == b.size and every i, entry in a {
    (entry.design, entry.steps_done) == (b[i].design, b[i].steps_done)
  }
}

pub fn Shelf.of(entries: [Entry]) -> Shelf {
  claim are_alike_but_for_ids(result.entries, entries)

  Shelf {
    entries: List.filled_by(entries.size, id => Entry { ..entries[id], id }),
    next_id: entries.size,
  }
}

// Whether any entry has this very design, in the same materials.
pub fn Shelf.has_design(self, design: Design) -> Bool {
  @entries.any(entry => entry.design == design)
}

// The id of the entry that has this very design. Recoloring can make two alike, and then it's the
// `preferred` one, or else the first.
pub fn Shelf.entry_of(self, design: Design, preferred: EntryId?) -> EntryId? {
  claim (result is none) == not @has_design(design)
  claim result is none or @entry_has_design(result, design)
  claim if @entry_has_design(preferred, design) { result == preferred }

  if @entry_has_design(preferred, design) { return preferred }
  @entries[try @entries.find_where(entry => entry.design == design)].id
}

// Whether the entry with this id has it.
pub fn Shelf.entry_has_design(self, id: EntryId?, design: Design) -> Bool {
  @entries.any(entry => entry.id == id and entry.design == design)
}

// How many of a design's steps have been wound, or none if its pattern isn't on the shelf.
pub fn Shelf.place_in(self, design: Design) -> Int? {
  @entries[try @entries.find_where(entry => entry.design.pattern() == design.pattern())].steps_done
}

// Returns the id of the entry that it made, if the pattern had none.
pub fn Shelf.mark(edit self, design: Design, steps_done: Int) -> ignorable EntryId? {
  claim @place_in(design) == steps_done

  // Winding one pattern never costs the place in another.
  claim every other: Design {
    other.pattern() == design.pattern() or @place_in(other) == (old self).place_in(other)
  }

  // It never changes a kept design, and adds no second entry for a design that's been recolored.
  claim every i, entry in old @entries {
    (@entries[i].id, @entries[i].design) == (entry.id, entry.design)
  }

  claim @entries.size == old @entries.size + if (old self).place_in(design) is none { 1 } else { 0 }
  claim result == if (old self).place_in(design) is none { some(old @next_id) } else { none }
  claim result is none or @entry_has_design(result, design)

  made = if @place_in(design) is none { some(@add(design, steps_done)) } else { none }
  @entries = @entries.map(entry => {
    if entry.design.pattern() == design.pattern() { Entry { ..entry, steps_done } } else { entry }
  })

  made
}

pub fn Shelf.keep(edit self, design: Design) {
  claim @has_design(design) and every entry in old @entries { @entries.has(entry) }
  claim @place_in(design) == ((old self).place_in(design) else 0)
  claim every other: Design {
    other.pattern() == design.pattern() or @place_in(other) == (old self).place_in(other)
  }

  if not @has_design(design) { _ = @add(design, @place_in(design) else 0) }
}

fn Shelf.add(edit self, design: Design, steps_done: Int) -> EntryId {
  id = @next_id
  @entries.push(Entry { design, steps_done, id })
  @next_id += 1
  id
}

// An entry takes new materials, provided that it has the design that's being recolored.
pub fn Shelf.recolor(edit self, id: EntryId, design: Design, materials: Materials) {
  claim if (old self).entry_has_design(id, design) {
    @entry_has_design(id, Design { ..design, materials })
  }

  // No place moves, no entry comes or goes, and no other entry is touched, even if it's alike.
  claim every any_design: Design { @place_in(any_design) == (old self).place_in(any_design) }
  claim @entries.size == old @entries.size
  claim every i, entry in old @entries {
    (entry.id == id and entry.design == design) or @entries[i] == entry
  }

  position = @entries.find_where(entry => entry.id == id and entry.design == design) else return
  @entries[position].design.materials = materials
}

pub fn Shelf.discard(edit self, id: EntryId) {
  claim every entry in @entries { entry.id != id }
  claim every entry in old @entries { entry.id == id or @entries.has(entry) }

  // Its place goes too, unless another entry has the same pattern.
  claim every design: Design {
    (@place_in(design) is none) == every entry in old @entries {
      entry.id == id or entry.design.pattern() != design.pattern()
    }
  }

  @entries.retain(entry => entry.id != id)
}

pub proof fn recoloring_keeps_the_place(shelf: Shelf, design: Design, materials: Materials) {
  claim shelf.place_in(Design { ..design, materials }) == shelf.place_in(design)
}
