// The designs that a crafter may come back to, and how far each has been wound.
import json { Json }
import ./design { Design }
import ./materials { Materials }

// An entry keeps its id whatever its colors, and no later entry is given it.
pub type EntryId = Int

// A place goes with its whole pattern, so that it never points into another winding. Designs that
// differ only in their materials have the same steps, and so they share a place.
pub data Piece is Json { design: Design = Design {}, steps_done: Int = 0, id: EntryId = 0 }

pub type Shelf { pub readonly pieces: List<Piece> = [], next_id: EntryId = 0 }
  claim are_numbered(@pieces, @next_id)

fn are_numbered(pieces: [Piece], next_id: EntryId) -> Bool {
  claim result == every j, later in pieces {
    later.id < next_id and every i in 0..j { pieces[i].id != later.id }
  }

  for j, later in pieces {
    if later.id >= next_id or pieces[..j].any(piece => piece.id == later.id) { return false }
  }

  true
}

// Earlier versions of the page gave no ids, so those are given as it's read. This isn't a new
// version of the type, which a tab that's been left open would fail to read, and then save over.
pub data SavedShelf is Json { pieces: List<Piece> = [], next_id: EntryId = 0 }

pub Shelf is Json

pub Shelf is StandIn {
  fn stand_in(self) -> SavedShelf { SavedShelf { pieces: @pieces, next_id: @next_id } }

  fn from_stand_in(take saved: SavedShelf) -> Shelf? {
    // Every saved entry opens, with its design and its place.
    claim result is some(shelf) and are_alike_but_for_ids(shelf.pieces, old saved.pieces)

    if not are_numbered(saved.pieces, saved.next_id) { return Shelf.of(saved.pieces) }
    Shelf { pieces: saved.pieces, next_id: saved.next_id }
  }
}

spec fn are_alike_but_for_ids(a: [Piece], b: [Piece]) -> Bool {
  a.size == b.size and every i, piece in a {
    (piece.design, piece.steps_done) == (b[i].design, b[i].steps_done)
  }
}

pub fn Shelf.of(pieces: [Piece]) -> Shelf {
  claim are_alike_but_for_ids(result.pieces, pieces)

  Shelf {
    pieces: List.filled_by(pieces.size, id => Piece { ..pieces[id], id }),
    next_id: pieces.size,
  }
}

// Whether it has this very design, in the same materials.
pub fn Shelf.has(self, design: Design) -> Bool { @pieces.any(piece => piece.design == design) }

// The entry that has this very design. Recoloring can make two alike, and then it's the `preferred`
// one, or else the first.
pub fn Shelf.entry_of(self, design: Design, preferred: EntryId?) -> EntryId? {
  claim (result is none) == not @has(design)
  claim result is none or @holds(result, design)
  claim if @holds(preferred, design) { result == preferred }

  if @holds(preferred, design) { return preferred }
  @pieces[try @pieces.find_where(piece => piece.design == design)].id
}

pub fn Shelf.holds(self, entry: EntryId?, design: Design) -> Bool {
  @pieces.any(piece => piece.id == entry and piece.design == design)
}

// How many of a design's steps have been wound, or none if its pattern isn't on the shelf.
pub fn Shelf.place_in(self, design: Design) -> Int? {
  @pieces[try @pieces.find_where(piece => piece.design.pattern() == design.pattern())].steps_done
}

// Returns the entry that it made, if the pattern had none.
pub fn Shelf.mark(edit self, design: Design, steps_done: Int) -> ignorable EntryId? {
  claim @place_in(design) == steps_done

  // Winding one pattern never costs the place in another.
  claim every other: Design {
    other.pattern() == design.pattern() or @place_in(other) == (old self).place_in(other)
  }

  // It never changes a kept design, and adds no second entry for a piece that's been recolored.
  claim every i, piece in old @pieces {
    (@pieces[i].id, @pieces[i].design) == (piece.id, piece.design)
  }

  claim @pieces.size == old @pieces.size + if (old self).place_in(design) is none { 1 } else { 0 }
  claim result == if (old self).place_in(design) is none { some(old @next_id) } else { none }
  claim result is none or @holds(result, design)

  made = if @place_in(design) is none { some(@add(design, steps_done)) } else { none }
  @pieces = @pieces.map(piece => {
    if piece.design.pattern() == design.pattern() { Piece { ..piece, steps_done } } else { piece }
  })

  made
}

pub fn Shelf.keep(edit self, design: Design) {
  claim @has(design) and every piece in old @pieces { @pieces.has(piece) }
  claim @place_in(design) == ((old self).place_in(design) else 0)
  claim every other: Design {
    other.pattern() == design.pattern() or @place_in(other) == (old self).place_in(other)
  }

  if not @has(design) { _ = @add(design, @place_in(design) else 0) }
}

fn Shelf.add(edit self, design: Design, steps_done: Int) -> EntryId {
  id = @next_id
  @pieces.push(Piece { design, steps_done, id })
  @next_id += 1
  id
}

// An entry takes new materials, provided that it has the design that's being recolored.
pub fn Shelf.recolor(edit self, entry: EntryId, design: Design, materials: Materials) {
  claim if (old self).holds(entry, design) { @holds(entry, Design { ..design, materials }) }

  // No place moves, no entry comes or goes, and no other entry is touched, even if it's alike.
  claim every any_design: Design { @place_in(any_design) == (old self).place_in(any_design) }
  claim @pieces.size == old @pieces.size
  claim every i, piece in old @pieces {
    (piece.id == entry and piece.design == design) or @pieces[i] == piece
  }

  position = @pieces.find_where(piece => piece.id == entry and piece.design == design) else return
  @pieces[position].design.materials = materials
}

pub fn Shelf.discard(edit self, entry: EntryId) {
  claim every piece in @pieces { piece.id != entry }
  claim every piece in old @pieces { piece.id == entry or @pieces.has(piece) }

  // Its place goes too, unless another entry has the same pattern.
  claim every design: Design {
    (@place_in(design) is none) == every piece in old @pieces {
      piece.id == entry or piece.design.pattern() != design.pattern()
    }
  }

  @pieces.retain(piece => piece.id != entry)
}

pub proof fn recoloring_keeps_the_place(shelf: Shelf, design: Design, materials: Materials) {
  claim shelf.place_in(Design { ..design, materials }) == shelf.place_in(design)
}
