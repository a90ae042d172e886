// The designs that a crafter may come back to, and how far each has been wound.
import json { Json }
import ./design { Design }
import ./materials { Materials }

// A place goes with its whole pattern, so that it never points into another winding. Designs that
// differ only in their materials have the same steps, and so they share a place.
pub data Piece is Json { design: Design = Design {}, steps_done: Int = 0 }

pub data Shelf is Json { pieces: List<Piece> = [] }

// Whether it has this very design, in the same materials.
pub fn Shelf.has(self, design: Design) -> Bool { @pieces.any(piece => piece.design == design) }

// How many of a design's steps have been wound, or none if its pattern isn't on the shelf.
pub fn Shelf.place_in(self, design: Design) -> Int? {
  @pieces[try @pieces.find_where(piece => piece.design.pattern() == design.pattern())].steps_done
}

pub fn Shelf.mark(edit self, design: Design, steps_done: Int) {
  claim @place_in(design) == steps_done

  // Winding one pattern never costs the place in another.
  claim every other: Design {
    other.pattern() == design.pattern() or @place_in(other) == (old self).place_in(other)
  }

  // It never changes a kept design, and adds no second entry for a piece that's been recolored.
  claim every i, piece in old @pieces { @pieces[i].design == piece.design }
  claim @pieces.size == old @pieces.size + if (old self).place_in(design) is none { 1 } else { 0 }

  if @place_in(design) is none { @pieces.push(Piece { design }) }
  @pieces = @pieces.map(piece => {
    if piece.design.pattern() == design.pattern() { Piece { ..piece, steps_done } } else { piece }
  })
}

pub fn Shelf.keep(edit self, design: Design) {
  claim @has(design) and every piece in old @pieces { @pieces.has(piece) }
  claim @place_in(design) == ((old self).place_in(design) else 0)
  claim every other: Design {
    other.pattern() == design.pattern() or @place_in(other) == (old self).place_in(other)
  }

  if not @has(design) {
    @pieces.push(Piece { design, steps_done: @place_in(design) else 0 })
  }
}

// A design's entry takes its new materials. If those have an entry already, both stay as they are.
pub fn Shelf.recolor(edit self, design: Design, materials: Materials) {
  claim if (old self).has(design) { @has(Design { ..design, materials }) }

  // No place moves, no entry comes or goes, and no other design is touched.
  claim every any_design: Design { @place_in(any_design) == (old self).place_in(any_design) }
  claim @pieces.size == old @pieces.size
  claim every i, piece in old @pieces { piece.design == design or @pieces[i] == piece }

  if @has(Design { ..design, materials }) { return }
  position = @pieces.find_where(piece => piece.design == design) else return
  @pieces[position].design.materials = materials
}

pub fn Shelf.discard(edit self, design: Design) {
  claim not @has(design)
  claim every piece in old @pieces { piece.design == design or @pieces.has(piece) }

  // Its place goes too, unless the same pattern is kept in other materials.
  claim (@place_in(design) is none) == every piece in old @pieces {
    piece.design == design or piece.design.pattern() != design.pattern()
  }

  @pieces.retain(piece => piece.design != design)
}

pub proof fn recoloring_keeps_the_place(shelf: Shelf, design: Design, materials: Materials) {
  claim shelf.place_in(Design { ..design, materials }) == shelf.place_in(design)
}
