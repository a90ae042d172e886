// The designs that a crafter may come back to, and how far each has been wound.
import json { Json }
import ./design { Design }

// A place goes with its whole design, so that it never points into another winding.
pub data Piece is Json { design: Design = Design {}, steps_done: Int = 0 }

pub data Shelf is Json { pieces: List<Piece> = [] }

fn Shelf.position_of(self, design: Design) -> Int? {
  @pieces.find_where(piece => piece.design == design)
}

// How many of a design's steps have been wound, or none if it isn't on the shelf.
pub fn Shelf.place_in(self, design: Design) -> Int? { @pieces[try @position_of(design)].steps_done }

pub fn Shelf.mark(edit self, design: Design, steps_done: Int) {
  claim @place_in(design) == steps_done

  // Winding one design never costs the place in another.
  claim every other: Design {
    other == design or @place_in(other) == (old self).place_in(other)
  }

  if @position_of(design) is some(position) {
    @pieces[position].steps_done = steps_done
  } else {
    @pieces.push(Piece { design, steps_done })
  }
}

pub fn Shelf.keep(edit self, design: Design) {
  claim @place_in(design) == ((old self).place_in(design) else 0)
  claim every other: Design {
    other == design or @place_in(other) == (old self).place_in(other)
  }

  @mark(design, @place_in(design) else 0)
}

pub fn Shelf.discard(edit self, design: Design) {
  claim @place_in(design) is none
  claim every piece in old @pieces { piece.design == design or @pieces.has(piece) }

  @pieces.retain(piece => piece.design != design)
}
