// The shelf, as the browser keeps it.
import storage

import ../rules/design { Design }
import ../rules/materials { Materials }
import ../rules/shelf { Piece, Shelf }

// Earlier versions of the page kept just one piece. The shelf begins with that.
live only_piece = storage.slot("bookmark", Piece {})
live first_shelf = Shelf { pieces: if @only_piece.found is some(piece) { [piece] } else { [] } }

live saved = storage.slot("shelf", @first_shelf, area: :unsent)

pub live shelf = @saved.value

pub fn mark(design: Design, steps_done: Int) { @saved.change(it => it.mark(design, steps_done)) }

pub fn keep(design: Design) { @saved.change(it => it.keep(design)) }

pub fn recolor(design: Design, materials: Materials) {
  if @shelf.has(design) { @saved.change(it => it.recolor(design, materials)) }
}

pub fn discard(design: Design) { @saved.change(it => it.discard(design)) }
