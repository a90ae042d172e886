import ./gallery { Example }
import ../test_helpers/samples { black_heart }

test "a piece that's recolored partway keeps its place, and stays one entry" {
  (heart, black) = (Example.heart.design(), black_heart())
  var shelf = Shelf {}
  shelf.mark(heart, 3)
  shelf.recolor(0, heart, black.materials)
  shelf.keep(black)
  expect shelf.pieces == [Piece { design: black, steps_done: 3 }]
  shelf.mark(black, 5)
  shelf.recolor(0, black, heart.materials)
  expect shelf.pieces == [Piece { design: heart, steps_done: 5 }]
}

test "two colorings that are both kept share a place, and neither overwrites the other" {
  (heart, black) = (Example.heart.design(), black_heart())
  var shelf = Shelf {}
  shelf.mark(heart, 3)
  shelf.keep(black)
  shelf.mark(black, 4)
  expect shelf.pieces
    == Shelf.of([heart, black].map(design => Piece { design, steps_done: 4 })).pieces

  // They're still two entries while they're alike.
  var alike = copy shelf
  alike.recolor(1, black, heart.materials)
  expect alike.pieces.map(piece => piece.design) == [heart, heart]
  expect (alike.entry_of(heart, none), alike.entry_of(heart, 1)) == (0, 1)
  alike.recolor(1, heart, black.materials)
  expect alike == shelf

  shelf.discard(0)
  expect shelf.pieces == [Piece { design: black, steps_done: 4, id: 1 }]
  shelf.discard(1)
  expect shelf.place_in(heart) is none and shelf.mark(black, 1) == 2
}
