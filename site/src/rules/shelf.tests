import ./gallery { Example }
import ./samples { black_heart }

test "a piece that's recolored partway keeps its place, and stays one entry" {
  (heart, black) = (Example.heart.design(), black_heart())
  var shelf = Shelf {}
  shelf.mark(heart, 3)
  shelf.recolor(heart, black.materials)
  shelf.keep(black)
  expect shelf.pieces == [Piece { design: black, steps_done: 3 }]
  shelf.mark(black, 5)
  shelf.recolor(black, heart.materials)
  expect shelf.pieces == [Piece { design: heart, steps_done: 5 }]
}

test "two colorings that are both kept share a place, and neither overwrites the other" {
  (heart, black) = (Example.heart.design(), black_heart())
  var shelf = Shelf {}
  shelf.mark(heart, 3)
  shelf.keep(black)
  shelf.mark(black, 4)
  shelf.recolor(black, heart.materials)
  expect shelf.pieces == [heart, black].map(design => Piece { design, steps_done: 4 })
  shelf.discard(heart)
  expect shelf.pieces == [Piece { design: black, steps_done: 4 }]
  shelf.discard(black)
  expect shelf.place_in(heart) is none
}
