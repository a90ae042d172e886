import ./gallery { Example }
import ../test_helpers/samples { black_heart }

test "a design that's recolored partway keeps its place, and stays one entry" {
  (heart, black) = (Example.heart.design(), black_heart())
  var shelf = Shelf {}
  shelf.mark(heart, 3)
  shelf.recolor(0, heart, black.materials)
  shelf.keep(black)
  expect shelf.entries == [Entry { design: black, steps_done: 3 }]
  shelf.mark(black, 5)
  shelf.recolor(0, black, heart.materials)
  expect shelf.entries == [Entry { design: heart, steps_done: 5 }]
}

test "two colorings that are both kept share a place, and neither overwrites the other" {
  (heart, black) = (Example.heart.design(), black_heart())
  var shelf = Shelf {}
  shelf.mark(heart, 3)
  shelf.keep(black)
  shelf.mark(black, 4)
  expect shelf.entries
    == Shelf.of([heart, black].map(design => Entry { design, steps_done: 4 })).entries

  // They're still two entries while they're alike.
  var alike = copy shelf
  alike.recolor(1, black, heart.materials)
  expect alike.entries.map(entry => entry.design) == [heart, heart]
  expect (alike.entry_of(heart, none), alike.entry_of(heart, 1)) == (0, 1)
  alike.recolor(1, heart, black.materials)
  expect alike == shelf

  shelf.discard(0)
  expect shelf.entries == [Entry { design: black, steps_done: 4, id: 1 }]
  shelf.discard(1)
  expect shelf.place_in(heart) is none and shelf.mark(black, 1) == 2
}

test "a shelf is saved in the spelling that earlier versions read" {
  design = json.encode(Design {})
  expect json.encode(Shelf.of([Entry { steps_done: 3 }]))
    == `{"pieces":[{"design":` + design + `,"steps_done":3,"id":0}],"next_id":1}`
}
