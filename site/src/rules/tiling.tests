fn spot(x: Int, y: Int) -> Area { Area { left: x, top: y, right: x, bottom: y } }

test "a drawing that just fits takes one page, and a wider one takes two" {
  expect tiles([spot(-940, 0), spot(940, 1305)], :a4) == [
    Tile { row: 1, column: 1, window: Area { left: -940, top: -1305, right: 940, bottom: 1305 } },
  ]
  expect tiles([spot(-941, 0), spot(941, 0)], :a4)
      .map(tile => (tile.window.left, tile.window.right))
    == [(-1760, 120), (-120, 1760)]
  expect tiles([spot(-941, 0), spot(941, 0)], :letter).size == 1
}

test "pages that show nothing are left out, and the rest keep their rows and columns" {
  found = tiles([spot(2500, 3000), spot(-2500, -3000), spot(0, 3000)], :a4)
  expect found.map(tile => (tile.row, tile.column)) == [(1, 1), (3, 2), (3, 3)]
}

expect tiles([], :a4).is_empty()
