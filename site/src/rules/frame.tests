test "a circle's nails run clockwise from the top" {
  nails = Frame { nail_count: 48 }.nails()
  expect nails[0] == Point { x: 0, y: -3000 }
  expect nails[12] == Point { x: 3000, y: 0 }
  expect nails[30] == Point { x: -2121, y: 2121 }
}

test "a square and a hexagon have a nail on each corner" {
  square = Frame { shape: :square, nail_count: 60 }.nails()
  expect square[0] == Point { x: -3000, y: -3000 } and square[45] == Point { x: -3000, y: 3000 }
  hexagon = Frame { shape: :hexagon, nail_count: 60 }.nails()
  expect hexagon[10] == Point { x: 2598, y: -1500 } and hexagon[30] == Point { x: 0, y: 3000 }
}

test "every frame's nails are as far apart as it says" {
  frame = Frame { shape: each(Shape.all), nail_count: each(48, 132, 360), size: each(20, 120) }
  nails = frame.nails()
  for i, nail in nails {
    gap = geometry.distance(nail.vector(), nails[(i + 1) % nails.size].vector())
    expect frame.millimeters(gap).is_near(frame.nail_spacing(), frame.millimeters(2.0))
  }
}

expect Frame { shape: :square, nail_count: 120, size: 30 }.nail_spacing() == 10.0
expect outside_of(Frame { shape: :square }.nails(), 30, 100.0) == vector(0.0, -3100.0)
