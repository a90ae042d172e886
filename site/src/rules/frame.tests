import ../test_helpers/samples { rectangle }

test "a circle's nails run clockwise from the top" {
  nails = Frame { nail_count: 48 }.nails()
  expect nails[0] == Point { x: 0, y: -3000 }
  expect nails[12] == Point { x: 3000, y: 0 }
  expect nails[30] == Point { x: -2121, y: 2121 }
}

test "a square and a hexagon have a nail on each corner" {
  square = Frame { shape: :square, nail_count: 60 }.nails()
  expect square[0] == Point { x: -3000, y: -3000 } and square[45] == Point { x: -3000, y: 3000 }
  hexagon = Frame { shape: :hexagon, nail_count: 60 }.nails()
  expect hexagon[10] == Point { x: 2598, y: -1500 } and hexagon[30] == Point { x: 0, y: 3000 }
}

// These counts put a nail at each quarter of an oval, and as many on every side of a square or a
// hexagon. The tests that begin "with any count" try the others.
fn each_multiple_of_twelve() -> Int { 12 * each(4..=30) }

test "a circle's nails are at equal angles" {
  nails = Frame { nail_count: each(48..=360) }.nails()
  for i, nail in nails {
    angle = (360.0 * F64(i) / F64(nails.size)).to_radians()
    expect geometry.distance(nail.vector(), vector(angle.sin(), -angle.cos()) * 3000.0) < 0.75
  }
}

test "an oval is an ellipse that's 0.78 as high as it's wide, numbered clockwise from the top" {
  nails = Frame { shape: :oval, nail_count: each_multiple_of_twelve() }.nails()
  expect [0, 1, 2, 3].map(quarter => nails[quarter * nails.size / 4]).map(nail => (nail.x, nail.y))
    == [(0, -2340), (3000, 0), (0, 2340), (-3000, 0)]
  for nail in nails {
    expect vector(F64(nail.x) / 3000.0, F64(nail.y) / 2340.0).length().is_near(1.0, 0.0003)
  }
}

test "a square's and a hexagon's nails divide each side equally" {
  square: List<(F64, F64)> = [(-1.0, -1.0), (1.0, -1.0), (1.0, 1.0), (-1.0, 1.0)]
  half = 0.75.sqrt()
  hexagon: List<(F64, F64)> = [
    (0.0, -1.0),
    (half, -0.5),
    (half, 0.5),
    (0.0, 1.0),
    (-half, 0.5),
    (-half, -0.5),
  ]
  shape = each(Shape.square, Shape.hexagon)
  corners = (if shape == :square { square } else { hexagon }).map(((x, y)) => vector(x, y) * 3000.0)

  nails = Frame { shape, nail_count: each_multiple_of_twelve() }.nails()
  to_a_side = nails.size / corners.size
  for i, nail in nails {
    (from, to) = (corners[i / to_a_side], corners[(i / to_a_side + 1) % corners.size])
    place = from + (to - from) * F64(i % to_a_side) / F64(to_a_side)
    expect geometry.distance(nail.vector(), place) < 0.75
  }
}

test "every frame's nails are as far apart as it says" {
  shape = each(Shape.circle, Shape.oval, Shape.square, Shape.hexagon)
  frame = Frame { shape, nail_count: each(48, 132, 360), size: each(20, 120) }
  nails = frame.nails()
  for i, nail in nails {
    gap = geometry.distance(nail.vector(), nails[(i + 1) % nails.size].vector())
    expect frame.millimeters(gap).is_near(frame.nail_spacing().least, frame.millimeters(2.0))
  }
}

expect Frame { shape: :square, nail_count: 120, size: 30 }.nail_spacing()
  == Spacing { least: 10.0, greatest: 10.0 }

expect outside_of(Frame { shape: :square }.nails(), 30, 100.0) == vector(0.0, -3100.0)

fn corner_numbers(frame: Frame) -> List<Int> { frame.corners().map(nail_number) }

test corner_numbers {
  rectangle(60, 40, 200)                     => [1, 61, 101, 161]
  rectangle(50, 70, 101)                     => [1, 22, 52, 73]
  rectangle(120, 20, 48)                     => [1, 21, 25, 45]
  Frame { shape: :square, nail_count: 250 }  => [1, 64, 126, 189]
  Frame { shape: :hexagon, nail_count: 100 } => [1, 18, 35, 51, 68, 85]
  Frame { shape: :oval, nail_count: 101 }    => []
}

// `corners` are where the frame's corners should be.
fn expect_even_sides(frame: Frame, corners: [Vector]) {
  (nails, ends) = (frame.nails(), frame.corners() + [frame.nail_count])
  expect ends.size == corners.size + 1
  var least = F64.infinity(), greatest = 0.0
  for side, corner in corners {
    stride = (corners[(side + 1) % corners.size] - corner) / F64(ends[side + 1] - ends[side])
    for i, nail in nails[ends[side]..ends[side + 1]] {
      expect geometry.distance(nail.vector(), corner + stride * F64(i)) < 1.0
    }

    (least, greatest) = (min(least, stride.length()), max(greatest, stride.length()))
  }

  expect frame.nail_spacing().least.is_near(frame.millimeters(least), 1e-6)
  expect frame.nail_spacing().greatest.is_near(frame.millimeters(greatest), 1e-6)
}

fn box(x: F64, y: F64) -> List<Vector> {
  [vector(-x, -y), vector(x, -y), vector(x, y), vector(-x, y)]
}

test "with any count, each corner has a nail, and each side is evenly spaced" {
  nail_count = each(48..=360)
  expect_even_sides(Frame { shape: :square, nail_count }, box(3000.0, 3000.0))
  hexagon = List.filled_by(6, i => clock_hand(F64(i) / 6.0) * 3000.0)
  expect_even_sides(Frame { shape: :hexagon, nail_count }, hexagon)
}

test "with any count, an oval's nails are evenly spaced" {
  frame = Frame { shape: :oval, nail_count: each(48..=360) }
  (nails, spacing) = (frame.nails(), frame.nail_spacing())
  expect spacing.least == spacing.greatest
  for i, nail in nails {
    gap = geometry.distance(nail.vector(), nails[(i + 1) % nails.size].vector())
    expect frame.millimeters(gap).is_near(spacing.least, 0.2)
  }
}

test "any rectangle has its corners from the top left, and even sides" (
  sides: Sides,
  nail_count: NailCount,
) {
  half = vector(F64(sides.width), F64(sides.height)) * 3000.0 / F64(max(sides.width, sides.height))
  expect_even_sides(rectangle(sides.width, sides.height, nail_count), box(half.x, half.y))
}

expect rectangle(60, 40, 200).nails()[30] == Point { x: 0, y: -2000 }

fn first_rectangle(size: Centimeters) -> (Int, Int) {
  sides = Frame { size }.with_shape(:rectangle).rectangle()
  (sides.width, sides.height)
}

test first_rectangle {
  20 => (20, 20)
  31 => (31, 21)
  50 => (50, 33)
  60 => (60, 40)
  61 => (61, 41)
}

expect rectangle(30, 90, 77).with_shape(:oval) == Frame { shape: :oval, nail_count: 77, size: 90 }
