fn at(x: Int, y: Int) -> Point { Point { x, y } }

// A hill whose top is at (0, top).
fn hill(top: Int) -> List<Point> {
  [at(-200, top + 80), at(-100, top + 20), at(0, top), at(100, top + 20), at(200, top + 80)]
}

fn grazes_level_thread(path: [Point]) -> Bool { grazes(path, at(-3000, 0), at(3000, 0), 10) }

test "a thread grazes a hill whose top is within the tolerance, on either side" {
  expect grazes_level_thread(hill(each(-10, 0, 10)))
}

test "a thread doesn't graze a hill that it misses or slices" {
  expect not grazes_level_thread(hill(each(-80, -20, -11, 11)))
}

test "a curve that crosses a thread isn't grazed, even if it pauses there" {
  expect not grazes_level_thread([at(0, -50), at(10, 0), at(20, 50)])
  expect not grazes_level_thread([at(0, -50), at(10, 0), at(10, 0), at(20, 50)])
}

test "a thread doesn't graze what's past its nails" {
  expect not grazes(hill(0), at(50, 0), at(3000, 0), 10)
}

test "the tolerance is measured square to a slanting thread" {
  // The middle point is 30 units from the thread, and 37.5 units below it.
  path = [at(-500, 0), at(-18, 24), at(300, 600)]
  expect grazes(path, at(-2000, -1500), at(2000, 1500), 30)
  expect not grazes(path, at(-2000, -1500), at(2000, 1500), 29)
}

test "it doesn't matter which end of a thread is first" (path: List<Point>, a: Point, b: Point) {
  expect grazes(path, a, b, 200) == grazes(path, b, a, 200)
}
