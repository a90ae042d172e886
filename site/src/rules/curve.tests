import ./geometry { clock_hand, distance_to_path, vector }

fn parabola() -> Curve {
  Curve { handles: [Point { x: -1000, y: 0 }, Point { x: 0, y: -1000 }, Point { x: 1000, y: 0 }] }
}

test "three handles make a parabola" {
  path = parabola().path()
  expect path[0] == vector(-1000.0, 0.0) and path[path.size - 1] == vector(1000.0, 0.0)
  for place in path {
    expect place.y.is_near(place.x * place.x / 1000.0 - 1000.0, 2.0)
  }
}

test "a closed curve through points of a circle is that circle" {
  handles = List.filled_by(8, i => nearest_point(clock_hand(F64(i) / 8.0) * 2000.0))
  path = Curve { handles, is_closed: true }.path()
  expect path[0] == path[path.size - 1]
  for place in path { expect place.length().is_near(2000.0, 4.0) }
}

test "any curve passes its handles" (a: Point, b: Point, c: Point, d: Point, is_closed: Bool) {
  path = Curve { handles: [a, b, c, d], is_closed }.path()
  expect path.all(place => place.is_finite())
  for handle in [a, b, c, d] {
    expect distance_to_path(handle.vector(), path) <= piece_length
  }
}

test "a curve that's pushed against the edge of the board keeps its shape" {
  moved = parabola().moved(vector(9000.0, 100.0))
  expect moved.handles.map(handle => (handle.x, handle.y))
    == [(1300, 100), (2300, -900), (3300, 100)]
}

test "a new handle is on the curve, in the widest gap, and the most crowded is the one to go" {
  lopsided = parabola().with_handle(2, vector(3000.0, 0.0))
  more = lopsided.with_one_more_handle()
  expect more.handles[..2] + more.handles[3..] == lopsided.handles
  expect distance_to_path(more.handles[2].vector(), lopsided.path()) <= 2.0
  expect more.with_one_less_handle().handles == more.handles[..1] + more.handles[2..]
}
