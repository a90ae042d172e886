// What it means for a thread to graze a curve.
//
// A thread grazes a curve where the curve comes within the tolerance of it, runs level with it, and
// turns back. A curve that cuts straight across a thread is close to it too, but isn't grazed.
import ./geometry { Point }

// The tolerance, in the board's units. It has room for the loosest one on the smallest frame, which
// design.tests checks.
pub type Tolerance = Int where 0 <= it <= 200

// This is the rule, written to be read. It's never run.
pub spec fn is_grazed(path: [Point], a: Point, b: Point, tolerance: Int) -> Bool {
  any i in 1..path.size - 1 { is_grazed_at(path, i, a, b, tolerance) }
}

spec fn is_grazed_at(path: [Point], i: Int, a: Point, b: Point, tolerance: Int) -> Bool {
  (before, here, after) = (path[i - 1], path[i], path[i + 1])
  is_beside(a, b, here)
    and is_within(a, b, here, tolerance)
    and before != here
    and here != after
    and is_turning_point(height(a, b, before), height(a, b, here), height(a, b, after))
}

// How far a point is from the line through a and b, times the distance from a to b. Its sign says
// which side the point is on.
spec fn height(a: Point, b: Point, point: Point) -> Int {
  (b.x - a.x) * (point.y - a.y) - (b.y - a.y) * (point.x - a.x)
}

spec fn squared_length(a: Point, b: Point) -> Int {
  (b.x - a.x) * (b.x - a.x) + (b.y - a.y) * (b.y - a.y)
}

// The point is alongside the thread itself, and not past either nail.
spec fn is_beside(a: Point, b: Point, point: Point) -> Bool {
  0 < (b.x - a.x) * (point.x - a.x) + (b.y - a.y) * (point.y - a.y) < squared_length(a, b)
}

spec fn is_within(a: Point, b: Point, point: Point, tolerance: Int) -> Bool {
  height(a, b, point) * height(a, b, point) <= tolerance * tolerance * squared_length(a, b)
}

spec fn is_turning_point(before: Int, here: Int, after: Int) -> Bool {
  (before <= here and after <= here) or (before >= here and after >= here)
}

// Whether the thread from a to b grazes the path.
pub fn grazes(path: [Point], a: Point, b: Point, tolerance: Tolerance) -> Bool {
  claim result == is_grazed(path, a, b, tolerance)

  (run_x, run_y) = (b.x - a.x, b.y - a.y)
  run_squared = run_x * run_x + run_y * run_y
  for i in 1..path.size - 1 {
    (before, here, after) = (path[i - 1], path[i], path[i + 1])
    rise_in = run_x * (here.y - before.y) - run_y * (here.x - before.x)
    rise_out = run_x * (after.y - here.y) - run_y * (after.x - here.x)
    if (rise_in > 0 and rise_out > 0) or (rise_in < 0 and rise_out < 0) { continue }
    if before == here or here == after { continue }

    gap = run_x * (here.y - a.y) - run_y * (here.x - a.x)
    along = run_x * (here.x - a.x) + run_y * (here.y - a.y)
    if 0 < along < run_squared and gap * gap <= tolerance * tolerance * run_squared { return true }
  }

  false
}

// These two say what would spoil a picture, for a level thread, where it's plain to see. A thread
// isn't chosen for a curve that it misses by more than the tolerance, or that it only cuts across.
pub proof fn a_miss_is_not_a_graze(path: [Point], a: Point, b: Point, tolerance: Tolerance) {
  require a.y == b.y and a.x != b.x
  require every point in path { (point.y - a.y).abs() > tolerance }
  claim not is_grazed(path, a, b, tolerance)

  prove every point in path { not is_within(a, b, point, tolerance) } by {
    (run, gap) = (b.x - a.x, point.y - a.y)
    prove gap * gap > tolerance * tolerance
    prove (gap * gap) * (run * run) > (tolerance * tolerance) * (run * run)
  }
}

pub proof fn a_crossing_is_not_a_graze(path: [Point], a: Point, b: Point, tolerance: Tolerance) {
  require a.y == b.y
  require every i in 1..path.size { path[i - 1].y < path[i].y }
  claim not is_grazed(path, a, b, tolerance)
}
