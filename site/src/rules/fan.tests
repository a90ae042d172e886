import ./curve { Curve }
import ./frame { Frame, NailCount, Shape, Sides }
import ./geometry { clock_hand, nearest_point }
import ../test_helpers/samples { rectangle }

fn circle(radius: F64) -> List<Point> {
  List.filled_by(203, i => nearest_point(clock_hand(F64(i) / 200.0) * radius))
}

test "a circle half as wide as the frame is grazed by the threads that skip a third of the nails" {
  threads = fan(Frame { nail_count: 60 }.nails(), circle(1500.0), 10, 120)
  expect threads.size == 60
  expect threads.all(thread => thread.high - thread.low is 20 | 40)
}

test "a circle that falls between two such families gets threads only if the tolerance allows" {
  // Those that skip 20 nails are 1500 units from the middle, and those that skip 19 are 1634.
  nails = Frame { nail_count: 60 }.nails()
  expect fan(nails, circle(1560.0), 55, 120).is_empty()
  expect fan(nails, circle(1560.0), 65, 120).size == 60
}

// The thread from nail n to nail n + 20 touches that circle under nail n + 10.
test "an arc of that circle gets each thread that touches it, from one end to the other" {
  (first, last) = each((12, 18), (11, 40), (10, 49))
  (start, sweep) = ((F64(first) - 0.5) / 60.0, F64(last - first + 1) / 60.0)
  arc = List.filled_by(201, i => nearest_point(clock_hand(start + sweep * F64(i) / 200.0) * 1500.0))
  touching =
    List.filled_by(last - first + 1, i => Thread { low: first + i - 10, high: first + i + 10 })
  nails = Frame { nail_count: 60 }.nails()
  expect fan(nails, arc, 10, 120) == touching
  expect fan(nails, arc.reversed(), 10, 120) == touching.reversed()
}

test "a lower density spreads fewer threads all the way round" {
  threads = fan(Frame {}.nails(), circle(1500.0), 20, 12)
  expect 24 <= threads.size <= 32
  for sixth in 0..6 {
    expect threads.any(thread => thread.low / 40 == sixth or thread.high / 40 == sixth)
  }
}

test "a curve outside the frame gets no threads" {
  expect fan(Frame {}.nails(), circle(3100.0), 20, 60).is_empty()
}

test "no thread runs along a side of a square, through its nails" {
  handles = [(-2000, -2700), (0, -2995), (2000, -2700)].map(((x, y)) => Point { x, y })
  path = Curve { handles }.path().map(nearest_point)
  threads = fan(Frame { shape: :square }.nails(), path, 50, 120)
  expect threads.size > 10 and threads.all(thread => thread.high > 60)
}

test "each thread passes close to its curve" (a: Point, b: Point, c: Point, shape: Shape) {
  nails = Frame { nail_count: 120 }.with_shape(shape).nails()
  path = Curve { handles: [a, b, c] }.path().map(nearest_point)
  for thread in fan(nails, path, 20, 20) {
    line = [nails[thread.low].vector(), nails[thread.high].vector()]
    expect path.any(point => geometry.distance_to_path(point.vector(), line) <= 20.001)
  }
}

// Every pair of nails on one side, corners included, is refused.
fn expect_no_thread_along_a_side(frame: Frame) {
  (nails, ends) = (frame.nails(), frame.corners() + [frame.nail_count])
  for side in 1..ends.size {
    for later in ends[side - 1]..=ends[side] {
      for a in ends[side - 1]..later {
        b = later % nails.size
        expect runs_along_the_frame(nails, a, b) and runs_along_the_frame(nails, b, a)
      }
    }
  }
}

test "with any count, no thread can run along a side" {
  set_time_limit(120s)
  shape = each(Shape.square, Shape.hexagon)
  expect_no_thread_along_a_side(Frame { shape, nail_count: each(48..=360) })
}

test "on any rectangle, no thread can run along a side" (sides: Sides, nail_count: NailCount) {
  expect_no_thread_along_a_side(rectangle(sides.width, sides.height, nail_count))
}
