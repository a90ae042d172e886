import ./design { Motif, Style }
import ./curve { Curve }
import ./fan { Density }
import ./frame { NailCount, Shape, Sides }
import ./gallery { Example }
import ./geometry { clock_hand, distance_to_path, nearest_point, vector }
import ../test_helpers/samples { rectangle, ring, two_rings }

test "each ring is strung with its own family of threads, in its own color" {
  plan = Plan(two_rings())
  expect plan.thread_count() == 96
  for step in plan.steps().filter(step => step.way == :across) {
    skip = (step.to - step.from).abs()
    expect (step.color, min(skip, 48 - skip)) is (:jade, 16) | (:gold, 12)
  }
}

test "a curve that's drawn twice is strung once, unless its color differs" {
  expect Plan(two_rings().adding(ring(1500.0, :jade))).thread_count() == 96
  expect Plan(two_rings().adding(ring(1500.0, :rose))).thread_count() == 144
}

test "copies that fall on each other are counted once" {
  motif = ring(1500.0, :jade)
  design = two_rings().replacing(1, Motif { ..motif, style: Style { ..motif.style, copies: 3 } })
  expect Plan(design).thread_count_for(1) == 48
}

test "any curves stay on the frame's nails" (
  a: Point,
  b: Point,
  c: Point,
  shape: Shape,
  color: Color,
) {
  motif = Motif {
    curve: Curve { handles: [a, b, c] },
    style: Style { color, density: 10, copies: 2 },
  }

  plan = Plan(Design {
    frame: Frame { nail_count: 48 }.with_shape(shape),
    tolerance: 50,
    motifs: [motif],
  })

  expect plan.steps().all(step => 0 <= step.from < 48 and 0 <= step.to < 48)
}

expect Plan(Design {}).steps().is_empty()

// A curve shows where some thread passes near it and runs its way. This finds the piece that's
// worst served, and returns how many degrees its best thread is off. With none near, that's 90.
fn widest_gap(plan: Plan, trace: Trace) -> F64 {
  threads = plan.steps()
    .filter(step => step.way == :across and step.color == trace.style.color)
    .map(step => [plan.nails[step.from].vector(), plan.nails[step.to].vector()])

  var widest = 0.0
  for i in 1..trace.path.size {
    (from, to) = (trace.path[i - 1].vector(), trace.path[i].vector())
    var best = 90.0
    for thread in threads {
      if distance_to_path(to, thread) > 250.0 { continue }
      run = thread[1] - thread[0]
      best = min(best, run.cross(to - from).abs().atan2(run.dot(to - from).abs()).to_degrees())
    }

    widest = max(widest, best)
  }

  widest
}

type Bearing = Int where 0 <= it < 360
type Reach = Int where 500 <= it <= 1600
type Rise = Int where 400 <= it <= 1400

// A density of 90 asks for a thread every 2 degrees. The other 4 allow for where the nails are, and
// for the rounding of the curve.
test "threads reach along the whole of any arch" (
  shape: Shape,
  density: Density,
  bearing: Bearing,
  left: Reach,
  right: Reach,
  rise: Rise,
) {
  handles = [(-left, 0), (0, -rise), (right, 0)].map(((x, y)) => {
    nearest_point(vector(F64(x), F64(y)).rotate(clock_hand(F64(bearing) / 360.0)))
  })

  motif = Motif { curve: Curve { handles }, style: Style { density } }
  plan = Plan(Design {
    frame: Frame { nail_count: 360 }.with_shape(shape),
    tolerance: 50,
    motifs: [motif],
  })

  expect widest_gap(plan, plan.fans[0].trace) <= 180.0 / F64(density) + 4.0
}

// The widest gap is about 7 degrees, at the tips of the star, which come very near the nails.
test "threads reach along the whole of every curve of every example" {
  plan = Plan(each(Example.all).design())
  for fan in plan.fans { expect widest_gap(plan, fan.trace) <= 8.0 }
}

test "Sails has the same steps on a rectangle that's as high as it's wide" {
  sails = Example.sails.design()
  steps = Plan(Design { ..sails, frame: rectangle(60, 60, 336) }).winding.steps
  expect steps.size == 404 and steps == Plan(sails).winding.steps
}

// This works in millimeters from the rectangle's own sides, and not in the board's units.
test "on any rectangle, each thread is within the tolerance of a curve that isn't stretched" (
  sides: Sides,
  nail_count: NailCount,
) {
  // The ring is a tenth as wide as the longer side, so it fits the thinnest frame.
  frame = rectangle(sides.width, sides.height, nail_count)
  plan = Plan(Design { frame, tolerance: 50, motifs: [ring(300.0, :jade)] })
  longer = F64(10 * max(sides.width, sides.height))
  millimeters = longer / F64(-2 * min(plan.nails[0].x, plan.nails[0].y))
  curve = plan.fans[0].trace.path.map(point => point.vector() * millimeters)

  // Its handles and then its points are rounded, each by up to 0.15 mm.
  expect curve.all(place => place.length().is_near(longer / 20.0, 0.3))

  // With few nails, the ring can fall between two families of threads.
  expect nail_count < 240 or plan.thread_count() > 0
  for step in plan.steps().filter(step => step.way == :across) {
    thread = [step.from, step.to].map(nail => plan.nails[nail].vector() * millimeters)
    expect curve.any(place => distance_to_path(place, thread) <= 5.000001)
  }
}
