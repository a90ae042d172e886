import random
import ./design { Design, Motif }
import ./geometry { Point, clock_hand, vector }
import ./plan { Plan }

// Part of a circle of radius 1500, as an unsteady hand draws it.
fn shaky_arc(turns: F64) -> List<Vector> {
  List.filled_by(201, i => {
    clock_hand(turns * F64(i) / 200.0) * (1500.0 + 25.0 * (F64(i) * 1.7).sin())
  })
}

fn fitted(stroke: [Vector]) -> Curve { fit(stroke) else panic("the stroke was refused") }

test "a shaky arc becomes a smooth one, with few handles" {
  curve = fitted(shaky_arc(0.4))
  expect not curve.is_closed and curve.handles.size <= 5
  expect curve.handles[0] == Point { x: 0, y: -1500 }
  for place in curve.path() { expect place.length().is_near(1500.0, 80.0) }
}

test "the curve follows the whole of a stroke, to its very end" {
  stroke = shaky_arc(each(0.1, 0.4, 0.9))
  path = fitted(stroke).path()
  expect distance(path[path.size - 1], stroke[stroke.size - 1]) <= 1.0
  expect stroke.all(place => distance_to_path(place, path) <= 100.0)
}

test "a loop is closed, whether it falls a little short or overshoots" {
  curve = fitted(shaky_arc(each(0.98, 1.0, 1.12)))
  expect curve.is_closed
  expect path_length(curve.path()).is_near(9425.0, 300.0)
}

test "a wide C and a spiral stay open" {
  expect not fitted(shaky_arc(0.9)).is_closed
  spiral = List.filled_by(100, i => clock_hand(F64(i) / 90.0) * (2000.0 - 10.0 * F64(i)))
  expect not fitted(spiral).is_closed
}

test "a dot or a twitch isn't a curve" {
  expect fit([]) is none and fit([vector(5.0, 5.0)]) is none
  expect fit([vector(0.0, 0.0), vector(390.0, 0.0)]) is none
}

test "any scribble that's long enough becomes a curve" (a: Point, b: Point, c: Point, d: Point) {
  stroke = [a, b, c, d].map(point => point.vector())
  expect (fit(stroke) is none) == (path_length(stroke) < 400.0)
}

fn coil(turns: F64, from: F64, to: F64) -> List<Vector> {
  List.filled_by(
    301,
    i => clock_hand(turns * F64(i) / 300.0) * (from + (to - from) * F64(i) / 300.0),
  )
}

// How far the curve gets from its stroke, or the stroke from its curve.
fn widest_miss(stroke: [Vector]) -> F64 {
  path = fitted(stroke).path()
  var widest = 0.0
  for place in stroke { widest = max(widest, distance_to_path(place, path)) }
  for place in path { widest = max(widest, distance_to_path(place, stroke)) }
  widest
}

test "a spiral keeps its inner turn" { expect widest_miss(coil(3.0, 2700.0, 300.0)) <= 100.0 }

type QuarterTurns = Int where 1 <= it <= 16
type InnerRadius = Int where 300 <= it <= 1200
type OuterRadius = Int where 2000 <= it <= 2900

// A hundred units is a centimeter on a frame of 60 cm.
test "any spiral of up to four turns is followed, from either end" (
  quarters: QuarterTurns,
  inner: InnerRadius,
  outer: OuterRadius,
  is_outward: Bool,
) {
  set_time_limit(120s)
  stroke = coil(F64(quarters) / 4.0, F64(outer), F64(inner))
  expect widest_miss(if is_outward { stroke.reversed() } else { stroke }) <= 100.0
}

// A circle that's begun at `start` and heads right. It's below that for a positive `across`.
fn circle_from(start: Vector, across: F64, turns: F64 = 1.0) -> List<Vector> {
  count = (across.abs() * turns / 16.0).to_int_clamped(1, 1000)
  List.filled_by(count + 1, i => {
    hand = clock_hand(turns * F64(i) / F64(count))
    start + vector(hand.x * across.abs(), (hand.y + 1.0) * across) / 2.0
  })
}

fn shaken(stroke: [Vector], shake: F64, seed: Int) -> List<Vector> {
  var rng = random.new(seed), places = List<Vector>()
  for place in stroke {
    places.push(place + vector(rng.float() - 0.5, rng.float() - 0.5) * shake * 2.0)
  }

  places
}

test "a small loop that's drawn last gets its threads, outside the large one or inside it" {
  set_time_limit(120s)
  (top, large, small, threads) =
    each((-1200.0, 3600.0, -800.0, 360), (-2200.0, 4400.0, 1000.0, 388))
  start = vector(0.0, top)
  for seed in 0..20 {
    stroke =
      shaken(circle_from(start, large) + circle_from(start, small), 20.0 + F64(seed % 2 * 10), seed)
    curve = fitted(stroke)
    expect distance_to_path(start + vector(0.0, small), curve.path()) <= 100.0
    expect curve.is_closed
    expect (Plan(Design { motifs: [Motif { curve }] }).thread_count() - threads).abs() <= 12
  }
}

test "a circle that runs on a tenth of a turn closes into one loop, however it shakes" {
  for seed in 0..20 {
    curve = fitted(shaken(circle_from(vector(0.0, -1200.0), 3600.0, turns: 1.1), 30.0, seed))
    expect curve.is_closed and path_length(curve.path()).is_near(11310.0, 300.0)
  }
}

type LargeLoop = Int where 2000 <= it <= 3600
type SmallLoop = Int where 200 <= it <= 1400
type Shake = Int where 0 <= it <= 30

// How far the first loop is drawn again at the end, in hundredths of a turn.
type RunOn = Int where 0 <= it <= 15

test "both loops of a stroke reappear, whichever comes first and however it ends" (
  large: LargeLoop,
  small: SmallLoop,
  is_inside: Bool,
  is_small_first: Bool,
  run_on: RunOn,
  shake: Shake,
  seed: u16,
) {
  set_time_limit(120s)
  (start, lesser) = (vector(0.0, -1200.0), F64(if is_inside { small } else { -small }))
  (first, last) = if is_small_first { (lesser, F64(large)) } else { (F64(large), lesser) }
  stroke = circle_from(start, first)
    + circle_from(start, last)
    + circle_from(start, first, turns: F64(run_on) / 100.0)
  curve = fitted(shaken(stroke, F64(shake), seed))

  // Smoothing takes up to 1.2 cm off the tightest loop, and dropping it would take 2.
  expect curve.is_closed and farthest_from(curve.path(), stroke) <= 120.0 + F64(shake)
}

test "a last loop that's left unfinished, or made partway along an overshoot, isn't cut off" {
  start = vector(0.0, -1200.0)
  overshoot = circle_from(start, 3600.0, turns: 1.07)
  stroke = each(
    circle_from(start, 3600.0) + circle_from(start, -600.0, turns: 0.6),
    circle_from(start, 3600.0) + circle_from(start, 600.0, turns: 0.3),
    overshoot + circle_from(overshoot[overshoot.size - 1], -500.0),
  )
  expect widest_miss(stroke) <= 100.0
}

test "an overshoot that drifts off the line is still cut off" {
  for drift in [-200.0, 200.0] {
    curve = fitted(coil(1.1, 1800.0, 1800.0 + drift))
    expect curve.is_closed and path_length(curve.path()).is_near(11310.0 + 3.0 * drift, 300.0)
  }
}
