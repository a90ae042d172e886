// A smooth curve through a few handles.
//
// It's a cubic spline whose curvature never jumps, since a jump would show as a seam in its fan.
import json { Json }
import ./geometry { Point, Vector, distance, divide, nearest_point, path_length }

pub const fewest_handles = 3
pub const most_handles = 24

pub data Curve is Json { handles: List<Point>, is_closed: Bool = false }
  where fewest_handles <= handles.size <= most_handles

pub fn through(handles: [(Int, Int)]) -> Curve {
  Curve { handles: handles.map(((x, y)) => Point { x, y }) }
}

// A curve is drawn, and judged, as a path of straight pieces that are about this long.
const piece_length = 50.0

const samples_between_handles = 24

// Evenly spaced places along the curve. A closed curve's path ends where it began.
pub fn Curve.path(self) -> List<Vector> {
  samples = spline(@stops(), @is_closed)
  divide(samples, (path_length(samples) / piece_length).to_int_clamped(8, 600))
}

fn Curve.stops(self) -> List<Vector> {
  var stops = @handles.map(handle => handle.vector())
  if @is_closed { stops.push(stops[0]) }
  stops
}

fn spline(stops: [Vector], is_closed: Bool) -> List<Vector> {
  // Two handles may be on the same spot, and a span is a divisor.
  spans = List.filled_by(stops.size - 1, i => max(distance(stops[i], stops[i + 1]), 1.0))
  chords = List.filled_by(spans.size, i => (stops[i + 1] - stops[i]) / spans[i])
  slopes = smooth_slopes(spans, chords, is_closed)

  var samples = List<Vector>()
  for i, span in spans {
    leaving = stops[i] + slopes[i] * span / 3.0
    arriving = stops[i + 1] - slopes[i + 1] * span / 3.0
    for k in 0..samples_between_handles {
      t = F64(k) / F64(samples_between_handles)
      samples.push(bezier(stops[i], leaving, arriving, stops[i + 1], t))
    }
  }

  samples.push(stops[stops.size - 1])
  samples
}

// Finds the slope at each stop for which the curvature is the same on both sides of it. Each round
// of relaxation roughly halves the error, and it works alike for open and closed curves.
fn smooth_slopes(spans: [F64], chords: [Vector], is_closed: Bool) -> List<Vector> {
  last = spans.size
  var slopes = List.filled(last + 1, Vector.zero())
  for _ in 0..24 {
    for i in (if is_closed { 0 } else { 1 })..last {
      before = (i + last - 1) % last
      from_before = (chords[before] * 3.0 - slopes[before]) * spans[i]
      from_after = (chords[i] * 3.0 - slopes[i + 1]) * spans[before]
      slopes[i] = (from_before + from_after) / (2.0 * (spans[before] + spans[i]))
    }

    if is_closed {
      slopes[last] = slopes[0]
    } else {
      // An open curve keeps bending to its very ends, as a parabola does.
      slopes[0] = chords[0] * 2.0 - slopes[1]
      slopes[last] = chords[last - 1] * 2.0 - slopes[last - 1]
    }
  }

  slopes
}

fn bezier(a: Vector, b: Vector, c: Vector, d: Vector, t: F64) -> Vector {
  u = 1.0 - t
  a * (u * u * u) + b * (3.0 * u * u * t) + c * (3.0 * u * t * t) + d * (t * t * t)
}

pub fn Curve.with_handle(self, index: Int, place: Vector) -> Curve {
  var handles = @handles
  handles[index] = nearest_point(place)
  Curve { ..self, handles }
}

// The new handle is on the curve, halfway along the widest gap between the others.
pub fn Curve.with_one_more_handle(self) -> Curve {
  require @handles.size < most_handles

  stops = @stops()
  var widest = 0
  for i in 1..stops.size - 1 {
    if distance(stops[i], stops[i + 1]) > distance(stops[widest], stops[widest + 1]) { widest = i }
  }

  halfway = spline(stops, @is_closed)[(2 * widest + 1) * samples_between_handles / 2]
  var handles = @handles
  handles.insert(widest + 1, nearest_point(halfway))
  Curve { ..self, handles }
}

// The handle that goes is the one whose neighbors are nearest to it. The first and last stay.
pub fn Curve.with_one_less_handle(self) -> Curve {
  require @handles.size > fewest_handles

  stops = @stops()
  var crowded = 1, least_room = F64.infinity()
  for i in 1..@handles.size - 1 {
    room = path_length(stops[i - 1..=i + 1])
    if room < least_room { (crowded, least_room) = (i, room) }
  }

  Curve { ..self, handles: @handles[..crowded] + @handles[crowded + 1..] }
}

// The curve stops at the edge of the board, and keeps its shape.
pub fn Curve.moved(self, offset: Vector) -> Curve {
  limit = F64(geometry.reach)
  var allowed = offset
  for handle in @handles {
    allowed = allowed.max(-handle.vector() - limit).min(-handle.vector() + limit)
  }

  Curve { ..self, handles: @handles.map(handle => nearest_point(handle.vector() + allowed)) }
}
