// Turns a shaky stroke of the hand into the sweeping curve that was meant.
import ./curve { Curve, fewest_handles, most_handles }
import ./geometry { Vector, distance, distance_to_path, divide, nearest_point, path_length }

// These are in the board's units, of which a screen shows about ten to a pixel.
const shortest_stroke = 400.0
const forgiven_wobble = 60.0
const closing_gap = 280.0
const smallest_loop = 100.0

const sample_spacing = 100.0

// Returns a curve with few handles that follows the stroke, or none if that's too short.
pub fn fit(stroke: [Vector]) -> Curve? {
  if path_length(stroke) < shortest_stroke { return none }
  samples = divide(stroke, (path_length(stroke) / sample_spacing).to_int_clamped(80, 400))
  closed = as_loop(samples)
  is_closed = closed is not none
  steady = steadied(closed else samples)

  for count in (if is_closed { 5 } else { fewest_handles })..most_handles {
    curve = spread_along(steady, count, is_closed)
    path = curve.path()
    if steady.all(place => distance_to_path(place, path) <= forgiven_wobble) { return curve }
  }

  gathered_at_bends(steady, is_closed)
}

// A stroke is a loop if it comes back near its start, and after that only retraces its beginning.
// That overshoot is cut off.
fn as_loop(samples: [Vector]) -> List<Vector>? {
  start = samples[0]
  gap = min(closing_gap, path_length(samples) / 12.0)
  fifth = samples.size / 5
  beginning = samples[..fifth]

  var closings = List<Int>()
  for i in samples.size - fifth..samples.size {
    if distance(samples[i], start) <= gap and retraces(samples[i..], beginning, gap) {
      closings.push(i)
    }
  }

  nearest = try closings.min_by(i => distance(samples[i], start))
  samples[..nearest] + [start]
}

// An ending that turns back may be a loop that's smaller than the gap, so it has to keep closer.
fn retraces(ending: [Vector], beginning: [Vector], gap: F64) -> Bool {
  farthest_from(beginning, ending)
    <= if turns_back(ending, beginning[0]) { min(smallest_loop, gap) } else { gap }
}

fn turns_back(path: [Vector], start: Vector) -> Bool {
  var reached = 0.0
  for place in path {
    if distance(place, start) < reached - smallest_loop { return true }
    reached = max(reached, distance(place, start))
  }

  false
}

// Averages each place with its neighbors. The ends stay where they were put.
fn steadied(samples: [Vector]) -> List<Vector> {
  List.filled_by(samples.size, i => {
    if i == 0 or i == samples.size - 1 {
      samples[i]
    } else {
      (samples[i - 1] + samples[i] + samples[i + 1]) / 3.0
    }
  })
}

fn spread_along(path: [Vector], count: Int, is_closed: Bool) -> Curve {
  places = divide(path, if is_closed { count } else { count - 1 })
  Curve { handles: places[..count].map(nearest_point), is_closed }
}

// Evenly spread handles can miss a tight bend in a long stroke. So this uses all the handles, and
// each round draws them together where the curve is farthest off. A scribble may be more than they
// can follow, and then it gets the best round.
fn gathered_at_bends(path: [Vector], is_closed: Bool) -> Curve {
  var shares = List.filled(if is_closed { most_handles } else { most_handles - 1 }, 1.0)
  var best = spread_along(path, most_handles, is_closed)
  var least_miss = farthest_from(best.path(), path)
  for _ in 0..12 {
    if least_miss <= forgiven_wobble { break }
    cuts = cuts_between(shares, path.size - 1)
    curve = Curve { handles: cuts[..most_handles].map(i => nearest_point(path[i])), is_closed }
    drawn = curve.path()

    var widest = 0.0
    for i in 0..shares.size {
      miss = farthest_from(drawn, path[cuts[i]..=cuts[i + 1]])
      widest = max(widest, miss)

      // A miss grows as the fourth power of its span, so a smaller root doesn't overshoot.
      shares[i] /= (miss + 10.0).pow(0.2)
    }

    if widest < least_miss { (best, least_miss) = (curve, widest) }
  }

  best
}

// Divides the positions from 0 to `last` in proportion to the shares, and includes both ends.
fn cuts_between(shares: [F64], last: Int) -> List<Int> {
  var sums: List<F64> = [0.0]
  for i, share in shares { sums.push(sums[i] + share) }
  sums.map(sum => (sum / sums[shares.size] * F64(last)).round().to_int_clamped(0, last))
}

fn farthest_from(path: [Vector], places: [Vector]) -> F64 {
  var farthest = 0.0
  for place in places { farthest = max(farthest, distance_to_path(place, path)) }
  farthest
}
