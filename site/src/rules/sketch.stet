// Turns a shaky stroke of the hand into the sweeping curve that was meant.
import ./curve { Curve, most_handles }
import ./geometry { Vector, distance, distance_to_path, divide, nearest_point, path_length }

// These are in the board's units, of which a screen shows about ten to a pixel.
const shortest_stroke = 400.0
const forgiven_wobble = 60.0
const closing_gap = 280.0

const sample_pieces = 80

// Returns the curve with the fewest handles that follows the stroke, or none if that's too short.
pub fn fit(stroke: [Vector]) -> Curve? {
  if path_length(stroke) < shortest_stroke { return none }
  samples = divide(stroke, sample_pieces)
  closed = as_loop(samples)
  is_closed = closed is not none
  steady = steadied(closed else samples)

  for count in (if is_closed { 5 } else { 3 })..most_handles {
    curve = spread_along(steady, count, is_closed)
    path = curve.path()
    if steady.all(place => distance_to_path(place, path) <= forgiven_wobble) { return curve }
  }

  spread_along(steady, most_handles, is_closed)
}

// A stroke is a loop if it ends near its beginning. Any part that overshoots is cut off.
fn as_loop(samples: [Vector]) -> List<Vector>? {
  (start, end) = (samples[0], samples[samples.size - 1])
  gap = min(closing_gap, path_length(samples) / 12.0)
  fifth = samples.size / 5
  if distance_to_path(end, samples[..fifth]) > gap { return none }

  var nearest = samples.size - 1
  for i in samples.size - fifth..samples.size {
    if distance(samples[i], start) < distance(samples[nearest], start) { nearest = i }
  }

  if distance(samples[nearest], start) > gap { return none }
  samples[..nearest] + [start]
}

// Averages each place with its neighbors. The ends stay where they were put.
fn steadied(samples: [Vector]) -> List<Vector> {
  List.filled_by(samples.size, i => {
    if i == 0 or i == samples.size - 1 {
      samples[i]
    } else {
      (samples[i - 1] + samples[i] + samples[i + 1]) / 3.0
    }
  })
}

fn spread_along(path: [Vector], count: Int, is_closed: Bool) -> Curve {
  places = divide(path, if is_closed { count } else { count - 1 })
  Curve { handles: places[..count].map(nearest_point), is_closed }
}
