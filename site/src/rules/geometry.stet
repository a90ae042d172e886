// Places on the board. The origin is the middle of the frame, and y grows downward.
//
// Curves are shaped with floats. What the rules judge is then rounded to whole units, so that the
// judging itself is exact.
import json { Json }
import vectors

// Every frame is this many units across at its widest, whatever its real size.
pub const frame_span = 6000

// The board reaches a little past the nails.
pub const reach = 3300

pub const full_turn = 6.283185307179586

pub type Coordinate = Int where -reach <= it <= reach
pub data Point is Json { x: Coordinate, y: Coordinate }

pub type Vector = vectors.Vec2<F64>

pub fn vector(x: F64, y: F64) -> Vector { vectors.vec2(x, y) }

pub fn Point.vector(self) -> Vector { vector(F64(@x), F64(@y)) }

// A place that's off the board comes back to its edge.
pub fn nearest_point(place: Vector) -> Point {
  Point {
    x: place.x.round().to_int_clamped(-reach, reach),
    y: place.y.round().to_int_clamped(-reach, reach),
  }
}

pub fn distance(a: Vector, b: Vector) -> F64 { (b - a).length() }

// The unit vector that's this fraction of a turn clockwise from twelve o'clock.
pub fn clock_hand(turns: F64) -> Vector {
  vector((turns * full_turn).sin(), -(turns * full_turn).cos())
}

pub fn path_length(path: [Vector]) -> F64 {
  var length = 0.0
  for i in 1..path.size { length += distance(path[i - 1], path[i]) }
  length
}

// Cuts a path into pieces of equal length, and returns the cuts with both of its ends.
pub fn divide(path: [Vector], pieces: Int) -> List<Vector> {
  require path.size >= 2 and pieces >= 1

  piece_length = path_length(path) / F64(pieces)
  var cuts: List<Vector> = [path[0]], walked = 0.0
  for i in 1..path.size {
    length = distance(path[i - 1], path[i])
    while cuts.size < pieces and F64(cuts.size) * piece_length < walked + length {
      cuts.push(path[i - 1].mix(path[i], (F64(cuts.size) * piece_length - walked) / length))
    }

    walked += length
  }

  while cuts.size <= pieces { cuts.push(path[path.size - 1]) }
  cuts
}

// How far a place is from the nearest part of a path.
pub fn distance_to_path(place: Vector, path: [Vector]) -> F64 {
  var nearest = F64.infinity()
  for i in 1..path.size {
    run = path[i] - path[i - 1]
    along = (place - path[i - 1]).dot(run) / max(run.length_squared(), 1e-9)
    nearest = min(nearest, distance(place, path[i - 1] + run * along.clamp(0.0, 1.0)))
  }

  nearest
}
