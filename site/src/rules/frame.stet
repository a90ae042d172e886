// A frame, and where its nails are. The code counts nails from 0, and people count them from 1.
import json { Json }
import ./geometry { Point, Vector, clock_hand, divide, frame_span, nearest_point, vector }

pub table Shape | label: Str {
  circle        | "Circle"
  oval          | "Oval"
  square        | "Square"
  hexagon       | "Hexagon"
}

pub Shape is Json

// A multiple of twelve puts a nail on each corner of the square and of the hexagon.
pub type NailCount = Int where 48 <= it <= 360 and it % 12 == 0
pub type Centimeters = Int where 20 <= it <= 120

// `size` is measured from nail to nail, across the frame at its widest.
pub data Frame is Json {
  shape: Shape = :circle,
  nail_count: NailCount = 240,
  size: Centimeters = 60,
}

const radius = F64(frame_span) / 2.0

pub fn nail_number(nail: Int) -> Int { nail + 1 }

// The line that the nails stand on. It runs clockwise from the first nail, and back to it.
pub fn Shape.outline(self) -> List<Vector> {
  match self {
    :circle => ring(720, vector(radius, radius))
    :oval => ring(720, vector(radius, radius * 0.78))
    :hexagon => ring(6, vector(radius, radius))
    :square => [(-1.0, -1.0), (1.0, -1.0), (1.0, 1.0), (-1.0, 1.0), (-1.0, -1.0)].map(
      ((x, y)) => vector(x, y) * radius
    )
  }
}

fn ring(corners: Int, radii: Vector) -> List<Vector> {
  List.filled_by(corners + 1, i => clock_hand(F64(i) / F64(corners)) * radii)
}

// The nails are evenly spaced along the outline.
pub fn Frame.nails(self) -> List<Point> {
  claim result.size == @nail_count

  places = divide(@shape.outline(), @nail_count)
  List.filled_by(@nail_count, nail => nearest_point(places[nail]))
}

pub fn Frame.millimeters(self, units: F64) -> F64 { units * F64(@size * 10) / F64(frame_span) }

// The distance from one nail to the next, in millimeters.
pub fn Frame.nail_spacing(self) -> F64 {
  @millimeters(geometry.path_length(@shape.outline()) / F64(@nail_count))
}

// The place that's this many units outward from a nail, square to the outline.
pub fn outside_of(nails: [Point], nail: Int, units: F64) -> Vector {
  before = nails[(nail + nails.size - 1) % nails.size].vector()
  after = nails[(nail + 1) % nails.size].vector()
  along = (after - before).normalize_or_zero()
  nails[nail].vector() + vector(along.y, -along.x) * units
}
