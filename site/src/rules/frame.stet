// A frame, and where its nails are. The code counts nails from 0, and people count them from 1.
import json { Json }
import ./geometry { Point, Vector, clock_hand, divide, frame_span, nearest_point, vector }
import ./spacing { share_gaps }

pub table Shape | label: Str {
  circle        | "Circle"
  oval          | "Oval"
  square        | "Square"
  hexagon       | "Hexagon"
}

pub Shape is Json

pub type NailCount = Int where 48 <= it <= 360
pub type Centimeters = Int where 20 <= it <= 120

// `size` is measured from nail to nail, across the frame at its widest.
pub data Frame is Json {
  shape: Shape = :circle,
  nail_count: NailCount = 240,
  size: Centimeters = 60,
}

const radius = F64(frame_span) / 2.0

pub fn nail_number(nail: Int) -> Int { nail + 1 }

// The line that the nails stand on. It runs clockwise from the first nail, and back to it.
pub fn Shape.outline(self) -> List<Vector> {
  match self {
    :circle => ring(720, vector(radius, radius))
    :oval => ring(720, vector(radius, radius * 0.78))
    :hexagon => ring(6, vector(radius, radius))
    :square => [(-1.0, -1.0), (1.0, -1.0), (1.0, 1.0), (-1.0, 1.0), (-1.0, -1.0)].map(
      ((x, y)) => vector(x, y) * radius
    )
  }
}

fn ring(corners: Int, radii: Vector) -> List<Vector> {
  List.filled_by(corners + 1, i => clock_hand(F64(i) / F64(corners)) * radii)
}

// In millimeters, clockwise from the first nail. A circle and an oval have no sides.
fn Frame.side_lengths(self) -> List<Int> {
  match @shape {
    :circle | :oval => []
    :square => List.filled(4, @size * 10)
    :hexagon => List.filled(6, @size * 5)
  }
}

// How many gaps between nails each side has.
fn Frame.gaps(self) -> List<Int> {
  lengths = @side_lengths()
  if lengths.is_empty() { [] } else { share_gaps(lengths, @nail_count) }
}

// The nails that stand on corners.
pub fn Frame.corners(self) -> List<Int> {
  gaps = @gaps()
  List.filled_by(gaps.size, side => gaps[..side].sum())
}

pub fn Frame.nails(self) -> List<Point> {
  claim result.size == @nail_count

  // Hexagons with a multiple of twelve nails are older than the rule for sides. It would put their
  // nails in the same places, but round a few of them the other way, and that would change steps.
  is_divided_whole = @shape is :circle | :oval or (@shape == :hexagon and @nail_count % 12 == 0)
  places = if is_divided_whole { divide(@shape.outline(), @nail_count) } else { @along_sides() }
  List.filled_by(@nail_count, nail => nearest_point(places[nail]))
}

// The corners are rounded first, so that no nail depends on the last digit of a browser's sine.
fn Frame.along_sides(self) -> List<Vector> {
  corners = @shape.outline().map(corner => nearest_point(corner).vector())
  var places = List<Vector>()
  for side, gaps in @gaps() {
    run = corners[side + 1] - corners[side]
    places += List.filled_by(gaps, i => corners[side] + run * F64(i) / F64(gaps))
  }

  places
}

pub fn Frame.millimeters(self, units: F64) -> F64 { units * F64(@size * 10) / F64(frame_span) }

// The distances from one nail to the next, in millimeters.
pub data Spacing { least: F64, greatest: F64 }

pub fn Frame.nail_spacing(self) -> Spacing {
  lengths = @side_lengths()
  if lengths.is_empty() {
    even = @millimeters(geometry.path_length(@shape.outline()) / F64(@nail_count))
    return Spacing { least: even, greatest: even }
  }

  var least = F64.infinity(), greatest = 0.0
  for side, gaps in @gaps() {
    spacing = F64(lengths[side]) / F64(gaps)
    (least, greatest) = (min(least, spacing), max(greatest, spacing))
  }

  Spacing { least, greatest }
}

// The place that's this many units outward from a nail, square to the outline.
pub fn outside_of(nails: [Point], nail: Int, units: F64) -> Vector {
  before = nails[(nail + nails.size - 1) % nails.size].vector()
  after = nails[(nail + 1) % nails.size].vector()
  along = (after - before).normalize_or_zero()
  nails[nail].vector() + vector(along.y, -along.x) * units
}
