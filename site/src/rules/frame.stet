// A frame, and where its nails are. The code counts nails from 0, and people count them from 1.
import json { Json }
import ./geometry { Point, Vector, clock_hand, divide, frame_span, nearest_point, vector }
import ./spacing { share_gaps }

pub table Shape | label: Str {
  circle        | "Circle"
  oval          | "Oval"
  square        | "Square"
  rectangle     | "Rectangle"
  hexagon       | "Hexagon"
}

pub Shape is Json

pub const fewest_nails = 48
pub const most_nails = 360
pub type NailCount = Int where fewest_nails <= it <= most_nails

pub const smallest_size = 20
pub const largest_size = 120
pub type Centimeters = Int where smallest_size <= it <= largest_size

pub data Sides is Json { width: Centimeters, height: Centimeters }

// `size` is measured from nail to nail, across the frame at its widest, or along a rectangle's
// longer side. Only a rectangle has `sides`. A saved place goes with its whole design, so the same
// board mustn't have two spellings.
pub data Frame is Json {
  shape: Shape = :circle,
  nail_count: NailCount = 240,
  size: Centimeters = 60,
  sides: Sides? = none,
}
  where if sides is some(both) {
    shape == :rectangle and size == max(both.width, both.height)
  } else {
    shape != :rectangle
  }

pub fn Frame.with_sides(self, sides: Sides) -> Frame {
  Frame { ..self, shape: :rectangle, size: max(sides.width, sides.height), sides }
}

pub fn Frame.with_shape(self, shape: Shape) -> Frame {
  claim result.shape == shape and result.size == @size and result.nail_count == @nail_count
  claim if shape == @shape { result == self }

  // A new rectangle is two thirds as high as it's wide, to the nearest centimeter and at least 20.
  claim if shape != @shape and result.sides is some(sides) {
    sides.width == @size
      and if @size < 30 { sides.height == 20 } else { (3 * sides.height - 2 * @size).abs() <= 1 }
  }

  if shape == @shape { return self }
  if shape != :rectangle { return Frame { ..self, shape, sides: none } }
  @with_sides(Sides { width: @size, height: max((2 * @size + 1) / 3, smallest_size) })
}

// Trying other shapes and coming back never costs a crafter their place in a winding.
pub proof fn a_shape_leaves_no_trace(frame: Frame, tried: Shape) {
  require frame.shape != :rectangle
  claim frame.with_shape(tried).with_shape(frame.shape) == frame
}

const radius = F64(frame_span) / 2.0

pub fn nail_number(nail: Int) -> Int { nail + 1 }

pub fn Frame.rectangle(self) -> Sides { @sides else panic("only a rectangle has sides") }

// How far the outline reaches from the middle, to each side and to the top and the bottom.
pub fn Frame.extent(self) -> Vector {
  match @shape {
    :circle | :square => vector(radius, radius)
    :oval => vector(radius, radius * 0.78)
    :rectangle => vector(F64(@rectangle().width), F64(@rectangle().height)) * radius / F64(@size)
    :hexagon => vector(radius * 0.75.sqrt(), radius)
  }
}

// The line that the nails stand on. It runs clockwise from the first nail, and back to it.
pub fn Frame.outline(self) -> List<Vector> {
  match @shape {
    :circle | :oval => ring(720, @extent())
    :hexagon => ring(6, vector(radius, radius))
    :square | :rectangle => [(-1.0, -1.0), (1.0, -1.0), (1.0, 1.0), (-1.0, 1.0), (-1.0, -1.0)].map(
      ((x, y)) => vector(x, y) * @extent()
    )
  }
}

fn ring(corners: Int, radii: Vector) -> List<Vector> {
  List.filled_by(corners + 1, i => clock_hand(F64(i) / F64(corners)) * radii)
}

// In millimeters, clockwise from the first nail. A circle and an oval have no sides.
fn Frame.side_lengths(self) -> List<Int> {
  match @shape {
    :circle | :oval => []
    :square => List.filled(4, @size * 10)
    :rectangle => {
      (width, height) = (@rectangle().width * 10, @rectangle().height * 10)
      [width, height, width, height]
    }
    :hexagon => List.filled(6, @size * 5)
  }
}

// How many gaps between nails each side has.
fn Frame.gaps(self) -> List<Int> {
  lengths = @side_lengths()
  if lengths.is_empty() { [] } else { share_gaps(lengths, @nail_count) }
}

// The nails that stand on corners.
pub fn Frame.corners(self) -> List<Int> {
  gaps = @gaps()
  List.filled_by(gaps.size, side => gaps[..side].sum())
}

pub fn Frame.nails(self) -> List<Point> {
  claim result.size == @nail_count

  // Hexagons with a multiple of twelve nails are older than the rule for sides. It would put their
  // nails in the same places, but round a few of them the other way, and that would change steps.
  is_divided_whole = @shape is :circle | :oval or (@shape == :hexagon and @nail_count % 12 == 0)
  places = if is_divided_whole { divide(@outline(), @nail_count) } else { @along_sides() }
  List.filled_by(@nail_count, nail => nearest_point(places[nail]))
}

// The corners are rounded first, so that no nail depends on the last digit of a browser's sine.
fn Frame.along_sides(self) -> List<Vector> {
  corners = @outline().map(corner => nearest_point(corner).vector())
  var places = List<Vector>()
  for side, gaps in @gaps() {
    run = corners[side + 1] - corners[side]
    places += List.filled_by(gaps, i => corners[side] + run * F64(i) / F64(gaps))
  }

  places
}

pub fn Frame.millimeters(self, units: F64) -> F64 { units * F64(@size * 10) / F64(frame_span) }

// The distances from one nail to the next, in millimeters.
pub data Spacing { least: F64, greatest: F64 }

pub fn Frame.nail_spacing(self) -> Spacing {
  lengths = @side_lengths()
  if lengths.is_empty() {
    even = @millimeters(geometry.path_length(@outline()) / F64(@nail_count))
    return Spacing { least: even, greatest: even }
  }

  var least = F64.infinity(), greatest = 0.0
  for side, gaps in @gaps() {
    spacing = F64(lengths[side]) / F64(gaps)
    (least, greatest) = (min(least, spacing), max(greatest, spacing))
  }

  Spacing { least, greatest }
}

// The place that's this many units outward from a nail, square to the outline.
pub fn outside_of(nails: [Point], nail: Int, units: F64) -> Vector {
  before = nails[(nail + nails.size - 1) % nails.size].vector()
  after = nails[(nail + 1) % nails.size].vector()
  along = (after - before).normalize_or_zero()
  nails[nail].vector() + vector(along.y, -along.x) * units
}
