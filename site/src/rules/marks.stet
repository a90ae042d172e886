// Each nail and its number, as the template shows them, whether it's one drawing or on pages.
// Places are in millimeters from the middle of the frame.
import ./frame { Frame, nail_number, outside_of }
import ./geometry { Vector, vector }
import ./tiling { Area }

pub const dot_radius = 0.6

// `room` is what the dot and the number take up together.
pub data Mark { key number: Int, nail: Vector, label: Vector, room: Area } where room.is_small()

pub fn type_size(frame: Frame) -> F64 { min(frame.nail_spacing().least * 0.8, 4.0) }

pub fn marks(frame: Frame) -> List<Mark> {
  claim result.size == frame.nail_count and every i, mark in result { mark.number == i + 1 }

  (scale, nails, size) = (frame.millimeters(1.0), frame.nails(), type_size(frame))
  List.filled_by(nails.size, i => {
    (nail, label) = (nails[i].vector() * scale, outside_of(nails, i, 7.0 / scale) * scale)

    // A digit is less than 0.64 of the type size wide, even in a broad typeface.
    along = (label - nail).normalize_or_zero().abs()
    half = (along * 0.32 * F64("{nail_number(i)}".size) + vector(along.y, along.x) * 0.5) * size
    room =
      area_between((nail - dot_radius).min(label - half), (nail + dot_radius).max(label + half))
    Mark { number: nail_number(i), nail, label, room }
  })
}

// The number is turned in line with its nail, so that close ones don't overlap. It's never upside
// down, where a 6 would read as a 9.
pub fn Mark.transform(self) -> Text {
  degrees = ((@label.y - @nail.y) / (@label.x - @nail.x)).atan().to_degrees()
  "translate({@label.x.to_fixed(2)} {@label.y.to_fixed(2)}) rotate({degrees.to_fixed(1)})"
}

// The smallest area that has these two places, which are its top left and its bottom right.
pub fn area_between(low: Vector, high: Vector) -> Area {
  Area {
    left: whole((low.x * 10.0).floor()),
    top: whole((low.y * 10.0).floor()),
    right: whole((high.x * 10.0).ceil()),
    bottom: whole((high.y * 10.0).ceil()),
  }
}

fn whole(number: F64) -> Int { number.to_int() else panic("an endless template") }
