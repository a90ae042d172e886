// The files that a crafter takes to the workshop.
import markup

import ./frame { Frame, Sides, nail_number, outside_of }
import ./geometry { Vector }
import ./instructions { instructions }
import ./measure
import ./plan { Plan }

pub fn describe_frame(frame: Frame) -> Text {
  across = frame.extent() * frame.millimeters(2.0) / 10.0
  "{frame.shape.label}, {across.x.to_fixed(1)} cm wide and {across.y.to_fixed(1)} cm high, "
    + "with {frame.nail_count} nails numbered clockwise"
}

pub fn describe_landmarks(frame: Frame) -> Text {
  first = match frame.shape {
    :circle | :oval | :hexagon => "Nail 1 is at the top."
    :square | :rectangle => "Nail 1 is at the top left corner."
  }

  numbers = frame.corners().map(nail => "{nail_number(nail)}")
  last = numbers.last() else return first
  "{first} The corners are nails {numbers[..numbers.size - 1].join(", ")} and {last}."
}

pub const how_to_read =
  "“Across” is a straight thread over the frame. “Around” runs along the outside of the nails."

pub fn step_list(plan: Plan) -> Text {
  var lines: List<Text> = [
    "Curves from Straight Thread",
    describe_frame(plan.frame),
    describe_landmarks(plan.frame),
    how_to_read,
    "",
  ]
  for skein in measure.skeins(plan) {
    lines.push("Cut {skein.meters_to_cut} m of {skein.color.name}.")
  }

  for line in instructions(plan.steps()) {
    if line.note_before() is some(note) { lines += ["", note] }
    lines.push("{"{line.number}".pad_start(5)}.  {line.sentence()}")
    if line.note_after() is some(note) { lines.push(note) }
  }

  lines.join("\n") + "\n"
}

const margin_millimeters = 15.0

// A drawing at the frame's true size, to lay on the board and drive the nails through. Its units
// are millimeters.
pub fn nail_template(frame: Frame) -> Text {
  scale = frame.millimeters(1.0)
  sides = frame.sides else Sides { width: frame.size, height: frame.size }
  width = F64(sides.width * 10) + 2.0 * margin_millimeters
  height = F64(sides.height * 10) + 2.0 * margin_millimeters
  nails = frame.nails()
  marks = List.filled_by(nails.size, i => {
    nail_mark(nail_number(i), nails[i].vector() * scale, outside_of(nails, i, 7.0 / scale) * scale)
  })

  type_size = min(frame.nail_spacing().least * 0.8, 4.0)
  drawing: Html = """
    <svg xmlns="http://www.w3.org/2000/svg" width="{width}mm" height="{height}mm" viewBox="{-width / 2.0} {-height / 2.0} {width} {height}" font-family="sans-serif" font-size="{type_size.to_fixed(1)}" text-anchor="middle">
    <path d="M-50 -2v4m0 -2h100m0 -2v4M0 -5v10" fill="none" stroke="black" stroke-width="0.3"/>
    <text y="14" font-size="4">Print at full size, so that this line is 10 cm long.</text>
    <text y="21" font-size="4">{describe_frame(frame)}</text>
    {marks}
    </svg>
    """
  drawing.text()
}

// The number is turned in line with its nail, so that close ones don't overlap. It's never upside
// down, where a 6 would read as a 9.
fn nail_mark(number: Int, nail: Vector, label: Vector) -> Html {
  degrees = ((label.y - nail.y) / (label.x - nail.x)).atan().to_degrees().to_fixed(1)
  """
    <circle cx="{nail.x.to_fixed(2)}" cy="{nail.y.to_fixed(2)}" r="0.6"/><text dy="0.35em" transform="translate({label.x.to_fixed(2)} {label.y.to_fixed(2)}) rotate({degrees})">{number}</text>

    """
}
