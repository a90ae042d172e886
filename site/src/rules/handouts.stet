// The files that a crafter takes to the workshop.
import markup

import ./frame { Frame, Sides, nail_number }
import ./instructions { instructions }
import ./marks { Mark, dot_radius, marks, type_size }
import ./materials { Materials }
import ./measure
import ./plan { Plan }

pub fn describe_frame(frame: Frame) -> Text {
  across = frame.extent() * frame.millimeters(2.0) / 10.0
  "{frame.shape.label}, {across.x.to_fixed(1)} cm wide and {across.y.to_fixed(1)} cm high, "
    + "with {frame.nail_count} nails numbered clockwise"
}

pub fn describe_landmarks(frame: Frame) -> Text {
  first = match frame.shape {
    :circle | :oval | :hexagon => "Nail 1 is at the top."
    :square | :rectangle => "Nail 1 is at the top left corner."
  }

  numbers = frame.corners().map(nail => "{nail_number(nail)}")
  last = numbers.last() else return first
  "{first} The corners are nails {numbers[..numbers.size - 1].join(", ")} and {last}."
}

pub const how_to_read =
  "“Across” is a straight thread over the frame. “Around” runs along the outside of the nails."

pub fn step_list(plan: Plan, materials: Materials) -> Text {
  var lines: List<Text> = [
    "Curves from Straight Thread",
    describe_frame(plan.frame),
    describe_landmarks(plan.frame),
    how_to_read,
    "",
  ]
  for skein in measure.skeins(plan) {
    lines.push("Cut {skein.meters_to_cut} m of {materials.name(skein.color)}.")
  }

  for line in instructions(plan.steps()) {
    if line.note_before(materials) is some(note) { lines += ["", note] }
    lines.push("{"{line.number}".pad_start(5)}.  {line.sentence()}")
    if line.note_after(materials) is some(note) { lines.push(note) }
  }

  lines.join("\n") + "\n"
}

const margin_millimeters = 15.0

// A drawing at the frame's true size, to lay on the board and drive the nails through. Its units
// are millimeters.
pub fn nail_template(frame: Frame) -> Text {
  sides = frame.sides else Sides { width: frame.size, height: frame.size }
  width = F64(sides.width * 10) + 2.0 * margin_millimeters
  height = F64(sides.height * 10) + 2.0 * margin_millimeters
  drawing: Html = """
    <svg xmlns="http://www.w3.org/2000/svg" width="{width}mm" height="{height}mm" viewBox="{-width / 2.0} {-height / 2.0} {width} {height}" font-family="sans-serif" font-size="{type_size(frame).to_fixed(1)}" text-anchor="middle">
    <path d="M-50 -2v4m0 -2h100m0 -2v4M0 -5v10" fill="none" stroke="black" stroke-width="0.3"/>
    <text y="14" font-size="4">Print at full size, so that this line is 10 cm long.</text>
    <text y="21" font-size="4">{describe_frame(frame)}</text>
    {marks(frame).map(nail_mark)}
    </svg>
    """
  drawing.text()
}

fn nail_mark(mark: Mark) -> Html {
  """
    <circle cx="{mark.nail.x.to_fixed(2)}" cy="{mark.nail.y.to_fixed(2)}" r="{dot_radius}"/><text dy="0.35em" transform="{mark.transform()}">{mark.number}</text>

    """
}
