// The layers of the picture, to be drawn inside an <svg> whose units are the board's.
import ../rules/color { Color }
import ../rules/frame { Frame, nail_number, outside_of }
import ../rules/geometry { Point, Vector, divide }
import ../rules/materials { Materials, Paint, ink_on }
import ../rules/winding { Step }

// The picture reaches this far from the middle, to leave room for the numbers.
pub const extent = 3440

pub const view_box = "{-extent} {-extent} {2 * extent} {2 * extent}"

pub fn svg_points(places: [Vector]) -> Text {
  places.map(place => "{place.x.round()},{place.y.round()}").join(" ")
}

// A broad stroke along the outline makes a rim of even width, whatever the shape.
pub view Backing(frame: Frame) {
  live outline = svg_points(frame.outline())

  <polygon class="rim-edge" points={@outline}/>
  <polygon class="rim" points={@outline}/>
  <polygon class="felt" points={@outline}/>
}

// There's only room for some of the numbers, and the nails that have one are made to stand out.
pub view Nails(frame: Frame) {
  live nails = frame.nails()

  <g class="nails">
    for i, nail in @nails key i {
      if is_labeled(nail_number(i), @nails.size) {
        place = outside_of(@nails, i, 215.0)
        <circle class="labeled" cx={nail.x} cy={nail.y} r="26"/>
        <text x={place.x.round()} y={place.y.round()} aria-hidden="true">"{nail_number(i)}"</text>
      } else {
        <circle cx={nail.x} cy={nail.y} r="14"/>
      }
    }
  </g>
}

// The last few nails go without, since their numbers would run into the first's.
fn is_labeled(number: Int, nail_count: Int) -> Bool {
  interval = if nail_count <= 120 { 5 } else { 10 }
  number == 1 or (number % interval == 0 and number < nail_count - interval / 4)
}

// Each step is drawn as it's listed, so the picture can't have a thread that the list hasn't.
pub view Threads(nails: List<Point>, steps: List<Step>, count: Int, materials: Materials) {
  live paints = Color.all.map(color => materials.paint(color))

  <g class="threads">
    for i, step in steps[..count] key i {
      paint = @paints[Int(step.color)]
      if step.way == :across {
        (from, to) = (nails[step.from], nails[step.to])
        <line x1={from.x} y1={from.y} x2={to.x} y2={to.y} stroke={paint}/>
      } else {
        <polyline points={svg_points(path_of(step, nails))} stroke={paint}/>
      }
    }
  </g>
}

// A step that goes around is drawn just outside the nails.
fn path_of(step: Step, nails: [Point]) -> List<Vector> {
  outward = if step.way == :across { 0.0 } else { 22.0 }
  step.route(nails.size).map(nail => outside_of(nails, nail, outward))
}

// The step that's being taken, with its thread pulled this fraction of the way. The thread and the
// tag are edged, since they may be the very shade of the board.
pub view NextStep(nails: List<Point>, step: Step, fraction: F64, paint: Paint) {
  live pulled = divide(path_of(step, nails), 60)[..=(fraction * 60.0).to_int_clamped(0, 60)].list()
  live tip = @pulled[@pulled.size - 1]

  <g class="next-step">
    <path d="M{svg_points(@pulled)}" stroke={ink_on(paint)}/>
    <polyline points={svg_points(@pulled)} stroke={paint}/>
    <circle class="tip" cx={@tip.x.round()} cy={@tip.y.round()} r="36"/>
    <NailTag place={outside_of(nails, step.to, 235.0)} nail={step.to} paint={paint}/>
  </g>
}

view NailTag(place: Vector, nail: Int, paint: Paint) {
  <circle cx={place.x.round()} cy={place.y.round()} r="175" fill={paint} stroke={ink_on(paint)}/>
  <text x={place.x.round()} y={place.y.round()} fill={ink_on(paint)}>"{nail_number(nail)}"</text>
}
