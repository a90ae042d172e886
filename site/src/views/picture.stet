// The pictures of a design, and their layers. Their units are the board's.
import ../rules/color { Color }
import ../rules/frame { Frame, nail_number, outside_of }
import ../rules/geometry { Point, Vector, divide, frame_span }
import ../rules/materials { Board, Materials, Paint, ink_on }
import ../rules/plan { Plan }
import ../rules/winding { Step }

// The picture reaches this far from the middle, to leave room for the numbers.
pub const extent = 3440

// A miniature has no numbers, so it reaches only a little past the frame.
const miniature_extent = frame_span / 2 + 50

fn view_box(reach: Int) -> Text { "{-reach} {-reach} {2 * reach} {2 * reach}" }

pub fn svg_points(places: [Vector]) -> Text {
  places.map(place => "{place.x.round()},{place.y.round()}").join(" ")
}

// The `threads` lie on the board and under the nails, and any children are drawn over them all.
pub view Picture(
  frame: Frame,
  board: Board,
  threads: view(),
  children: view() = view() {},
  ...svg,
) {
  <svg class="on-{board.name}" viewBox={view_box(extent)} ...>
    <Backing frame={frame}/>
    threads()
    <Nails frame={frame}/>
    children()
  </svg>
}

// A small picture for a button. Its children are drawn on the bare shape of the frame.
pub view Miniature(frame: Frame, children: view(), ...svg) {
  <svg viewBox={view_box(miniature_extent)} aria-hidden="true" ...>
    <polygon class="bare-felt" points={svg_points(frame.outline())}/>
    children()
  </svg>
}

// A broad stroke along the outline makes a rim of even width, whatever the shape.
view Backing(frame: Frame) {
  live outline = svg_points(frame.outline())

  <polygon class="rim-edge" points={@outline}/>
  <polygon class="rim" points={@outline}/>
  <polygon class="felt" points={@outline}/>
}

// There's only room for some of the numbers, and the nails that have one are made to stand out.
view Nails(frame: Frame) {
  live nails = frame.nails()

  <g class="nails">
    for i, nail in @nails key i {
      if is_labeled(nail_number(i), @nails.size) {
        place = outside_of(@nails, i, 215.0)
        <circle class="labeled" cx={nail.x} cy={nail.y} r="26"/>
        <text x={place.x.round()} y={place.y.round()} aria-hidden="true">"{nail_number(i)}"</text>
      } else {
        <circle cx={nail.x} cy={nail.y} r="14"/>
      }
    }
  </g>
}

// The last few nails go without, since their numbers would run into the first's.
fn is_labeled(number: Int, nail_count: Int) -> Bool {
  interval = if nail_count <= 120 { 5 } else { 10 }
  number == 1 or (number % interval == 0 and number < nail_count - interval / 4)
}

// With a `count`, only that many of the first steps are drawn.
pub view Threads(plan: Plan, materials: Materials, count: Int? = none) {
  <Strands
    nails={plan.nails}
    steps={plan.winding.steps}
    count={count else plan.steps().size}
    materials={materials}
  />
}

// Each step is drawn as it's listed, so the picture can't have a thread that the list hasn't. It's
// given only these parts of a plan, which makes a large design quicker to redraw.
view Strands(nails: List<Point>, steps: List<Step>, count: Int, materials: Materials) {
  live paints = Color.all.map(color => materials.paint(color))

  <g class="threads">
    for i, step in steps[..count] key i {
      paint = @paints[Int(step.color)]
      if step.way == :across {
        (from, to) = (nails[step.from], nails[step.to])
        <line x1={from.x} y1={from.y} x2={to.x} y2={to.y} stroke={paint}/>
      } else {
        <polyline points={svg_points(path_of(step, nails))} stroke={paint}/>
      }
    }
  </g>
}

// A step that goes around is drawn just outside the nails.
fn path_of(step: Step, nails: [Point]) -> List<Vector> {
  outward = if step.way == :across { 0.0 } else { 22.0 }
  step.route(nails.size).map(nail => outside_of(nails, nail, outward))
}

// The step after those that are `done`, if there is one, with its thread pulled this fraction of
// the way.
pub view NextStep(plan: Plan, materials: Materials, done: Int, fraction: F64) {
  if plan.steps().get(done) is some(step) {
    <Pull nails={plan.nails} step={step} fraction={fraction} paint={materials.paint(step.color)}/>
  }
}

// The thread and the tag are edged, since they may be the very shade of the board.
view Pull(nails: List<Point>, step: Step, fraction: F64, paint: Paint) {
  live pulled = divide(path_of(step, nails), 60)[..=(fraction * 60.0).to_int_clamped(0, 60)].list()
  live tip = @pulled[@pulled.size - 1]

  <g class="next-step">
    <path d="M{svg_points(@pulled)}" stroke={ink_on(paint)}/>
    <polyline points={svg_points(@pulled)} stroke={paint}/>
    <circle class="tip" cx={@tip.x.round()} cy={@tip.y.round()} r="36"/>
    <NailTag place={outside_of(nails, step.to, 235.0)} nail={step.to} paint={paint}/>
  </g>
}

view NailTag(place: Vector, nail: Int, paint: Paint) {
  <circle cx={place.x.round()} cy={place.y.round()} r="175" fill={paint} stroke={ink_on(paint)}/>
  <text x={place.x.round()} y={place.y.round()} fill={ink_on(paint)}>"{nail_number(nail)}"</text>
}
