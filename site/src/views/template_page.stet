// One page of the nail template. Its units are millimeters, and its places are the single
// drawing's.
import ../rules/geometry { Vector }
import ../rules/marks { dot_radius }
import ../rules/pages { Page, cross_radius, millimeters }
import ../rules/tiling { Area, Paper, margin }

const pixels_a_millimeter = 96.0 / 25.4

// The style sheet leaves this much of the paper blank, all round the picture.
const blank_edge = 10.0

// A browser stretches a picture to a whole number of pixels, which would add up over many pages.
fn whole_pixels(paper_length: Int) -> F64 {
  ((millimeters(paper_length) - 2.0 * blank_edge) * pixels_a_millimeter).floor()
}

pub fn exact_points(places: [Vector]) -> Text {
  places.map(place => "{place.x.to_fixed(2)},{place.y.to_fixed(2)}").join(" ")
}

pub view TemplatePage(page: Page, paper: Paper, outline: Str, type_size: F64) {
  live window = page.tile.window
  live (width, height) = (whole_pixels(paper.width), whole_pixels(paper.height))
  live left = millimeters(@window.left - margin) + blank_edge
  live top = millimeters(@window.top - margin) + blank_edge
  live name = "Row {page.tile.row}, column {page.tile.column}"

  <svg
    class="template-page"
    width={@width}
    height={@height}
    viewBox="{@left} {@top} {@width / pixels_a_millimeter} {@height / pixels_a_millimeter}"
    role="img"
    aria-label={@name}
  >
    <Outline window={@window} points={outline}/>
    <g class="cuts">
      for i, dash in page.dashes key i {
        <line x1={dash.from.x} y1={dash.from.y} x2={dash.to.x} y2={dash.to.y}/>
      }
    </g>
    for i, cross in page.crosses key i {
      <g class="cross" transform="translate({cross.x} {cross.y})">
        <circle r={cross_radius * 0.6}/>
        <path d="M{-cross_radius} 0H{cross_radius}M0 {-cross_radius}V{cross_radius}"/>
      </g>
    }
    <g class="dots">
      for mark in page.dotted {
        <circle cx={mark.nail.x.to_fixed(2)} cy={mark.nail.y.to_fixed(2)} r={dot_radius}/>
      }
    </g>
    <g class="numbers" font-size={type_size.to_fixed(1)}>
      for mark in page.numbered {
        <text dy="0.35em" transform={mark.transform()}>"{mark.number}"</text>
      }
    </g>
    <g transform="translate({millimeters(@window.left)} {millimeters(@window.bottom)})">
      <Legend name={@name}/>
    </g>
  </svg>
}

// The inner picture cuts the line off at the window's edges.
view Outline(window: Area, points: Str) {
  live (x, y) = (millimeters(window.left), millimeters(window.top))
  live width = millimeters(window.right - window.left)
  live height = millimeters(window.bottom - window.top)

  <svg x={@x} y={@y} width={@width} height={@height} viewBox="{@x} {@y} {@width} {@height}">
    <polygon class="outline" points={points}/>
  </svg>
}

// It has a strip of its own under the window, and begins to the right of where the page is cut.
// It's laid out by hand, to fit `legend_height` and the narrowest `window_width` in tiling.stet.
pub view Legend(name: Str) {
  <g class="legend">
    <path d="M19 13V4m-2.5 3L19 4l2.5 3"/>
    <text x="23" y="11">"Up"</text>
    <text class="name" x="34" y="11">{name}</text>
    <line class="scale" x1="84" y1="11" x2="184" y2="11"/>
    <path d="M84 9v4M184 9v4"/>
    <text class="caption" x="134" y="8.5">"This line is 10 cm long."</text>
  </g>
}
