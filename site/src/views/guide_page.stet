// The first page of the printed template, which says how the others go together.
import ../rules/frame { Frame }
import ../rules/handouts
import ../rules/pages { Page, checks, millimeters, true_outline }
import ../rules/tiling { Paper, legend_height, overlap }
import ./template_page { Legend, exact_points }

// On any paper, the guide is as wide as the narrowest paper's window. This is in millimeters.
const guide_width =
  millimeters(Paper.all.map(paper => paper.window_width()).min() else panic("no paper"))

pub view GuidePage(frame: Frame, paper: Paper, all_pages: List<Page>) {
  <div class="guide-page" style.--width="{guide_width}mm">
    <h3>"Nail template"</h3>
    <p class="board-in-words">
      <strong>"{handouts.describe_frame(frame)}."</strong>
      " {handouts.describe_landmarks(frame)}"
    </p>
    <PageMap frame={frame} all_pages={all_pages}/>
    <ol>
      <li>
        "Print on {paper.label} paper, on one side, at 100% or “Actual size”, and not “Fit to page”. "
        "Measure the 10 cm line on each page."
      </li>
      <li>
        "Lay out the {all_pages.size} pages as on the map, with their arrows up. Any gap in the map "
        "has no nails, and so no page."
      </li>
      <li>"Where a page has a dashed line along its top or its left, cut that edge off."</li>
      <li>
        "Join them row by row from the top, and from left to right. Lay each cut edge over its "
        "neighbor, so that the two halves of both ringed crosses meet, and tape it down."
      </li>
      <li>
        "Check these distances, from dot to dot:"
        <ul class="checks">
          for check in checks(frame) key check.from {
            <li>"Nail {check.from} to nail {check.to}: {check.millimeters.to_fixed(1)} mm"</li>
          }
        </ul>
      </li>
      <li>"Tape the template to your board, and drive a nail through each dot."</li>
    </ol>
    <svg
      class="guide-legend"
      style.height="{millimeters(legend_height)}mm"
      viewBox="0 0 {guide_width} {millimeters(legend_height)}"
      aria-hidden="true"
    >
      <Legend name="Guide page"/>
    </svg>
  </div>
}

// Each page is drawn from seam to seam, and labeled with its row and column.
view PageMap(frame: Frame, all_pages: List<Page>) {
  live outline = true_outline(frame)

  // The grid is centered on the frame.
  live reach_x =
    millimeters(all_pages.map(page => page.tile.window.right).max() else panic("no pages"))
  live reach_y = millimeters(-all_pages[0].tile.window.top)

  <svg
    class="map"
    viewBox="{-@reach_x} {-@reach_y} {2.0 * @reach_x} {2.0 * @reach_y}"
    role="img"
    aria-label="A map of the pages, by row and column"
  >
    <polygon points={exact_points(@outline)}/>
    for i, page in all_pages key i {
      window = page.tile.window
      (x, y) = (millimeters(window.left + overlap / 2), millimeters(window.top + overlap / 2))
      width = millimeters(window.right - window.left - overlap)
      height = millimeters(window.bottom - window.top - overlap)
      <rect x={x} y={y} width={width} height={height}/>
      <text x={x + width / 2.0} y={y + height / 2.0 - 8.0}>"Row {page.tile.row}"</text>
      <text x={x + width / 2.0} y={y + height / 2.0 + 32.0}>"column {page.tile.column}"</text>
    }
  </svg>
}
