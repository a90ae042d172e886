// The designs that were put aside or partly wound, to open again.
import icons { Icon }
import widgets/dialog

import ../rules/design { Design }
import ../rules/shelf { EntryId, Piece }
import ../state/kept
import ../state/studio
import ./picture { svg_points }

pub view KeptDesigns() {
  <section>
    <h2>"Kept designs"</h2>
    <ul class="kept" tabindex="-1">
      for i, piece in kept.shelf.pieces key i { <Row number={i + 1} piece={piece}/> }
    </ul>
  </section>
}

view Row(number: Int, piece: Piece) {
  <li class.current={piece.design == studio.design}>
    <button
      class="plain open"
      aria-label="Open design {number}"
      on.click={studio.start_from(piece.design, row: piece.id)}
    >
      <Sketch design={piece.design}/>
      "Design {number}"
    </button>
    <small class="muted">
      if piece.steps_done > 0 { "{piece.steps_done.with_noun("step", "steps")} wound" }
    </small>
    <button
      class="ghost icon small"
      aria-label="Discard design {number}"
      on.click={ask_to_discard(number, piece.id)}
    >
      <Icon name={icons.x}/>
    </button>
  </li>
}

action ask_to_discard(number: Int, entry: EntryId) {
  skip if running

  is_sure = await dialog.confirm(
    "Discard design {number}?",
    detail: "Your place in winding it goes too. This can't be undone.",
    accept: "Discard",
    is_destructive: true,
  )

  if is_sure { kept.discard(entry) }
}

// It has the curves and no threads, since planning every kept design would slow the page.
view Sketch(design: Design) {
  <svg class="on-{design.materials.board.name}" viewBox="-3050 -3050 6100 6100" aria-hidden="true">
    <polygon points={svg_points(design.frame.outline())}/>
    for i, trace in design.traces() key i {
      places = trace.path.map(point => point.vector())
      <polyline points={svg_points(places)} stroke={design.materials.paint(trace.style.color)}/>
    }
  </svg>
}
