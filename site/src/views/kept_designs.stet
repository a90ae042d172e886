// The designs that were put aside or partly wound, to open again.
import icons { Icon }
import widgets/dialog

import ../rules/design { Design }
import ../rules/shelf { EntryId, Entry }
import ../state/kept
import ../state/studio
import ./picture { Miniature, svg_points }

pub view KeptDesigns() {
  <section>
    <h2>"Kept designs"</h2>
    <ul class="kept" tabindex="-1">
      for i, entry in kept.shelf.entries key i { <EntryItem number={i + 1} entry={entry}/> }
    </ul>
  </section>
}

view EntryItem(number: Int, entry: Entry) {
  <li class.current={entry.design == studio.design}>
    <button
      class="plain open"
      aria-label="Open design {number}"
      on.click={studio.start_from(entry.design, chosen: entry.id)}
    >
      <Sketch design={entry.design}/>
      "Design {number}"
    </button>
    <small class="muted">
      if entry.steps_done > 0 { "{entry.steps_done.with_noun("step", "steps")} wound" }
    </small>
    <button
      class="ghost icon small"
      aria-label="Discard design {number}"
      on.click={ask_to_discard(number, entry.id)}
    >
      <Icon name={icons.x}/>
    </button>
  </li>
}

action ask_to_discard(number: Int, id: EntryId) {
  skip if running

  is_sure = await dialog.confirm(
    "Discard design {number}?",
    detail: "Your place in winding it goes too. This can't be undone.",
    accept: "Discard",
    is_destructive: true,
  )

  if is_sure { kept.discard(id) }
}

// It has the curves and no threads, since planning every kept design would slow the page.
view Sketch(design: Design) {
  <Miniature class="on-{design.materials.board.name}" frame={design.frame}>
    for i, trace in design.traces() key i {
      places = trace.path.map(point => point.vector())
      <polyline points={svg_points(places)} stroke={design.materials.paint(trace.style.color)}/>
    }
  </Miniature>
}
