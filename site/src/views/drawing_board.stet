// The frame that's drawn on, with the guides that show over its threads.
import ../rules/arc { has_room_for_full_arc }
import ../rules/curve { Curve }
import ../rules/frame { Frame }
import ../rules/geometry { Vector, vector }
import ../rules/plan { is_too_few_to_show }
import ../state/drawing
import ../state/editing
import ../state/hand
import ../state/player
import ../state/studio
import ./picture { NextStep, Picture, Threads, svg_points }

const arrow_key_distance = 40.0
const shifted_arrow_key_distance = 5.0

pub view DrawingBoard(shows_sketch: Bool) {
  live steps_shown = player.steps_shown(studio.plan.steps().size)

  <Picture
    class="board drawable"
    frame={studio.plan.frame}
    board={studio.materials.board}
    role="group"
    aria-label="The frame"
    on.pointerdown={
      if event.button == 0 { drawing.press(event.id, place_of(event), slack_of(event)) }
    }
    on.pointermove={hand.move_to(event.id, place_of(event))}
    on.pointerup={drawing.release(event.id)}
    on.pointercancel={hand.cancel(event.id)}
  >
    view threads() {
      <Threads
        plan={drawing.resting_plan}
        materials={studio.materials}
        count={if drawing.lifted is none { @steps_shown } else { none }}
      />
      if drawing.moving_plan is some(plan) { <Threads plan={plan} materials={studio.materials}/> }
    }
    <NextStep
      plan={studio.plan}
      materials={studio.materials}
      done={@steps_shown}
      fraction={player.fraction_of_next}
    />
    <Guides shows_all={shows_sketch}/>
    if hand.gesture is some(gesture) and gesture.grip == :pencil {
      <Line kind="stroke" places={gesture.stroke}/>
    } else if drawing.draft.motifs.is_empty() {
      <Invitation frame={studio.plan.frame}/>
    }
    if editing.selected is some(motif) {
      <Handles motif={motif} curve={drawing.draft.motifs[motif].curve}/>
    }
  </Picture>
}

fn units_per_pixel(event: PointerEvent) -> F64 { F64(2 * picture.extent) / event.width }

fn place_of(event: PointerEvent) -> Vector {
  vector(event.x, event.y) * units_per_pixel(event) - F64(picture.extent)
}

fn slack_of(event: PointerEvent) -> F64 {
  (if event.touch { 22.0 } else { 12.0 }) * units_per_pixel(event)
}

// It's ink on a wider line of felt, so one of the two shows against any thread, and off the board.
view Line(kind: Literal, places: List<Vector>) {
  live points = svg_points(places)

  <path class="edging" d="M{@points}"/>
  <polyline class={kind} points={@points}/>
}

// A curve that its threads don't show is always drawn, or there'd be nothing to click.
view Guides(shows_all: Bool) {
  for i, fan in studio.plan.fans key i {
    if drawing.lifted == fan.trace.motif { continue }
    is_faint = is_too_few_to_show(studio.thread_counts[fan.trace.motif])
    if shows_all or is_faint or editing.selected == fan.trace.motif {
      <Line kind="guide" places={fan.trace.path.map(point => point.vector())}/>
    }
  }
}

view Handles(motif: Int, curve: Curve) {
  <Line kind="selected-curve" places={curve.path()}/>
  for i, handle in curve.handles key i {
    <circle
      class="handle"
      cx={handle.x}
      cy={handle.y}
      r="62"
      tabindex="0"
      role="button"
      aria-label="Handle {i + 1}, which the arrow keys move"
      on.keydown={
        direction = arrow_direction(event.key) else return
        event.prevent_default()
        units = if event.shift { shifted_arrow_key_distance } else { arrow_key_distance }
        studio.change(studio.design.bending(motif, i, direction * units))
      }
    />
  }
}

fn arrow_direction(key: Str) -> Vector? {
  match key {
    "ArrowLeft" => vector(-1.0, 0.0)
    "ArrowRight" => vector(1.0, 0.0)
    "ArrowUp" => vector(0.0, -1.0)
    "ArrowDown" => vector(0.0, 1.0)
    else => none
  }
}

// It's about as large as the plain arc, and its words couldn't be read if it shrank as that does.
// So it's left out where it would run over the nails.
view Invitation(frame: Frame) {
  if has_room_for_full_arc(frame) {
    <g class="invitation">
      <path d="M-1700 500 C-1100 -1500 1100 -1500 1700 500"/>
      <text y="450">"Draw a sweeping curve"</text>
    </g>
  }
}
