import icons { Icon }
import ../state/editing
import ../state/history
import ../state/studio

pub view Toolbar(edit shows_sketch: Bool) {
  <div class="row toolbar">
    <button
      class="ghost icon"
      aria-label="Undo"
      data-tip="Undo"
      disabled={not history.can_undo}
      on.click={studio.undo()}
    >
      <Icon name={icons.undo_2}/>
    </button>
    <button
      class="ghost icon"
      aria-label="Redo"
      data-tip="Redo"
      disabled={not history.can_redo}
      on.click={studio.redo()}
    >
      <Icon name={icons.redo_2}/>
    </button>
    <button disabled={studio.design.motifs.is_empty()} on.click={editing.clear()}>
      <Icon name={icons.eraser}/>
      "Clear the frame"
    </button>
    <p class="hint">{hint()}</p>
    <label>
      <input type="checkbox" role="switch" checked={edit @shows_sketch}/>
      "Show sketch"
    </label>
  </div>
}

fn hint() -> Str {
  if editing.selected is not none {
    "Drag a handle to bend the curve, or the line to move it."
  } else if studio.design.motifs.is_empty() {
    "Drag inside the frame to draw."
  } else {
    "Drag to draw a curve. Click one to reshape it."
  }
}
