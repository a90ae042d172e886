// The screen to keep beside the real frame, which gives one step at a time.
import icons { Icon }
import extra/zoomable { Zoomable }

import ../rules/color { Color }
import ../rules/instructions { Instruction, describe }
import ../rules/materials { Materials }
import ../rules/measure
import ../rules/plan { Plan }
import ../state/bookmark
import ../state/studio
import ./controls { Dot }
import ./picture { NextStep, Picture, Threads }
import ./step_line { StepLine }

pub view Workbench() {
  <div class="stage">
    <div class="viewer">
      <Zoomable label="The frame so far" fills={true}>
        <Progress plan={studio.plan} materials={studio.materials} done={bookmark.steps_done}/>
      </Zoomable>
    </div>
  </div>
  <aside class="panel">
    if bookmark.lines.is_empty() {
      <section><p class="empty">"There's nothing to wind yet. Draw a curve first."</p></section>
    } else {
      <StepCard/>
      <div class="step-list">
        if bookmark.place_left is some(done) { <WayBack done={done}/> }
        <StepList/>
      </div>
      <footer><ToCut/></footer>
    }
  </aside>
}

view Progress(plan: Plan, materials: Materials, done: Int) {
  <Picture
    class="board"
    frame={plan.frame}
    board={materials.board}
    role="img"
    aria-label="The first {done} steps"
  >
    view threads() {
      <g class="to-come"><Threads plan={plan} materials={materials}/></g>
      <g class="wound"><Threads plan={plan} materials={materials} count={done}/></g>
    }
    <NextStep plan={plan} materials={materials} done={done} fraction={1.0}/>
  </Picture>
}

view StepCard() {
  live (done, total) = (bookmark.steps_done, bookmark.lines.size)

  <section>
    <div class="step-card" aria-live="polite" aria-atomic="true">
      if bookmark.lines.get(@done) is some(line) {
        <CurrentStep line={line} total={@total}/>
      } else {
        <p class="finished">"All wound. Hang it up!"</p>
      }
    </div>
    <progress aria-label="Steps done" max={@total} value={@done}></progress>
    <div class="step-buttons">
      <button disabled={@done == 0} on.click={bookmark.retreat()}>
        <Icon name={icons.arrow_left}/>
        "Back"
      </button>
      <button
        id="next-step"
        class="primary"
        disabled={@done == @total}
        on.click={bookmark.advance()}
      >
        "Next step"
        <Icon name={icons.arrow_right}/>
      </button>
    </div>
  </section>
}

view CurrentStep(line: Instruction, total: Int) {
  <p class="count">
    <Dot paint={studio.materials.paint(line.color)}/>
    "{studio.materials.label(line.color)}, step {line.number} of {total}"
  </p>
  <p class="note">{line.note_before(studio.materials) else ""}</p>
  <p class="move">
    <span class="from">"{line.from}"</span>
    <span class="way">" {describe(line.way)} to "</span>
    <span class="to">"{line.to}"</span>
  </p>
  <p class="note">{line.note_after(studio.materials) else ""}</p>
}

view WayBack(done: Int) {
  // On a small screen, the row that was pressed may be far below.
  task come_into_view {
    restart on bookmark.steps_done

    Window.scroll_into_view("way-back")
  }

  <button id="way-back" class="way-back" on.click={bookmark.jump_back()}>
    <Icon name={icons.undo_2}/>
    if done < bookmark.lines.size { "Return to step {done + 1}" } else { "Return to the end" }
  </button>
}

view StepList() {
  task keep_the_step_in_view {
    restart on bookmark.steps_done

    Window.scroll_to_row("steps", "{max(bookmark.steps_done - 1, 1)}", 0.0)
  }

  // If a row kept the focus once the place had moved on, Space or Enter would jump back to it.
  task take_the_focus_from_an_old_row {
    restart on bookmark.steps_done

    await next_draw()
    old_rows = Window.find("#steps button:not([aria-current])", "aria-label")
    if old_rows.any(((_, has_focus)) => has_focus) { Window.focus("steps") }
  }

  // While the list has the focus, Space would scroll the step out of view.
  <ol
    id="steps"
    class="steps"
    tabindex="-1"
    aria-label="All the steps"
    on.keydown.space={if event.target_is_self { event.prevent_default() }}
  >
    for line in bookmark.lines row_height 30 {
      <li class.done={line.number <= bookmark.steps_done}>
        if line.note_before(studio.materials) is some(note) {
          <Knot color={line.color} note={note}/>
        }
        <button
          class="plain"
          aria-label="Go to step {line.number}: {line.sentence()}"
          aria-current={if line.number == bookmark.steps_done + 1 { "step" } else { none }}
          on.click={bookmark.jump_to(line.number - 1)}
        >
          <StepLine line={line}/>
        </button>
        if line.note_after(studio.materials) is some(note) {
          <Knot color={line.color} note={note}/>
        }
      </li>
    }
  </ol>
}

view Knot(color: Color, note: Str) {
  <p class="knot"><Dot paint={studio.materials.paint(color)}/>{note}</p>
}

view ToCut() {
  <div class="to-cut">
    <span class="muted">"Cut"</span>
    <ul>
      for skein in measure.skeins(studio.plan) key skein.color {
        <li>
          <Dot paint={studio.materials.paint(skein.color)}/>
          "{skein.meters_to_cut} m {studio.materials.name(skein.color)}"
        </li>
      }
    </ul>
  </div>
}
