// The whole pattern on one sheet, to print or to download.
import fields
import icons { Icon }
import extra/data_table
import widgets/dialog

import ../rules/color { Color }
import ../rules/handouts
import ../rules/instructions { Instruction, instructions }
import ../rules/materials { Materials }
import ../rules/measure { Skein }
import ../rules/plan { Plan }
import ./controls { Dot }
import ./paged_template { PagedTemplate }
import ./picture { Picture, Threads }
import ./step_line { StepLine }

pub view Sheet(plan: Plan, materials: Materials, on.close) {
  var shows_pages = false
  live lines = instructions(plan.steps())
  live skeins = measure.skeins(plan)

  <dialog.Dialog class="pattern-sheet" aria-label="Pattern sheet" on.close={on.close()}>
    <header class="row">
      <h2>"Pattern sheet"</h2>
      <Buttons plan={plan} materials={materials} on.pages={@shows_pages = true}/>
      <button class="ghost icon close" aria-label="Close" on.click={on.close()}>
        <Icon name={icons.x}/>
      </button>
    </header>
    <div class="overview">
      <Picture
        frame={plan.frame}
        board={materials.board}
        role="img"
        aria-label="The finished picture"
      >
        view threads() { <Threads plan={plan} materials={materials}/> }
      </Picture>
      <div class="stack">
        <p><strong>"{handouts.describe_frame(plan.frame)}."</strong></p>
        <p>{handouts.describe_landmarks(plan.frame)}</p>
        <ThreadTable skeins={@skeins} materials={materials}/>
        <p class="muted">
          "What to cut allows {measure.spare_millimeters_a_step} mm for each turn round a nail, "
          "and {measure.spare_millimeters_for_knots / 10} cm for the knots."
        </p>
        <p>{handouts.how_to_read}</p>
      </div>
    </div>
    for skein in @skeins key skein.color {
      <ColorSteps
        color={skein.color}
        lines={@lines.filter(line => line.color == skein.color)}
        materials={materials}
      />
    }
  </dialog.Dialog>
  if @shows_pages {
    <PagedTemplate frame={plan.frame} on.close={@shows_pages = false}/>
  }
}

view Buttons(plan: Plan, materials: Materials, on.pages) {
  <div class="row buttons end">
    <button on.click={on.pages()}><Icon name={icons.layout_grid}/>"Template on pages"</button>
    <button
      on.click={download("nail-template.svg", "image/svg+xml", handouts.nail_template(plan.frame))}
    >
      <Icon name={icons.download}/>
      "Nail template"
    </button>
    <button
      on.click={download(
        "steps.txt",
        "text/plain;charset=utf-8",
        handouts.step_list(plan, materials),
      )}
    >
      <Icon name={icons.download}/>
      "Steps as text"
    </button>
    <button class="primary" on.click={Window.print()}><Icon name={icons.printer}/>"Print"</button>
  </div>
}

fn download(name: Str, content_type: Str, text: Str) {
  Files.download(Files.from_bytes(name, content_type, text.bytes))
}

data ThreadRow is fields.Fields { name: Text, steps: Int, length: Text, cut: Text }

view ThreadTable(skeins: List<Skein>, materials: Materials) {
  live rows = skeins.map(skein => ThreadRow {
    name: materials.label(skein.color),
    steps: skein.step_count,
    length: "{skein.meters.to_fixed(1)} m",
    cut: "{skein.meters_to_cut} m",
  })

  live columns = [
    data_table.column("name", "Thread", sortable: false),
    data_table.column("steps", "Steps", sortable: false),
    data_table.column("length", "Nail to nail", sortable: false, numeric: true),
    data_table.column("cut", "Cut", sortable: false, numeric: true),
  ]
  live table = data_table.table(@rows, row => row.name, @columns)

  <data_table.Table table={@table} label="Thread to cut" cards={false}/>
}

view ColorSteps(color: Color, lines: List<Instruction>, materials: Materials) {
  <h3><Dot paint={materials.paint(color)}/>" {materials.label(color)}"</h3>
  <ol>
    for line in lines {
      <li>
        if line.note_before(materials) is some(note) { <strong>{note}</strong> }
        <StepLine line={line}/>
        if line.note_after(materials) is some(note) { <strong>{note}</strong> }
      </li>
    }
  </ol>
}
