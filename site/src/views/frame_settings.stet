import ../rules/design { Design, loosest_tolerance, tightest_tolerance }
import ../rules/dimension { Dimension }
import ../rules/frame { Shape, Spacing }
import ../rules/materials { Board, Materials }
import ../state/editing
import ../state/history
import ../state/screens
import ../state/studio
import ./controls { Refusal, Slider }

// Below this many millimeters, it's hard to drive nails in or to get a thread between them.
const tightest_spacing = 5.0

pub view FrameSettings(design: Design) {
  live frame = design.frame

  <section>
    <header class="row">
      <h2>"Frame"</h2>
      <small class="end muted spacing">{describe_spacing(@frame.nail_spacing())}</small>
    </header>
    <div class="segmented" role="group" aria-label="Shape">
      for shape in Shape.all {
        <button
          aria-pressed={shape == @frame.shape}
          on.click={studio.change(Design { ..design, frame: @frame.with_shape(shape) })}
        >
          {shape.label}
        </button>
      }
    </div>
    <div class="board-choice">
      <span aria-hidden="true">"Board"</span>
      <div class="segmented" role="group" aria-label="Board">
        for board in Board.all {
          <button
            aria-pressed={board == design.materials.board}
            on.click={editing.recolor(Materials { ..design.materials, board })}
          >
            {board.label}
          </button>
        }
      </div>
    </div>
    <Setting dimension={:nails} amount={@frame.nail_count}/>
    if @frame.sides is some(sides) {
      <Setting dimension={:width} amount={sides.width}/>
      <Setting dimension={:height} amount={sides.height}/>
    } else {
      <Setting dimension={:size} amount={@frame.size}/>
    }
    <Slider
      label="Tolerance"
      reading="{design.tolerance / 10}.{design.tolerance % 10} mm"
      amount={design.tolerance}
      least={tightest_tolerance}
      most={loosest_tolerance}
      on.slide={studio.change(Design { ..design, tolerance: value }, is_sliding: true)}
      on.settle={history.settle()}
    />
    <small class="muted">
      "A thread is used only if it grazes its curve within the tolerance."
    </small>
    if @frame.nail_spacing().least < tightest_spacing {
      <small class="warning">
        "Nails this close are hard to wind. Use fewer, or a larger frame."
      </small>
    }
  </section>
}

fn resized(dimension: Dimension, amount: Int) -> Design {
  Design { ..studio.design, frame: dimension.set(studio.design.frame, amount) }
}

view Setting(dimension: Dimension, amount: Int) {
  var is_refused = false

  task forget_the_refusal {
    restart on amount

    @is_refused = false
  }

  fn enter(text: Str) {
    typed = dimension.parse(text)
    @is_refused = typed is none
    if typed is some(number) { studio.change(resized(dimension, number)) }
  }

  <Slider
    label={dimension.label}
    reading="{amount}{dimension.unit}"
    amount={amount}
    least={dimension.least}
    most={dimension.most}
    on.slide={studio.change(resized(dimension, value), is_sliding: true)}
    on.settle={history.settle()}
  >
    view field() {
      <input
        inputmode="numeric"
        autocomplete="off"
        aria-label={dimension.field_name}
        value="{amount}"
        on.change={enter(value)}
        on.keydown={if value == "{amount}" { screens.press_in_settled_field(event) }}
      />
      <span class="unit" aria-hidden="true">{dimension.unit}</span>
    }
  </Slider>
  <Refusal reason={if @is_refused { dimension.refusal() } else { none }}/>
}

fn describe_spacing(spacing: Spacing) -> Text {
  (least, greatest) = (spacing.least.to_fixed(1), spacing.greatest.to_fixed(1))
  if least == greatest {
    "A nail every {least} mm"
  } else {
    "A nail every {least} to {greatest} mm"
  }
}
