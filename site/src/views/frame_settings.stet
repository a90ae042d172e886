import ../rules/design { Design }
import ../rules/frame { Frame, Shape, Sides, Spacing }
import ../state/studio
import ./controls { Slider }

// Below this many millimeters, it's hard to drive nails in or to get a thread between them.
const tightest_spacing = 5.0

pub view FrameSettings(design: Design) {
  live frame = design.frame

  <section>
    <header class="row">
      <h2>"Frame"</h2>
      <small class="end muted spacing">{describe_spacing(@frame.nail_spacing())}</small>
    </header>
    <div class="segmented" role="group" aria-label="Shape">
      for shape in Shape.all {
        <button
          aria-pressed={shape == @frame.shape}
          on.click={studio.change(Design { ..design, frame: @frame.with_shape(shape) })}
        >
          {shape.label}
        </button>
      }
    </div>
    <Slider
      label="Nails"
      reading="{@frame.nail_count}"
      amount={@frame.nail_count}
      least={48}
      most={360}
      on.slide={slide_to(Frame { ..@frame, nail_count: value })}
      on.settle={studio.settle()}
    />
    if @frame.sides is some(sides) {
      <Length
        label="Width"
        amount={sides.width}
        on.slide={slide_to(@frame.with_sides(Sides { ..sides, width: value }))}
      />
      <Length
        label="Height"
        amount={sides.height}
        on.slide={slide_to(@frame.with_sides(Sides { ..sides, height: value }))}
      />
    } else {
      <Length
        label="Size"
        amount={@frame.size}
        on.slide={slide_to(Frame { ..@frame, size: value })}
      />
    }
    <Slider
      label="Tolerance"
      reading="{design.tolerance / 10}.{design.tolerance % 10} mm"
      amount={design.tolerance}
      least={5}
      most={50}
      on.slide={studio.slide(Design { ..design, tolerance: value })}
      on.settle={studio.settle()}
    />
    <small class="muted">
      "A thread is used only if it grazes its curve within the tolerance."
    </small>
    if @frame.nail_spacing().least < tightest_spacing {
      <small class="warning">
        "Nails this close are hard to wind. Use fewer, or a larger frame."
      </small>
    }
  </section>
}

fn slide_to(frame: Frame) { studio.slide(Design { ..studio.design, frame }) }

view Length(label: Str, amount: Int, on.slide: Int) {
  <Slider
    label={label}
    reading="{amount} cm"
    amount={amount}
    least={20}
    most={120}
    on.slide={on.slide(value)}
    on.settle={studio.settle()}
  />
}

fn describe_spacing(spacing: Spacing) -> Text {
  (least, greatest) = (spacing.least.to_fixed(1), spacing.greatest.to_fixed(1))
  if least == greatest {
    "A nail every {least} mm"
  } else {
    "A nail every {least} to {greatest} mm"
  }
}
