// Small controls that several panels use.
import ../rules/materials { Paint }

// `reading` is the value in words, which is shown unless there's a `field` to take its place.
// `on.settle` says that the thumb has been let go.
pub view Slider(
  label: Str,
  reading: Str,
  amount: Int,
  least: Int,
  most: Int,
  step: Int = 1,
  field: view() = view() { {reading} },
  on.slide: Int,
  on.settle,
) {
  <div class="slider">
    <span aria-hidden="true">{label}</span>
    <input
      type="range"
      aria-label={label}
      aria-valuetext={reading}
      min={least}
      max={most}
      step={step}
      value={amount}
      on.input={on.slide(value)}
      on.change={on.settle()}
      on.blur={on.settle()}
    />
    <span class="reading">field()</span>
  </div>
}

pub view Dot(paint: Paint) {
  <span class="dot" style.background-color={paint}></span>
}
