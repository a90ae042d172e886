// Small controls that several panels use.
import ../rules/materials { Paint }
import ../state/mouse

// `reading` is the value in words, which is shown unless there's a `field` to take its place.
// `on.settle` says that the thumb has been let go.
pub view Slider(
  label: Str,
  reading: Str,
  amount: Int,
  least: Int,
  most: Int,
  step: Int = 1,
  field: view() = view() { {reading} },
  on.slide: Int,
  on.settle,
) {
  <div class="slider">
    <span aria-hidden="true">{label}</span>
    <input
      type="range"
      aria-label={label}
      aria-valuetext={reading}
      min={least}
      max={most}
      step={step}
      value={amount}
      on.input={on.slide(value)}
      on.change={on.settle()}
      on.blur={on.settle()}
    />
    <span class="reading">field()</span>
  </div>
}

// Says why something was refused. The press that leaves a field may bring a reason or remove one,
// and that waits for the release, since it would move the control that's being clicked.
pub view Refusal(reason: Text?) {
  var shown: Text? = none

  task follow_between_clicks {
    run while not mouse.is_down
    restart on reason

    @shown = reason
  }

  if @shown is some(shown) { <small class="danger" role="alert">{shown}</small> }
}

pub view Dot(paint: Paint) {
  <span class="dot" style.background-color={paint}></span>
}
