// Small controls that several panels use.
import ../rules/materials { Paint }
import ../state/mouse

// `reading` is the value in words, which is shown unless there's a `field` to take its place.
// `on.settle` says that the thumb has been let go.
pub view Slider(
  label: Str,
  reading: Str,
  amount: Int,
  least: Int,
  most: Int,
  step: Int = 1,
  field: view() = view() { {reading} },
  on.slide: Int,
  on.settle,
) {
  <div class="slider">
    <span aria-hidden="true">{label}</span>
    <Range
      aria-label={label}
      aria-valuetext={reading}
      amount={amount}
      least={least}
      most={most}
      step={step}
      on.slide={on.slide(value)}
      on.settle={on.settle()}
    />
    <span class="reading">field()</span>
  </div>
}

// A finger that's on a slider. Until it's plain what it's doing, its amount is only shown.
type Finger = undecided(x: F64, y: F64, amount: Int) | scrolling

// A finger that has gone this many pixels farther sideways than up or down won't begin a scroll.
const sideways_lead = 16.0

// A browser moves the thumb as a finger lands, even if that goes on to scroll the page. So a
// finger's amount is passed on only once it has moved sideways, or been lifted without scrolling.
pub view Range(
  amount: Int,
  least: Int,
  most: Int,
  step: Int = 1,
  on.slide: Int,
  on.settle,
  ...input,
) {
  var finger: Finger? = none
  live shown = if @finger is :undecided(_, _, held) { held } else { amount }

  fn hear(next: Int) {
    match @finger {
      none => on.slide(next)
      :undecided(x, y, _) => @finger = :undecided(x, y, next)
      :scrolling => {}
    }
  }

  fn take_effect() {
    if @finger.take() is :undecided(_, _, held) and held != amount { on.slide(held) }
  }

  // A slanting scroll goes on moving the thumb until now, well after the pointer was canceled.
  fn lift() {
    @finger = none
    on.settle()
  }

  <input
    type="range"
    min={least}
    max={most}
    step={step}
    value={@shown}
    on.input={hear(value)}
    on.change={on.settle()}
    on.blur={on.settle()}
    on.pointerdown={
      @finger = if event.touch or event.pen {
        :undecided(event.client_x, event.client_y, amount)
      } else {
        none
      }
    }
    on.pointermove={
      if @finger is :undecided(x, y, _)
          and (event.client_x - x).abs() > (event.client_y - y).abs() + sideways_lead {
        take_effect()
      }
    }
    on.pointerup={take_effect()}
    on.pointercancel={@finger = :scrolling}
    on.touchend={lift()}
    on.touchcancel={lift()}
    on.keydown={@finger = none}
    ...
  />
}

// Says why something was refused. The press that leaves a field may bring a reason or remove one,
// and that waits for the release, since it would move the control that's being clicked.
pub view Refusal(reason: Text?) {
  var shown: Text? = none

  task follow_between_clicks {
    run while not mouse.is_down
    restart on reason

    @shown = reason
  }

  if @shown is some(shown) { <small class="danger" role="alert">{shown}</small> }
}

pub view Dot(paint: Paint) {
  <span class="dot" style.background-color={paint}></span>
}
