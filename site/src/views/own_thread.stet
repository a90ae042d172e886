// The shade and the name of one swatch.
import ../rules/color { Color }
import ../rules/materials { Shade }
import ../rules/names { NameTaken, longest_name, parse_name }
import ../state/editing
import ../state/history
import ../state/screens
import ../state/studio
import ./controls { Refusal }

// A name that's being typed. It knows its swatch, since a finger on the board can bring up another
// before the field is left.
data Draft { color: Color, text: Text }

pub view OwnThread(color: Color) {
  var refusal: Text? = none
  var draft: Draft? = none
  live name = studio.materials.label(color)

  // It outlasts a change of shade or board, which the click that left the field may have made.
  task forget_the_refusal {
    restart on studio.materials.saved_names

    @refusal = none
  }

  fn pick(text: Str) {
    shade = Shade.of(text) else panic("the picker gave {text}")
    editing.recolor(studio.materials.with_shade(color, shade), is_sliding: true)
  }

  fn enter(text: Str) {
    swatch = @draft.take()?.color else color
    own = parse_name(text) else {
      @refusal = "A name must have 1 to {longest_name} characters, not counting spaces at its ends."
      return
    }

    named = studio.materials.with_name(swatch, own) catch NameTaken(taken) {
      @refusal = "Another swatch is already called “{taken.name}”."
      return
    }

    @refusal = none
    editing.recolor(named)
  }

  fn reset() {
    untouched = studio.materials.resetting(color) catch NameTaken(taken) {
      @refusal = "“{@name}” can't be reset while another swatch is called “{taken.name}”."
      return
    }

    @refusal = none
    editing.recolor(untouched)
  }

  <div class="own-thread" role="group" aria-label="Your own thread">
    <span class="wide-only" aria-hidden="true">"Thread"</span>
    <input
      type="color"
      aria-label="Thread's shade"
      data-tip="Choose your own shade"
      value={studio.materials.shade(color)}
      on.input={pick(value)}
      on.change={history.settle()}
      on.blur={history.settle()}
    />
    <input
      autocomplete="off"
      autocapitalize="off"
      spellcheck="false"
      aria-label="Thread's name"
      value={@draft?.text else @name}
      on.input={@draft = Draft { color: @draft?.color else color, text: value }}
      on.change={enter(value)}
      on.blur={@draft = none}
      on.keydown={if @draft is none { screens.press_in_settled_field(event) }}
    />
    <button class="ghost small" disabled={studio.materials.is_untouched(color)} on.click={reset()}>
      "Reset"
    </button>
  </div>
  <Refusal reason={@refusal}/>
}
