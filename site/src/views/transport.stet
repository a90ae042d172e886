// The controls of the animated preview.
import icons { Icon }

import ../state/player
import ../state/studio
import ./controls { Range }

pub view Transport() {
  live total = studio.plan.steps().size
  live shown = player.steps_shown(@total)

  <div class="transport">
    <button disabled={@total == 0} on.click={player.toggle(@total)}>
      if player.is_playing {
        <Icon name={icons.pause}/>
        "Pause"
      } else {
        <Icon name={icons.play}/>
        "Watch it wind"
      }
    </button>
    <Range
      aria-label="Steps shown"
      disabled={@total == 0}
      amount={@shown}
      least={0}
      most={@total}
      on.slide={player.seek(value, @total)}
    />
    <span class="position">"{@shown.with_commas()} / {@total.with_commas()}"</span>
  </div>
}
