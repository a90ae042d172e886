// The controls of the animated preview.
import icons { Icon }

import ../state/player
import ../state/studio

pub view Transport() {
  live total = studio.plan.steps().size

  <div class="transport">
    <button disabled={@total == 0} on.click={player.toggle()}>
      if player.is_playing {
        <Icon name={icons.pause}/>
        "Pause"
      } else {
        <Icon name={icons.play}/>
        "Watch it wind"
      }
    </button>
    <input
      type="range"
      aria-label="Steps shown"
      min="0"
      max={@total}
      disabled={@total == 0}
      value={player.steps_shown}
      on.input={player.seek(value)}
    />
    <span class="position">"{player.steps_shown.with_commas()} / {@total.with_commas()}"</span>
  </div>
}
