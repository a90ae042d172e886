// How far the crafter has got in winding by hand, which may take several evenings.
import ../rules/design { Design }
import ../rules/instructions { instructions }
import ./kept
import ./studio

pub live lines = instructions(studio.plan.steps())

pub live steps_done: Int = (kept.shelf.place_in(studio.design) else 0).clamp(0, @lines.size)

fn move_to(done: Int) {
  if 0 <= done <= @lines.size { kept.mark(studio.design, done) }
}

pub fn advance() { move_to(@steps_done + 1) }

pub fn retreat() { move_to(@steps_done - 1) }

// One or more jumps in a row, with the steps that were done before the first and after the last.
data Jump { pattern: Design, from: Int, to: Int }

var jump: Jump? = none

// The place that a jump left, for as long as it's offered.
pub live place_left: Int? = @jump?.from

pub fn jump_to(done: Int) {
  if done == @steps_done { return }
  @jump = Jump { pattern: studio.pattern, from: @place_left else @steps_done, to: done }
  move_to(done)
}

pub fn jump_back() {
  if @jump.take() is some(taken) { move_to(taken.from) }
}

// This follows the place itself, since another tab can move it too.
task forget_on_moving_on {
  run while @jump is some(last) and (last.pattern != studio.pattern or last.to != @steps_done)

  @jump = none
}

// The browser's Back button can bring the page back with its vars as they were.
task forget_on_leaving {
  loop {
    await Window.wait_for(["pagehide"])
    @jump = none
  }
}
