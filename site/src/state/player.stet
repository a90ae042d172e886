// The animated preview.
import ./studio

// The first steps go slowly enough to watch, and then it gathers pace up to a limit.
const opening_steps_a_second = 2.0
const seconds_at_full_pace = 9.0

// How many steps have been shown, with a fraction of the next. It's none for the finished picture.
var position: F64? = none

pub var is_playing = false

live total = studio.plan.steps().size

pub live steps_shown: Int = if @position is some(reached) {
  reached.floor().to_int_clamped(0, @total)
} else {
  @total
}

pub live fraction_of_next = (@position else 0.0).floor_mod(1.0)

pub fn play() {
  if @total == 0 { return }
  @position = @position else 0.0
  @is_playing = true
}

pub fn toggle() {
  if @is_playing { @is_playing = false } else { play() }
}

pub fn seek(steps: Int) {
  @is_playing = false
  @position = if steps < @total { F64(steps) } else { none }
}

pub fn finish() {
  @is_playing = false
  @position = none
}

task advance {
  run while @is_playing

  var last_frame = await Window.next_frame()
  loop {
    now = await Window.next_frame()
    reached = @position else break

    // A hidden tab gets no frames, so a long gap counts as a short one.
    next = reached + pace(reached) * min(now - last_frame, 250.0) / 1000.0
    if next >= F64(@total) { break }
    @position = next
    last_frame = now
  }

  finish()
}

fn pace(reached: F64) -> F64 {
  opening_steps_a_second + min(reached * 0.8, F64(@total) / seconds_at_full_pace)
}
