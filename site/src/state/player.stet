// The animated preview. Each `total` is the number of steps in the winding that it shows.

// The first steps go slowly enough to watch, and then it gathers pace up to a limit.
const opening_steps_a_second = 2.0
const seconds_at_full_pace = 9.0

// How many steps have been shown, with a fraction of the next. It's none for the finished picture.
var position: F64? = none

// While it plays, this is the number of steps to play up to. A change of design finishes it.
var playing_to: Int? = none

pub live is_playing = @playing_to is not none

pub fn steps_shown(total: Int) -> Int {
  if @position is some(reached) { reached.floor().to_int_clamped(0, total) } else { total }
}

pub live fraction_of_next = (@position else 0.0).floor_mod(1.0)

fn play(total: Int) {
  if total == 0 { return }
  @position = @position else 0.0
  @playing_to = total
}

pub fn toggle(total: Int) {
  if @is_playing { @playing_to = none } else { play(total) }
}

pub fn seek(steps: Int, total: Int) {
  @playing_to = none
  @position = if steps < total { F64(steps) } else { none }
}

pub fn finish() {
  @playing_to = none
  @position = none
}

task advance {
  run while @playing_to is some(total)

  var last_frame = await Window.next_frame()
  loop {
    now = await Window.next_frame()
    reached = @position else break

    // A hidden tab gets no frames, so a long gap counts as a short one.
    next = reached + pace(reached, total) * min(now - last_frame, 250.0) / 1000.0
    if next >= F64(total) { break }
    @position = next
    last_frame = now
  }

  finish()
}

fn pace(reached: F64, total: Int) -> F64 {
  opening_steps_a_second + min(reached * 0.8, F64(total) / seconds_at_full_pace)
}
