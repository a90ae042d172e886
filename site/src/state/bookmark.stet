// How far the crafter has got in winding by hand, which may take several evenings.
import ../rules/instructions { instructions }
import ./kept
import ./studio

pub live lines = instructions(studio.plan.steps())

pub live steps_done: Int = (kept.shelf.place_in(studio.design) else 0).clamp(0, @lines.size)

pub fn move_to(done: Int) {
  if 0 <= done <= @lines.size { kept.mark(studio.design, done) }
}

pub fn advance() { move_to(@steps_done + 1) }

pub fn retreat() { move_to(@steps_done - 1) }
