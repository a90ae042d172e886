// How far the crafter has got in winding by hand, which may take several evenings.
import json { Json }
import storage

import ../rules/design { Design }
import ../rules/instructions { instructions }
import ./studio

// It holds its design, so that it never points into another winding. Undoing a change of design
// brings the place back.
data Bookmark is Json { design: Design = Design {}, steps_done: Int = 0 }

live saved = storage.slot("bookmark", Bookmark {})

pub live lines = instructions(studio.plan.steps())

pub live steps_done: Int = if @saved.value.design == studio.design {
  @saved.value.steps_done.clamp(0, @lines.size)
} else {
  0
}

pub fn move_to(done: Int) {
  if 0 <= done <= @lines.size {
    @saved.set(Bookmark { design: studio.design, steps_done: done })
  }
}

pub fn advance() { move_to(@steps_done + 1) }

pub fn retreat() { move_to(@steps_done - 1) }
