// Which motif has been chosen, by its position in the design.
import ../rules/design { Design }
import ./hand
import ./player

var chosen: Int? = none

pub fn motif_in(design: Design) -> Int? {
  if @chosen is some(index) and index < design.motifs.size { index } else { none }
}

// Choosing a motif, or none, also drops a gesture and ends the preview.
pub fn select(motif: Int?) {
  hand.let_go()
  player.finish()
  @chosen = motif
}
