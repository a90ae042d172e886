// The edits that the controls make, to the design or to the pen.
import ../rules/arc { plain_arc }
import ../rules/curve { Curve }
import ../rules/design { Design, Motif, Style }
import ../rules/materials { Materials }
import ./selection
import ./studio

pub live selected: Int? = selection.motif_in(studio.design)

// The style of the next curve to be drawn.
pub var pen = Style { color: :sky }

// The style that the controls show and change.
pub live style = if @selected is some(index) { studio.design.motifs[index].style } else { @pen }

pub fn clear() { studio.start_from(Design { ..studio.design, motifs: [] }) }

pub fn delete(motif: Int) { studio.change(studio.design.removing(motif)) }

// This is the way to begin a curve without a pointer.
pub fn add_arc() {
  if studio.design.is_full() { return }
  studio.change(studio.design.adding(Motif { curve: plain_arc(studio.design.frame), style: @pen }))
  selection.select(studio.design.motifs.size - 1)
}

pub fn recolor(materials: Materials, is_sliding: Bool = false) {
  studio.change(Design { ..studio.design, materials }, is_sliding)
}

pub fn reshape(motif: Int, curve: Curve) {
  studio.change(studio.design.replacing(motif, Motif { ..studio.design.motifs[motif], curve }))
}

pub fn restyle(next: Style, is_sliding: Bool = false) {
  index = @selected else {
    @pen = next
    return
  }

  restyled = Motif { ..studio.design.motifs[index], style: next }
  studio.change(studio.design.replacing(index, restyled), is_sliding)
}
