// Designs that are simple enough to work out by hand, or small enough to read back in full.
import ../rules/color { Color }
import ../rules/curve { Curve }
import ../rules/design { Design, Motif, Style }
import ../rules/frame { Centimeters, Frame, NailCount, Sides }
import ../rules/gallery { Example }
import ../rules/geometry { clock_hand, nearest_point }
import ../rules/materials { Materials }
import ../rules/names { Name }

pub fn ring(radius: F64, color: Color) -> Motif {
  handles = List.filled_by(12, i => nearest_point(clock_hand(F64(i) / 12.0) * radius))
  Motif { curve: Curve { handles, is_closed: true }, style: Style { color, density: 120 } }
}

// On this frame of 48 nails, the jade ring is grazed by the 48 threads that skip 16 nails, which
// make triangles. The gold ring is grazed by the 48 that skip 12, which make squares.
pub fn two_rings() -> Design {
  Design {
    frame: Frame { nail_count: 48, size: 40 },
    tolerance: 15,
    motifs: [ring(2121.0, :gold), ring(1500.0, :jade)],
  }
}

pub fn coarse(example: Example) -> Design {
  design = example.design()
  Design { ..design, frame: Frame { ..design.frame, nail_count: 60 }, tolerance: 50 }
}

pub fn navy_whirl() -> Design {
  materials = Materials {}.with_shade(:jade, "#1b2a49").with_name(:jade, "Navy 823")
  Design { ..Example.whirl.design(), materials }
}

pub fn black_heart() -> Design {
  materials = Materials { board: :pale }.with_shade(:rose, "#111111").with_name(:rose, "Black")
  Design { ..Example.heart.design(), materials }
}

// An earlier version of the page let these clash.
pub fn saved_with_names(names: [(Color, Name)]) -> Materials {
  Materials { saved_names: Map.of(names, pair => pair) }
}

pub fn rectangle(width: Centimeters, height: Centimeters, nail_count: NailCount) -> Frame {
  Frame { nail_count }.with_sides(Sides { width, height })
}
