// All that a crafter chooses. Everything else on the page is worked out from it.
import json { Json }
import ./color { Color }
import ./curve { Curve }
import ./fan { Density }
import ./frame { Frame }
import ./geometry { Point, Vector, clock_hand, frame_span, nearest_point, vector }
import ./grazing { Tolerance }
import ./materials { Materials }

pub const most_motifs = 12

pub const fewest_copies = 1
pub const most_copies = 8
pub type Copies = Int where fewest_copies <= it <= most_copies

pub const tightest_tolerance = 5
pub const loosest_tolerance = 50
pub type TenthsOfMillimeter = Int where tightest_tolerance <= it <= loosest_tolerance

// The copies are spread evenly around the middle of the frame.
pub data Style is Json {
  color: Color = :gold,
  density: Density = 80,
  copies: Copies = 1,
  is_mirrored: Bool = false,
}

// A curve that was sketched once, and may appear several times.
pub data Motif is Json { curve: Curve, style: Style = Style {} }

pub data Design is Json {
  frame: Frame = Frame {},
  tolerance: TenthsOfMillimeter = 20,
  motifs: List<Motif> = [],
  materials: Materials = Materials {},
} where motifs.size <= most_motifs

// One appearance of a motif. `motif` is its position in the design.
pub data Trace { motif: Int, style: Style, path: List<Point> }

// All that decides the steps, with the usual swatches and board.
pub fn Design.pattern(self) -> Design {
  claim (result.frame, result.tolerance, result.motifs) == (@frame, @tolerance, @motifs)

  Design { ..self, materials: Materials {} }
}

// It's rounded down, so that it's never looser than what was asked for.
pub fn Design.tolerance_in_units(self) -> Tolerance {
  claim result * @frame.size * 100 <= @tolerance * frame_span < (result + 1) * @frame.size * 100

  @tolerance * frame_span / (@frame.size * 100)
}

spec fn appearances(style: Style) -> Int {
  if style.is_mirrored { 2 * style.copies } else { style.copies }
}

pub fn Design.traces(self) -> List<Trace> {
  // Each trace has its own motif's style, and each motif appears as often as its style says.
  claim every trace in result {
    0 <= trace.motif < @motifs.size and trace.style == @motifs[trace.motif].style
  }

  claim every index, motif in @motifs {
    result.count(trace => trace.motif == index) == appearances(motif.style)
  }

  var traces = List<Trace>()
  for index, motif in @motifs {
    // The motifs before this one have all their traces, and the rest have none yet.
    invariant every other, earlier in @motifs {
      traces.count(trace => trace.motif == other)
        == if other < index { appearances(earlier.style) } else { 0 }
    }

    spec before = traces
    for added, path in motif.paths() {
      invariant every other in 0..@motifs.size {
        traces.count(trace => trace.motif == other)
          == before.count(trace => trace.motif == other) + if other == index { added } else { 0 }
      }

      traces.push(Trace { motif: index, style: motif.style, path })
    }
  }

  traces
}

// The curve as it was sketched comes first, and then its reflection and its copies.
fn Motif.paths(self) -> List<List<Point>> {
  claim result.size == appearances(@style)

  var original = @curve.path()

  // A closed curve goes on a little past its start, so that it can be grazed there too.
  if @curve.is_closed { original += [original[1], original[2]] }

  var paths = List<List<Point>>()
  for i in 0..@style.copies {
    turns = F64(i) / F64(@style.copies)
    paths.push(original.map(place => turned(place, turns)))
    if @style.is_mirrored {
      paths.push(original.map(place => turned(vector(-place.x, place.y), turns)))
    }
  }

  paths
}

fn turned(place: Vector, turns: F64) -> Point {
  nearest_point(place.rotate(clock_hand(turns + 0.25)))
}

pub fn Design.is_full(self) -> Bool { @motifs.size == most_motifs }

pub fn Design.adding(self, motif: Motif) -> Design {
  require not @is_full()

  Design { ..self, motifs: @motifs + [motif] }
}

pub fn Design.replacing(self, index: Int, motif: Motif) -> Design {
  var motifs = @motifs
  motifs[index] = motif
  Design { ..self, motifs }
}

pub fn Design.removing(self, index: Int) -> Design {
  Design { ..self, motifs: @motifs[..index] + @motifs[index + 1..] }
}

pub fn Design.bending(self, index: Int, handle: Int, offset: Vector) -> Design {
  motif = @motifs[index]
  place = motif.curve.handles[handle].vector() + offset
  @replacing(index, Motif { ..motif, curve: motif.curve.with_handle(handle, place) })
}

pub fn Design.moving(self, index: Int, offset: Vector) -> Design {
  motif = @motifs[index]
  @replacing(index, Motif { ..motif, curve: motif.curve.moved(offset) })
}
