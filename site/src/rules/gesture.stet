// What a press and a drag on the board do to a design.
import ./design { Design, Motif, Style }
import ./geometry { Vector, distance, distance_to_path }
import ./sketch

// What the pointer took hold of. A handle or a curve belongs to the motif at that position.
pub type Grip = pencil | handle(motif: Int, index: Int) | curve(motif: Int)

pub type Gesture {
  pub readonly grip: Grip,
  pub readonly stroke: List<Vector>,
  // How far from a thing the pointer may be and still touch it, which depends on the screen.
  slack: F64,
}
  claim not @stroke.is_empty()

// Only the selected motif can be taken hold of, so that a new curve can begin on top of an old one.
pub fn Gesture.new(design: Design, selected: Int?, place: Vector, slack: F64) -> Gesture {
  grip = if selected is some(motif) { grip_on(design, motif, place, slack) } else { Grip.pencil }
  Gesture { grip, stroke: [place], slack }
}

fn grip_on(design: Design, motif: Int, place: Vector, slack: F64) -> Grip {
  curve = design.motifs[motif].curve
  gaps = curve.handles.map(handle => distance(handle.vector(), place))
  if nearest_within(gaps, slack) is some(index) { return :handle(motif, index) }
  if distance_to_path(place, curve.path()) <= slack { :curve(motif) } else { :pencil }
}

// The position of the smallest gap, if that's small enough.
fn nearest_within(gaps: [F64], slack: F64) -> Int? {
  var nearest: Int? = none, smallest = slack
  for i, gap in gaps {
    if gap <= smallest { (nearest, smallest) = (i, gap) }
  }

  nearest
}

pub fn Gesture.move_to(edit self, place: Vector) { @stroke.push(place) }

// Even a tap wobbles a little.
pub fn Gesture.is_tap(self) -> Bool {
  @stroke.all(place => distance(place, @stroke[0]) <= @slack / 4.0)
}

// The motif that has a curve, or a copy of one, where the gesture began.
pub fn Gesture.touched_motif(self, design: Design) -> Int? {
  traces = design.traces()
  gaps = traces.map(trace => distance_to_path(@stroke[0], trace.path.map(point => point.vector())))
  traces[try nearest_within(gaps, @slack)].motif
}

// The position of the motif that's being changed. A new one comes after all the others.
pub fn Gesture.motif_in_hand(self, design: Design) -> Int? {
  if @is_tap() { return none }
  match @grip {
    :pencil => design.motifs.size
    :handle(motif, _) | :curve(motif) => motif
  }
}

// The design as it would be if the gesture ended now. A new curve is drawn in the style `pen`.
pub fn Gesture.applied_to(self, design: Design, pen: Style) -> Design {
  if @is_tap() { return design }
  offset = @stroke[@stroke.size - 1] - @stroke[0]
  match @grip {
    :pencil => {
      if design.is_full() { return design }
      design.adding(Motif { curve: sketch.fit(@stroke) else return design, style: pen })
    }
    :handle(motif, index) => design.bending(motif, index, offset)
    :curve(motif) => design.moving(motif, offset)
  }
}
