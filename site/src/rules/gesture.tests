import ./design { most_motifs }
import ./geometry { Point, vector }
import ../test_helpers/samples { ring, two_rings }

fn dragged(selected: Int?, places: [(F64, F64)]) -> Gesture {
  var gesture = Gesture(two_rings(), selected, vector(places[0].0, places[0].1), 100.0)
  for (x, y) in places[1..] { gesture.move_to(vector(x, y)) }
  gesture
}

fn after(gesture: Gesture) -> Design { gesture.applied_to(two_rings(), Style { color: :sky }) }

test "a handle moves by as much as the pointer does, and doesn't jump to it" {
  handles = after(dragged(1, [(40.0, -1500.0), (240.0, -1800.0)])).motifs[1].curve.handles
  expect handles[0] == Point { x: 200, y: -1800 }
  expect handles[1..] == two_rings().motifs[1].curve.handles[1..]
}

test "between its handles, the selected curve moves as a whole" {
  handles = after(dragged(1, [(388.0, -1449.0), (488.0, -1449.0)])).motifs[1].curve.handles
  expect handles[0] == Point { x: 100, y: -1500 } and handles[6] == Point { x: 100, y: 1500 }
}

test "a drag from a curve that isn't selected draws a new one" {
  design = after(dragged(each(none, some(0)), [(0.0, -1500.0), (600.0, -600.0), (0.0, 500.0)]))
  expect design.motifs[..2] == two_rings().motifs and design.motifs[2].style.color == :sky
}

test "a tap changes nothing, and finds the curve under it" {
  tap = dragged(1, [(0.0, -1450.0), (10.0, -1460.0)])
  expect after(tap) == two_rings() and tap.touched_motif(two_rings()) == 1
  expect dragged(none, [(0.0, -1800.0)]).touched_motif(two_rings()) is none
}

test "a full design takes no more curves" {
  full = Design { motifs: List.filled(most_motifs, ring(900.0, :gold)) }
  expect dragged(none, [(0.0, 0.0), (900.0, 900.0)]).applied_to(full, Style {}) == full
}
