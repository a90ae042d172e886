import ./design { Motif, Style }
import ./curve { Curve }
import ./frame { Shape }
import ./samples { ring, two_rings }

test "each ring is strung with its own family of threads, in its own color" {
  plan = Plan(two_rings())
  expect plan.thread_count() == 96
  for step in plan.steps().filter(step => step.way == :across) {
    skip = (step.to - step.from).abs()
    expect (step.color, min(skip, 48 - skip)) is (:jade, 16) | (:gold, 12)
  }
}

test "a curve that's drawn twice is strung once, unless its color differs" {
  expect Plan(two_rings().adding(ring(1500.0, :jade))).thread_count() == 96
  expect Plan(two_rings().adding(ring(1500.0, :rose))).thread_count() == 144
}

test "copies that fall on each other are counted once" {
  motif = ring(1500.0, :jade)
  design = two_rings().replacing(1, Motif { ..motif, style: Style { ..motif.style, copies: 3 } })
  expect Plan(design).thread_count_for(1) == 48
}

test "any curves stay on the frame's nails" (
  a: Point,
  b: Point,
  c: Point,
  shape: Shape,
  color: Color,
) {
  motif = Motif {
    curve: Curve { handles: [a, b, c] },
    style: Style { color, density: 10, copies: 2 },
  }

  plan = Plan(Design { frame: Frame { shape, nail_count: 48 }, tolerance: 50, motifs: [motif] })
  expect plan.steps().all(step => 0 <= step.from < 48 and 0 <= step.to < 48)
}

expect Plan(Design {}).steps().is_empty()
