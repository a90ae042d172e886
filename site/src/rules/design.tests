import ./frame { smallest_size }

test "a motif is mirrored left to right, and its copies turn clockwise" {
  handles = [(500, -2000), (900, -1500), (700, -900)].map(((x, y)) => Point { x, y })
  motif = Motif { curve: Curve { handles }, style: Style { copies: 4, is_mirrored: true } }
  starts = Design {}.adding(motif).traces().map(trace => (trace.path[0].x, trace.path[0].y))
  expect starts.size == 8
  expect starts[..4] == [(500, -2000), (-500, -2000), (2000, 500), (2000, -500)]
}

test "the same tolerance is a smaller part of a larger frame" {
  expect Design { frame: Frame { size: 30 }, tolerance: 20 }.tolerance_in_units() == 40
  expect Design { frame: Frame { size: 110 }, tolerance: 20 }.tolerance_in_units() == 10
}

test "the loosest tolerance on the smallest frame is one that grazing allows" {
  expect Tolerance.of(loosest_tolerance * frame_span / (smallest_size * 100)) is not none
}
