fn corner() -> List<Vector> { [vector(0.0, 0.0), vector(30.0, 0.0), vector(30.0, 10.0)] }

test "a path is divided by length, and not by its points" {
  expect divide(corner(), 2) == [vector(0.0, 0.0), vector(20.0, 0.0), vector(30.0, 10.0)]
}

test "a path with no length is still divided into as many pieces" {
  expect divide([vector(5.0, 5.0), vector(5.0, 5.0)], 3) == List.filled(4, vector(5.0, 5.0))
}

test "the distance to a path is to its nearest piece, or to an end" {
  expect distance_to_path(vector(10.0, 4.0), corner()) == 4.0
  expect distance_to_path(vector(-3.0, -4.0), corner()) == 5.0
}

expect nearest_point(vector(1.6, -9999.0)) == Point { x: 2, y: -3300 }
expect nearest_point(clock_hand(0.25) * 100.0) == Point { x: 100, y: 0 }
