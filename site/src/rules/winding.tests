fn threads_of(pairs: [(Int, Int)]) -> List<Thread> {
  pairs.filter(((a, b)) => a != b).map(((a, b)) => Thread { low: min(a, b), high: max(a, b) })
}

// Winds gold and then ivory on a frame of twelve nails.
fn wound(gold: [(Int, Int)], ivory: [(Int, Int)] = []) -> List<Step> {
  var winding = Winding()
  winding.string(:gold, threads_of(gold), 12)
  winding.string(:ivory, threads_of(ivory), 12)
  winding.steps
}

fn moves(steps: [Step]) -> List<Text> { steps.map(step => "{step.from} {step.way.name} {step.to}") }

test "threads that share nails are strung without going around" {
  expect moves(wound([(0, 4), (0, 8), (4, 8)])) == ["0 across 4", "4 across 8", "8 across 0"]
}

test "threads that share no nails are joined by going around to the nearest" {
  expect moves(wound([(0, 5), (2, 9), (1, 6)]))
    == ["0 across 5", "5 clockwise 6", "6 across 1", "1 clockwise 2", "2 across 9"]
}

test "the way around may pass the first nail" {
  steps = wound([(3, 11), (1, 6)], ivory: [(4, 10)])
  expect moves(steps)
    == ["3 across 11", "11 clockwise 1", "1 across 6", "6 counterclockwise 4", "4 across 10"]
  expect steps.map(step => step.route(12)) == [[3, 11], [11, 0, 1], [1, 6], [6, 5, 4], [4, 10]]
}

// Any choice would do, but a saved place relies on its being the same one every day.
test "ties go to the thread that's listed first, to its lower nail, and clockwise" {
  // Nails 5 and 7 are equally near to 6.
  expect moves(wound([(0, 6)], ivory: [(5, 9), (3, 7)]))[1] == "6 counterclockwise 5"
  expect moves(wound([(0, 6)], ivory: [(3, 7), (5, 9)]))[1] == "6 clockwise 7"

  // Both threads end at 6.
  expect moves(wound([(0, 6)], ivory: [(6, 9), (2, 6)]))[1] == "6 across 9"

  // Both of the thread's nails are equally near.
  expect moves(wound([(0, 6)], ivory: [(4, 8)]))[1..] == ["6 counterclockwise 4", "4 across 8"]

  expect shorter_way(2, 8, 12) == :clockwise and shorter_way(8, 2, 12) == :clockwise
}

test "a pair is strung once in each color that has it" {
  expect moves(wound([(0, 4), (4, 0)], ivory: [(0, 4)])) == ["0 across 4", "4 across 0"]
}

expect wound([]).is_empty()

type Nail = Int where 0 <= it < 12

test "going around takes the shorter way, and leads to a thread" (pairs: List<(Nail, Nail)>) {
  steps = wound(pairs.map(((a, b)) => (Int(a), Int(b))))
  for i, step in steps {
    route = step.route(12)
    expect route.first() == step.from and route.last() == step.to
    if step.way != :across { expect route.size <= 7 and steps[i + 1].way == :across }
  }
}
