// Shares the gaps between nails among a frame's straight sides, which run clockwise from nail 1.

// A tie goes to the first side, then its opposite, then the second, then its opposite, and so on.
spec fn turn_in_a_tie(side: Int, side_count: Int) -> Int {
  if side < side_count / 2 { 2 * side } else { 2 * (side - side_count / 2) + 1 }
}

// Whether a side that has `had` gaps gets the next one sooner than another, which has `others`.
spec fn comes_first(lengths: [Int], side: Int, had: Int, other: Int, others: Int) -> Bool {
  lengths[side] * others > lengths[other] * had
    or (lengths[side] * others == lengths[other] * had
      and turn_in_a_tie(side, lengths.size) <= turn_in_a_tie(other, lengths.size))
}

// No side got its last gap while another's nails were farther apart, or ahead of its turn.
spec fn is_fair(lengths: [Int], gaps: [Int]) -> Bool {
  every side in 0..lengths.size {
    every other in 0..lengths.size {
      gaps[side] == 1 or comes_first(lengths, side, gaps[side] - 1, other, gaps[other])
    }
  }
}

// Each side starts with one gap, and each further gap goes to the side whose nails are farthest
// apart. There are as many gaps as nails.
pub fn share_gaps(lengths: [Int], nail_count: Int) -> List<Int> {
  require lengths.size is 4 | 6 and lengths.size <= nail_count
  require lengths.all(length => length > 0)
  claim result.size == lengths.size and is_fair(lengths, result)

  // No nail is lost or added, and no two corners share one.
  claim result.sum() == nail_count and every gaps in result { gaps >= 1 }

  var gaps = List.filled(lengths.size, 1)
  for given in lengths.size..nail_count {
    invariant gaps.size == lengths.size and gaps.sum() == given and is_fair(lengths, gaps)

    gaps[sparsest_side(lengths, gaps)] += 1
  }

  gaps
}

fn sparsest_side(lengths: [Int], gaps: [Int]) -> Int {
  proved require lengths.size is 4 | 6 and gaps.size == lengths.size
  proved require every side in 0..lengths.size { lengths[side] > 0 and gaps[side] >= 1 }
  claim 0 <= result < lengths.size
  claim every other in 0..lengths.size {
    comes_first(lengths, result, gaps[result], other, gaps[other])
  }

  var sparsest = 0
  for turn in 1..lengths.size {
    invariant 0 <= sparsest < lengths.size and turn_in_a_tie(sparsest, lengths.size) < turn
    invariant every other in 0..lengths.size {
      turn_in_a_tie(other, lengths.size) >= turn
        or comes_first(lengths, sparsest, gaps[sparsest], other, gaps[other])
    }

    side = turn / 2 + (turn % 2) * (lengths.size / 2)
    if lengths[side] * gaps[sparsest] > lengths[sparsest] * gaps[side] { sparsest = side }
  }

  sparsest
}
