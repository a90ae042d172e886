// Orders threads into one continuous winding.
import ./color { Color }
import ./fan { Thread }

// A step goes across the frame, or else around the outside of the nails, where it doesn't show.
pub type Way = across | clockwise | counterclockwise

pub data Step { color: Color, from: Int, to: Int, way: Way }

pub spec fn is_stringing(step: Step, color: Color, a: Int, b: Int) -> Bool {
  step.way == :across
    and step.color == color
    and ((step.from == a and step.to == b) or (step.from == b and step.to == a))
}

spec fn is_leaving_thread_behind(detour: Step, later: Step) -> Bool {
  detour.way != :across
    and later.way == :across
    and later.color == detour.color
    and (later.from == detour.from or later.to == detour.from)
}

// How many gaps between nails there are from one nail to another, going clockwise.
spec fn gaps_clockwise(from: Int, to: Int, nail_count: Int) -> Int {
  if from <= to { to - from } else { nail_count - from + to }
}

spec fn gaps_apart(a: Int, b: Int, nail_count: Int) -> Int {
  min(gaps_clockwise(a, b, nail_count), gaps_clockwise(b, a, nail_count))
}

// The step names nails that the frame has, and never goes the long way around.
pub spec fn fits_frame(step: Step, nail_count: Int) -> Bool {
  0 <= step.from < nail_count and 0 <= step.to < nail_count and match step.way {
    :across => true
    :clockwise => gaps_clockwise(step.from, step.to, nail_count) * 2 <= nail_count
    :counterclockwise => gaps_clockwise(step.to, step.from, nail_count) * 2 <= nail_count
  }
}

pub type Winding { pub readonly steps: List<Step> }
  // Each step starts at the nail where the last one ended, even where the color changes.
  claim every i in 1..@steps.size { @steps[i].from == @steps[i - 1].to }
  // No pair of nails is strung across twice in one color, in either direction.
  claim every j, later in @steps {
    every i in 0..j {
      later.way != :across or not is_stringing(@steps[i], later.color, later.from, later.to)
    }
  }
  // It goes around the outside only from a nail that has nothing left to string in that color.
  claim every j, later in @steps {
    every i in 0..j { not is_leaving_thread_behind(@steps[i], later) }
  }
  // Nobody has to go back to a color that they've cut, or take a step that goes nowhere.
  claim every j, later in @steps {
    every i in 0..j { Int(@steps[i].color) <= Int(later.color) }
  }
  claim every step in @steps { step.from != step.to }
  // Going around always leads straight to a thread of the same color.
  claim every i, step in @steps {
    step.way == :across
      or (i + 1 < @steps.size
        and @steps[i + 1].way == :across
        and @steps[i + 1].color == step.color)
  }

pub fn Winding.new() -> Winding { Winding { steps: [] } }

// Adds the threads of the next color. A thread that's listed twice is strung once.
pub fn Winding.string(edit self, color: Color, threads: [Thread], nail_count: Int) {
  proved require every step in @steps { Int(step.color) < Int(color) }
  proved require every step in @steps { fits_frame(step, nail_count) }
  proved require every thread in threads { thread.high < nail_count }
  claim every step in @steps { fits_frame(step, nail_count) }
  claim @steps.size >= old @steps.size
  claim every i, step in old @steps { @steps[i] == step }
  claim every i in (old @steps.size)..@steps.size { is_called_for(@steps[i], color, threads) }
  claim every thread in threads {
    any step in @steps { is_stringing(step, color, thread.low, thread.high) }
  }

  var waiting = Set.of(threads)
  var nail = @steps.last()?.to else (threads.first() else return).low
  while nearest_thread(waiting, nail, nail_count) is some(thread) {
    // The thread is held at `nail`, and each pair is either strung already or waiting.
    invariant @steps.is_empty() or @steps[@steps.size - 1].to == nail
    invariant every step in @steps { Int(step.color) <= Int(color) }
    invariant every step in @steps { fits_frame(step, nail_count) }
    invariant every other in waiting { threads.has(other) }
    invariant every other in waiting {
      every step in @steps { leaves_waiting(step, color, other) }
    }

    invariant every other in threads {
      waiting.has(other) or any step in @steps { is_stringing(step, color, other.low, other.high) }
    }

    (near, far) = ends_from(thread, nail, nail_count)
    if near != nail {
      @steps.push(Step { color, from: nail, to: near, way: shorter_way(nail, near, nail_count) })
    }

    @steps.push(Step { color, from: near, to: far, way: :across })
    waiting.swap_remove(thread)
    nail = far
  }
}

pub spec fn is_called_for(step: Step, color: Color, threads: [Thread]) -> Bool {
  step.color == color
    and (step.way != :across
      or any thread in threads { is_stringing(step, color, thread.low, thread.high) })
}

// A step hasn't strung a thread that's still waiting, or gone around from one of its nails.
spec fn leaves_waiting(step: Step, color: Color, thread: Thread) -> Bool {
  not is_stringing(step, color, thread.low, thread.high)
    and (step.color != color or step.way == :across or not thread.ends_at(step.from))
}

spec fn gaps_to(thread: Thread, nail: Int, nail_count: Int) -> Int {
  min(gaps_apart(nail, thread.low, nail_count), gaps_apart(nail, thread.high, nail_count))
}

// The waiting thread that has an end nearest to this nail. Saved places rely on how a tie goes.
fn nearest_thread(waiting: Set<Thread>, nail: Int, nail_count: Int) -> Thread? {
  proved require 0 <= nail < nail_count and every thread in waiting { thread.high < nail_count }
  claim (result is none) == waiting.is_empty()
  claim if result is some(thread) { waiting.has(thread) }
  claim if result is some(thread) and not thread.ends_at(nail) {
    every other in waiting { not other.ends_at(nail) }
  }

  claim if result is some(thread) {
    every other in waiting {
      gaps_to(thread, nail, nail_count) <= gaps_to(other, nail, nail_count)
    }
  }

  var nearest: Thread? = none, nearest_gap = 0
  for thread in waiting {
    // None of the threads that have been looked at is nearer than the best so far.
    invariant if nearest is some(best) { nearest_gap == gaps_to(best, nail, nail_count) }
    invariant every other in waiting {
      _rest.has(other) or (nearest is not none and nearest_gap <= gaps_to(other, nail, nail_count))
    }

    if thread.ends_at(nail) { return thread }
    gap = min(gap_between(nail, thread.low, nail_count), gap_between(nail, thread.high, nail_count))
    if nearest is none or gap < nearest_gap { (nearest, nearest_gap) = (thread, gap) }
  }

  nearest
}

// A thread's two nails, beginning with the one that's nearer to this nail.
fn ends_from(thread: Thread, nail: Int, nail_count: Int) -> (Int, Int) {
  proved require 0 <= nail < nail_count and thread.high < nail_count
  claim result == (thread.low, thread.high) or result == (thread.high, thread.low)
  claim gaps_apart(nail, result.0, nail_count) <= gaps_apart(nail, result.1, nail_count)

  is_low_nearer =
    gap_between(nail, thread.low, nail_count) <= gap_between(nail, thread.high, nail_count)
  if nail != thread.high and (nail == thread.low or is_low_nearer) {
    (thread.low, thread.high)
  } else {
    (thread.high, thread.low)
  }
}

// How many nails apart two nails are, by the shorter way around.
fn gap_between(a: Int, b: Int, nail_count: Int) -> Int {
  min((a - b).abs(), nail_count - (a - b).abs())
}

fn shorter_way(from: Int, to: Int, nail_count: Int) -> Way {
  if (to - from).floor_mod(nail_count) * 2 <= nail_count { :clockwise } else { :counterclockwise }
}

// The nails that the thread lies against during a step, from the first to the last.
pub fn Step.route(self, nail_count: Int) -> List<Int> {
  claim if fits_frame(self, nail_count) { result.first() == @from and result.last() == @to }

  stride = match @way {
    :across => return [@from, @to]
    :clockwise => 1
    :counterclockwise => -1
  }

  gaps = ((@to - @from) * stride).floor_mod(nail_count)
  List.filled_by(gaps + 1, i => (@from + i * stride).floor_mod(nail_count))
}
