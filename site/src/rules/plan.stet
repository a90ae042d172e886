// Turns a design into a winding. The preview, the list and the lengths are all read from a plan.
import ./color { Color }
import ./design { Design, Trace }
import ./fan { Thread, fan, is_fit_for }
import ./frame { Frame }
import ./geometry { Point }
import ./grazing { Tolerance }
import ./winding { Step, Winding, fits_frame, is_stringing }

pub data Fan { trace: Trace, threads: List<Thread> }

pub type Plan {
  pub readonly frame: Frame,
  pub readonly nails: List<Point>,
  pub readonly tolerance: Tolerance,
  pub readonly fans: List<Fan>,
  pub readonly winding: Winding,
}
  // A thread is chosen only if it grazes its curve within the tolerance.
  claim every fan in @fans {
    every thread in fan.threads { is_fit_for(thread, @nails, fan.trace.path, @tolerance) }
  }
  // Whatever is strung across the frame was chosen for a curve of its color.
  claim every step in @winding.steps { step.way != :across or is_chosen(step, @fans) }
  // Whatever was chosen is strung.
  claim every fan in @fans { is_strung(fan, @winding.steps) }
  // Every step is between nails that the frame has, and going around takes the shorter way.
  claim every step in @winding.steps { fits_frame(step, @nails.size) }

spec fn is_chosen(step: Step, fans: [Fan]) -> Bool {
  any fan in fans {
    any thread in fan.threads {
      is_stringing(step, fan.trace.style.color, thread.low, thread.high)
    }
  }
}

spec fn is_strung(fan: Fan, steps: [Step]) -> Bool {
  every thread in fan.threads {
    any step in steps {
      is_stringing(step, fan.trace.style.color, thread.low, thread.high)
    }
  }
}

pub fn Plan.new(design: Design) -> Plan {
  claim result.frame == design.frame and result.nails == design.frame.nails()
  claim result.tolerance == design.tolerance_in_units()
  claim result.fans.map(fan => fan.trace) == design.traces()

  // Each curve gets the whole of its fan.
  claim every found in result.fans {
    found.threads
      == fan(result.nails, found.trace.path, result.tolerance, found.trace.style.density)
  }

  nails = design.frame.nails()
  tolerance = design.tolerance_in_units()
  fans = design.traces()
    .map(trace => Fan { trace, threads: fan(nails, trace.path, tolerance, trace.style.density) })

  Plan { frame: design.frame, nails, tolerance, fans, winding: wind(fans, nails.size) }
}

fn wind(fans: [Fan], nail_count: Int) -> Winding {
  proved require every fan in fans {
    every thread in fan.threads { thread.high < nail_count }
  }

  claim every step in result.steps { fits_frame(step, nail_count) }
  claim every step in result.steps { step.way != :across or is_chosen(step, fans) }
  claim every fan in fans { is_strung(fan, result.steps) }

  var winding = Winding()
  for rank, color in Color.all {
    // The colors before this one are wholly strung, and no other has been begun.
    invariant every step in winding.steps { Int(step.color) < rank }
    invariant every fan in fans {
      Int(fan.trace.style.color) >= rank or is_strung(fan, winding.steps)
    }

    winding.string(color, threads_in(color, fans), nail_count)
  }

  winding
}

fn threads_in(color: Color, fans: [Fan]) -> List<Thread> {
  claim every thread in result {
    any fan in fans { fan.trace.style.color == color and fan.threads.has(thread) }
  }

  claim every fan in fans {
    fan.trace.style.color != color or every thread in fan.threads { result.has(thread) }
  }

  fans.filter(fan => fan.trace.style.color == color).flat_map(fan => fan.threads)
}

pub fn Plan.steps(self) -> [Step] { @winding.steps }

pub fn Plan.thread_count(self) -> Int { @steps().count(step => step.way == :across) }

// How many different threads graze a motif and its copies.
pub fn Plan.thread_count_for(self, motif: Int) -> Int {
  Set.of(@fans.filter(fan => fan.trace.motif == motif).flat_map(fan => fan.threads)).size
}

const fewest_clear_threads = 6

// Whether a motif with this many threads has no edge to see.
pub fn is_too_few_to_show(thread_count: Int) -> Bool { thread_count < fewest_clear_threads }
