// Finds the fan of threads whose edge is a curve.
//
// It rolls a ruler along the curve, and at even turns of the ruler tries the nails nearest to its
// two ends. That only proposes threads. `grazes` decides.
import ./geometry { Point, Vector, distance, full_turn }
import ./grazing { Tolerance, grazes, is_grazed }

// A pair of nails. It has no direction, so each pair can be written in only one way.
pub data Thread { low: Int, high: Int } where 0 <= low < high

pub fn Thread.ends_at(self, nail: Int) -> Bool { @low == nail or @high == nail }

pub const lowest_density = 10
pub const highest_density = 120

// How many threads are tried while a curve turns through half a circle.
pub type Density = Int where lowest_density <= it <= highest_density

// A line that touches the curve at `place`.
data Ruler { place: Vector, direction: Vector }

pub spec fn is_fit_for(thread: Thread, nails: [Point], path: [Point], tolerance: Int) -> Bool {
  thread.high < nails.size and is_grazed(path, nails[thread.low], nails[thread.high], tolerance)
}

spec fn none_is_fit(threads: [Thread], nails: [Point], path: [Point], tolerance: Int) -> Bool {
  every thread in threads { not is_fit_for(thread, nails, path, tolerance) }
}

spec fn has_one_of(threads: [Thread], wanted: [Thread]) -> Bool {
  any thread in wanted { threads.has(thread) }
}

// The threads come in the order in which they touch the curve.
pub fn fan(nails: [Point], path: [Point], tolerance: Tolerance, density: Density) -> List<Thread> {
  claim every thread in result { is_fit_for(thread, nails, path, tolerance) }

  // No ruler goes without a thread if one of those near it grazes the curve.
  claim every ruler in rulers(path, density) {
    has_one_of(result, threads_near(ruler, nails))
      or none_is_fit(threads_near(ruler, nails), nails, path, tolerance)
  }

  var threads = List<Thread>()
  all_rulers = rulers(path, density)
  for done, ruler in all_rulers {
    // Threads are only added, so a ruler that's been served stays served.
    invariant every earlier in all_rulers[..done] {
      has_one_of(threads, threads_near(earlier, nails))
        or none_is_fit(threads_near(earlier, nails), nails, path, tolerance)
    }

    near = threads_near(ruler, nails)
    for tried, thread in near {
      invariant has_one_of(threads, near) or none_is_fit(near[..tried], nails, path, tolerance)

      if threads.has(thread) { continue }
      if grazes(path, nails[thread.low], nails[thread.high], tolerance) {
        threads.push(thread)
        break
      }
    }
  }

  threads
}

// Going this many units along a curve counts as turning by a radian, so that its gentle stretches
// get some threads too.
const length_per_radian = 6000.0

fn rulers(path: [Point], density: Density) -> List<Ruler> {
  if path.size < 4 { return [] }
  places = path.map(point => point.vector())
  tangents = List.filled_by(path.size - 2, i => Ruler {
    place: places[i + 1],
    direction: (places[i + 2] - places[i]).normalize_or_zero(),
  })

  interval = full_turn / 2.0 / F64(density)
  var found = List<Ruler>(), rolled = 0.0
  for i in 1..tangents.size {
    (from, to) = (tangents[i - 1], tangents[i])
    turn = from.direction.cross(to.direction).atan2(from.direction.dot(to.direction)).abs()
    roll = turn + distance(from.place, to.place) / length_per_radian
    while F64(found.size) * interval < rolled + roll {
      t = (F64(found.size) * interval - rolled) / roll
      found.push(Ruler {
        place: from.place.mix(to.place, t),
        direction: from.direction.mix(to.direction, t),
      })
    }

    rolled += roll
  }

  found
}

// The threads between the nails on either side of the ruler's two ends. Those that pass closest to
// the place where the ruler touches come first.
fn threads_near(ruler: Ruler, nails: [Point]) -> List<Thread> {
  [first, second] = gaps_crossed(ruler, nails) else return []

  var threads = List<Thread>()
  for a in [first, (first + 1) % nails.size] {
    for b in [second, (second + 1) % nails.size] {
      if a != b and not runs_along_the_frame(nails, a, b) {
        threads.push(Thread { low: min(a, b), high: max(a, b) })
      }
    }
  }

  threads.sorted_by(thread => distance_to_line(ruler.place, nails[thread.low], nails[thread.high]))
}

// Each gap between nails that the ruler passes through, named by the nail before it.
fn gaps_crossed(ruler: Ruler, nails: [Point]) -> List<Int> {
  var gaps = List<Int>(), was_left = false
  for i in 0..=nails.size {
    is_left = ruler.direction.cross(nails[i % nails.size].vector() - ruler.place) > 0.0
    if i > 0 and is_left != was_left { gaps.push(i - 1) }
    was_left = is_left
  }

  gaps
}

// A thread can't be strung along a side of the frame, through the nails that stand there.
fn runs_along_the_frame(nails: [Point], a: Int, b: Int) -> Bool {
  [a + 1, a + nails.size - 1].any(neighbor => {
    distance_to_line(nails[neighbor % nails.size].vector(), nails[a], nails[b]) < 2.0
  })
}

fn distance_to_line(place: Vector, a: Point, b: Point) -> F64 {
  (b.vector() - a.vector()).normalize_or_zero().cross(place - a.vector()).abs()
}
