// How much thread a plan takes.
import ./color { Color }
import ./geometry { path_length }
import ./plan { Plan }
import ./winding { Step }

// Thread is also used up in turning round each nail, and in the knots at its two ends.
pub const spare_millimeters_a_step = 10
pub const spare_millimeters_for_knots = 500

// The one piece of thread that a color is wound from. `meters` is measured from nail to nail, and
// includes the steps that go around the outside.
pub data Skein { color: Color, step_count: Int, meters: F64, meters_to_cut: Int }

pub fn skeins(plan: Plan) -> List<Skein> {
  // The pattern sheet lists the steps skein by skein, so each color that's used has just one, and
  // they're in the order of the winding.
  claim every step in plan.steps() {
    any skein in result { skein.color == step.color }
  }

  claim every i in 1..result.size { Int(result[i - 1].color) < Int(result[i].color) }
  claim every skein in result {
    0 < skein.step_count == plan.steps().count(step => step.color == skein.color)
  }

  var found = List<Skein>()
  for color in Color.all {
    steps = plan.steps().filter(step => step.color == color)
    if steps.is_empty() { continue }
    millimeters = plan.frame.millimeters(length_of(steps, plan))
    found.push(Skein {
      color,
      step_count: steps.size,
      meters: millimeters / 1000.0,
      meters_to_cut: meters_to_cut(
        millimeters.ceil().to_int() else panic("an endless thread"),
        steps.size,
      ),
    })
  }

  found
}

pub fn total_meters(plan: Plan) -> F64 {
  plan.frame.millimeters(length_of(plan.steps(), plan)) / 1000.0
}

fn length_of(steps: [Step], plan: Plan) -> F64 {
  var length = 0.0
  for step in steps {
    length += path_length(step.route(plan.nails.size).map(nail => plan.nails[nail].vector()))
  }

  length
}

fn meters_to_cut(millimeters: Int, step_count: Size) -> Int {
  // Rounding never leaves anyone short of thread, and wastes less than a meter.
  spec needed = millimeters + step_count * spare_millimeters_a_step + spare_millimeters_for_knots
  claim needed <= result * 1000 < needed + 1000

  (millimeters + step_count * spare_millimeters_a_step + spare_millimeters_for_knots).ceil_div(1000)
}
