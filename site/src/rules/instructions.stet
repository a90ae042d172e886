// A winding in the words that a crafter follows.
import ./color { Color }
import ./frame { nail_number }
import ./materials { Materials, are_named_apart, no_two_swatches_share_a_name }
import ./winding { Step, Way, Winding, is_stringing }

// Here `from` and `to` are the numbers that are written on the frame.
pub data Instruction {
  key number: Int,
  color: Color,
  from: Int,
  to: Int,
  way: Way,
  ties_on: Bool,
  ties_off: Bool,
}

pub fn instructions(steps: [Step]) -> List<Instruction> {
  // The list has every step, in order, and nothing else.
  claim result.size == steps.size
  claim every i, line in result {
    line.number == i + 1
      and (line.from, line.to) == (steps[i].from + 1, steps[i].to + 1)
      and (line.color, line.way) == (steps[i].color, steps[i].way)
  }

  // Thread is tied on before it's used, and is cut only where its color ends.
  claim result.is_empty() or (result[0].ties_on and result[result.size - 1].ties_off)
  claim every i in 1..result.size {
    result[i].ties_on == result[i - 1].ties_off
      and result[i].ties_on == (result[i].color != result[i - 1].color)
  }

  List.filled_by(steps.size, i => Instruction {
    number: i + 1,
    color: steps[i].color,
    from: nail_number(steps[i].from),
    to: nail_number(steps[i].to),
    way: steps[i].way,
    ties_on: i == 0 or steps[i - 1].color != steps[i].color,
    ties_off: i == steps.size - 1 or steps[i + 1].color != steps[i].color,
  })
}

pub table describe(way: Way) -> Str {
  :across           => "across"
  :clockwise        => "around clockwise"
  :counterclockwise => "around counterclockwise"
}

pub fn Instruction.sentence(self) -> Text { "{@from} {describe(@way)} to {@to}" }

pub fn Instruction.note_before(self, materials: Materials) -> Text? {
  if @ties_on { "Tie on {materials.name(@color)} at nail {@from}." } else { none }
}

pub fn Instruction.note_after(self, materials: Materials) -> Text? {
  if @ties_off { "Tie off {materials.name(@color)} at nail {@to}." } else { none }
}

// A crafter knows a color by its name, and never strings a pair of nails twice under one.
pub proof fn no_pair_is_strung_twice_under_one_name(
  winding: Winding,
  materials: Materials,
  i: Int,
  j: Int,
) {
  require 0 <= i < j < winding.steps.size

  spec (first, later) = (winding.steps[i], winding.steps[j])
  claim if later.way == :across and is_stringing(first, first.color, later.from, later.to) {
    are_named_apart(materials, first.color, later.color)
  }

  no_two_swatches_share_a_name(materials, first.color, later.color)
}
