// The numbers of a frame that a crafter can slide or type.
import ./frame { Frame, Sides, fewest_nails, largest_size, most_nails, smallest_size }

pub table Dimension | label: Str | field_name: Str   | unit: Str | least: Int    | most: Int {
  nails             | "Nails"    | "Number of nails" | ""        | fewest_nails  | most_nails
  size              | "Size"     | "Size in cm"      | " cm"     | smallest_size | largest_size
  width             | "Width"    | "Width in cm"     | " cm"     | smallest_size | largest_size
  height            | "Height"   | "Height in cm"    | " cm"     | smallest_size | largest_size
}

// Returns none for anything but a whole number in range.
pub fn Dimension.parse(self, text: Str) -> Int? {
  claim if result is some(amount) { @least <= amount <= @most }

  amount = try text.trim().to_int()
  if @least <= amount <= @most { amount } else { none }
}

pub fn Dimension.refusal(self) -> Text {
  "{@label} must be a whole number from {@least} to {@most}{@unit}."
}

// Only a rectangle has a width and a height, and only the other shapes have a size of their own.
pub fn Dimension.set(self, frame: Frame, amount: Int) -> Frame {
  match self {
    :nails => Frame { ..frame, nail_count: amount }
    :size => Frame { ..frame, size: amount }
    :width => frame.with_sides(Sides { ..frame.rectangle(), width: amount })
    :height => frame.with_sides(Sides { ..frame.rectangle(), height: amount })
  }
}
