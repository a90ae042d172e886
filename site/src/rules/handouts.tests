import ./frame { Shape }
import ./geometry { Vector }
import ../test_helpers/samples { rectangle, two_rings }

test "the template is true to size, and has every nail with its number" {
  template = nail_template(Frame { shape: :square, nail_count: 120, size: 30 })
  expect template.contains(`width="330mm" height="330mm" viewBox="-165 -165 330 330"`)
  marks = template.lines().filter(line => line.starts_with("<circle"))
  expect marks.size == 120
  expect marks[0].starts_with(`<circle cx="-150.00" cy="-150.00"`)
    and marks[0].ends_with(">1</text>")
  expect marks[31].starts_with(`<circle cx="150.00" cy="-140.00"`)
  expect marks[31].ends_with(`translate(157.00 -140.00) rotate(0.0)">32</text>`)
}

test "the template of an oval that's 50 cm wide is 39 cm high" {
  template = nail_template(Frame { shape: :oval, nail_count: 48, size: 50 })
  marks = template.lines().filter(line => line.starts_with("<circle"))
  expect marks[0].starts_with(`<circle cx="0.00" cy="-195.00"`)
  expect marks[12].starts_with(`<circle cx="250.00" cy="0.00"`)
  expect marks[24].starts_with(`<circle cx="0.00" cy="195.00"`)
}

test "a rectangle's template is as wide and as high as its board" {
  template = nail_template(rectangle(20, 120, 48))
  expect template.contains(`width="230mm" height="1230mm" viewBox="-115 -615 230 1230"`)
  marks = template.lines().filter(line => line.starts_with("<circle"))
  expect marks[0].starts_with(`<circle cx="-100.00" cy="-600.00"`)
  expect marks[24].starts_with(`<circle cx="100.00" cy="600.00"`)
}

// The first two numbers in a mark that follow `opening`.
fn place_after(mark: Str, opening: Str) -> Vector {
  rest = (mark.cut_text(opening).1 else panic("there's no {opening}")).replace(`" cy="`, " ")
  numbers =
    rest.replace(`"`, " ").replace(")", " ").words().list().filter_map(word => word.to_float())
  geometry.vector(numbers[0], numbers[1])
}

test "every template has each nail where the plan has it, beside its own number" {
  frame =
    Frame { nail_count: each(48, 101, 360), size: each(20, 75, 120) }.with_shape(each(Shape.all))
  nails = frame.nails().map(nail => nail.vector() * F64(frame.size) / 600.0)
  marks = nail_template(frame).lines().filter(line => line.starts_with("<circle"))
  expect marks.size == nails.size
  for i, mark in marks {
    expect geometry.distance(place_after(mark, `cx="`), nails[i]) < 0.01
    expect mark.ends_with(">{i + 1}</text>")

    label = place_after(mark, "translate(")
    gap = geometry.distance(label, nails[i])
    expect gap < 8.0 and nails.all(other => geometry.distance(label, other) >= gap)
  }
}

test "the list says what to cut, and has each step between its knots" {
  lines = step_list(Plan(two_rings()), Materials {}).lines()
  expect lines[1] == "Circle, 40.0 cm wide and 40.0 cm high, with 48 nails numbered clockwise"
  expect lines[2] == "Nail 1 is at the top."
  expect lines[5..8] == ["Cut 19 m of jade.", "Cut 15 m of gold.", ""]
  expect lines[8].starts_with("Tie on jade") and lines[9].starts_with("    1.  ")
  expect lines[72].starts_with("Tie off jade") and lines[74].starts_with("Tie on gold")
  expect lines[133].starts_with("  122.  ") and lines[134].starts_with("Tie off gold")
}

test describe_frame {
  Frame { shape: :oval } => "Oval, 60.0 cm wide and 46.8 cm high, with 240 nails numbered clockwise"
  rectangle(50, 70, 101) => "Rectangle, 50.0 cm wide and 70.0 cm high, with 101 nails numbered clockwise"
}

test describe_landmarks {
  Frame { shape: :oval } => "Nail 1 is at the top."
  rectangle(50, 70, 101) => "Nail 1 is at the top left corner. The corners are nails 1, 22, 52 and 73."
}
