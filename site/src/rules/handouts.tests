import ./samples { two_rings }

test "the template is true to size, and has every nail with its number" {
  template = nail_template(Frame { shape: :square, nail_count: 120, size: 30 })
  expect template.contains(`width="330mm" height="330mm" viewBox="-165 -165 330 330"`)
  marks = template.lines().filter(line => line.starts_with("<circle"))
  expect marks.size == 120
  expect marks[0].starts_with(`<circle cx="-150.00" cy="-150.00"`)
    and marks[0].ends_with(">1</text>")
  expect marks[31].starts_with(`<circle cx="150.00" cy="-140.00"`)
  expect marks[31].ends_with(`translate(157.00 -140.00) rotate(0.0)">32</text>`)
}

test "the list says what to cut, and has each step between its knots" {
  lines = step_list(Plan(two_rings())).lines()
  expect lines[1] == "Circle, 40 cm at its widest, with 48 nails numbered clockwise"
  expect lines[4..7] == ["Cut 19 m of jade.", "Cut 15 m of gold.", ""]
  expect lines[7].starts_with("Tie on jade") and lines[8].starts_with("    1.  ")
  expect lines[71].starts_with("Tie off jade") and lines[73].starts_with("Tie on gold")
  expect lines[132].starts_with("  122.  ") and lines[133].starts_with("Tie off gold")
}
