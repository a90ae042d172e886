import ./design { Design }
import ./frame { Frame }
import ../test_helpers/samples { rectangle, two_rings }

// On a radius of 20 cm, a triangle's side is 34.64 cm, a square's is 28.28 cm, and the next nail is
// 2.62 cm away. Jade makes 16 triangles, with a hop of one nail between each and the next. Gold
// makes 12 squares in the same way.
test "a color's length is its threads and its hops" {
  [jade, gold] = skeins(Plan(two_rings())) else panic("there should be two colors")
  expect (jade.color, jade.step_count, gold.color, gold.step_count) == (:jade, 63, :gold, 59)
  expect jade.meters.is_near(48.0 * 0.3464 + 15.0 * 0.0262, 0.005)
  expect gold.meters.is_near(48.0 * 0.2828 + 11.0 * 0.0262, 0.005)
  expect (jade.meters_to_cut, gold.meters_to_cut) == (19, 15)
  expect total_meters(Plan(two_rings())).is_near(jade.meters + gold.meters, 1e-9)
}

test "going around is measured along the nails, and not straight across" {
  plan = Plan(Design { frame: Frame { shape: :square, nail_count: 48 } })
  expect length_of([Step { color: :gold, from: 6, to: 42, way: :counterclockwise }], plan) == 6000.0
}

test "a rectangle's diagonal is measured in real centimeters" {
  plan = Plan(Design { frame: rectangle(60, 40, 200) })
  diagonal = length_of([Step { color: :gold, from: 0, to: 100, way: :across }], plan)
  expect (plan.frame.millimeters(diagonal) / 10.0).to_fixed(1) == "72.1"
}

expect skeins(Plan(Design {})).is_empty()
