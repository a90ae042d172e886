import test_tabs { css, open_tab }
import ../following { printed_list }
import ../reading { open_with, saved_design, threads_drawn }
import ../rules/design { Design }
import ../rules/samples { rectangle, ring, two_rings }

with test_tabs

test "the spacing follows the shape, the nails and the size" {
  tab = open_with(two_rings())
  expect tab.is_visible("A nail every 26.2 mm")
  tab.click("Square")
  tab.type("Nails", "120")
  tab.type("Size", "30")
  expect tab.is_visible("A nail every 10.0 mm") and tab.count(css(".board .nails circle")) == 120
  warning = "Nails this close are hard to wind. Use fewer, or a larger frame."
  expect not tab.is_visible(warning)
  tab.type("Nails", "360")
  expect tab.is_visible(warning)
}

test "the tolerance is in real millimeters" {
  // The ring is 45 units from the nearest threads, which on a frame of 40 cm is 3 mm.
  tab = open_with(Design { ..two_rings(), motifs: [ring(1545.0, :jade)] })
  tab.type("Tolerance", "28")
  expect tab.is_visible("2.8 mm") and threads_drawn(tab) == 0
  tab.type("Tolerance", "32")
  expect threads_drawn(tab) == 48
}

test "one pull of a slider is undone in one step" {
  tab = open_with(two_rings())
  tab.type("Size", "70")
  slider = css("input[aria-label=Size]")
  for x in [90.0, 60.0, 30.0, 1.0] {
    tab.point_at(slider, x, 8.0)
    if x == 90.0 { tab.pointer_down() }
  }

  tab.pointer_up()
  expect saved_design(tab).frame.size == 20
  tab.click("Undo")
  expect saved_design(tab).frame.size == 70
  tab.click("Undo")
  expect saved_design(tab) == two_rings() and tab.value("Size") == "40"
}

test "where sides differ, the spacing is a range, and the warning goes by the least" {
  tab = open_with(two_rings())
  tab.click("Square")
  tab.type("Size", "30")
  tab.type("Nails", "240")
  expect tab.is_visible("A nail every 5.0 mm") and tab.count(css(".warning")) == 0
  tab.type("Nails", "241")
  expect tab.is_visible("A nail every 4.9 to 5.0 mm") and tab.count(css(".warning")) == 1
  expect tab.count(css(".board .nails circle")) == 241
}

test "a rectangle has a width and a height, and the next shape takes the longer" {
  tab = open_with(two_rings())
  tab.click("Rectangle")
  expect (tab.value("Width"), tab.value("Height"), tab.is_visible("Size")) == ("40", "27", false)
  for (slider, amount) in [("Width", "50"), ("Height", "70"), ("Nails", "101")] {
    tab.type(slider, amount)
  }

  tab.click("Rectangle")
  expect saved_design(tab) == Design { ..two_rings(), frame: rectangle(50, 70, 101) }
  expect tab.is_visible("A nail every 23.3 to 24.1 mm")
  tab.click("Oval")
  expect tab.is_visible("Size") and tab.value("Size") == "70"
}

test "a rectangle's link opens as the same design, with the same steps" {
  set_time_limit(120s)
  tab = open_with(Design { ..two_rings(), frame: rectangle(60, 40, 200) })
  expect tab.is_visible("A nail every 10.0 mm")
  tab.click("Copy link")
  other = open_tab("/#{(tab.copied() else "").cut('#').1 else ""}", browser: "phone")
  expect saved_design(other) == saved_design(tab) and printed_list(other) == printed_list(tab)
}

test "trying a rectangle doesn't lose the place on the circle" {
  set_time_limit(120s)
  tab = open_tab("/")
  for button in ["Get the steps", "Next step", "Next step", "Next step", "Draw", "Rectangle"] {
    tab.click(button)
  }

  expect (tab.value("Width"), tab.value("Height")) == ("60", "40")
  for button in ["Circle", "Wind by hand"] { tab.click(button) }
  expect tab.is_visible("Jade, step 4 of 547")
  expect tab.texts(css(".move")) == ["133 around counterclockwise to 132"]
}
