// Choosing a frame and a tolerance.
import test_tabs { css }
import ../rules/design { Design }
import ../rules/geometry { vector }
import ../test_helpers/driving { open_with }
import ../test_helpers/following { nails_drawn }
import ../test_helpers/reading { refusals, saved_design, threads_drawn }
import ../test_helpers/samples { rectangle, ring, two_rings }

with test_tabs

test "the spacing follows the shape, the nails and the size" {
  tab = open_with(two_rings())
  expect tab.is_visible("A nail every 26.2 mm")
  tab.click("Square")
  tab.type("Nails", "120")
  tab.type("Size", "30")
  expect tab.is_visible("A nail every 10.0 mm") and tab.count(css(".board .nails circle")) == 120
  warning = "Nails this close are hard to wind. Use fewer, or a larger frame."
  expect not tab.is_visible(warning)
  tab.type("Nails", "360")
  expect tab.is_visible(warning)
}

test "the tolerance is in real millimeters" {
  // The ring is 45 units from the nearest threads, which on a frame of 40 cm is 3 mm.
  tab = open_with(Design { ..two_rings(), motifs: [ring(1545.0, :jade)] })
  tab.type("Tolerance", "28")
  expect tab.is_visible("2.8 mm") and threads_drawn(tab) == 0
  tab.type("Tolerance", "32")
  expect threads_drawn(tab) == 48
}

test "where sides differ, the spacing is a range, and the warning goes by the least" {
  tab = open_with(two_rings())
  tab.click("Square")
  tab.type("Size", "30")
  tab.type("Nails", "240")
  expect tab.is_visible("A nail every 5.0 mm") and tab.count(css(".warning")) == 0
  tab.type("Nails", "241")
  expect tab.is_visible("A nail every 4.9 to 5.0 mm") and tab.count(css(".warning")) == 1
  expect tab.count(css(".board .nails circle")) == 241
}

test "a rectangle has a width and a height, and the next shape takes the longer" {
  tab = open_with(two_rings())
  tab.click("Rectangle")
  expect (tab.value("Width"), tab.value("Height"), tab.is_visible("Size")) == ("40", "27", false)
  for (label, amount) in [("Width", "50"), ("Height", "70"), ("Nails", "101")] {
    tab.type(label, amount)
  }

  tab.click("Rectangle")
  expect saved_design(tab) == Design { ..two_rings(), frame: rectangle(50, 70, 101) }
  expect tab.is_visible("A nail every 23.3 to 24.1 mm")
  tab.click("Oval")
  expect tab.is_visible("Size") and tab.value("Size") == "70"
}

test "a typed count takes effect on Enter or on leaving the field, as one step of Undo" {
  set_time_limit(120s)
  tab = open_with(Design {})
  tab.type("Number of nails", "250")
  expect tab.value("Nails") == "240"
  tab.press(each("enter", "tab"))
  expect tab.value("Nails") == "250" and tab.is_visible("A nail every 7.5 mm")
  nails = nails_drawn(tab, ".board")
  expect nails[125] - nails[0] == vector(0.0, 6000.0)

  for text in ["47", "361", "200.5", "many", ""] {
    tab.type("Number of nails", text)
    tab.press("enter")
    expect tab.is_visible("Nails must be a whole number from 48 to 360.")
    expect tab.value("Number of nails") == "250" and saved_design(tab).frame.nail_count == 250
  }

  tab.click("Undo")
  expect tab.value("Number of nails") == "240" and tab.is_disabled("Undo")
  expect not tab.is_visible("Nails must be a whole number from 48 to 360.")
}

test "each size can be typed, and is refused outside its range" {
  tab = open_with(Design {})
  tab.type("Size in cm", "90")
  tab.click("Rectangle")
  tab.type("Width in cm", "45")
  tab.type("Height in cm", "121")
  tab.press("tab")
  expect saved_design(tab).frame == rectangle(45, 60, 240)
  expect refusals(tab) == ["Height must be a whole number from 20 to 120 cm."]
  tab.type("Height in cm", "120")
  tab.press("enter")
  expect saved_design(tab).frame == rectangle(45, 120, 240) and refusals(tab) == []
}

test "keys in a field leave the curves alone, but Undo's works once the value has taken effect" {
  tab = open_with(two_rings())
  tab.click("Curve 1")
  for key in ["backspace", "delete", "p"] { tab.press_in("Size in cm", key) }
  expect saved_design(tab) == two_rings() and not tab.is_visible("Pause")
  for size in ["50", "70"] {
    tab.type("Size in cm", size)
    tab.press("enter")
  }

  tab.press("ctrl+z")
  expect saved_design(tab).frame.size == 50 and tab.value("Size in cm") == "50"
  tab.press("ctrl+shift+z")
  expect saved_design(tab).frame.size == 70
}
