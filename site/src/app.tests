// The page opens, fits any screen, keeps its controls within reach, and survives whatever is
// pressed.
import test_tabs { BrowserTab, css, open_tab }
import ./rules/design { Design }
import ./test_helpers/driving { open_with, slider }
import ./test_helpers/reading { refusals, threads_drawn }
import ./test_helpers/samples { rectangle, two_rings }

with test_tabs

test "the first visit shows a finished picture" {
  tab = open_tab("/")
  expect threads_drawn(tab) > 200 and tab.count(css(".board .nails circle")) == 240
  expect tab.is_disabled("Undo")
}

test "no order of clicks and keys breaks the page" {
  set_time_limit(120s)
  open_with(two_rings()).run_random_steps(80)
}

test "both screens fit a phone, with the whole frame and the next step in view" {
  tab = open_tab("/")
  tab.resize(360, 740)
  if each(false, true) { tab.click("Curve 1") }
  expect not tab.overflows_horizontally(css("html"))
  tab.click("Get the steps")
  expect not tab.overflows_horizontally(css("html"))
  (board, button) = (tab.bounding_box(css(".board")), tab.bounding_box("Next step"))
  expect board.y >= 0.0 and board.height > 250.0 and button.y + button.height <= 740.0
}

test "the five shapes and the fields fit a small phone" {
  tab = open_with(Design { frame: rectangle(50, 70, 101) })
  tab.resize(320, 640)
  expect not tab.overflows_horizontally(css(".panel"))
}

test "tabbing to a slider brings it out from under the totals" {
  tab = open_tab("/")
  tab.resize(1280, 620)
  tab.press_in("Number of nails", "tab")
  expect not tab.bounding_box(slider("Size")).overlaps(tab.bounding_box(css("footer")))
}

test "on either screen, no control that Tab reaches is under the panel's footer" {
  set_time_limit(240s)
  tab = open_with(two_rings())
  tab.resize(900, each(300, 450, 600))
  tab.click(each("Draw", "Wind by hand"))
  var checked = 0
  for _ in 0..40 {
    tab.press("tab")
    focused = css(".panel > :not(footer) :focus")
    if tab.count(focused) == 0 { continue }
    expect not tab.bounding_box(focused).overlaps(tab.bounding_box(css("footer")))
    checked += 1
  }

  expect checked > 20
}

// A click goes to what's under the mouse when it's let go, so nothing may move until then.
fn expect_a_steady_click(tab: BrowserTab) {
  (target, controls) = (css("h2", text: "Frame"), css(".panel button, .panel input"))
  tab.point_at(target, 5.0, 5.0)
  before = tab.bounding_boxes(controls)
  tab.pointer_down()
  expect tab.bounding_boxes(controls) == before
  tab.pointer_up()
}

test "no control moves during the click that leaves a field, as a refusal comes or goes" {
  set_time_limit(120s)
  tab = open_with(Design { frame: rectangle(50, 40, 48) })
  tab.resize(each(1280, 390), 1600)
  fields = css("input:not([type])")
  expect tab.count(fields) == 4
  for field in ["Thread's name", "Number of nails", "Width in cm", "Height in cm"] {
    for (text, count) in [("", 1), ("49", 0)] {
      tab.type(field, text)
      expect_a_steady_click(tab)
      expect refusals(tab).size == count
    }
  }
}
