import test_tabs { BrowserTab, css }
import ../rules/design { Design }
import ../test_helpers/driving { open_with }
import ../test_helpers/reading { refusals }
import ../test_helpers/samples { rectangle }

with test_tabs

// A click goes to what's under the mouse when it's let go, so nothing may move until then.
fn expect_a_steady_click(tab: BrowserTab) {
  (target, controls) = (css("h2", text: "Frame"), css(".panel button, .panel input"))
  tab.point_at(target, 5.0, 5.0)
  before = tab.bounding_boxes(controls)
  tab.pointer_down()
  expect tab.bounding_boxes(controls) == before
  tab.pointer_up()
}

test "no control moves during the click that leaves a field, as a refusal comes or goes" {
  set_time_limit(120s)
  tab = open_with(Design { frame: rectangle(50, 40, 48) })
  tab.resize(each(1280, 390), 1600)
  fields = css("input:not([type])")
  expect tab.count(fields) == 4
  for field in ["Thread's name", "Number of nails", "Width in cm", "Height in cm"] {
    for (text, count) in [("", 1), ("49", 0)] {
      tab.type(field, text)
      expect_a_steady_click(tab)
      expect refusals(tab).size == count
    }
  }
}
