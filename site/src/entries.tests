// A kept design changes only when the crafter recolors that very design, or undoes or redoes that.
import json
import test_tabs { BrowserTab, css, open_tab }
import ./rules/design { Design }
import ./rules/gallery { Example }
import ./rules/materials { Board, Materials, Shade }
import ./test_helpers/driving { click_all, open_with, rename, store_old_shelf }
import ./test_helpers/reading { kept_designs, saved_design, steps_as_text }
import ./test_helpers/samples { black_heart }

with test_tabs

fn heart_in(shade: Shade, board: Board = :dark) -> Design {
  Design { ..Example.heart.design(), materials: Materials { board }.with_shade(:rose, shade) }
}

const rose: Shade = "#ff77b0"

test "choosing a kept design's board and undoing that leaves it as it was" {
  set_time_limit(120s)
  tab = open_tab("/")
  click_all(tab, ["Heart", "Pale", "Heart", "Pale", "Undo"])
  expect kept_designs(tab) == [heart_in(rose, board: :pale)]
}

// It leaves the picker open, at black.
fn go_down_to_black(tab: BrowserTab) {
  // Measuring moves the test to Chromium, which has a real picker for the keys to move in.
  expect tab.bounding_box("Thread's shade").height >= 24.0
  tab.click("Thread's shade")
  for _ in 0..8 { tab.press("ctrl+down") }
  expect saved_design(tab) == heart_in("#000000")
}

test "passing through a kept shade in the picker leaves that design as it was" {
  set_time_limit(120s)
  tab = open_tab("/")
  click_all(tab, ["Heart", "Rose"])
  tab.type("Thread's shade", "#000000")
  tab.click("Heart")
  go_down_to_black(tab)
  for key in each(["escape", "escape"], ["ctrl+up", "enter"]) { tab.press(key) }
  expect saved_design(tab) != heart_in("#000000") and kept_designs(tab) == [heart_in("#000000")]
  tab.click("Undo")
  tab.reload()
  expect kept_designs(tab) == [heart_in("#000000")]

  // Once it's opened, it follows, on a later visit too.
  tab.click("Open design 1")
  tab.reload()
  tab.click("Pale")
  expect kept_designs(tab) == [heart_in("#000000", board: :pale)]
  tab.click("Undo")
  expect kept_designs(tab) == [heart_in("#000000")]
}

test "the design that's open follows the picker through another kept design's shade" {
  set_time_limit(120s)
  tab = open_tab("/")
  click_all(tab, ["Heart", "Rose"])
  for shade in ["#000000", "#b6547c"] {
    tab.type("Thread's shade", shade)
    tab.click("Heart")
  }

  tab.click("Open design 2")
  go_down_to_black(tab)
  for key in ["ctrl+up", "ctrl+up", "enter"] { tab.press(key) }
  expect kept_designs(tab) == [heart_in("#000000"), saved_design(tab)]
  tab.click("Undo")
  expect kept_designs(tab) == [heart_in("#000000"), heart_in("#b6547c")]
}

test "undoing the changes from before a design was kept leaves it as it was" {
  set_time_limit(120s)
  tab = open_tab("/")
  click_all(tab, ["Heart", "Rose"])
  tab.type("Thread's shade", "#111111")
  rename(tab, "Black")
  click_all(tab, ["Pale", "Clear the frame", "Undo", "Undo", "Undo", "Undo", "Undo"])
  expect saved_design(tab) == Example.whirl.design()
  tab.reload()
  tab.click("Open design 1")
  expect saved_design(tab) == black_heart()
  expect steps_as_text(tab).lines().has("Cut 145 m of Black.")
}

test "after an update, the entry on the screen is the one that's open, and no other is" {
  set_time_limit(120s)
  (black, pale) = (heart_in("#000000"), heart_in(rose, board: :pale))
  is_open = each(false, true)
  tab = open_with(if is_open { pale } else { heart_in(rose) })
  store_old_shelf(tab, [json.encode(black), json.encode(pale)], steps_done: 3)
  tab.reload()
  click_all(tab, ["Pale", "Dark"])
  expect kept_designs(tab) == [black, if is_open { heart_in(rose) } else { pale }]
  click_all(tab, ["Discard design 1", "Discard"])
  expect tab.texts(css(".kept li")) == ["Design 1 3 steps wound"]
}

test "an example opens the entry that's identical to it" {
  set_time_limit(120s)
  tab = open_tab("/")
  click_all(tab, ["Heart", "Get the steps", "Next step", "Draw", "Eye", "Heart", "Pale"])
  expect kept_designs(tab) == [heart_in(rose, board: :pale)]
}
