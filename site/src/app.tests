import test_tabs { TabStorageArea, css, open_tab }
import ./test_helpers/driving { open_with, slider }
import ./test_helpers/reading { threads_drawn }
import ./test_helpers/samples { two_rings }

with test_tabs

test "the first visit shows a finished picture" {
  tab = open_tab("/")
  expect threads_drawn(tab) > 200 and tab.count(css(".board .nails circle")) == 240
  expect tab.is_disabled("Undo")
}

test "the nails are numbered from one" {
  tab = open_with(two_rings())
  expect tab.texts(css(".nails text")) == ["1", "5", "10", "15", "20", "25", "30", "35", "40", "45"]

  // Of 48 nails, the 25th is at the very bottom.
  number = css(".nails text", text: "25")
  expect tab.attribute(number, "x") == "0" and tab.attribute(number, "y") == "3215"
}

test "an example and a clearing can each be undone and redone" {
  tab = open_with(two_rings())
  tab.click("Heart")
  heart = threads_drawn(tab)
  tab.click("Clear the frame")
  expect threads_drawn(tab) == 0 and tab.is_disabled("Clear the frame")
  tab.click("Undo")
  tab.click("Undo")
  expect threads_drawn(tab) == 96 and tab.is_disabled("Undo")
  tab.click("Redo")
  expect threads_drawn(tab) == heart
}

test "the design outlasts a reload" {
  tab = open_tab("/")
  tab.click("Clear the frame")
  tab.reload()
  expect threads_drawn(tab) == 0
}

test "Undo can't erase another tab's work" {
  tab = open_tab("/")
  tab.click("Heart")
  open_tab("/").click("Clear the frame")
  expect threads_drawn(tab) == 0 and tab.is_disabled("Undo")
}

test "the page still works when nothing can be saved" {
  tab = open_with(two_rings())
  tab.set_storage_full(true)
  tab.click("Sails")
  expect tab.count(css(".board .nails circle")) == 336
}

test "a saved design that's damaged gives way to the first example" {
  tab = open_tab("/")
  first = threads_drawn(tab)
  tab.store(
    each(TabStorageArea.local, TabStorageArea.unsent),
    "design",
    `{"frame":{"nail_count":7}}`,
  )
  tab.reload()
  expect threads_drawn(tab) == first
}

test "both screens fit a phone, with the whole frame and the next step in view" {
  tab = open_tab("/")
  tab.resize(360, 740)
  if each(false, true) { tab.click("Curve 1") }
  expect not tab.overflows_horizontally(css("html"))
  tab.click("Get the steps")
  expect not tab.overflows_horizontally(css("html"))
  (board, button) = (tab.bounding_box(css(".board")), tab.bounding_box("Next step"))
  expect board.y >= 0.0 and board.height > 250.0 and button.y + button.height <= 740.0
}

test "no order of clicks and keys breaks the page" {
  set_time_limit(120s)
  open_with(two_rings()).run_random_steps(80)
}

test "tabbing to a slider brings it out from under the totals" {
  tab = open_tab("/")
  tab.resize(1280, 620)
  tab.press_in("Number of nails", "tab")
  expect not tab.bounding_box(slider("Size")).overlaps(tab.bounding_box(css("footer")))
}

test "on either screen, no control that Tab reaches is under the panel's footer" {
  set_time_limit(240s)
  tab = open_with(two_rings())
  tab.resize(900, each(300, 450, 600))
  tab.click(each("Draw", "Wind by hand"))
  var checked = 0
  for _ in 0..40 {
    tab.press("tab")
    focused = css(".panel > :not(footer) :focus")
    if tab.count(focused) == 0 { continue }
    expect not tab.bounding_box(focused).overlaps(tab.bounding_box(css("footer")))
    checked += 1
  }

  expect checked > 20
}
