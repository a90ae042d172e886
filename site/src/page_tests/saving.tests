// The design is saved as it changes, and Undo and Redo bring back its earlier versions.
import test_tabs { TabStorageArea, css, open_tab }
import ../test_helpers/driving { click_all, open_with }
import ../test_helpers/reading { threads_drawn }
import ../test_helpers/samples { two_rings }

with test_tabs

test "an example and a clearing can each be undone and redone" {
  tab = open_with(two_rings())
  tab.click("Heart")
  heart = threads_drawn(tab)
  tab.click("Clear the frame")
  expect threads_drawn(tab) == 0 and tab.is_disabled("Clear the frame")
  tab.click("Undo")
  tab.click("Undo")
  expect threads_drawn(tab) == 96 and tab.is_disabled("Undo")
  tab.click("Redo")
  expect threads_drawn(tab) == heart
}

test "the design outlasts a reload" {
  tab = open_tab("/")
  tab.click("Clear the frame")
  tab.reload()
  expect threads_drawn(tab) == 0
}

test "Undo can't erase another tab's work" {
  tab = open_tab("/")
  tab.click("Heart")
  open_tab("/").click("Clear the frame")
  expect threads_drawn(tab) == 0 and tab.is_disabled("Undo")
}

test "the page still works when nothing can be saved" {
  tab = open_with(two_rings())
  tab.set_storage_full(true)
  tab.click("Sails")
  expect tab.count(css(".board .nails circle")) == 336
}

test "a saved design that's damaged gives way to the first example" {
  tab = open_tab("/")
  first = threads_drawn(tab)
  tab.store(
    each(TabStorageArea.local, TabStorageArea.unsent),
    "design",
    `{"frame":{"nail_count":7}}`,
  )
  tab.reload()
  expect threads_drawn(tab) == first
}

test "whatever is done, all that the page saves is in the area that outlasts a crash" {
  set_time_limit(120s)
  tab = open_tab("/")
  click_all(tab, ["Oval", "Heart", "Get the steps", "Next step"])
  tab.run_random_steps(30)
  expect tab.stored_keys(:local).filter(key => not key.starts_with("stet-")) == []
  expect tab.stored_keys(:unsent).has("design") and tab.stored_keys(:unsent).has("shelf")
}
