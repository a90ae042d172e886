// Nothing that a crafter makes is lost, whether it's a design or their place in winding one.
import test_tabs { open_tab }
import ./rules/frame { Shape }
import ./test_helpers/driving { click_all }

with test_tabs

test "whatever is done, all that the page saves is in the area that outlasts a crash" {
  set_time_limit(120s)
  tab = open_tab("/")
  click_all(tab, ["Oval", "Heart", "Get the steps", "Next step"])
  tab.run_random_steps(30)
  expect tab.stored_keys(:local).filter(key => not key.starts_with("stet-")) == []
  expect tab.stored_keys(:unsent).has("design") and tab.stored_keys(:unsent).has("shelf")
}
