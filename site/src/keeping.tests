// Nothing that a crafter makes is lost, whether it's a design or their place in winding one.
import test_tabs
import ./reading { open_with }
import ./rules/samples { two_rings }

with test_tabs

test "trying a step of another design doesn't lose the place in this one" {
  set_time_limit(120s)
  tab = open_with(two_rings())
  for button in ["Get the steps", "Next step", "Next step", "Draw"] { tab.click(button) }
  for button in ["Heart", "Get the steps", "Next step", "Draw", "Undo"] { tab.click(button) }
  tab.click("Get the steps")
  expect tab.is_visible("Jade, step 3 of 122")
}
