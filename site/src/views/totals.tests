import test_tabs { css }
import ../test_helpers/driving { open_with }
import ../test_helpers/samples { two_rings }

test "the totals count the threads, the steps and the meters" with test_tabs {
  tab = open_with(two_rings())
  expect tab.texts(css(".totals dd")) == ["96", "122", "30.9 m"]
  tab.type("Size", "80")
  expect tab.texts(css(".totals dd")) == ["96", "122", "61.8 m"]
  tab.click("Clear the frame")
  expect tab.texts(css(".totals dd")) == ["0", "0", "0.0 m"]
}
