import test_tabs { css }
import ../test_helpers/driving { click_all, open_with, store_shelf }
import ../test_helpers/reading { saved_design }
import ../test_helpers/samples { coarse, two_rings }

with test_tabs

test "a design is kept once, and an example or an empty frame isn't kept" {
  tab = open_with(Design {})
  click_all(tab, ["Heart", "Clear the frame", "Eye"])
  expect not tab.is_visible("Kept designs")
  click_all(tab, ["Square", "Heart", "Undo", "Star"])
  expect tab.is_visible("Kept designs") and tab.texts(css(".kept li")) == ["Design 1"]
}

test "a kept design shows its place, and is discarded only after a yes" {
  tab = open_with(Design {})
  store_shelf(tab, [Piece { design: coarse(:eye) }, Piece { design: two_rings(), steps_done: 7 }])
  click_all(tab, ["Discard design 1", "Cancel"])
  expect tab.texts(css(".kept li")) == ["Design 1", "Design 2 7 steps wound"]
  click_all(tab, ["Discard design 1", "Discard", "Open design 1"])
  expect saved_design(tab) == two_rings()
  tab.click("Heart")
  expect tab.texts(css(".kept li")) == ["Design 1 7 steps wound"]
}
