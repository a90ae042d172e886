import json
import test_tabs { css }
import ../reading { open_with, saved_design }
import ../rules/samples { coarse, two_rings }
import ../rules/shelf { Shelf }

with test_tabs

test "a design is kept once, and an example or an empty frame isn't kept" {
  tab = open_with(Design {})
  for button in ["Heart", "Clear the frame", "Eye"] { tab.click(button) }
  expect not tab.is_visible("Kept designs")
  for button in ["Square", "Heart", "Undo", "Star"] { tab.click(button) }
  expect tab.is_visible("Kept designs") and tab.texts(css(".kept li")) == ["Design 1"]
}

test "a kept design shows its place, and is discarded only after a yes" {
  tab = open_with(Design {})
  pieces: List<Piece> = [
    Piece { design: coarse(:eye) },
    Piece { design: two_rings(), steps_done: 7 },
  ]
  tab.store(:unsent, "shelf", json.encode(Shelf.of(pieces)))
  for button in ["Discard design 1", "Cancel"] { tab.click(button) }
  expect tab.texts(css(".kept li")) == ["Design 1", "Design 2 7 steps wound"]
  for button in ["Discard design 1", "Discard", "Open design 1"] { tab.click(button) }
  expect saved_design(tab) == two_rings()
  tab.click("Heart")
  expect tab.texts(css(".kept li")) == ["Design 1 7 steps wound"]
}
