// Helpers for the page tests, which set the page up and read it back.
import json
import test_tabs { BrowserTab, css, open_blank_tab }
import ./rules/design { Design }
import ./rules/shelf { Shelf }

pub fn open_with(design: Design) -> BrowserTab {
  tab = open_blank_tab()
  tab.visit("/")
  tab.store(:unsent, "design", json.encode(design))
  tab.reload()
  tab
}

pub fn threads_drawn(tab: BrowserTab) -> Int { tab.count(css(".board .threads line")) }

pub fn saved_design(tab: BrowserTab) -> Design {
  json.decode<Design>(tab.stored(:unsent, "design") else panic("no design is saved"))
}

pub fn kept_designs(tab: BrowserTab) -> List<Design> {
  saved = tab.stored(:unsent, "shelf") else return []
  json.decode_saved<Shelf>(saved).pieces.map(piece => piece.design)
}

// Presses at the first place and moves through the rest, without letting go.
pub fn begin_drag(tab: BrowserTab, places: [(Int, Int)]) {
  for i, (x, y) in places {
    tab.point_at(css(".board"), F64(x), F64(y))
    if i == 0 { tab.pointer_down() }
  }
}

pub fn drag(tab: BrowserTab, places: [(Int, Int)]) {
  begin_drag(tab, places)
  tab.pointer_up()
}

// The parabola y = x² / 2000 - 1000.
pub fn arch() -> List<(Int, Int)> {
  List.filled_by(11, i => (i * 320 - 1600, (i * 320 - 1600).pow(2) / 2000 - 1000))
}

pub fn steps_as_text(tab: BrowserTab) -> Text {
  for button in ["Pattern sheet", "Steps as text", "Close"] { tab.click(button) }
  (tab.downloads().last() else panic("nothing was downloaded")).text()
}
