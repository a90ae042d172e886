// Helpers that read back what the page shows and saves.
import json
import test_tabs { BrowserTab, css }
import ../rules/design { Design }
import ../rules/shelf { Shelf }
import ./driving { click_all }

pub fn threads_drawn(tab: BrowserTab) -> Int { tab.count(css(".board .threads line")) }

pub fn count_in_shade(tab: BrowserTab, selector: Str, shade: Str) -> Int {
  tab.count(css("{selector}[stroke='{shade}ff']"))
}

pub fn is_on_pale(tab: BrowserTab, picture: Str) -> Bool {
  is_pale = tab.count(css("{picture}.on-pale")) == 1
  expect is_pale != (tab.count(css("{picture}.on-dark")) == 1)
  is_pale
}

pub fn shown_step(tab: BrowserTab) -> Text { tab.texts(css(".step-card .count")).join("") }

pub fn refusals(tab: BrowserTab) -> List<Text> { tab.texts(css(".danger")) }

pub fn saved_design(tab: BrowserTab) -> Design {
  json.decode<Design>(tab.stored(:unsent, "design") else panic("no design is saved"))
}

pub fn kept_designs(tab: BrowserTab) -> List<Design> {
  saved = tab.stored(:unsent, "shelf") else return []
  json.decode_saved<Shelf>(saved).entries.map(entry => entry.design)
}

pub fn steps_as_text(tab: BrowserTab) -> Text {
  click_all(tab, ["Pattern sheet", "Steps as text", "Close"])
  (tab.downloads().last() else panic("nothing was downloaded")).text()
}
