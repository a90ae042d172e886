// Helpers for the page tests, which set the page up and read it back.
import json
import test_tabs { BrowserTab, css, open_blank_tab }
import ./rules/design { Design }

pub fn open_with(design: Design) -> BrowserTab {
  tab = open_blank_tab()
  tab.visit("/")
  tab.store(:local, "design", json.encode(design))
  tab.reload()
  tab
}

pub fn threads_drawn(tab: BrowserTab) -> Int { tab.count(css(".board .threads line")) }
