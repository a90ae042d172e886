// Helpers that set the page up and work its controls.
import json
import test_tabs { BrowserTab, css, open_blank_tab, open_tab }
import ../rules/design { Design }
import ../rules/shelf { Entry, Shelf }
import ./samples { two_rings }

pub fn open_with(design: Design) -> BrowserTab {
  tab = open_blank_tab()
  tab.visit("/")
  tab.store(:unsent, "design", json.encode(design))
  tab.reload()
  tab
}

pub fn open_on_a_touch_screen() -> BrowserTab {
  tab = open_blank_tab()
  tab.add_touch_screen()
  tab.visit("/")
  tab
}

pub fn open_workbench() -> BrowserTab {
  tab = open_with(two_rings())
  tab.click("Get the steps")
  tab
}

// Presses "Copy link", and opens that in a browser that has nothing saved.
pub fn open_its_link_elsewhere(tab: BrowserTab) -> BrowserTab {
  tab.click("Copy link")
  (_, fragment) = (tab.copied() else panic("nothing was copied")).cut('#')
  open_tab("/#{fragment else panic("the link holds no design")}", browser: "friend")
}

pub fn store_shelf(tab: BrowserTab, entries: [Entry]) {
  tab.store(:unsent, "shelf", json.encode(Shelf.of(entries)))
}

// It's spelled as the page saved it before there were ids. Each design is given as JSON.
pub fn store_old_shelf(tab: BrowserTab, designs: [Text], steps_done: Int) {
  saved = designs.map(design => "\{\"design\":{design},\"steps_done\":{steps_done}}")
  tab.store(:unsent, "shelf", "\{\"pieces\":[{saved.join(",")}]}")
}

pub fn click_all(tab: BrowserTab, buttons: [Str]) {
  for button in buttons { tab.click(button) }
}

// Names the swatch that's chosen.
pub fn rename(tab: BrowserTab, name: Str) {
  tab.type("Thread's name", name)
  tab.press("enter")
}

pub fn slider(label: Str) -> Text { css("input[type=range][aria-label='{label}']") }

// The button for a step, in the list of "Wind by hand".
pub fn step_row(step: Int) -> Text { css("button[aria-label^='Go to step {step}:']") }

// Presses at the first place and moves through the rest, without letting go.
pub fn begin_drag(tab: BrowserTab, places: [(Int, Int)]) {
  for i, (x, y) in places {
    tab.point_at(css(".board"), F64(x), F64(y))
    if i == 0 { tab.pointer_down() }
  }
}

pub fn drag(tab: BrowserTab, places: [(Int, Int)]) {
  begin_drag(tab, places)
  tab.pointer_up()
}

// The parabola y = x² / 2000 - 1000.
pub fn arch() -> List<(Int, Int)> {
  List.filled_by(11, i => (i * 320 - 1600, (i * 320 - 1600).pow(2) / 2000 - 1000))
}
