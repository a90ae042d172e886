// A pull of a slider is one change. On a phone, a swipe that scrolls the page changes nothing,
// wherever it begins.
import test_tabs { BrowserTab, css, open_tab }
import ../test_helpers/driving { click_all, open_on_a_touch_screen, open_with, slider }
import ../test_helpers/reading { saved_design }
import ../test_helpers/samples { two_rings }

with test_tabs

fn reading_after(tab: BrowserTab, label: Str, key: Str) -> Text? {
  tab.press_in(slider(label), key)
  tab.attribute(slider(label), "aria-valuetext")
}

test "each slider runs from one of its limits to the other" {
  set_time_limit(120s)
  tab = open_tab("/")
  tab.click("Clear the frame")
  for (label, least, most) in [
    ("Nails", "48", "360"),
    ("Size", "20 cm", "120 cm"),
    ("Tolerance", "0.5 mm", "5.0 mm"),
    ("Copies", "just one", "8 around"),
  ] {
    expect reading_after(tab, label, "home") == least and reading_after(tab, label, "end") == most
  }
}

test "Density has twelve stops, and a word for each three" {
  set_time_limit(120s)
  tab = open_tab("/")
  tab.click("Clear the frame")
  for stop in 0..12 {
    reading = reading_after(tab, "Density", if stop == 0 { "home" } else { "right" })
    expect reading == ["airy", "light", "full", "dense"][stop / 3]
    expect tab.value("Density") == "{10 + 10 * stop}"
  }

  expect reading_after(tab, "Density", "end") == "dense" and tab.value("Density") == "120"
}

test "one pull of a slider is undone in one step" {
  tab = open_with(two_rings())
  tab.type("Size", "70")
  for x in [90.0, 60.0, 30.0, 1.0] {
    tab.point_at(slider("Size"), x, 8.0)
    if x == 90.0 { tab.pointer_down() }
  }

  tab.pointer_up()
  expect saved_design(tab).frame.size == 20
  tab.click("Undo")
  expect saved_design(tab).frame.size == 70
  tab.click("Undo")
  expect saved_design(tab) == two_rings() and tab.value("Size") == "40"
}

fn open_on_a_phone() -> BrowserTab {
  tab = open_on_a_touch_screen()
  tab.resize(390, 844)
  tab
}

fn scroll_to_the_bottom(tab: BrowserTab) { tab.scroll_by(css("footer"), 0.0, 2000.0) }

fn page_top(tab: BrowserTab) -> F64 { tab.bounding_box(css("h1")).y }

test "scrolling from a slider leaves the frame and the place as they were" {
  set_time_limit(120s)
  tab = open_on_a_phone()
  click_all(tab, ["Get the steps", "Next step", "Next step", "Next step", "Draw"])

  for (label, amount) in [
    ("Nails", "240"), ("Size", "60"), ("Tolerance", "20"), ("Density", "80"),
  ] {
    scroll_to_the_bottom(tab)
    (top, x) = (page_top(tab), 195.0 - tab.bounding_box(slider(label)).x)
    tab.finger_down(slider(label), x, 12.0)
    tab.finger_move(slider(label), x, 112.0)
    tab.finger_up()
    expect page_top(tab) > top
    expect tab.value(slider(label)) == amount and tab.is_disabled("Undo")
  }

  tab.click("Wind by hand")
  expect tab.is_visible("Jade, step 4 of 547")
  expect tab.texts(css(".move")) == ["133 around counterclockwise to 132"]
}

test "a sideways drag or a tap sets a slider, as one step of Undo" {
  set_time_limit(120s)
  tab = open_on_a_phone()
  scroll_to_the_bottom(tab)
  nails = slider("Nails")
  thumb = 8.0 + (tab.bounding_box(nails).width - 16.0) * (240.0 - 48.0) / (360.0 - 48.0)
  tab.finger_down(nails, thumb, 12.0)
  tab.finger_move(nails, thumb - 50.0, 14.0)
  partway = saved_design(tab).frame.nail_count
  tab.finger_move(nails, thumb - 100.0, 20.0)
  tab.finger_up()
  dragged = saved_design(tab).frame.nail_count
  expect dragged < partway < 240 and tab.value(nails) == "{dragged}"

  tab.tap(nails)
  expect (saved_design(tab).frame.nail_count - 204).abs() <= 2
  for count in [dragged, 240] {
    tab.click("Undo")
    expect saved_design(tab).frame.nail_count == count and tab.value(nails) == "{count}"
  }

  expect tab.is_disabled("Undo")
}

// Each is the finger's stops, in pixels across and along the scroll. They're straight, slanting,
// exactly diagonal, begun with a wobble, and turning sideways later.
const swipes: List<List<(F64, F64)>> = [
  [(0.0, 90.0)],
  [(-40.0, 90.0)],
  [(60.0, 60.0)],
  [(12.0, 0.0), (0.0, 90.0)],
  [(0.0, 50.0), (-70.0, 60.0)],
]

// All that the page shows and saves. The screen has each slider's value, and Undo and Redo.
fn everything(tab: BrowserTab) -> (Text, List<Text?>) {
  (tab.screen(), tab.stored_keys(:unsent).sorted().map(key => tab.stored(:unsent, key)))
}

test "no swipe that scrolls changes anything, from any slider" {
  set_time_limit(240s)
  tab = open_on_a_phone()
  click_all(tab, ["Heart", "Rectangle", "Pale", "Undo"])
  if each(false, true) { tab.click("Curve 1") }
  tab.type("Steps shown", "7")
  labels = ["Steps shown", "Density", "Copies", "Nails", "Width", "Height", "Tolerance"]
  expect tab.count(css("input[type=range]")) == labels.size

  before = everything(tab)
  for label in labels {
    // The first is near the top of the page, so it's swiped up.
    way = if label == labels[0] { -1.0 } else { 1.0 }
    for i, swipe in swipes {
      tab.scroll_by(css("footer"), 0.0, 2000.0 * way)
      (top, x) = (page_top(tab), tab.bounding_box(slider(label)).width * F64(i + 1) / 6.0)
      tab.finger_down(slider(label), x, 10.0)
      start = tab.bounding_box(slider(label)).y
      for (across, along) in swipe {
        scrolled = tab.bounding_box(slider(label)).y - start
        tab.finger_move(slider(label), x + across, 10.0 + along * way - scrolled)
      }

      tab.finger_up()
      expect page_top(tab) != top
      expect everything(tab) == before
    }
  }

  tab.click("Redo")
  expect tab.count(css(".board.on-pale")) == 1
  for _ in 0..3 { tab.click("Undo") }
  expect tab.is_disabled("Undo")

  // The keys still work after a scroll.
  tab.press_in(slider("Nails"), "right")
  expect saved_design(tab).frame.nail_count == 241
}
