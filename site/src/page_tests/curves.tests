// The list of curves, their styles and their handles.
import test_tabs { css }
import ../rules/design { Design }
import ../rules/frame { Frame }
import ../test_helpers/driving { open_with }
import ../test_helpers/reading { count_in_shade, saved_design, threads_drawn }
import ../test_helpers/samples { ring, two_rings }

with test_tabs

test "each curve is listed with its own threads, and can be deleted" {
  tab = open_with(two_rings().adding(ring(3200.0, :rose)))
  expect tab.texts(css(".curves .count")) == ["48 threads", "48 threads", "0 threads"]
  expect tab.count(css(".curves .warning")) == 1
  tab.click("Delete curve 1")
  expect saved_design(tab).motifs.map(motif => motif.style.color) == [:jade, :rose]
  expect threads_drawn(tab) == 48
}

test "deleting a curve doesn't leave another one selected in its place" {
  tab = open_with(two_rings())
  tab.click("Curve 1")
  expect tab.is_visible("Style of curve 1")
  tab.click("Delete curve 1")
  expect tab.is_visible("Style of the next curve you draw")
}

test "a style goes to the selected curve, and to no other" {
  tab = open_with(two_rings())
  tab.click("Curve 2")
  tab.click("Rose")
  expect count_in_shade(tab, ".threads line", "#ff77b0") == 48
  tab.type("Density", "10")
  [gold, rose] = saved_design(tab).motifs else panic("a curve was lost")
  expect gold == two_rings().motifs[0] and rose.style.density == 10
  expect count_in_shade(tab, ".threads line", "#ff77b0") < 30
}

test "with nothing selected, a style goes to the next curve" {
  tab = open_with(two_rings())
  tab.click("Coral")
  tab.click("Mirror")
  tab.type("Copies", "3")
  expect saved_design(tab) == two_rings()
  tab.click("Add an arc")
  style = saved_design(tab).motifs[2].style
  expect (style.color, style.is_mirrored, style.copies) == (:coral, true, 3)
  expect tab.count(css(".handle")) == 3 and tab.count(css(".guide")) == 6
}

test "no arc can be added to a full design" {
  tab = open_with(Design { ..two_rings(), motifs: List.filled(11, ring(1500.0, :jade)) })
  tab.click("Add an arc")
  expect tab.is_disabled("Add an arc")
}

test "a ring can be made without a pointer" {
  tab = open_with(Design {})
  tab.press_in("Add an arc", "enter")
  tab.press_in("Add a handle", "enter")
  tab.press_in("Loop", "space")
  curve = saved_design(tab).motifs[0].curve
  expect curve.is_closed and curve.handles.size == 4
}

// A curve is just its handles, and whether it's closed.
test "the keyboard reaches every count of handles, and places one as finely as a pointer can" {
  set_time_limit(120s)
  tab = open_with(Design { frame: Frame { nail_count: 48 } })
  tab.press_in("Add an arc", "enter")
  is_closed = each(false, true)
  if is_closed { tab.press_in("Loop", "space") }

  for count in 4..=24 {
    tab.press_in("Add a handle", "enter")
    curve = saved_design(tab).motifs[0].curve
    expect Set.of(curve.handles).size == count and curve.is_closed == is_closed
  }

  expect tab.is_disabled("Add a handle")
  for count in reverse 3..24 {
    tab.press_in("Remove a handle", "enter")
    expect tab.count(css(".handle")) == count
  }

  expect tab.is_disabled("Remove a handle")

  // It began at (-1800, 600), and a pixel is about ten units.
  for key in ["right", "shift+left", "shift+up"] {
    tab.press_in("Handle 1, which the arrow keys move", key)
  }

  handle = saved_design(tab).motifs[0].curve.handles[0]
  expect (handle.x, handle.y) == (-1765, 595)
}
