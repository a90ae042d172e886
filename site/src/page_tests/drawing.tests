// Drawing on the board, and selecting and reshaping a curve there.
import test_tabs { css, open_tab }
import ../rules/design { Design }
import ../test_helpers/driving { arch, begin_drag, drag, open_on_a_touch_screen, open_with }
import ../test_helpers/reading { saved_design, threads_drawn }
import ../test_helpers/samples { rectangle, ring, two_rings }

with test_tabs

test "threads appear while a curve is drawn, and the curve lands where it was drawn" {
  tab = open_with(Design {})
  expect tab.is_visible("Draw a sweeping curve")
  begin_drag(tab, arch())
  while_drawing = threads_drawn(tab)
  expect while_drawing > 30 and saved_design(tab).motifs.is_empty()
  tab.pointer_up()
  expect threads_drawn(tab) == while_drawing and not tab.is_visible("Draw a sweeping curve")
  for place in saved_design(tab).motifs[0].curve.path() {
    expect place.y.is_near(place.x * place.x / 2000.0 - 1000.0, 80.0)
  }

  tab.click("Undo")
  expect threads_drawn(tab) == 0 and tab.is_disabled("Undo")
}

test "a stroke that's too short is explained, and adds nothing" {
  tab = open_with(Design {})
  drag(tab, [(0, 0), (200, 0)])
  expect tab.is_visible("That was too short. Try a longer, sweeping curve.")
  expect tab.is_disabled("Undo")
}

test "a thirteenth curve is explained, and adds nothing" {
  set_time_limit(120s)
  tab = open_with(Design { ..two_rings(), motifs: List.filled(12, ring(1500.0, :jade)) })
  drag(tab, arch())
  expect tab.is_visible("A design has room for 12 curves. Delete one to draw another.")
  expect threads_drawn(tab) == 48
}

test "a curve that gets no threads stays in view as a guide" {
  tab = open_with(two_rings())
  expect tab.count(css(".guide")) == 0
  drag(tab, [(-3200, -2000), (-3200, -3200)])
  expect tab.count(css(".guide")) == 1
  tab.click("Show sketch")
  expect tab.count(css(".guide")) == 3
}

test "a click selects a curve, whose handle can be dragged, and a click elsewhere lets it go" {
  tab = open_with(two_rings())
  drag(tab, [(1500, 0)])
  expect tab.count(css(".handle")) == 12 and tab.is_disabled("Undo")
  drag(tab, [(1500, 0), (1700, 0), (1900, 0)])
  expect (saved_design(tab).motifs[1].curve.handles[3].x - 1900).abs() <= 15
  drag(tab, [(0, 0)])
  expect tab.count(css(".handle")) == 0
  tab.click("Undo")
  expect saved_design(tab) == two_rings()
}

test "a dragged curve's threads follow it, and leave none behind" {
  set_time_limit(120s)
  tab = open_with(two_rings())
  tab.click("Curve 2")
  begin_drag(tab, [(388, -1449), (500, -1300), (700, -1100)])
  jade = css(".board line[stroke='#4fdcb4ff']")
  while_dragging = tab.count(jade)
  expect while_dragging > 0 and while_dragging != 48 and threads_drawn(tab) == 48 + while_dragging
  tab.pointer_up()
  expect tab.count(jade) == while_dragging and threads_drawn(tab) == 48 + while_dragging
}

test "the arrow keys move a handle" {
  tab = open_with(two_rings())
  drag(tab, [(1500, 0)])
  tab.press_in("Handle 1, which the arrow keys move", "up")
  tab.press("up")
  tab.press("right")
  handle = saved_design(tab).motifs[1].curve.handles[0]
  expect (handle.x, handle.y) == (40, -1580)
}

test "a second finger doesn't disturb a stroke, and a canceled touch leaves nothing behind" {
  set_time_limit(120s)
  tab = open_on_a_touch_screen()
  tab.click("Clear the frame")
  for i, place in arch() {
    (x, y) = (F64(place.0), F64(place.1))
    if i == 0 { tab.finger_down(css(".board"), x, y) } else { tab.finger_move(css(".board"), x, y) }
  }

  drawn = threads_drawn(tab)
  tab.finger_down(css(".board"), 200.0, 300.0, finger: 2)
  tab.finger_move(css(".board"), 1500.0, 2000.0, finger: 2)
  tab.finger_up(finger: 2)
  expect drawn > 30 and threads_drawn(tab) == drawn
  tab.cancel_touch()
  expect threads_drawn(tab) == 0 and saved_design(tab).motifs.is_empty()
}

test "a drag ends harmlessly if another tab removes its curve" {
  set_time_limit(120s)
  tab = open_with(two_rings())
  other = open_tab("/")
  drag(tab, [(1500, 0)])
  begin_drag(tab, [(1500, 0), (1900, 0)])
  other.click("Clear the frame")
  tab.pointer_up()
  expect threads_drawn(tab) == 0 and saved_design(tab).motifs.is_empty()
}

test "a thin rectangle has no room for the invitation, and a new arc is made to fit it" {
  expect open_with(Design { frame: rectangle(60, 40, 200) }).count(css(".invitation")) == 1
  (width, height) = each((120, 20), (20, 120))
  tab = open_with(Design { frame: rectangle(width, height, 360) })
  expect tab.count(css(".invitation")) == 0
  tab.click("Add an arc")
  for handle in saved_design(tab).motifs[0].curve.handles {
    expect handle.x.abs() < width * 25 and handle.y.abs() < height * 25
  }

  expect threads_drawn(tab) > 20
}

test "a rectangle that's 60 cm wide has room for the invitation from 24 cm high" {
  for (height, has_room) in [(24, true), (23, false)] {
    tab = open_with(Design { frame: rectangle(60, height, 240) })
    expect tab.is_visible("Draw a sweeping curve") == has_room
  }
}

test "the hint says what a drag would do" {
  tab = open_tab("/")
  expect tab.texts(css(".hint")) == ["Drag to draw a curve. Click one to reshape it."]
  tab.click("Curve 1")
  expect tab.texts(css(".hint")) == ["Drag a handle to bend the curve, or the line to move it."]
  tab.click("Clear the frame")
  expect tab.texts(css(".hint")) == ["Drag inside the frame to draw."]
}
