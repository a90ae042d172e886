// "Watch it wind" shows the steps of the printed list, in order.
import test_tabs { css, wait }
import ../test_helpers/driving { arch, begin_drag, open_with }
import ../test_helpers/following {
  expect_pulling, expect_threads, nails_drawn, number, printed_list,
}
import ../test_helpers/reading { threads_drawn }
import ../test_helpers/samples { coarse, two_rings }

with test_tabs

test "the preview plays from a bare frame to the whole picture, and can be paused" {
  tab = open_with(two_rings())
  tab.set_frame_rate(10)
  tab.click("Watch it wind")
  expect threads_drawn(tab) == 0
  wait(4s)
  tab.click("Pause")
  paused_at = threads_drawn(tab)
  wait(2s)
  expect 5 < paused_at < 96 and threads_drawn(tab) == paused_at
  tab.click("Watch it wind")
  expect threads_drawn(tab) == paused_at
  wait(10s)
  expect threads_drawn(tab) == 96
    and tab.is_visible("122 / 122")
    and tab.is_visible("Watch it wind")
  expect tab.count(css(".next-step")) == 0
}

test "the slider shows the first so many steps" {
  tab = open_with(two_rings())
  tab.type("Steps shown", "5")

  // That's a triangle, a hop to the next nail, and one side of the next triangle.
  expect threads_drawn(tab) == 4 and tab.count(css(".threads polyline")) == 1
  expect tab.is_visible("5 / 122") and tab.count(css(".next-step")) == 1
}

test "at every frame, the preview has the list's steps so far, and is pulling the next one" {
  set_time_limit(120s)
  tab = open_with(coarse(:eye))
  (moves, nails) = (printed_list(tab), nails_drawn(tab, ".board"))
  tab.set_frame_rate(20)
  tab.click("Watch it wind")

  var reached = 0.0, farthest = Map<Text, F64>()
  for _ in 0..400 {
    if not tab.is_visible("Pause") { break }
    done = number(tab.texts(css(".position"))[0].cut(' ').0)
    expect tab.count(css(".board .threads > *")) == done
    pulled = expect_pulling(tab, moves[done], nails)

    // It never goes back, within a step or from one to another.
    expect F64(done) + min(pulled, 1.0) >= reached
    reached = F64(done) + min(pulled, 1.0)
    edit most = farthest.get_or_insert(moves[done].way, 0.0)
    most = max(most, pulled)
    wait(50ms)
  }

  for way in ["across", "clockwise", "counterclockwise"] {
    expect (farthest.get(way) else 0.0) > 0.8
  }

  expect reached > F64(moves.size - 1) and not tab.is_visible("Pause")
  expect_threads(tab, ".board", moves, nails)
}

test "wherever the slider stops, the preview has the list's steps up to there" {
  set_time_limit(120s)
  tab = open_with(coarse(:eye))
  (moves, nails) = (printed_list(tab), nails_drawn(tab, ".board"))
  for done in [moves.size - 1, 0, moves.size / 2, 1] {
    tab.type("Steps shown", "{done}")
    expect_threads(tab, ".board", moves[..done], nails)
    expect expect_pulling(tab, moves[done], nails) == 0.0
  }
}

test "changing the design stops the preview, and shows the whole of the new picture" {
  tab = open_with(two_rings())
  tab.type("Steps shown", "100")
  tab.click("Watch it wind")
  tab.click("Delete curve 1")
  expect tab.is_visible("63 / 63") and tab.value("Steps shown") == "63"
  tab.click("Undo")
  expect tab.is_visible("122 / 122") and tab.value("Steps shown") == "122"
  tab.click("Clear the frame")
  expect tab.is_disabled("Watch it wind")
}

test "beginning to draw stops the preview" {
  tab = open_with(two_rings())
  tab.click("Watch it wind")
  begin_drag(tab, arch())
  expect threads_drawn(tab) >= 96 and not tab.is_visible("Pause")
}
