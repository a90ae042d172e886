// "Wind by hand" gives the printed list, one step at a time.
import test_tabs { BrowserTab, css }
import ../rules/design { Design }
import ../rules/shelf { Entry }
import ../test_helpers/driving { open_with, open_workbench, store_shelf }
import ../test_helpers/following {
  expect_pulled_all_the_way, expect_threads, nails_drawn, printed_list,
}
import ../test_helpers/reading { shown_step }
import ../test_helpers/samples { coarse, two_rings }

with test_tabs

fn nails_of_move(tab: BrowserTab) -> List<Text> { tab.texts(css(".move .from, .move .to")) }

// The number of the nail that the tag stands beside, going by its bearing on a circle of 48 nails.
fn tagged_nail(tab: BrowserTab) -> Text {
  [x, y] = ["x", "y"].filter_map(name => tab.attribute(css(".next-step text"), name)?.to_float())
    else panic("there's no tag")
  "{(x.atan2(-y).to_degrees() / 7.5).round().to_int_clamped().floor_mod(48) + 1}"
}

test "the card, the list and the frame agree at each step" {
  tab = open_workbench()
  expect tab.is_disabled("Back") and tab.is_focused("Next step")
  start = nails_of_move(tab)[0]
  expect tab.texts(css(".step-card .note"))[0] == "Tie on jade at nail {start}."

  var nail = start
  for done, threads in [0, 1, 2, 3, 3, 4] {
    [from, to] = nails_of_move(tab) else panic("the card shows no move")
    expect shown_step(tab) == "Jade, step {done + 1} of 122" and from == nail
    expect tab.texts(css("[aria-current=step] .sentence")) == tab.texts(css(".move"))
    expect tab.texts(css(".next-step text")) == [to] and tab.count(css(".wound line")) == threads

    expect tagged_nail(tab) == to

    // The first three steps make a triangle.
    if done == 2 { expect to == start }
    nail = to
    tab.click("Next step")
  }

  tab.click("Back")
  expect shown_step(tab) == "Jade, step 6 of 122"
}

test "winding by hand gives every step of the printed list, in words and on the frame" {
  set_time_limit(240s)
  tab = open_with(coarse(:eye))
  (moves, nails) = (printed_list(tab), nails_drawn(tab, ".board"))
  expect Set.of(moves.map(move => move.way)).size == 3
  tab.click("Get the steps")
  expect nails_drawn(tab, ".board") == nails
  expect_threads(tab, ".to-come", moves, nails)

  for done, move in moves {
    expect shown_step(tab) == "{move.color.first_label}, step {done + 1} of {moves.size}"
    expect tab.texts(css(".move")) == [move.sentence()]
    expect tab.texts(css("[aria-current=step] > *")) == ["{done + 1}.", move.sentence()]

    var knots = List<Text>()
    if done == 0 or moves[done - 1].color != move.color {
      knots.push("Tie on {move.color.name} at nail {move.from}.")
    }

    if moves.get(done + 1)?.color != move.color {
      knots.push("Tie off {move.color.name} at nail {move.to}.")
    }

    expect tab.texts(css(".step-card .note")).filter(note => not note.is_empty()) == knots
    expect tab.texts(css("li:has([aria-current=step]) .knot")) == knots

    expect_pulled_all_the_way(tab, move, nails)
    expect tab.count(css(".wound .threads > *")) == done
    if done == moves.size / 2 { expect_threads(tab, ".wound", moves[..done], nails) }
    tab.click("Next step")
  }

  expect tab.is_visible("All wound. Hang it up!") and tab.count(css(".next-step")) == 0
  expect_threads(tab, ".wound", moves, nails)
}

test "it says when to change color, and when it's finished" {
  tab = open_workbench()
  store_shelf(tab, [Entry { design: two_rings(), steps_done: 62 }])
  nail = nails_of_move(tab)[1]
  expect tab.texts(css(".step-card .note")).has("Tie off jade at nail {nail}.")
  tab.click("Next step")
  expect shown_step(tab) == "Gold, step 64 of 122"
  expect tab.texts(css(".step-card .note")).has("Tie on gold at nail {nail}.")
  store_shelf(tab, [Entry { design: two_rings(), steps_done: 121 }])
  tab.click("Next step")
  expect tab.is_visible("All wound. Hang it up!") and tab.is_disabled("Next step")
  expect tab.count(css(".wound line")) == 96
}

test "it says how much of each color to cut" {
  expect open_workbench().texts(css(".to-cut li")) == ["19 m jade", "15 m gold"]
}

test "an empty design says what to do" {
  tab = open_with(Design {})
  expect tab.is_disabled("Get the steps")
  tab.click("Wind by hand")
  expect tab.is_visible("There's nothing to wind yet. Draw a curve first.")
}
