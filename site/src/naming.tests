// A crafter knows a color by its name, so no two threads have the same one.
import codec
import json
import test_tabs { css, open_tab }
import ./rules/design { Design }
import ./rules/gallery { Example }
import ./test_helpers/driving { click_all, open_with, rename, store_old_shelf }
import ./test_helpers/reading { count_in_shade, refusals, saved_design, steps_as_text }
import ./test_helpers/samples { two_rings }

with test_tabs

test "a name that another swatch has is refused, whether that's in use or not, but a shade isn't" {
  set_time_limit(120s)
  tab = open_tab("/")
  click_all(tab, ["Clear the frame", "Jade", "Add an arc"])
  rename(tab, "Black")
  click_all(tab, ["Add an arc", "Gold"])
  before = saved_design(tab)
  for (typed, taken) in [("Black", "Black"), (" black ", "Black"), ("Ivory", "Ivory")] {
    rename(tab, typed)
    expect saved_design(tab) == before and tab.value("Thread's name") == "Gold"
    expect refusals(tab) == ["Another swatch is already called “{taken}”."]
  }

  // The last step of Undo is still the one that made the second arc gold.
  tab.click("Undo")
  expect saved_design(tab).motifs.map(motif => motif.style.color) == [:jade, :jade]
  tab.click("Redo")

  for curve in ["Curve 1", "Curve 2"] {
    tab.click(curve)
    tab.type("Thread's shade", "#111111")
  }

  expect tab.count(css(".board line")) == count_in_shade(tab, ".board line", "#111111")
  tab.click("Pattern sheet")
  cells = tab.texts(css("tbody td"))
  expect [0, 1, 3, 4, 5, 7].map(i => cells[i]) == ["Black", "135", "42 m", "Gold", "136", "43 m"]
}

test "a first name is free once it's given up, and then Reset is refused" {
  set_time_limit(120s)
  tab = open_tab("/")
  tab.click("Gold")
  rename(tab, "Amber")
  tab.type("Thread's shade", "#c2b280")
  tab.click("Jade")
  rename(tab, "Gold")
  named = saved_design(tab)
  expect (named.materials.label(:gold), named.materials.label(:jade)) == ("Amber", "Gold")

  click_all(tab, ["Amber", "Reset"])
  expect saved_design(tab) == named and tab.value("Thread's shade") == "#c2b280"
  expect refusals(tab) == ["“Amber” can't be reset while another swatch is called “Gold”."]

  click_all(tab, ["Gold", "Reset", "Amber", "Reset"])
  expect saved_design(tab) == Example.whirl.design() and refusals(tab) == []
}

test "a name with nothing visible counts as empty" {
  tab = open_with(two_rings())
  rename(tab, "\u{200b}")
  expect saved_design(tab) == two_rings()
  expect refusals(tab) == ["A name must have 1 to 20 characters, not counting spaces at its ends."]
}

// Whirl, as an earlier version of the page saved it with these names.
fn old_whirl(names: Str) -> Text {
  plain = json.encode(Example.whirl.design())
  expect plain.contains(`"names":[]`)
  plain.replace(`"names":[]`, `"names":` + names)
}

const both_black = `[["gold","Black"],["jade","Black"]]`

test "an old link with one name twice opens with the same steps, under two names" {
  set_time_limit(120s)
  (names, jade, gold) =
    each((both_black, "Black", "Black 2"), (`[["jade","gold"]]`, "gold 2", "gold"))
  tab = open_tab("/#{codec.base64_url(old_whirl(names))}")
  expect tab.is_visible("547 / 547")
  text = steps_as_text(tab)
  expect text.lines().has("Tie on {jade} at nail 40.")
  expect text.lines().has("Tie on {gold} at nail 165.")
}

test "an old kept design with one name twice is still one entry, with its place" {
  set_time_limit(120s)
  tab = open_with(Design {})
  whirl = old_whirl(both_black)
  store_old_shelf(tab, [whirl], steps_done: 3)
  if each(false, true) {
    tab.visit("/#{codec.base64_url(whirl)}")
  } else {
    tab.click("Open design 1")
  }

  tab.click("Wind by hand")
  expect tab.is_visible("Black, step 4 of 547")
  expect tab.texts(css(".to-cut li")).count(line => line.ends_with(" m Black 2")) == 1
  click_all(tab, ["Draw", "Heart"])
  expect tab.texts(css(".kept li")) == ["Design 1 3 steps wound"]
}

// A press of the mouse leaves the field, and its click goes to what's there when it's let go.
test "the click that leaves a refused name does its own job, and the reason stays" {
  set_time_limit(120s)
  tab = open_tab("/")
  tab.resize(1280, 1000)
  tab.type("Thread's name", "abcdefghijklmnopqrstu")
  pale = tab.bounding_box("Pale")
  if each(false, true) {
    tab.tap("Pale")
  } else {
    tab.point_at("Pale", pale.width / 2.0, pale.height / 2.0)
    tab.pointer_down()
    tab.pointer_up()
  }

  expect tab.count(css(".board.on-pale")) == 1
  expect refusals(tab) == ["A name must have 1 to 20 characters, not counting spaces at its ends."]
}
