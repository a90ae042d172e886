// "Kept designs" loses nothing that a crafter makes. One of them changes only when the crafter
// recolors that very design, or undoes or redoes that.
import json
import random
import test_tabs { BrowserTab, css, open_tab }
import ../rules/design { Design }
import ../rules/gallery { Example }
import ../rules/link
import ../rules/materials { Board, Materials, Shade }
import ../rules/shelf { Entry }
import ../test_helpers/driving { click_all, drag, open_with, rename, store_old_shelf, store_shelf }
import ../test_helpers/kept_designs_model { Model, actions, take_action }
import ../test_helpers/reading { is_on_pale, kept_designs, saved_design, shown_step, steps_as_text }
import ../test_helpers/samples { black_heart, coarse, two_rings }

with test_tabs

test "a design is kept once, and an example or an empty frame isn't kept" {
  tab = open_with(Design {})
  click_all(tab, ["Heart", "Clear the frame", "Eye"])
  expect not tab.is_visible("Kept designs")
  click_all(tab, ["Square", "Heart", "Undo", "Star"])
  expect tab.is_visible("Kept designs") and tab.texts(css(".kept li")) == ["Design 1"]
}

test "a kept design shows its place, and is discarded only after a yes" {
  tab = open_with(Design {})
  store_shelf(tab, [Entry { design: coarse(:eye) }, Entry { design: two_rings(), steps_done: 7 }])
  click_all(tab, ["Discard design 1", "Cancel"])
  expect tab.texts(css(".kept li")) == ["Design 1", "Design 2 7 steps wound"]
  click_all(tab, ["Discard design 1", "Discard", "Open design 1"])
  expect saved_design(tab) == two_rings()
  tab.click("Heart")
  expect tab.texts(css(".kept li")) == ["Design 1 7 steps wound"]
}

// The designs that the page offers on the next visit, beginning with the one that it opens with.
fn designs_after_reload(tab: BrowserTab) -> List<Design> {
  tab.reload()
  var designs: List<Design> = [saved_design(tab)]
  for position in 1..=tab.count(css(".kept li")) {
    tab.click(css(".kept li:nth-child({position}) .open"))
    designs.push(saved_design(tab))
  }

  designs
}

test "a design outlasts a look at an example" {
  tab = open_with(two_rings())
  tab.click("Heart")
  expect designs_after_reload(tab) == [Example.heart.design(), two_rings()]
}

test "a design that's partly wound outlasts a stray drag of its curve" {
  set_time_limit(120s)
  tab = open_with(two_rings())
  click_all(tab, ["Get the steps", "Next step", "Draw", "Curve 2"])
  drag(tab, [(1500, 0), (1700, 0)])
  expect designs_after_reload(tab)[1..] == [two_rings()]
  tab.click("Get the steps")
  expect tab.is_visible("Jade, step 2 of 122")
}

type Replacing = example | clear | link | link_in_another_tab | kept_design

fn accept_link(tab: BrowserTab, design: Design) {
  tab.visit("/#{link.pack(design)}")
  tab.click("Open it")
}

test "a design is still there on the next visit, whatever has taken its place" {
  set_time_limit(240s)
  tab = open_with(two_rings())
  var made = List<Design>()
  for i, way in [each(Replacing.all), each(Replacing.all)] {
    tab.click("Add an arc")
    made.push(saved_design(tab))
    shared = Design { ..two_rings(), tolerance: 30 + i }
    match way {
      :example => tab.click("Nautilus")
      :clear => tab.click("Clear the frame")
      :link => accept_link(tab, shared)
      :link_in_another_tab => accept_link(open_tab("/"), shared)
      :kept_design => {
        if tab.count(css(".kept li")) == 0 { return }
        tab.click(css(".kept .open"))
      }
    }

    expect saved_design(tab) != made[i]
  }

  expect designs_after_reload(tab)[1..] == made
}

test "winding an example leaves a recoloring of it as it was, in one entry" {
  set_time_limit(120s)
  tab = open_with(black_heart())
  click_all(tab, ["Heart", "Get the steps", "Next step"])
  expect designs_after_reload(tab) == [Example.heart.design(), black_heart()]
  tab.click("Get the steps")
  expect tab.is_visible("Black, step 2 of 342")
}

test "going back and forth between two colorings by Undo and Redo overwrites neither" {
  set_time_limit(120s)
  tab = open_with(black_heart())
  click_all(tab, ["Heart", "Undo", "Redo", "Open design 1", "Undo"])
  expect designs_after_reload(tab) == [Example.heart.design(), black_heart()]
}

test "a link to the same curves in other colors doesn't cost the crafter their own" {
  set_time_limit(120s)
  tab = open_with(black_heart())
  red = Design { ..black_heart(), materials: black_heart().materials.with_shade(:rose, "#cc0000") }
  accept_link(tab, red)
  tab.click("Star")
  expect designs_after_reload(tab)[1..] == [black_heart(), red]
}

test "recoloring a design partway, or undoing that, keeps its place and its one entry" {
  set_time_limit(240s)
  tab = open_tab("/")
  click_all(tab, ["Get the steps", "Next step", "Next step", "Next step", "Draw"])
  tab.click("Jade")
  rename(tab, "Navy 823")
  click_all(tab, ["Pale", "Wind by hand"])
  expect tab.is_visible("Navy 823, step 4 of 547") and is_on_pale(tab, ".board")
  expect tab.texts(css(".move")) == ["133 around counterclockwise to 132"]

  click_all(tab, ["Next step", "Next step", "Draw"])
  expect tab.texts(css(".kept li")) == ["Design 1 5 steps wound"] and is_on_pale(tab, ".kept svg")
  click_all(tab, ["Undo", "Undo"])
  for _ in 0..2 {
    expect tab.texts(css(".kept li")) == ["Design 1 5 steps wound"]
    expect not is_on_pale(tab, ".kept .current svg")
    tab.click("Wind by hand")
    expect tab.is_visible("Jade, step 6 of 547") and not is_on_pale(tab, ".board")
    tab.reload()
  }
}

test "a design that's recolored in one tab is wound on in another, and reopens in its new colors" {
  set_time_limit(240s)
  (tab, other) = (open_with(two_rings()), open_tab("/"))
  click_all(other, ["Get the steps", "Next step"])
  tab.click("Jade")
  rename(tab, "Navy")
  other.click("Next step")
  tab.type("Thread's shade", "#1b2a49")
  other.click("Next step")
  expect other.is_visible("Navy, step 4 of 122")

  navy = saved_design(tab)
  click_all(tab, ["Heart", "Open design 1"])
  expect saved_design(tab) == navy and tab.texts(css(".kept li")) == ["Design 1 3 steps wound"]
}

fn heart_in(shade: Shade, board: Board = :dark) -> Design {
  Design { ..Example.heart.design(), materials: Materials { board }.with_shade(:rose, shade) }
}

const rose: Shade = "#ff77b0"

test "choosing a kept design's board and undoing that leaves it as it was" {
  set_time_limit(120s)
  tab = open_tab("/")
  click_all(tab, ["Heart", "Pale", "Heart", "Pale", "Undo"])
  expect kept_designs(tab) == [heart_in(rose, board: :pale)]
}

// It leaves the picker open, at black.
fn go_down_to_black(tab: BrowserTab) {
  // Measuring moves the test to Chromium, which has a real picker for the keys to move in.
  expect tab.bounding_box("Thread's shade").height >= 24.0
  tab.click("Thread's shade")
  for _ in 0..8 { tab.press("ctrl+down") }
  expect saved_design(tab) == heart_in("#000000")
}

test "passing through a kept shade in the picker leaves that design as it was" {
  set_time_limit(120s)
  tab = open_tab("/")
  click_all(tab, ["Heart", "Rose"])
  tab.type("Thread's shade", "#000000")
  tab.click("Heart")
  go_down_to_black(tab)
  for key in each(["escape", "escape"], ["ctrl+up", "enter"]) { tab.press(key) }
  expect saved_design(tab) != heart_in("#000000") and kept_designs(tab) == [heart_in("#000000")]
  tab.click("Undo")
  tab.reload()
  expect kept_designs(tab) == [heart_in("#000000")]

  // Once it's opened, it follows, on a later visit too.
  tab.click("Open design 1")
  tab.reload()
  tab.click("Pale")
  expect kept_designs(tab) == [heart_in("#000000", board: :pale)]
  tab.click("Undo")
  expect kept_designs(tab) == [heart_in("#000000")]
}

test "the design that's open follows the picker through another kept design's shade" {
  set_time_limit(120s)
  tab = open_tab("/")
  click_all(tab, ["Heart", "Rose"])
  for shade in ["#000000", "#b6547c"] {
    tab.type("Thread's shade", shade)
    tab.click("Heart")
  }

  tab.click("Open design 2")
  go_down_to_black(tab)
  for key in ["ctrl+up", "ctrl+up", "enter"] { tab.press(key) }
  expect kept_designs(tab) == [heart_in("#000000"), saved_design(tab)]
  tab.click("Undo")
  expect kept_designs(tab) == [heart_in("#000000"), heart_in("#b6547c")]
}

test "undoing the changes from before a design was kept leaves it as it was" {
  set_time_limit(120s)
  tab = open_tab("/")
  click_all(tab, ["Heart", "Rose"])
  tab.type("Thread's shade", "#111111")
  rename(tab, "Black")
  click_all(tab, ["Pale", "Clear the frame", "Undo", "Undo", "Undo", "Undo", "Undo"])
  expect saved_design(tab) == Example.whirl.design()
  tab.reload()
  tab.click("Open design 1")
  expect saved_design(tab) == black_heart()
  expect steps_as_text(tab).lines().has("Cut 145 m of Black.")
}

test "after an update, the entry on the screen is the one that's open, and no other is" {
  set_time_limit(120s)
  (black, pale) = (heart_in("#000000"), heart_in(rose, board: :pale))
  is_open = each(false, true)
  tab = open_with(if is_open { pale } else { heart_in(rose) })
  store_old_shelf(tab, [json.encode(black), json.encode(pale)], steps_done: 3)
  tab.reload()
  click_all(tab, ["Pale", "Dark"])
  expect kept_designs(tab) == [black, if is_open { heart_in(rose) } else { pale }]
  click_all(tab, ["Discard design 1", "Discard"])
  expect tab.texts(css(".kept li")) == ["Design 1 3 steps wound"]
}

test "an example opens the entry that's identical to it" {
  set_time_limit(120s)
  tab = open_tab("/")
  click_all(tab, ["Heart", "Get the steps", "Next step", "Draw", "Eye", "Heart", "Pale"])
  expect kept_designs(tab) == [heart_in(rose, board: :pale)]
}

// Whether each kept design is marked as the design on the screen.
fn marks(tab: BrowserTab) -> List<Bool> {
  List.filled_by(tab.count(css(".kept li")), i => {
    tab.count(css(".kept li.current:nth-child({i + 1})")) == 1
  })
}

test "one that's recolored to match another is still its own entry, after a reload too" {
  set_time_limit(120s)
  tab = open_tab("/")
  click_all(tab, ["Heart", "Pale", "Heart", "Rose"])
  tab.type("Thread's shade", "#000000")
  click_all(tab, ["Heart", "Open design 2", "Rose", "Reset", "Pale"])
  pale = heart_in(rose, board: :pale)
  expect kept_designs(tab) == [pale, pale] and marks(tab) == [true, true]
  tab.reload()
  tab.click("Dark")
  expect kept_designs(tab) == [pale, heart_in(rose)] and marks(tab) == [false, true]
}

test "a kept design doesn't follow a recoloring that's made on another frame" {
  set_time_limit(120s)
  tab = open_tab("/")
  click_all(tab, ["Wind by hand", "Next step", "Next step", "Next step"])
  click_all(tab, ["Draw", "Oval", "Pale", "Circle"])
  expect tab.texts(css(".kept li")) == ["Design 1 3 steps wound"]
  expect not is_on_pale(tab, ".kept svg")
  tab.click("Wind by hand")
  expect shown_step(tab) == "Jade, step 4 of 547"
  click_all(tab, ["Draw", "Undo", "Undo", "Undo", "Pale"])
  expect is_on_pale(tab, ".kept svg")
}

test "a kept design changes just when it's open and recolored, or that's undone or redone" {
  set_time_limit(240s)
  tabs = [open_with(two_rings()), open_tab("/")]
  var model = Model { design: two_rings() }, rng = random.new(each(1..=6))
  for _ in 0..80 {
    tab = tabs[model.tab]
    take_action(actions[rng.below(actions.size)], rng.below(60), tab, edit model)
    expect saved_design(tab) == model.design
    expect kept_designs(tab) == model.kept()
    expect tab.count(css(".kept li")) == model.kept().size
  }
}
