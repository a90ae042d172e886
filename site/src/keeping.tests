// Nothing that a crafter makes is lost, whether it's a design or their place in winding one.
import random
import test_tabs { BrowserTab, css, open_tab }
import ./rules/design { Design }
import ./rules/frame { Shape }
import ./rules/gallery { Example }
import ./rules/link
import ./test_helpers/driving { click_all, drag, open_with }
import ./test_helpers/following { attribute, number }
import ./test_helpers/reading { saved_design }
import ./test_helpers/samples { black_heart, two_rings }

with test_tabs

test "trying a step of another design doesn't lose the place in this one" {
  set_time_limit(120s)
  tab = open_with(two_rings())
  click_all(tab, ["Get the steps", "Next step", "Next step", "Draw"])
  click_all(tab, ["Heart", "Get the steps", "Next step", "Draw", "Undo"])
  tab.click("Get the steps")
  expect tab.is_visible("Jade, step 3 of 122")
}

type Winding = next | back | change_shape | reload | change_tab

fn steps_done(tab: BrowserTab) -> Int { number(attribute(tab, "progress", "value")) }

// Each shape of frame makes a different design. A session takes seconds, so there are only a few.
test "a design's place moves only when that design is wound, in either tab" {
  set_time_limit(240s)
  tabs = [open_with(two_rings()), open_tab("/")]
  var in_use = 0, shape = Shape.circle, places = Map<Shape, Int>()
  for tab in tabs { tab.click("Get the steps") }

  var rng = random.new(each(1..=3))
  for _ in 0..30 {
    tab = tabs[in_use]
    match Winding.all[rng.below(Winding.all.size)] {
      :next => {
        tab.click("Next step")
        places.get_or_insert(shape, 0) += 1
      }
      :back => {
        tab.press("b")
        places[shape] = max((places.get(shape) else 0) - 1, 0)
      }
      :change_shape => {
        shape = Shape.all[rng.below(Shape.all.size)]
        click_all(tab, ["Draw", shape.label, "Get the steps"])
      }
      :reload => {
        tab.reload()
        tab.click("Get the steps")
      }
      :change_tab => in_use = 1 - in_use
    }

    expect steps_done(tabs[in_use]) == (places.get(shape) else 0)
  }

  for wound, place in places {
    click_all(tabs[0], ["Draw", wound.label, "Get the steps"])
    expect steps_done(tabs[0]) == place
  }
}

// The designs that the page offers on the next visit, beginning with the one that it opens with.
fn designs_after_reload(tab: BrowserTab) -> List<Design> {
  tab.reload()
  var designs: List<Design> = [saved_design(tab)]
  for row in 1..=tab.count(css(".kept li")) {
    tab.click(css(".kept li:nth-child({row}) .open"))
    designs.push(saved_design(tab))
  }

  designs
}

test "a design outlasts a look at an example" {
  tab = open_with(two_rings())
  tab.click("Heart")
  expect designs_after_reload(tab) == [Example.heart.design(), two_rings()]
}

test "a piece that's partly wound outlasts a stray drag of its curve" {
  set_time_limit(120s)
  tab = open_with(two_rings())
  click_all(tab, ["Get the steps", "Next step", "Draw", "Curve 2"])
  drag(tab, [(1500, 0), (1700, 0)])
  expect designs_after_reload(tab)[1..] == [two_rings()]
  tab.click("Get the steps")
  expect tab.is_visible("Jade, step 2 of 122")
}

test "winding an example leaves a recoloring of it as it was, in one entry" {
  set_time_limit(120s)
  tab = open_with(black_heart())
  click_all(tab, ["Heart", "Get the steps", "Next step"])
  expect designs_after_reload(tab) == [Example.heart.design(), black_heart()]
  tab.click("Get the steps")
  expect tab.is_visible("Black, step 2 of 342")
}

test "going back and forth between two colorings by Undo and Redo overwrites neither" {
  set_time_limit(120s)
  tab = open_with(black_heart())
  click_all(tab, ["Heart", "Undo", "Redo", "Open design 1", "Undo"])
  expect designs_after_reload(tab) == [Example.heart.design(), black_heart()]
}

test "a link to the same curves in other colors doesn't cost the crafter their own" {
  set_time_limit(120s)
  tab = open_with(black_heart())
  red = Design { ..black_heart(), materials: black_heart().materials.with_shade(:rose, "#cc0000") }
  accept_link(tab, red)
  tab.click("Star")
  expect designs_after_reload(tab)[1..] == [black_heart(), red]
}

type Replacing = example | clear | link | link_in_another_tab | kept_design

fn accept_link(tab: BrowserTab, design: Design) {
  tab.visit("/#{link.pack(design)}")
  tab.click("Open it")
}

test "a design is still there on the next visit, whatever has taken its place" {
  set_time_limit(240s)
  tab = open_with(two_rings())
  var made = List<Design>()
  for i, way in [each(Replacing.all), each(Replacing.all)] {
    tab.click("Add an arc")
    made.push(saved_design(tab))
    shared = Design { ..two_rings(), tolerance: 30 + i }
    match way {
      :example => tab.click("Nautilus")
      :clear => tab.click("Clear the frame")
      :link => accept_link(tab, shared)
      :link_in_another_tab => accept_link(open_tab("/"), shared)
      :kept_design => {
        if tab.count(css(".kept li")) == 0 { return }
        tab.click(css(".kept .open"))
      }
    }

    expect saved_design(tab) != made[i]
  }

  expect designs_after_reload(tab)[1..] == made
}

// A browser that's killed may lose its latest writes to :local, but gets back those to :unsent.
test "the place outlasts a crash of the browser" {
  set_time_limit(120s)
  tab = open_tab("/")
  click_all(tab, ["Heart", "Get the steps", "Next step", "Next step"])
  for key in tab.stored_keys(:local) { tab.store(:local, key, none, is_heard: false) }
  tab.reload()
  tab.click("Get the steps")
  expect tab.is_visible("Rose, step 3 of 342")
}

test "whatever is done, all that the page saves is in the area that outlasts a crash" {
  set_time_limit(120s)
  tab = open_tab("/")
  click_all(tab, ["Oval", "Heart", "Get the steps", "Next step"])
  tab.run_random_steps(30)
  expect tab.stored_keys(:local).filter(key => not key.starts_with("stet-")) == []
  expect tab.stored_keys(:unsent).has("design") and tab.stored_keys(:unsent).has("shelf")
}
