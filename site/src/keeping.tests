// Nothing that a crafter makes is lost, whether it's a design or their place in winding one.
import random
import test_tabs { BrowserTab, open_tab }
import ./rules/frame { Shape }
import ./test_helpers/driving { click_all, open_with }
import ./test_helpers/following { attribute, number }
import ./test_helpers/samples { two_rings }

with test_tabs

test "trying a step of another design doesn't lose the place in this one" {
  set_time_limit(120s)
  tab = open_with(two_rings())
  click_all(tab, ["Get the steps", "Next step", "Next step", "Draw"])
  click_all(tab, ["Heart", "Get the steps", "Next step", "Draw", "Undo"])
  tab.click("Get the steps")
  expect tab.is_visible("Jade, step 3 of 122")
}

type Winding = next | back | change_shape | reload | change_tab

fn steps_done(tab: BrowserTab) -> Int { number(attribute(tab, "progress", "value")) }

// Each shape of frame makes a different design. A session takes seconds, so there are only a few.
test "a design's place moves only when that design is wound, in either tab" {
  set_time_limit(240s)
  tabs = [open_with(two_rings()), open_tab("/")]
  var in_use = 0, shape = Shape.circle, places = Map<Shape, Int>()
  for tab in tabs { tab.click("Get the steps") }

  var rng = random.new(each(1..=3))
  for _ in 0..30 {
    tab = tabs[in_use]
    match Winding.all[rng.below(Winding.all.size)] {
      :next => {
        tab.click("Next step")
        places.get_or_insert(shape, 0) += 1
      }
      :back => {
        tab.press("b")
        places[shape] = max((places.get(shape) else 0) - 1, 0)
      }
      :change_shape => {
        shape = Shape.all[rng.below(Shape.all.size)]
        click_all(tab, ["Draw", shape.label, "Get the steps"])
      }
      :reload => {
        tab.reload()
        tab.click("Get the steps")
      }
      :change_tab => in_use = 1 - in_use
    }

    expect steps_done(tabs[in_use]) == (places.get(shape) else 0)
  }

  for wound, place in places {
    click_all(tabs[0], ["Draw", wound.label, "Get the steps"])
    expect steps_done(tabs[0]) == place
  }
}

// A browser that's killed may lose its latest writes to :local, but gets back those to :unsent.
test "the place outlasts a crash of the browser" {
  set_time_limit(120s)
  tab = open_tab("/")
  click_all(tab, ["Heart", "Get the steps", "Next step", "Next step"])
  for key in tab.stored_keys(:local) { tab.store(:local, key, none, is_heard: false) }
  tab.reload()
  tab.click("Get the steps")
  expect tab.is_visible("Rose, step 3 of 342")
}

test "whatever is done, all that the page saves is in the area that outlasts a crash" {
  set_time_limit(120s)
  tab = open_tab("/")
  click_all(tab, ["Oval", "Heart", "Get the steps", "Next step"])
  tab.run_random_steps(30)
  expect tab.stored_keys(:local).filter(key => not key.starts_with("stet-")) == []
  expect tab.stored_keys(:unsent).has("design") and tab.stored_keys(:unsent).has("shelf")
}
