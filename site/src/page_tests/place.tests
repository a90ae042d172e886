// The place in "Wind by hand" belongs to its design, and no change, crash or stray press loses it.
import random
import test_tabs { BrowserTab, css, open_tab }
import ../rules/frame { Shape }
import ../rules/shelf { Entry }
import ../test_helpers/driving { click_all, open_with, open_workbench, step_row, store_shelf }
import ../test_helpers/following { attribute, number }
import ../test_helpers/reading { shown_step }
import ../test_helpers/samples { two_rings }

with test_tabs

test "the place outlasts a reload, and a change of design that's undone" {
  tab = open_workbench()
  tab.click(step_row(7))
  tab.reload()
  tab.click("Delete curve 2")
  tab.click("Wind by hand")
  expect shown_step(tab) == "Gold, step 1 of 59"
  tab.click("Draw")
  tab.click("Undo")
  tab.click("Wind by hand")
  expect shown_step(tab) == "Jade, step 7 of 122"
}

test "a place isn't carried into the winding of another frame, tolerance or style" {
  set_time_limit(120s)
  tab = open_with(two_rings())
  store_shelf(tab, [Entry { design: two_rings(), steps_done: 6 }])
  tab.click("Curve 1")
  (slider, amount) = each(("Nails", "96"), ("Size", "30"), ("Tolerance", "50"), ("Density", "10"))
  tab.type(slider, amount)
  tab.click("Wind by hand")
  expect shown_step(tab).starts_with("Jade, step 1 of ")
}

test "two tabs keep one place between them" {
  set_time_limit(120s)
  (tab, other) = (open_workbench(), open_tab("/"))
  other.click("Wind by hand")
  for clicked in [tab, other, other, tab] { clicked.click("Next step") }
  expect shown_step(tab) == "Jade, step 5 of 122" and shown_step(other) == shown_step(tab)
}

test "trying a rectangle doesn't lose the place on the circle" {
  set_time_limit(120s)
  tab = open_tab("/")
  click_all(tab, ["Get the steps", "Next step", "Next step", "Next step", "Draw", "Rectangle"])

  expect (tab.value("Width"), tab.value("Height")) == ("60", "40")
  click_all(tab, ["Circle", "Wind by hand"])
  expect tab.is_visible("Jade, step 4 of 547")
  expect tab.texts(css(".move")) == ["133 around counterclockwise to 132"]
}

test "trying a step of another design doesn't lose the place in this one" {
  set_time_limit(120s)
  tab = open_with(two_rings())
  click_all(tab, ["Get the steps", "Next step", "Next step", "Draw"])
  click_all(tab, ["Heart", "Get the steps", "Next step", "Draw", "Undo"])
  tab.click("Get the steps")
  expect tab.is_visible("Jade, step 3 of 122")
}

type Winding = next | back | change_shape | reload | change_tab

fn steps_done(tab: BrowserTab) -> Int { number(attribute(tab, "progress", "value")) }

// Each shape of frame makes a different design. A session takes seconds, so there are only a few.
test "a design's place moves only when that design is wound, in either tab" {
  set_time_limit(240s)
  tabs = [open_with(two_rings()), open_tab("/")]
  var in_use = 0, shape = Shape.circle, places = Map<Shape, Int>()
  for tab in tabs { tab.click("Get the steps") }

  var rng = random.new(each(1..=3))
  for _ in 0..30 {
    tab = tabs[in_use]
    match Winding.all[rng.below(Winding.all.size)] {
      :next => {
        tab.click("Next step")
        places.get_or_insert(shape, 0) += 1
      }
      :back => {
        tab.press("b")
        places[shape] = max((places.get(shape) else 0) - 1, 0)
      }
      :change_shape => {
        shape = Shape.all[rng.below(Shape.all.size)]
        click_all(tab, ["Draw", shape.label, "Get the steps"])
      }
      :reload => {
        tab.reload()
        tab.click("Get the steps")
      }
      :change_tab => in_use = 1 - in_use
    }

    expect steps_done(tabs[in_use]) == (places.get(shape) else 0)
  }

  for wound, place in places {
    click_all(tabs[0], ["Draw", wound.label, "Get the steps"])
    expect steps_done(tabs[0]) == place
  }
}

// A browser that's killed may lose its latest writes to :local, but gets back those to :unsent.
test "the place outlasts a crash of the browser" {
  set_time_limit(120s)
  tab = open_tab("/")
  click_all(tab, ["Heart", "Get the steps", "Next step", "Next step"])
  for key in tab.stored_keys(:local) { tab.store(:local, key, none, is_heard: false) }
  tab.reload()
  tab.click("Get the steps")
  expect tab.is_visible("Rose, step 3 of 342")
}

fn offers(tab: BrowserTab) -> List<Text> { tab.texts(css("button", showing: "Return to")) }

fn whirl_at_step_65() -> BrowserTab {
  tab = open_tab("/")
  tab.click("Wind by hand")
  tab.click(step_row(5))
  for _ in 0..60 { tab.press("n") }
  expect shown_step(tab) == "Jade, step 65 of 547"
  tab
}

test "Space and Enter don't go back to a row that was clicked earlier" {
  set_time_limit(120s)
  tab = whirl_at_step_65()
  for key in ["space", "enter"] {
    tab.press(key)
    expect shown_step(tab) == "Jade, step 65 of 547"
  }
}

test "two jumps offer a return to the step that the first one left" {
  set_time_limit(120s)
  tab = whirl_at_step_65()
  for step in [70, 80] { tab.click(step_row(step)) }
  expect shown_step(tab) == "Jade, step 80 of 547" and offers(tab) == ["Return to step 65"]
  tab.click("Return to step 65")
  for _ in 0..2 {
    expect shown_step(tab) == "Jade, step 65 of 547" and offers(tab) == []
    tab.reload()
    tab.click("Wind by hand")
  }
}

test "the way back outlasts a recoloring, but not a visit to another page" {
  set_time_limit(120s)
  tab = open_tab("/")
  click_all(tab, ["Wind by hand", "Next step", "Next step", "Next step", step_row(9)])
  expect offers(tab) == ["Return to step 4"]
  click_all(tab, ["Draw", "Pale", "Wind by hand"])
  expect offers(tab) == ["Return to step 4"]
  tab.visit("/elsewhere")
  tab.back()
  tab.click("Wind by hand")
  expect shown_step(tab) == "Jade, step 9 of 547" and offers(tab) == []
}

test "the way back is in view on any screen, and covers nothing" {
  set_time_limit(120s)
  tab = open_with(two_rings())
  (width, height) = each((1280, 800), (390, 844), (360, 640), (700, 300), (844, 340))
  tab.resize(width, height)
  tab.click("Wind by hand")
  for step in [4, 7] {
    tab.scroll_by(css("footer"), 0.0, 2000.0)
    tab.click(step_row(step))
    offer = tab.bounding_box("Return to step 1")
    expect offer.y >= -1.0 and offer.y + offer.height <= F64(height) + 1.0
    for other in ["Next step", css("footer"), css(".steps")] {
      expect not offer.overlaps(tab.bounding_box(other))
    }
  }
}

test "a jump from a finished piece offers a return to the end" {
  set_time_limit(120s)
  tab = open_with(two_rings())
  store_shelf(tab, [Entry { design: two_rings(), steps_done: 122 }])
  tab.click("Wind by hand")
  tab.click(step_row(121))
  tab.click("Return to the end")
  expect tab.is_visible("All wound. Hang it up!") and offers(tab) == []
}

test "a row that's pressed by a key keeps the focus until the place moves on" {
  set_time_limit(120s)
  tab = open_with(two_rings())
  tab.click("Wind by hand")
  tab.press_in(step_row(3), "enter")
  expect tab.is_focused(step_row(3))
  tab.press("n")
  expect tab.is_focused(css(".steps"))
}

type Action =
  | click_a_row
  | key_in_a_row
  | next
  | back
  | stray_key
  | take_the_offer
  | step_in_another_tab
  | recolor
  | change_the_steps_and_undo
  | reload

// Jumps and stray keys come up more often than the rest.
const actions = Action.all[..] + [Action.click_a_row, :click_a_row, :stray_key, :stray_key]

test "only a step or a row moves the place, and after a jump the way back is offered" {
  set_time_limit(240s)
  (tab, other) = (open_with(two_rings()), open_tab("/"))
  for opened in [other, tab] { opened.click("Wind by hand") }

  var step = 1, left: Int? = none, rng = random.new(each(1..=3))
  for _ in 0..60 {
    action = actions[rng.below(actions.size)]
    match action {
      :click_a_row | :key_in_a_row => {
        target = max(step - 1 + rng.below(4), 1)
        if action == :click_a_row {
          tab.click(step_row(target))
        } else {
          tab.press_in(step_row(target), "enter")
        }

        if target != step { (step, left) = (target, left else step) }
      }
      :next | :step_in_another_tab => {
        (if action == :next { tab } else { other }).press("n")
        (step, left) = (step + 1, none)
      }
      :back => {
        tab.press("b")
        if step > 1 { (step, left) = (step - 1, none) }
      }
      :stray_key => tab.press(["space", "enter"][rng.below(2)])
      :take_the_offer => if left.take() is some(offered) {
        tab.click("Return to step {offered}")
        step = offered
      }
      :recolor => click_all(tab, ["Draw", "Pale", "Dark", "Wind by hand"])
      :change_the_steps_and_undo => {
        click_all(tab, ["Draw", "Oval", "Undo", "Wind by hand"])
        left = none
      }
      :reload => {
        tab.reload()
        tab.click("Wind by hand")
        left = none
      }
    }

    expect shown_step(tab).ends_with(", step {step} of 122")
    expect offers(tab) == if left is some(offered) { ["Return to step {offered}"] } else { [] }
  }
}
