// One stray press never loses the place in "Wind by hand".
import json
import random
import test_tabs { BrowserTab, css, open_tab }
import ./reading { open_with }
import ./rules/samples { two_rings }
import ./rules/shelf { Piece, Shelf }

with test_tabs

fn row(step: Int) -> Text { css("button[aria-label^='Go to step {step}:']") }

fn shown_step(tab: BrowserTab) -> Text { tab.texts(css(".step-card .count")).join("") }

fn offers(tab: BrowserTab) -> List<Text> { tab.texts(css("button", showing: "Return to")) }

fn whirl_at_step_65() -> BrowserTab {
  tab = open_tab("/")
  tab.click("Wind by hand")
  tab.click(row(5))
  for _ in 0..60 { tab.press("n") }
  expect shown_step(tab) == "Jade, step 65 of 547"
  tab
}

test "Space and Enter don't go back to a row that was clicked earlier" {
  set_time_limit(120s)
  tab = whirl_at_step_65()
  for key in ["space", "enter"] {
    tab.press(key)
    expect shown_step(tab) == "Jade, step 65 of 547"
  }
}

test "two jumps offer a return to the step that the first one left" {
  set_time_limit(120s)
  tab = whirl_at_step_65()
  for step in [70, 80] { tab.click(row(step)) }
  expect shown_step(tab) == "Jade, step 80 of 547" and offers(tab) == ["Return to step 65"]
  tab.click("Return to step 65")
  for _ in 0..2 {
    expect shown_step(tab) == "Jade, step 65 of 547" and offers(tab) == []
    tab.reload()
    tab.click("Wind by hand")
  }
}

test "the way back is in view on any screen, and covers nothing" {
  set_time_limit(120s)
  tab = open_with(two_rings())
  (width, height) = each((1280, 800), (390, 844), (360, 640), (700, 300), (844, 340))
  tab.resize(width, height)
  tab.click("Wind by hand")
  for step in [4, 7] {
    tab.scroll_by(css("footer"), 0.0, 2000.0)
    tab.click(row(step))
    offer = tab.bounding_box("Return to step 1")
    expect offer.y >= -1.0 and offer.y + offer.height <= F64(height) + 1.0
    for other in ["Next step", css("footer"), css(".steps")] {
      expect not offer.overlaps(tab.bounding_box(other))
    }
  }
}

test "a jump from a finished piece offers a return to the end" {
  set_time_limit(120s)
  tab = open_with(two_rings())
  shelf = Shelf.of([Piece { design: two_rings(), steps_done: 122 }])
  tab.store(:unsent, "shelf", json.encode(shelf))
  tab.click("Wind by hand")
  tab.click(row(121))
  tab.click("Return to the end")
  expect tab.is_visible("All wound. Hang it up!") and offers(tab) == []
}

test "a row that's pressed by a key keeps the focus until the place moves on" {
  set_time_limit(120s)
  tab = open_with(two_rings())
  tab.click("Wind by hand")
  tab.press_in(row(3), "enter")
  expect tab.is_focused(row(3))
  tab.press("n")
  expect tab.is_focused(css(".steps"))
}

type Action =
  | click_a_row
  | key_in_a_row
  | next
  | back
  | stray_key
  | take_the_offer
  | step_in_another_tab
  | recolor
  | change_the_steps_and_undo
  | reload

// Jumps and stray keys come up more often than the rest.
const actions = Action.all[..] + [Action.click_a_row, :click_a_row, :stray_key, :stray_key]

test "only a step or a row moves the place, and after a jump the way back is offered" {
  set_time_limit(240s)
  (tab, other) = (open_with(two_rings()), open_tab("/"))
  for opened in [other, tab] { opened.click("Wind by hand") }

  var step = 1, left: Int? = none, rng = random.new(each(1..=3))
  for _ in 0..60 {
    action = actions[rng.below(actions.size)]
    match action {
      :click_a_row | :key_in_a_row => {
        target = max(step - 1 + rng.below(4), 1)
        if action == :click_a_row {
          tab.click(row(target))
        } else {
          tab.press_in(row(target), "enter")
        }

        if target != step { (step, left) = (target, left else step) }
      }
      :next | :step_in_another_tab => {
        (if action == :next { tab } else { other }).press("n")
        (step, left) = (step + 1, none)
      }
      :back => {
        tab.press("b")
        if step > 1 { (step, left) = (step - 1, none) }
      }
      :stray_key => tab.press(["space", "enter"][rng.below(2)])
      :take_the_offer => if left.take() is some(offered) {
        tab.click("Return to step {offered}")
        step = offered
      }
      :recolor => for button in ["Draw", "Pale", "Dark", "Wind by hand"] { tab.click(button) }
      :change_the_steps_and_undo => {
        for button in ["Draw", "Oval", "Undo", "Wind by hand"] { tab.click(button) }
        left = none
      }
      :reload => {
        tab.reload()
        tab.click("Wind by hand")
        left = none
      }
    }

    expect shown_step(tab).ends_with(", step {step} of 122")
    expect offers(tab) == if left is some(offered) { ["Return to step {offered}"] } else { [] }
  }
}
