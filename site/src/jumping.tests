// One stray press never loses the place in "Wind by hand".
import test_tabs { BrowserTab, css, open_tab }

with test_tabs

fn row(step: Int) -> Text { css("button[aria-label^='Go to step {step}:']") }

fn shown_step(tab: BrowserTab) -> Text { tab.texts(css(".step-card .count")).join("") }

fn offers(tab: BrowserTab) -> List<Text> { tab.texts(css("button", showing: "Return to")) }

fn whirl_at_step_65() -> BrowserTab {
  tab = open_tab("/")
  tab.click("Wind by hand")
  tab.click(row(5))
  for _ in 0..60 { tab.press("n") }
  expect shown_step(tab) == "Jade, step 65 of 547"
  tab
}

test "Space and Enter don't go back to a row that was clicked earlier" {
  set_time_limit(120s)
  tab = whirl_at_step_65()
  for key in ["space", "enter"] {
    tab.press(key)
    expect shown_step(tab) == "Jade, step 65 of 547"
  }
}

test "two jumps offer a return to the step that the first one left" {
  set_time_limit(120s)
  tab = whirl_at_step_65()
  for step in [70, 80] { tab.click(row(step)) }
  expect shown_step(tab) == "Jade, step 80 of 547" and offers(tab) == ["Return to step 65"]
  tab.click("Return to step 65")
  for _ in 0..2 {
    expect shown_step(tab) == "Jade, step 65 of 547" and offers(tab) == []
    tab.reload()
    tab.click("Wind by hand")
  }
}
