// A crafter's own thread and board are the same wherever they appear, and belong to the design.
import test_tabs { BrowserTab, css, open_tab }
import ./rules/color { Color }
import ./rules/design { Design }
import ./rules/gallery { Example }
import ./rules/materials { Materials }
import ./rules/names { Name }
import ./test_helpers/driving {
  arch, begin_drag, click_all, open_its_link_elsewhere, open_with, rename,
}
import ./test_helpers/following { attribute }
import ./test_helpers/reading { count_in_shade, is_on_pale, saved_design, steps_as_text }
import ./test_helpers/samples { black_heart, navy_whirl, ring, saved_with_names, two_rings }

with test_tabs

test "Whirl in navy has the same steps, and the first 178 are navy" {
  set_time_limit(120s)
  tab = open_with(navy_whirl())
  expect tab.count(css(".board .threads > *")) == 547
  expect count_in_shade(tab, ".board .threads > *", "#1b2a49") == 178
  expect count_in_shade(tab, ".board .threads > :nth-child(-n+178)", "#1b2a49") == 178

  expect steps_as_text(tab)
      .lines()
      .filter(line => line.contains("Navy") or line.contains("rose"))[..5]
    == [
      "Cut 62 m of Navy 823.",
      "Cut 62 m of rose.",
      "Tie on Navy 823 at nail 40.",
      "Tie off Navy 823 at nail 65.",
      "Tie on rose at nail 65.",
    ]

  tab.click("Pattern sheet")
  expect tab.texts(css("tbody td"))[..4] == ["Navy 823", "178", "59.0 m", "62 m"]
  expect count_in_shade(tab, ".pattern-sheet .threads > :nth-child(-n+178)", "#1b2a49") == 178
}

// The swatches and the examples aren't part of the design that's shown.
fn expect_no_trace_of(color: Color, tab: BrowserTab) {
  expect not tab.screen().lower_ascii().contains(color.name)
  expect tab.count(css("[stroke^='{color.paint}'], [fill^='{color.paint}']"))
    == tab.count(css(".examples [stroke^='{color.paint}']"))
}

fn expect_dots(tab: BrowserTab, selector: Str, count: Int) {
  expect tab.count(css(selector)) == count
  expect tab.count(css("{selector}[style*='#1b2a49'], {selector}[style*='27, 42, 73']")) == count
}

test "no screen shows a swatch's first name or shade, once it has its own" {
  set_time_limit(120s)
  color = each(Color.jade, Color.ivory)
  materials = Materials {}.with_shade(color, "#1b2a49").with_name(color, "nAvy")
  tab = open_with(Design { ..two_rings(), tolerance: 50, motifs: [ring(1500.0, color)], materials })
  expect_dots(tab, ".curves .dot", 1)
  expect_dots(tab, ".swatches [aria-label=nAvy][data-tip=nAvy]", 1)
  tab.type("Steps shown", "5")
  expect attribute(tab, ".next-step polyline", "stroke") == "#1b2a49ff"
  expect_no_trace_of(color, tab)

  tab.click("nAvy")
  begin_drag(tab, arch())
  expect count_in_shade(tab, ".board line", "#1b2a49") > 48
  expect_no_trace_of(color, tab)
  tab.press("escape")
  tab.pointer_up()

  expect not steps_as_text(tab).contains(color.name)
  tab.click("Pattern sheet")
  expect tab.texts(css(".pattern-sheet h3")) == ["nAvy"]
  expect tab.texts(css(".pattern-sheet li strong")).map(note => note.contains(" nAvy at"))
    == [true, true]
  expect_dots(tab, ".pattern-sheet .dot", 1)
  expect_no_trace_of(color, tab)

  click_all(tab, ["Close", "Get the steps", "Next step", "Back"])
  expect tab.is_visible("nAvy, step 1 of 63") and tab.texts(css(".to-cut li")) == ["19 m nAvy"]
  expect tab.texts(css(".step-card .note"))[0].starts_with("Tie on nAvy at nail ")
  expect tab.texts(css(".knot")).map(note => note.contains(" nAvy at")) == [true, true]
  expect_dots(tab, ".dot", 4)
  expect_no_trace_of(color, tab)

  tab.click("Draw")
  expect count_in_shade(tab, ".kept polyline", "#1b2a49") == 1
}

test "two swatches that were saved with one name are still two threads" {
  materials = saved_with_names([(:jade, "Navy"), (:gold, "Navy")])
  tab = open_with(Design { ..two_rings(), materials })
  tab.click("Pattern sheet")
  expect tab.texts(css("tbody td"))
    == ["Navy", "63", "17.0 m", "19 m", "Navy 2", "59", "13.9 m", "15 m"]
}

test "a black heart on a pale board travels in its link" {
  set_time_limit(240s)
  tab = open_tab("/")
  tab.click("Heart")
  tab.click("Rose")
  rename(tab, "Black")
  tab.type("Thread's shade", "#111111")
  tab.click("Pale")

  friend = open_its_link_elsewhere(tab)
  expect saved_design(friend) == black_heart()
  expect is_on_pale(friend, ".board")
    and count_in_shade(friend, ".board .threads > *", "#111111") == 342
  expect steps_as_text(friend).lines().has("Cut 145 m of Black.")
  friend.click("Pattern sheet")
  expect is_on_pale(friend, ".overview > svg")
  expect count_in_shade(friend, ".overview .threads > *", "#111111") == 342
}

test "the swatches and the board outlast a clearing, and an example brings the usual ones" {
  set_time_limit(240s)
  tab = open_with(black_heart())
  tab.click("Clear the frame")
  expect is_on_pale(tab, ".board") and tab.is_visible("Black") and not tab.is_visible("Rose")
  expect tab.count(css(".on-pale .examples, .examples .on-pale")) == 0

  tab.click("Star")
  expect not is_on_pale(tab, ".board") and tab.is_visible("595 / 595")
  expect Color.all.all(color => tab.is_visible(color.label))
  expect saved_design(tab) == Example.star.design()
  expect is_on_pale(tab, ".kept svg") and count_in_shade(tab, ".kept polyline", "#111111") == 2

  tab.reload()
  tab.click("Open design 1")
  expect saved_design(tab) == black_heart()
}

test "the nail template is the same, whatever the thread and the board" {
  set_time_limit(120s)
  materials = black_heart().materials.with_name(:jade, "Navy")
  templates = [two_rings(), Design { ..two_rings(), materials }].map(design => {
    tab = open_with(design)
    click_all(tab, ["Pattern sheet", "Nail template", "Template on pages"])
    expect tab.count(css(".on-pale .papers, .papers .on-pale")) == 0
    (tab.downloads().last()?.text(), tab.texts(css(".papers")))
  })

  expect templates[0].0 is not none and templates[0] == templates[1]
}

fn expect_to_fit(tab: BrowserTab, selectors: [Str]) {
  for selector in selectors { expect not tab.overflows_horizontally(css(selector)) }
}

test "twenty of the widest letters fit a small phone, on every screen" {
  set_time_limit(120s)
  name: Name = "W".repeat(20)
  materials = Materials {}.with_name(:jade, name).with_name(:gold, "W".repeat(19) + "M")
  tab = open_with(Design { ..two_rings(), materials })
  tab.resize(320, 740)
  tab.click("Curve 1")
  rename(tab, name)
  expect tab.is_visible("Another swatch is already called “{name}”.")
  expect_to_fit(tab, ["html", ".panel", ".style"])

  tab.click("Get the steps")
  expect_to_fit(tab, ["html", ".panel", ".step-card", ".steps", ".to-cut"])
  button = tab.bounding_box("Next step")
  expect button.y + button.height <= 740.0

  // The knot takes several lines, and its row grows to hold them.
  expect tab.bounding_box(css("li:has([aria-current]) .knot")).height > 50.0

  tab.click("Pattern sheet")
  expect_to_fit(tab, [".pattern-sheet", ".pattern-sheet ol:first-of-type"])
  (table, sheet) = (tab.bounding_box(css("table")), tab.bounding_box(css(".pattern-sheet")))
  expect table.x + table.width <= sheet.x + sheet.width
}
