// A crafter's own thread has the same name and shade wherever it appears.
import test_tabs { BrowserTab, css }
import ./following { attribute }
import ./reading { arch, begin_drag, open_with, steps_as_text }
import ./rules/color { Color }
import ./rules/design { Design }
import ./rules/materials { Materials }
import ./rules/samples { navy_whirl, ring, two_rings }

with test_tabs

fn count_in(tab: BrowserTab, selector: Str, shade: Str) -> Int {
  tab.count(css("{selector}[stroke='{shade}ff']"))
}

test "Whirl in navy has the same steps, and the first 178 are navy" {
  set_time_limit(120s)
  tab = open_with(navy_whirl())
  expect tab.count(css(".board .threads > *")) == 547
  expect count_in(tab, ".board .threads > *", "#1b2a49") == 178
  expect count_in(tab, ".board .threads > :nth-child(-n+178)", "#1b2a49") == 178

  expect steps_as_text(tab)
      .lines()
      .filter(line => line.contains("Navy") or line.contains("rose"))[..5]
    == [
      "Cut 62 m of Navy 823.",
      "Cut 62 m of rose.",
      "Tie on Navy 823 at nail 40.",
      "Tie off Navy 823 at nail 65.",
      "Tie on rose at nail 65.",
    ]

  tab.click("Pattern sheet")
  expect tab.texts(css("tbody td"))[..4] == ["Navy 823", "178", "59.0 m", "62 m"]
  expect count_in(tab, ".pattern-sheet .threads > :nth-child(-n+178)", "#1b2a49") == 178
}

// The swatches and the examples aren't part of the design that's shown.
fn expect_no_trace_of(color: Color, tab: BrowserTab) {
  expect not tab.screen().lower_ascii().contains(color.name)
  expect tab.count(css("[stroke^='{color.paint}'], [fill^='{color.paint}']"))
    == tab.count(css(".examples [stroke^='{color.paint}']"))
}

fn expect_dots(tab: BrowserTab, selector: Str, count: Int) {
  expect tab.count(css(selector)) == count
  expect tab.count(css("{selector}[style*='#1b2a49'], {selector}[style*='27, 42, 73']")) == count
}

test "no screen shows a swatch's first name or shade, once it has its own" {
  set_time_limit(120s)
  color = each(Color.jade, Color.ivory)
  materials = Materials {}.with_shade(color, "#1b2a49").with_name(color, "nAvy")
  tab = open_with(Design { ..two_rings(), tolerance: 50, motifs: [ring(1500.0, color)], materials })
  expect_dots(tab, ".curves .dot", 1)
  expect_dots(tab, ".swatches [aria-label=nAvy][data-tip=nAvy]", 1)
  tab.type("Steps shown", "5")
  expect attribute(tab, ".next-step polyline", "stroke") == "#1b2a49ff"
  expect_no_trace_of(color, tab)

  tab.click("nAvy")
  begin_drag(tab, arch())
  expect count_in(tab, ".board line", "#1b2a49") > 48
  expect_no_trace_of(color, tab)
  tab.press("escape")
  tab.pointer_up()

  expect not steps_as_text(tab).contains(color.name)
  tab.click("Pattern sheet")
  expect tab.texts(css(".pattern-sheet h3")) == ["nAvy"]
  expect tab.texts(css(".pattern-sheet li strong")).map(note => note.contains(" nAvy at"))
    == [true, true]
  expect_dots(tab, ".pattern-sheet .dot", 1)
  expect_no_trace_of(color, tab)

  for button in ["Close", "Get the steps", "Next step", "Back"] { tab.click(button) }
  expect tab.is_visible("nAvy, step 1 of 63") and tab.texts(css(".to-cut li")) == ["19 m nAvy"]
  expect tab.texts(css(".step-card .note"))[0].starts_with("Tie on nAvy at nail ")
  expect tab.texts(css(".knot")).map(note => note.contains(" nAvy at")) == [true, true]
  expect_dots(tab, ".dot", 4)
  expect_no_trace_of(color, tab)

  tab.click("Draw")
  expect count_in(tab, ".kept polyline", "#1b2a49") == 1
}

test "two swatches with one name are still two threads" {
  materials = Materials {}.with_name(:jade, "Navy").with_name(:gold, "Navy")
  tab = open_with(Design { ..two_rings(), materials })
  tab.click("Pattern sheet")
  expect tab.texts(css("tbody td"))
    == ["Navy", "63", "17.0 m", "19 m", "Navy", "59", "13.9 m", "15 m"]
}
