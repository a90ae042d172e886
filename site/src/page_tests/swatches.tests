// A crafter's own names and shades for the swatches, and their board. These are the same wherever
// they appear and belong to the design, and no two swatches have the same name.
import codec
import json
import test_tabs { BrowserTab, css, open_tab }
import ../rules/color { Color }
import ../rules/design { Design }
import ../rules/gallery { Example }
import ../rules/materials { Materials }
import ../rules/names { Name }
import ../test_helpers/driving {
  arch, begin_drag, click_all, drag, open_its_link_elsewhere, open_on_a_touch_screen, open_with,
  rename, store_old_shelf,
}
import ../test_helpers/following { attribute }
import ../test_helpers/reading { count_in_shade, is_on_pale, refusals, saved_design, steps_as_text }
import ../test_helpers/samples { black_heart, navy_whirl, ring, saved_with_names, two_rings }

with test_tabs

const wrong_length = "A name must have 1 to 20 characters, not counting spaces at its ends."

test "Jade can be made Navy 823, which outlasts a reload" {
  set_time_limit(120s)
  tab = open_tab("/")
  tab.click("Jade")
  expect (tab.value("Thread's name"), tab.value("Thread's shade")) == ("Jade", "#4fdcb4")
  tab.type("Thread's shade", "#1b2a49")
  tab.type("Thread's name", "Navy 823")
  expect saved_design(tab).materials.name(:jade) == "jade"
  tab.press(each("enter", "tab"))
  tab.reload()
  expect saved_design(tab) == navy_whirl() and tab.is_visible("Navy 823")
}

test "a name is shown as typed, one that's empty or too long is refused, and Reset undoes it all" {
  set_time_limit(240s)
  tab = open_with(Example.nautilus.design())
  tab.click("Gold")
  expect tab.is_disabled("Reset")
  tab.type("Thread's shade", "#c2b280")
  rename(tab, "  Écru <No. 5> & Co  ")
  knot = "Tie on Écru <No. 5> & Co at nail 34."
  expect steps_as_text(tab).lines().has(knot)
  tab.click("Pattern sheet")
  expect tab.is_visible(knot)
  tab.click("Close")

  named = saved_design(tab)
  for text in ["", "   ", "abcdefghijklmnopqrstu"] {
    rename(tab, text)
    expect tab.is_visible(wrong_length) and saved_design(tab) == named
    expect tab.value("Thread's name") == "Écru <No. 5> & Co"
  }

  rename(tab, "abcdefghijklmnopqrst")
  expect tab.is_visible("abcdefghijklmnopqrst") and not tab.is_visible(wrong_length)
  rename(tab, "")
  tab.click("Reset")
  expect steps_as_text(tab).lines().has("Tie on gold at nail 34.")
    and not tab.is_visible(wrong_length)
  expect attribute(tab, ".board line:first-child", "stroke") == "#ffc857ff"
  expect saved_design(tab) == Example.nautilus.design()
}

test "a name goes to the swatch that it was typed for" {
  tab = open_with(two_rings())
  tab.click("Jade")
  tab.type("Thread's name", "Navy")
  if each(false, true) { tab.click("Gold") } else { drag(tab, [(2121, 0)]) }
  expect saved_design(tab).materials == Materials {}.with_name(:jade, "Navy")
  expect tab.value("Thread's name") == "Gold"

  // The reason for a refusal stays to be read, though the field was left for another swatch.
  tab.type("Thread's name", "abcdefghijklmnopqrstu")
  tab.click("Rose")
  expect tab.is_visible(wrong_length) and tab.value("Thread's name") == "Rose"
  rename(tab, "Red")
  expect saved_design(tab).materials
    == Materials {}.with_name(:jade, "Navy").with_name(:rose, "Red")
}

test "a tap on another curve doesn't lose a name that's being typed" {
  set_time_limit(120s)
  tab = open_on_a_touch_screen()
  tab.click("Rose")
  tab.type("Thread's name", "Black")
  tab.finger_down(css(".board"), 0.0, -2750.0)
  tab.finger_up()
  expect tab.is_visible("Style of curve 1") and tab.value("Thread's name") == "Jade"
  expect saved_design(tab).materials == Materials {}.with_name(:rose, "Black")
}

test "keys in the name leave the curves alone, but Undo's works once a change has taken effect" {
  tab = open_with(two_rings())
  tab.click("Curve 1")
  for key in ["backspace", "delete", "p"] { tab.press_in("Thread's name", key) }
  expect saved_design(tab) == two_rings() and not tab.is_visible("Pause")
  rename(tab, "Navy")
  tab.press("ctrl+z")
  expect saved_design(tab) == two_rings() and tab.value("Thread's name") == "Gold"
  tab.type("Thread's shade", "#000000")
  tab.press_in("Thread's shade", "ctrl+z")
  expect saved_design(tab) == two_rings()
}

test "a name that another swatch has is refused, whether that's in use or not, but a shade isn't" {
  set_time_limit(120s)
  tab = open_tab("/")
  click_all(tab, ["Clear the frame", "Jade", "Add an arc"])
  rename(tab, "Black")
  click_all(tab, ["Add an arc", "Gold"])
  before = saved_design(tab)
  for (typed, taken) in [("Black", "Black"), (" black ", "Black"), ("Ivory", "Ivory")] {
    rename(tab, typed)
    expect saved_design(tab) == before and tab.value("Thread's name") == "Gold"
    expect refusals(tab) == ["Another swatch is already called “{taken}”."]
  }

  // The last step of Undo is still the one that made the second arc gold.
  tab.click("Undo")
  expect saved_design(tab).motifs.map(motif => motif.style.color) == [:jade, :jade]
  tab.click("Redo")

  for curve in ["Curve 1", "Curve 2"] {
    tab.click(curve)
    tab.type("Thread's shade", "#111111")
  }

  expect tab.count(css(".board line")) == count_in_shade(tab, ".board line", "#111111")
  tab.click("Pattern sheet")
  cells = tab.texts(css("tbody td"))
  expect [0, 1, 3, 4, 5, 7].map(i => cells[i]) == ["Black", "135", "42 m", "Gold", "136", "43 m"]
}

test "a first name is free once it's given up, and then Reset is refused" {
  set_time_limit(120s)
  tab = open_tab("/")
  tab.click("Gold")
  rename(tab, "Amber")
  tab.type("Thread's shade", "#c2b280")
  tab.click("Jade")
  rename(tab, "Gold")
  named = saved_design(tab)
  expect (named.materials.label(:gold), named.materials.label(:jade)) == ("Amber", "Gold")

  click_all(tab, ["Amber", "Reset"])
  expect saved_design(tab) == named and tab.value("Thread's shade") == "#c2b280"
  expect refusals(tab) == ["“Amber” can't be reset while another swatch is called “Gold”."]

  click_all(tab, ["Gold", "Reset", "Amber", "Reset"])
  expect saved_design(tab) == Example.whirl.design() and refusals(tab) == []
}

test "a name with nothing visible counts as empty" {
  tab = open_with(two_rings())
  rename(tab, "\u{200b}")
  expect saved_design(tab) == two_rings()
  expect refusals(tab) == [wrong_length]
}

// Whirl, as an earlier version of the page saved it with these names.
fn old_whirl(names: Str) -> Text {
  plain = json.encode(Example.whirl.design())
  expect plain.contains(`"names":[]`)
  plain.replace(`"names":[]`, `"names":` + names)
}

const both_black = `[["gold","Black"],["jade","Black"]]`

test "an old link with one name twice opens with the same steps, under two names" {
  set_time_limit(120s)
  (names, jade, gold) =
    each((both_black, "Black", "Black 2"), (`[["jade","gold"]]`, "gold 2", "gold"))
  tab = open_tab("/#{codec.base64_url(old_whirl(names))}")
  expect tab.is_visible("547 / 547")
  text = steps_as_text(tab)
  expect text.lines().has("Tie on {jade} at nail 40.")
  expect text.lines().has("Tie on {gold} at nail 165.")
}

test "in an old link with one name twice, the number outlasts a new name for the other swatch" {
  set_time_limit(120s)
  tab = open_tab("/#{codec.base64_url(old_whirl(both_black))}")
  tab.click("Black")
  rename(tab, "Navy")
  tab.click("Pattern sheet")
  expect tab.texts(css("tbody td:nth-child(-n+2)"))
    == ["Navy", "178", "Rose", "183", "Black 2", "186"]

  click_all(tab, ["Close", "Rose"])
  rename(tab, "black  2")
  expect refusals(tab) == ["Another swatch is already called “Black 2”."]
  tab.click("Undo")
  expect List.filled_by(7, i => attribute(tab, ".swatches button:nth-child({i + 1})", "aria-label"))
    == ["Violet", "Sky", "Black", "Rose", "Coral", "Black 2", "Ivory"]
}

test "an old kept design with one name twice is still one entry, with its place" {
  set_time_limit(120s)
  tab = open_with(Design {})
  whirl = old_whirl(both_black)
  store_old_shelf(tab, [whirl], steps_done: 3)
  if each(false, true) {
    tab.visit("/#{codec.base64_url(whirl)}")
  } else {
    tab.click("Open design 1")
  }

  tab.click("Wind by hand")
  expect tab.is_visible("Black, step 4 of 547")
  expect tab.texts(css(".to-cut li")).count(line => line.ends_with(" m Black 2")) == 1
  click_all(tab, ["Draw", "Heart"])
  expect tab.texts(css(".kept li")) == ["Design 1 3 steps wound"]
}

// A press of the mouse leaves the field, and its click goes to what's there when it's let go.
test "the click that leaves a refused name does its own job, and the reason stays" {
  set_time_limit(120s)
  tab = open_tab("/")
  tab.resize(1280, 1000)
  tab.type("Thread's name", "abcdefghijklmnopqrstu")
  pale = tab.bounding_box("Pale")
  if each(false, true) {
    tab.tap("Pale")
  } else {
    tab.point_at("Pale", pale.width / 2.0, pale.height / 2.0)
    tab.pointer_down()
    tab.pointer_up()
  }

  expect tab.count(css(".board.on-pale")) == 1
  expect refusals(tab) == [wrong_length]
}

test "two swatches that were saved with one name are still two threads" {
  materials = saved_with_names([(:jade, "Navy"), (:gold, "Navy")])
  tab = open_with(Design { ..two_rings(), materials })
  tab.click("Pattern sheet")
  expect tab.texts(css("tbody td"))
    == ["Navy", "63", "17.0 m", "19 m", "Navy 2", "59", "13.9 m", "15 m"]
}

fn expect_to_fit(tab: BrowserTab, selectors: [Str]) {
  for selector in selectors { expect not tab.overflows_horizontally(css(selector)) }
}

test "twenty of the widest letters fit a small phone, on every screen" {
  set_time_limit(120s)
  name: Name = "W".repeat(20)
  materials = Materials {}.with_name(:jade, name).with_name(:gold, "W".repeat(19) + "M")
  tab = open_with(Design { ..two_rings(), materials })
  tab.resize(320, 740)
  tab.click("Curve 1")
  rename(tab, name)
  expect tab.is_visible("Another swatch is already called “{name}”.")
  expect_to_fit(tab, ["html", ".panel", ".style"])

  tab.click("Get the steps")
  expect_to_fit(tab, ["html", ".panel", ".step-card", ".steps", ".to-cut"])
  button = tab.bounding_box("Next step")
  expect button.y + button.height <= 740.0

  // The knot takes several lines, and its row grows to hold them.
  expect tab.bounding_box(css("li:has([aria-current]) .knot")).height > 50.0

  tab.click("Pattern sheet")
  expect_to_fit(tab, [".pattern-sheet", ".pattern-sheet ol:first-of-type"])
  (table, sheet) = (tab.bounding_box(css("table")), tab.bounding_box(css(".pattern-sheet")))
  expect table.x + table.width <= sheet.x + sheet.width
}

test "every curve that has the swatch takes its shade, and no other does" {
  tab = open_with(two_rings().adding(ring(1500.0, :gold)))
  tab.click("Curve 1")
  tab.type("Thread's shade", "#000000")
  expect count_in_shade(tab, ".board line", "#000000") == 96
  expect count_in_shade(tab, ".board line", "#4fdcb4") == 48
}

test "each visit to the picker, each name and each Reset is one step of Undo" {
  set_time_limit(120s)
  tab = open_with(two_rings())

  // Measuring moves the test to Chromium, which has a real picker for the keys to move in.
  expect tab.bounding_box("Thread's shade").height >= 24.0
  tab.click("Jade")
  var versions = List<Design>()
  for _ in 0..2 {
    versions.push(saved_design(tab))
    tab.click("Thread's shade")
    var shades = Set<Text>()
    for _ in 0..3 {
      tab.press("ctrl+down")
      shades.add(saved_design(tab).materials.shade(:jade))
    }

    tab.press("enter")
    expect shades.size == 3
  }

  versions.push(saved_design(tab))
  rename(tab, "Navy")
  versions.push(saved_design(tab))
  tab.click("Reset")
  for version in reverse versions {
    tab.click("Undo")
    expect saved_design(tab) == version
  }

  expect tab.is_disabled("Undo") and tab.value("Thread's shade") == "#4fdcb4"
}

test "Whirl in navy has the same steps, and the first 178 are navy" {
  set_time_limit(120s)
  tab = open_with(navy_whirl())
  expect tab.count(css(".board .threads > *")) == 547
  expect count_in_shade(tab, ".board .threads > *", "#1b2a49") == 178
  expect count_in_shade(tab, ".board .threads > :nth-child(-n+178)", "#1b2a49") == 178

  expect steps_as_text(tab)
      .lines()
      .filter(line => line.contains("Navy") or line.contains("rose"))[..5]
    == [
      "Cut 62 m of Navy 823.",
      "Cut 62 m of rose.",
      "Tie on Navy 823 at nail 40.",
      "Tie off Navy 823 at nail 65.",
      "Tie on rose at nail 65.",
    ]

  tab.click("Pattern sheet")
  expect tab.texts(css("tbody td"))[..4] == ["Navy 823", "178", "59.0 m", "62 m"]
  expect count_in_shade(tab, ".pattern-sheet .threads > :nth-child(-n+178)", "#1b2a49") == 178
}

// The swatches and the examples aren't part of the design that's shown.
fn expect_no_trace_of(color: Color, tab: BrowserTab) {
  expect not tab.screen().lower_ascii().contains(color.name)
  expect tab.count(css("[stroke^='{color.first_shade}'], [fill^='{color.first_shade}']"))
    == tab.count(css(".examples [stroke^='{color.first_shade}']"))
}

fn expect_dots(tab: BrowserTab, selector: Str, count: Int) {
  expect tab.count(css(selector)) == count
  expect tab.count(css("{selector}[style*='#1b2a49'], {selector}[style*='27, 42, 73']")) == count
}

test "no screen shows a swatch's first name or shade, once it has its own" {
  set_time_limit(120s)
  color = each(Color.jade, Color.ivory)
  materials = Materials {}.with_shade(color, "#1b2a49").with_name(color, "nAvy")
  tab = open_with(Design { ..two_rings(), tolerance: 50, motifs: [ring(1500.0, color)], materials })
  expect_dots(tab, ".curves .dot", 1)
  expect_dots(tab, ".swatches [aria-label=nAvy][data-tip=nAvy]", 1)
  tab.type("Steps shown", "5")
  expect attribute(tab, ".next-step polyline", "stroke") == "#1b2a49ff"
  expect_no_trace_of(color, tab)

  tab.click("nAvy")
  begin_drag(tab, arch())
  expect count_in_shade(tab, ".board line", "#1b2a49") > 48
  expect_no_trace_of(color, tab)
  tab.press("escape")
  tab.pointer_up()

  expect not steps_as_text(tab).contains(color.name)
  tab.click("Pattern sheet")
  expect tab.texts(css(".pattern-sheet h3")) == ["nAvy"]
  expect tab.texts(css(".pattern-sheet li strong")).map(note => note.contains(" nAvy at"))
    == [true, true]
  expect_dots(tab, ".pattern-sheet .dot", 1)
  expect_no_trace_of(color, tab)

  click_all(tab, ["Close", "Get the steps", "Next step", "Back"])
  expect tab.is_visible("nAvy, step 1 of 63") and tab.texts(css(".to-cut li")) == ["19 m nAvy"]
  expect tab.texts(css(".step-card .note"))[0].starts_with("Tie on nAvy at nail ")
  expect tab.texts(css(".knot")).map(note => note.contains(" nAvy at")) == [true, true]
  expect_dots(tab, ".dot", 4)
  expect_no_trace_of(color, tab)

  tab.click("Draw")
  expect count_in_shade(tab, ".kept polyline", "#1b2a49") == 1
}

test "a black heart on a pale board travels in its link" {
  set_time_limit(240s)
  tab = open_tab("/")
  tab.click("Heart")
  tab.click("Rose")
  rename(tab, "Black")
  tab.type("Thread's shade", "#111111")
  tab.click("Pale")

  friend = open_its_link_elsewhere(tab)
  expect saved_design(friend) == black_heart()
  expect is_on_pale(friend, ".board")
    and count_in_shade(friend, ".board .threads > *", "#111111") == 342
  expect steps_as_text(friend).lines().has("Cut 145 m of Black.")
  friend.click("Pattern sheet")
  expect is_on_pale(friend, ".overview > svg")
  expect count_in_shade(friend, ".overview .threads > *", "#111111") == 342
}

test "the swatches and the board outlast a clearing, and an example brings the usual ones" {
  set_time_limit(240s)
  tab = open_with(black_heart())
  tab.click("Clear the frame")
  expect is_on_pale(tab, ".board") and tab.is_visible("Black") and not tab.is_visible("Rose")
  expect tab.count(css(".on-pale .examples, .examples .on-pale")) == 0

  tab.click("Star")
  expect not is_on_pale(tab, ".board") and tab.is_visible("595 / 595")
  expect Color.all.all(color => tab.is_visible(color.first_label))
  expect saved_design(tab) == Example.star.design()
  expect is_on_pale(tab, ".kept svg") and count_in_shade(tab, ".kept polyline", "#111111") == 2

  tab.reload()
  tab.click("Open design 1")
  expect saved_design(tab) == black_heart()
}

test "the nail template is the same, whatever the thread and the board" {
  set_time_limit(120s)
  materials = black_heart().materials.with_name(:jade, "Navy")
  templates = [two_rings(), Design { ..two_rings(), materials }].map(design => {
    tab = open_with(design)
    click_all(tab, ["Pattern sheet", "Nail template", "Template on pages"])
    expect tab.count(css(".on-pale .papers, .papers .on-pale")) == 0
    (tab.downloads().last()?.text(), tab.texts(css(".papers")))
  })

  expect templates[0].0 is not none and templates[0] == templates[1]
}
