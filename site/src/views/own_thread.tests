import test_tabs { css, open_tab }
import ../rules/design { Design }
import ../rules/gallery { Example }
import ../rules/materials { Materials }
import ../test_helpers/driving { drag, open_on_a_touch_screen, open_with, rename }
import ../test_helpers/following { attribute }
import ../test_helpers/reading { count_in_shade, saved_design, steps_as_text }
import ../test_helpers/samples { navy_whirl, ring, two_rings }

with test_tabs

const refusal = "A name must have 1 to 20 characters, not counting spaces at its ends."

test "Jade can be made Navy 823, which outlasts a reload" {
  set_time_limit(120s)
  tab = open_tab("/")
  tab.click("Jade")
  expect (tab.value("Thread's name"), tab.value("Thread's shade")) == ("Jade", "#4fdcb4")
  tab.type("Thread's shade", "#1b2a49")
  tab.type("Thread's name", "Navy 823")
  expect saved_design(tab).materials.name(:jade) == "jade"
  tab.press(each("enter", "tab"))
  tab.reload()
  expect saved_design(tab) == navy_whirl() and tab.is_visible("Navy 823")
}

test "every curve that has the swatch takes its shade, and no other does" {
  tab = open_with(two_rings().adding(ring(1500.0, :gold)))
  tab.click("Curve 1")
  tab.type("Thread's shade", "#000000")
  expect count_in_shade(tab, ".board line", "#000000") == 96
  expect count_in_shade(tab, ".board line", "#4fdcb4") == 48
}

test "a name is shown as typed, one that's empty or too long is refused, and Reset undoes it all" {
  set_time_limit(240s)
  tab = open_with(Example.nautilus.design())
  tab.click("Gold")
  expect tab.is_disabled("Reset")
  tab.type("Thread's shade", "#c2b280")
  rename(tab, "  Écru <No. 5> & Co  ")
  knot = "Tie on Écru <No. 5> & Co at nail 34."
  expect steps_as_text(tab).lines().has(knot)
  tab.click("Pattern sheet")
  expect tab.is_visible(knot)
  tab.click("Close")

  named = saved_design(tab)
  for text in ["", "   ", "abcdefghijklmnopqrstu"] {
    rename(tab, text)
    expect tab.is_visible(refusal) and saved_design(tab) == named
    expect tab.value("Thread's name") == "Écru <No. 5> & Co"
  }

  rename(tab, "abcdefghijklmnopqrst")
  expect tab.is_visible("abcdefghijklmnopqrst") and not tab.is_visible(refusal)
  rename(tab, "")
  tab.click("Reset")
  expect steps_as_text(tab).lines().has("Tie on gold at nail 34.") and not tab.is_visible(refusal)
  expect attribute(tab, ".board line:first-child", "stroke") == "#ffc857ff"
  expect saved_design(tab) == Example.nautilus.design()
}

test "a name goes to the swatch that it was typed for" {
  tab = open_with(two_rings())
  tab.click("Jade")
  tab.type("Thread's name", "Navy")
  if each(false, true) { tab.click("Gold") } else { drag(tab, [(2121, 0)]) }
  expect saved_design(tab).materials == Materials {}.with_name(:jade, "Navy")
  expect tab.value("Thread's name") == "Gold"

  // The reason for a refusal stays to be read, though the field was left for another swatch.
  tab.type("Thread's name", "abcdefghijklmnopqrstu")
  tab.click("Rose")
  expect tab.is_visible(refusal) and tab.value("Thread's name") == "Rose"
  rename(tab, "Red")
  expect saved_design(tab).materials
    == Materials {}.with_name(:jade, "Navy").with_name(:rose, "Red")
}

test "each visit to the picker, each name and each Reset is one step of Undo" {
  set_time_limit(120s)
  tab = open_with(two_rings())

  // Measuring moves the test to Chromium, which has a real picker for the keys to move in.
  expect tab.bounding_box("Thread's shade").height >= 24.0
  tab.click("Jade")
  var versions = List<Design>()
  for _ in 0..2 {
    versions.push(saved_design(tab))
    tab.click("Thread's shade")
    var shades = Set<Text>()
    for _ in 0..3 {
      tab.press("ctrl+down")
      shades.add(saved_design(tab).materials.shade(:jade))
    }

    tab.press("enter")
    expect shades.size == 3
  }

  versions.push(saved_design(tab))
  rename(tab, "Navy")
  versions.push(saved_design(tab))
  tab.click("Reset")
  for version in reverse versions {
    tab.click("Undo")
    expect saved_design(tab) == version
  }

  expect tab.is_disabled("Undo") and tab.value("Thread's shade") == "#4fdcb4"
}

test "keys in the name leave the curves alone, but Undo's works once a change has taken effect" {
  tab = open_with(two_rings())
  tab.click("Curve 1")
  for key in ["backspace", "delete", "p"] { tab.press_in("Thread's name", key) }
  expect saved_design(tab) == two_rings() and not tab.is_visible("Pause")
  rename(tab, "Navy")
  tab.press("ctrl+z")
  expect saved_design(tab) == two_rings() and tab.value("Thread's name") == "Gold"
  tab.type("Thread's shade", "#000000")
  tab.press_in("Thread's shade", "ctrl+z")
  expect saved_design(tab) == two_rings()
}

test "a tap on another curve doesn't lose a name that's being typed" {
  set_time_limit(120s)
  tab = open_on_a_touch_screen()
  tab.click("Rose")
  tab.type("Thread's name", "Black")
  tab.finger_down(css(".board"), 0.0, -2750.0)
  tab.finger_up()
  expect tab.is_visible("Style of curve 1") and tab.value("Thread's name") == "Jade"
  expect saved_design(tab).materials == Materials {}.with_name(:rose, "Black")
}
