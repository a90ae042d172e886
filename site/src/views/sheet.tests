import test_tabs { BrowserTab, css }
import ../reading { open_with }
import ../rules/color { Color }
import ../rules/design { Design }
import ../rules/frame { Frame }
import ../rules/gallery { Example }
import ../rules/samples { two_rings }

with test_tabs

fn number(text: Str) -> Int { text.to_int() else panic("{text} isn't a number") }

fn attribute(tab: BrowserTab, selector: Str, name: Str) -> Text {
  tab.attribute(css(selector), name) else panic("{selector} has no {name}")
}

// Where the board draws the nail that has this number.
fn nail_place(tab: BrowserTab, nail: Int) -> (Text, Text) {
  selector = ".board .nails circle:nth-of-type({nail})"
  (attribute(tab, selector, "cx"), attribute(tab, selector, "cy"))
}

// A corner is written as "x,y".
fn is_just_beside(corner: Str, nail: (Text, Text)) -> Bool {
  (x, some(y)) = corner.cut(',') else return false
  (number(x) - number(nail.0)).abs() <= 25 and (number(y) - number(nail.1)).abs() <= 25
}

// Follows the printed list as a crafter would, and compares each thread with the preview's.
test "the list is one unbroken winding, which reproduces the preview exactly" {
  set_time_limit(120s)
  design = each(Example.whirl, Example.eye, Example.sails).design()
  tab = open_with(Design {
    ..design,
    frame: Frame { ..design.frame, nail_count: 60 },
    tolerance: 50,
  })

  tab.click("Pattern sheet")

  var holding: Int? = none, color = "", strung = Set<(Text, Int, Int)>(), count = 0
  for row in 0..tab.count(css(".pattern-sheet ol")) {
    list = ".pattern-sheet ol:nth-of-type({row + 1})"
    color = tab.texts(css("{list} strong"))[0].words().list()[2]
    for sentence in tab.texts(css("{list} .sentence")) {
      words = sentence.words().list()
      (from, to) = (number(words[0]), number(words[words.size - 1]))
      expect holding is none or holding == from
      holding = to
      count += 1

      drawn = ".board .threads > :nth-child({count})"
      expect attribute(tab, drawn, "stroke") == Color.from_name(color)?.paint
      if words[1] == "across" {
        expect (attribute(tab, drawn, "x1"), attribute(tab, drawn, "y1")) == nail_place(tab, from)
        expect (attribute(tab, drawn, "x2"), attribute(tab, drawn, "y2")) == nail_place(tab, to)
        expect not strung.has((color, min(from, to), max(from, to)))
        strung.add((color, min(from, to), max(from, to)))
      } else {
        gaps = (if words[2] == "clockwise" { to - from } else { from - to }).floor_mod(60)
        points = attribute(tab, drawn, "points")
        corners = points.words().list()
        expect corners.size == gaps + 1
        expect is_just_beside(corners[0], nail_place(tab, from))
        expect is_just_beside(corners[gaps], nail_place(tab, to))
      }
    }
  }

  expect strung.size > 20 and strung.size == tab.count(css(".board .threads line"))
  expect count == tab.count(css(".board .threads > *"))
}

test "the sheet gives the frame, and each color's length" {
  tab = open_with(two_rings())
  tab.click("Pattern sheet")
  expect tab.is_visible("Circle, 40 cm at its widest, with 48 nails numbered clockwise.")
  expect tab.texts(css("tbody td"))
    == ["Jade", "63", "17.0 m", "19 m", "Gold", "59", "13.9 m", "15 m"]
  tab.click("Close")
  expect tab.count(css(".pattern-sheet")) == 0
}

test "the downloads have the same steps as the sheet, and every nail" {
  tab = open_with(two_rings())
  tab.click("Pattern sheet")
  tab.click("Steps as text")
  tab.click("Nail template")
  [steps, template] = tab.downloads() else panic("there should be two downloads")
  expect (steps.name, template.name) == ("steps.txt", "nail-template.svg")
  text = steps.text()
  expect text.lines().filter_map(line => line.cut_text(".  ").1.map(rest => "{rest}"))
    == tab.texts(css(".sentence"))
  expect template.text().lines().count(line => line.starts_with("<circle")) == 48
}
