// The totals, the pattern sheet and the steps as text.
import test_tabs { css, open_tab }
import ../rules/color { Color }
import ../rules/design { Design }
import ../rules/frame { Frame }
import ../rules/gallery { Example }
import ../test_helpers/driving { open_with }
import ../test_helpers/following { expect_threads, nails_drawn, printed_list }
import ../test_helpers/samples { coarse, rectangle, two_rings }

with test_tabs

test "the totals count the threads, the steps and the meters" {
  tab = open_with(two_rings())
  expect tab.texts(css(".totals dd")) == ["96", "122", "30.9 m"]
  tab.type("Size", "80")
  expect tab.texts(css(".totals dd")) == ["96", "122", "61.8 m"]
  tab.click("Clear the frame")
  expect tab.texts(css(".totals dd")) == ["0", "0", "0.0 m"]
}

test "the list is one unbroken winding, which reproduces the preview and the sheet's picture" {
  set_time_limit(120s)
  thin = Design { ..coarse(:whirl), frame: rectangle(20, 50, 61) }
  uneven = Design { ..coarse(:heart), frame: Frame { shape: :hexagon, nail_count: 55 } }
  tab = open_with(each(coarse(:whirl), coarse(:eye), coarse(:sails), thin, uneven))
  moves = printed_list(tab)

  var strung = Set<(Color, Int, Int)>()
  for i, move in moves {
    expect i == 0 or moves[i - 1].to == move.from
    if move.way == "across" {
      pair = (move.color, min(move.from, move.to), max(move.from, move.to))
      expect not strung.has(pair)
      strung.add(pair)
    }
  }

  expect strung.size > 20 and strung.size == tab.count(css(".board .threads line"))

  nails = nails_drawn(tab, ".board")
  expect_threads(tab, ".board", moves, nails)
  tab.click("Pattern sheet")
  expect nails_drawn(tab, ".pattern-sheet") == nails
  expect_threads(tab, ".pattern-sheet", moves, nails)
}

test "the sheet and the text number the steps from one, and have a knot at each end of a color" {
  set_time_limit(120s)
  tab = open_with(Example.whirl.design())
  moves = printed_list(tab)
  var expected = List<Text>()
  for i, move in moves {
    if i == 0 or moves[i - 1].color != move.color {
      expected.push("Tie on {move.color.name} at nail {move.from}.")
    }

    expected += ["{i + 1}.", move.sentence()]
    if moves.get(i + 1)?.color != move.color {
      expected.push("Tie off {move.color.name} at nail {move.to}.")
    }
  }

  tab.click("Pattern sheet")
  expect tab.texts(css(".pattern-sheet h3")) == ["Jade", "Rose", "Gold"]
  expect tab.texts(css(".pattern-sheet li > *")) == expected

  tab.click("Steps as text")
  text = tab.downloads()[0].text()
  start = text.find_bytes("Tie on") else panic("the text has no knot")
  expect text[start..].words().list().join(" ") == expected.join(" ")
}

test "on paper, every step is there, and none is cut off or hidden by another" {
  set_time_limit(120s)
  tab = open_with(two_rings())
  tab.click("Pattern sheet")
  tab.resize(720, 1000)
  tab.set_printing(true)
  sheet = tab.bounding_box(css(".pattern-sheet"))
  steps = tab.bounding_boxes(css(".pattern-sheet .sentence"))
  expect steps.size == 122 and not tab.overflows_horizontally(css("html"))
  for i, step in steps {
    expect step.x + step.width <= sheet.x + sheet.width
    expect step.y + step.height <= sheet.y + sheet.height
    expect steps[..i].all(earlier => not earlier.overlaps(step))
  }
}

test "the sheet gives the frame, and each color's length" {
  tab = open_with(two_rings())
  tab.click("Pattern sheet")
  expect tab.is_visible("Circle, 40.0 cm wide and 40.0 cm high, with 48 nails numbered clockwise.")
  expect tab.texts(css("tbody td"))
    == ["Jade", "63", "17.0 m", "19 m", "Gold", "59", "13.9 m", "15 m"]
  tab.click("Close")
  expect tab.count(css(".pattern-sheet")) == 0
}

test "the sheet and the text give the board in words" {
  tab = open_with(Design { ..two_rings(), frame: Frame { shape: :hexagon, nail_count: 100 } })
  tab.click("Pattern sheet")
  tab.click("Steps as text")
  board = "Hexagon, 52.0 cm wide and 60.0 cm high, with 100 nails numbered clockwise"
  landmarks = "Nail 1 is at the top. The corners are nails 1, 18, 35, 51, 68 and 85."
  expect tab.is_visible("{board}.") and tab.is_visible(landmarks)
  expect tab.downloads()[0].text().lines()[1..3] == [board, landmarks]
}

test "the downloads have the same steps as the sheet, and every nail" {
  tab = open_with(two_rings())
  tab.click("Pattern sheet")
  tab.click("Steps as text")
  tab.click("Nail template")
  [steps, template] = tab.downloads() else panic("there should be two downloads")
  expect (steps.name, template.name) == ("steps.txt", "nail-template.svg")
  text = steps.text()
  expect text.lines().filter_map(line => line.cut_text(".  ").1.map(rest => "{rest}"))
    == tab.texts(css(".sentence"))
  expect template.text().lines().count(line => line.starts_with("<circle")) == 48
}

// README.md gives this as its example.
test "Heart takes 145 m of rose, from nail 11 to nail 182" {
  set_time_limit(120s)
  tab = open_tab("/")
  tab.click("Heart")
  expect tab.texts(css(".totals dd")) == ["263", "342", "140.9 m"]
  tab.click("Pattern sheet")
  expect tab.texts(css("tbody td")) == ["Rose", "342", "140.9 m", "145 m"]
  list = tab.texts(css(".pattern-sheet li :is(strong, .sentence)"))
  expect list[..4]
    == ["Tie on rose at nail 11.", "11 across to 138", "138 across to 52", "52 across to 217"]
  expect list.last() == "Tie off rose at nail 182."
}
