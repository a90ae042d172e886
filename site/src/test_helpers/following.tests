// Helpers that follow the printed list as a crafter would, and compare a picture with it.
//
// They go only by what the page shows, and use none of the code that words or draws a step.
import test_tabs { BrowserTab, css }
import ../rules/color { Color }
import ../rules/geometry { Vector, distance, distance_to_path, path_length, vector }

// One line of the list. Its nails are counted from one, and `way` is the word that's printed.
pub data Move { color: Color, from: Int, to: Int, way: Text }

pub fn Move.sentence(self) -> Text {
  if @way == "across" { "{@from} across to {@to}" } else { "{@from} around {@way} to {@to}" }
}

pub fn number(text: Str) -> Int { text.to_int() else panic("{text} isn't a number") }

pub fn attribute(tab: BrowserTab, selector: Str, name: Str) -> Text {
  tab.attribute(css(selector), name) else panic("{selector} has no {name}")
}

fn place(x: Str, y: Str) -> Vector {
  vector(x.to_float() else panic("{x} isn't a number"), y.to_float() else panic("nor is {y}"))
}

// `x` and `y` are the names of two of the element's attributes.
pub fn place_drawn(tab: BrowserTab, selector: Str, x: Str, y: Str) -> Vector {
  place(attribute(tab, selector, x), attribute(tab, selector, y))
}

pub fn corners_drawn(tab: BrowserTab, polyline: Str) -> List<Vector> {
  points = attribute(tab, polyline, "points")
  points.words().list().map(corner => {
    (x, some(y)) = corner.cut(',') else panic("{corner} isn't a corner")
    place(x, y)
  })
}

pub fn nails_drawn(tab: BrowserTab, picture: Str) -> List<Vector> {
  List.filled_by(tab.count(css("{picture} .nails circle")), i => {
    place_drawn(tab, "{picture} .nails circle:nth-of-type({i + 1})", "cx", "cy")
  })
}

// Opens the pattern sheet, reads its list, and closes it again.
pub fn printed_list(tab: BrowserTab) -> List<Move> {
  tab.click("Pattern sheet")
  var moves = List<Move>()
  for row in 0..tab.count(css(".pattern-sheet ol")) {
    list = ".pattern-sheet ol:nth-of-type({row + 1})"
    knots = tab.texts(css("{list} strong"))
    color = Color.from_name(knots[0].words().list()[2]) else panic("{knots[0]} names no color")
    for sentence in tab.texts(css("{list} .sentence")) {
      moves.push(match sentence.words().list() {
        [from, "across", "to", to] => Move {
          color,
          from: number(from),
          to: number(to),
          way: "across",
        }
        [from, "around", way, "to", to] => Move { color, from: number(from), to: number(to), way }
        else => panic("{sentence} isn't a step")
      })
    }
  }

  tab.click("Close")
  moves
}

// The nails that the thread lies against, found by walking from one to the next.
pub fn Move.nails_passed(self, nails: [Vector]) -> List<Vector> {
  if @way == "across" { return [nails[@from - 1], nails[@to - 1]] }
  var nail = @from, passed: List<Vector> = [nails[@from - 1]]
  while nail != @to {
    nail = match @way {
      "clockwise" => if nail == nails.size { 1 } else { nail + 1 }
      "counterclockwise" => if nail == 1 { nails.size } else { nail - 1 }
      else => panic("{@way} isn't a way around")
    }

    passed.push(nails[nail - 1])
  }

  passed
}

// Every frame surrounds the origin, so what's outside a nail is farther from there.
pub fn is_just_outside(corner: Vector, nail: Vector) -> Bool {
  distance(corner, nail) <= 25.0 and corner.length() > nail.length()
}

// The picture has these moves, in this order, and nothing else.
pub fn expect_threads(tab: BrowserTab, picture: Str, moves: [Move], nails: [Vector]) {
  expect tab.count(css("{picture} .threads > *")) == moves.size
  for i, move in moves {
    drawn = "{picture} .threads > :nth-child({i + 1})"
    passed = move.nails_passed(nails)
    expect attribute(tab, drawn, "stroke") == "{move.color.first_shade}ff"
    if move.way == "across" {
      expect place_drawn(tab, drawn, "x1", "y1") == passed[0]
      expect place_drawn(tab, drawn, "x2", "y2") == passed[1]
    } else {
      corners = corners_drawn(tab, drawn)
      expect corners.size == passed.size
      for k, corner in corners { expect is_just_outside(corner, passed[k]) }
    }
  }
}

// The thread that's being pulled sets out from the move's first nail and keeps to its way, and the
// tag stands at its last nail. Returns how much of the way it's been pulled, from 0 to 1.
pub fn expect_pulling(tab: BrowserTab, move: Move, nails: [Vector]) -> F64 {
  passed = move.nails_passed(nails)
  corners = corners_drawn(tab, ".next-step polyline")
  expect attribute(tab, ".next-step polyline", "stroke") == "{move.color.first_shade}ff"
  expect distance(corners[0], passed[0]) <= move.leeway()
  expect corners.all(corner => distance_to_path(corner, passed) <= move.leeway())
  expect place_drawn(tab, ".next-step .tip", "cx", "cy") == corners[corners.size - 1]

  tag = place_drawn(tab, ".next-step text", "x", "y")
  expect tab.texts(css(".next-step text")) == ["{move.to}"]
  expect nails.min_by(nail => distance(nail, tag).round().to_int_clamped()) == nails[move.to - 1]
  path_length(corners) / path_length(passed)
}

pub fn expect_pulled_all_the_way(tab: BrowserTab, move: Move, nails: [Vector]) {
  expect expect_pulling(tab, move, nails).is_near(1.0, 0.1)
  tip = place_drawn(tab, ".next-step .tip", "cx", "cy")
  expect distance(tip, nails[move.to - 1]) <= move.leeway()
}

// A thread across is only rounded to whole units, and one that goes around is outside the nails.
fn Move.leeway(self) -> F64 {
  if @way == "across" { 1.0 } else { 25.0 }
}
