// A saved place, a link and a printed list all rely on a design giving the same steps on another
// day, and a nailed board relies on the nails staying where they are.
//
// The figures here, and the designs in golden/, record what the page has already given to people.
// If one of these tests fails, don't record it again. Someone who's halfway through a piece would
// be sent on in another winding. A new way of winding has to be a new field of Design, whose
// default is the old way.
import codec
import fnv
import json
import random
import test_tabs { css, open_blank_tab, open_tab }
import ./rules/color { Color }
import ./rules/curve { Curve }
import ./rules/design { Design, Motif, Style }
import ./rules/frame { Frame, NailCount, Shape }
import ./rules/geometry { Point }
import ./rules/plan { Plan }
import ./test_helpers/driving { click_all, store_old_shelf }
import ./test_helpers/following { printed_list }
import ./test_helpers/reading { steps_as_text }
import ./test_helpers/samples { rectangle }

const golden = embed "golden/"

// A design as the page saved it.
fn saved_text(name: Str) -> Text {
  (_, bytes) = golden.first_where(file => file.0 == "{name}.json") else panic("there's no {name}")
  bytes.trim().utf8_lossy()
}

fn fingerprint(lines: [Text]) -> Text { fnv.hash_32(lines.join("\n").bytes).hex(8) }

fn steps_of(design: Design) -> List<Text> {
  Plan(design)
    .steps()
    .map(step => "{step.color.name} {step.from + 1} {step.way.name} {step.to + 1}")
}

fn saved_winding(name: Str) -> (Int, Text) {
  steps = steps_of(json.try_decode<Design>(saved_text(name)) else panic("{name} can't be read"))
  (steps.size, fingerprint(steps))
}

test saved_winding {
  "whirl"    => (547, "a8ea49b2")
  "heart"    => (342, "4bae1ea3")
  "eye"      => (460, "46d2a0e2")
  "nautilus" => (336, "7c0a671d")
  "star"     => (595, "9d75a62a")
  "sails"    => (404, "931e99b6")
}

fn nails_of(shape: Shape) -> Text {
  frames = List.filled_by(27, i => Frame { shape, nail_count: 48 + 12 * i })
  fingerprint(frames.flat_map(frame => frame.nails()).map(nail => "{nail.x} {nail.y}"))
}

test nails_of {
  :circle  => "dafa5ff7"
  :oval    => "cab21e91"
  :square  => "2dc6de85"
  :hexagon => "2721b2e8"
}

// The other counts came later, and so did the rectangle, whose sides differ with each count here.
fn frame_with(shape: Shape, nail_count: NailCount) -> Frame {
  if shape != :rectangle { return Frame { shape, nail_count } }
  rectangle(20 + nail_count * 7 % 101, 20 + nail_count * 31 % 97, nail_count)
}

fn nails_at_every_count(shape: Shape) -> Text {
  frames = List.filled_by(313, i => frame_with(shape, 48 + i))
  fingerprint(frames.flat_map(frame => frame.nails()).map(nail => "{nail.x} {nail.y}"))
}

test nails_at_every_count {
  :circle    => "69f1c635"
  :oval      => "afd6827d"
  :square    => "9d2bb2e3"
  :rectangle => "1804bf4c"
  :hexagon   => "05325d62"
}

// These range from specks to scribbles that leave the frame, and their colors often coincide. A
// seed gives the same numbers in every release of Stet.
fn seeded_design(shape: Shape, seed: Int) -> Design {
  colors: List<Color> = [:violet, :sky, :jade, :rose, :coral, :gold, :ivory]
  var rng = random.new(seed), motifs = List<Motif>()
  for _ in 0..=rng.below(4) {
    spread = [60, 1200, 2400, 3300][rng.below(4)]
    var handles = List<Point>()
    for _ in 0..[3, 3, 4, 5, 8, 24][rng.below(6)] {
      handles.push(Point { x: rng.below(2 * spread) - spread, y: rng.below(2 * spread) - spread })
    }

    style = Style {
      color: colors[rng.below(7)],
      density: 10 + rng.below(111),
      copies: [1, 1, 2, 3, 5, 8][rng.below(6)],
      is_mirrored: rng.below(3) == 0,
    }

    motifs.push(Motif { curve: Curve { handles, is_closed: rng.below(3) == 0 }, style })
  }

  frame = Frame { shape, nail_count: 48 + 12 * rng.below(27), size: 20 + rng.below(101) }
  Design { frame, tolerance: 5 + rng.below(46), motifs }
}

fn seeded_windings(shape: Shape, first_seed: Int) -> (Int, Text) {
  steps = List.filled_by(12, i => seeded_design(shape, first_seed + i)).flat_map(steps_of)
  (steps.size, fingerprint(steps))
}

test seeded_windings {
  :circle, 100  => (16513, "2f648ed1")
  :oval, 200    => (26199, "06fb38ba")
  :square, 300  => (22866, "431a463b")
  :hexagon, 400 => (19859, "99f0aed2")
}

fn later_windings(shape: Shape) -> (Int, Text) {
  designs = List.filled_by(6, i => Design {
    ..seeded_design(:circle, 500 + i),
    frame: frame_with(shape, 53 + 57 * i),
  })

  steps = designs.flat_map(steps_of)
  (steps.size, fingerprint(steps))
}

test later_windings {
  :circle    => (7080, "09a86941")
  :oval      => (6350, "b6eb293d")
  :square    => (6805, "2391d158")
  :rectangle => (5425, "2ddee53e")
  :hexagon   => (6451, "eb3079af")
}

// The page runs as JavaScript, and the tables above as native code.
test "an old link opens the same list" with test_tabs {
  set_time_limit(120s)
  name = each("eye", "sails")
  moves = printed_list(open_tab("/#{codec.base64_url(saved_text(name))}"))
  lines = moves.map(move => "{move.color.name} {move.from} {move.way} {move.to}")
  expect (lines.size, fingerprint(lines)) == saved_winding(name)
}

// Someone who winds the first example without changing it has saved their place, but no design.
test "a place that was saved on another day leads to the same step" with test_tabs {
  set_time_limit(120s)
  tab = open_blank_tab()
  tab.visit("/")
  if each(false, true) { tab.store(:local, "design", saved_text("whirl")) }
  tab.store(:local, "bookmark", "\{\"design\":{saved_text("whirl")},\"steps_done\":299}")
  tab.reload()
  tab.click("Wind by hand")
  expect tab.is_visible("Rose, step 300 of 547")
    and tab.texts(css(".move")) == ["224 across to 164"]

  // It's still there once another design has been wound.
  click_all(tab, ["Draw", "Heart", "Get the steps", "Next step"])
  tab.reload()
  click_all(tab, ["Whirl", "Get the steps"])
  expect tab.is_visible("Rose, step 300 of 547")
}

test "a design that an earlier version saved is opened, and doesn't come back over a newer one"
    with test_tabs {
  tab = open_blank_tab()
  tab.store(:local, "design", saved_text("eye"))
  tab.visit("/")
  expect tab.is_visible("460 / 460")
  tab.click("Whirl")
  tab.reload()
  expect tab.is_visible("547 / 547")
}

// The steps as text, from before a design had swatches of its own.
table old_text(name: Str) -> Str {
  "whirl"    => "466ee626"
  "heart"    => "5bdaa7ca"
  "eye"      => "72054443"
  "nautilus" => "d6dfaa27"
  "star"     => "9d01ed5d"
  else       => "59bc6099"
}

test "an old link, kept design or place has the usual swatches and board, and the same text"
    with test_tabs {
  set_time_limit(120s)
  (name, source) = each(
    ("whirl", "link"),
    ("heart", "link"),
    ("eye", "shelf"),
    ("nautilus", "shelf"),
    ("star", "design"),
    ("sails", "design"),
  )
  tab = open_tab("/")
  if source == "design" { tab.store(:unsent, "design", saved_text(name)) }
  store_old_shelf(tab, [saved_text(name)], steps_done: 9)
  tab.reload()
  if source == "link" { tab.visit("/#{codec.base64_url(saved_text(name))}") }
  if source == "shelf" { tab.click("Open design 1") }

  expect fingerprint(steps_as_text(tab).lines().map(line => "{line}")) == old_text(name)
  for color in Color.all { expect tab.is_visible(color.first_label) }
  expect tab.count(css(".board.on-dark")) == 1
  tab.click("Wind by hand")
  expect tab.texts(css("[aria-current=step] .ordinal")) == ["10."]
}
