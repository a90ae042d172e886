// The picture has the nails, the numbers and the sketch where they belong.
import test_tabs { BoundingBox, BrowserTab, css, open_tab }
import ../rules/design { Design }
import ../rules/frame { Frame, Shape }
import ../rules/gallery { Example }
import ../rules/geometry { Vector, distance, distance_to_path, path_length, vector }
import ../test_helpers/driving { open_with }
import ../test_helpers/following {
  attribute, corners_drawn, nails_drawn, number, place_drawn, printed_list,
}
import ../test_helpers/samples { coarse, rectangle, two_rings }

with test_tabs

test "the nails are numbered from one" {
  tab = open_with(two_rings())
  expect tab.texts(css(".nails text")) == ["1", "5", "10", "15", "20", "25", "30", "35", "40", "45"]

  // Of 48 nails, the 25th is at the very bottom.
  number = css(".nails text", text: "25")
  expect tab.attribute(number, "x") == "0" and tab.attribute(number, "y") == "3215"
}

test "every fifth nail is numbered, or past 120 every tenth, but none that's too near the first" {
  (nail_count, interval, last) = each((120, 5, 115), (121, 10, 110), (123, 10, 120))
  tab = open_with(Design { frame: Frame { nail_count } })
  expect tab.texts(css(".board .nails text")).map(number)
    == [1] + List.filled_by(last / interval, i => (i + 1) * interval)
}

fn sketch_drawn(tab: BrowserTab) -> List<List<Vector>> {
  List.filled_by(tab.count(css(".guide")), i => corners_drawn(tab, ".guide:nth-of-type({i + 1})"))
}

// Whether the curve turns back from the thread, or runs level, somewhere within the tolerance of
// it.
fn looks_grazed(curve: [Vector], from: Vector, to: Vector, tolerance: F64) -> Bool {
  heights = curve.map(place => (to - from).cross(place - from))
  for i in 1..curve.size - 1 {
    turns_back = (heights[i] - heights[i - 1]) * (heights[i + 1] - heights[i]) <= 0.0
    if turns_back and distance_to_path(curve[i], [from, to]) <= tolerance { return true }
  }

  false
}

test "every frame's nails are drawn where the plan has them, and each number is by its own nail" {
  set_time_limit(120s)
  frame = Frame { nail_count: 132 }.with_shape(each(Shape.all))
  tab = open_with(Design { frame })
  nails = nails_drawn(tab, ".board")
  expect nails == frame.nails().map(nail => nail.vector())

  labels = tab.texts(css(".board .nails text"))
  expect labels.size == 13
  for i, label in labels {
    place = place_drawn(tab, ".board .nails text:nth-of-type({i + 1})", "x", "y")
    gap = distance(place, nails[number(label) - 1])
    expect nails.all(other => distance(place, other) >= gap)
  }
}

test "Show sketch draws each ring whole, at its own radius" {
  tab = open_with(two_rings())
  tab.click("Show sketch")
  [gold, jade] = sketch_drawn(tab) else panic("there should be two curves")
  for (curve, radius) in [(gold, 2121.0), (jade, 1500.0)] {
    expect curve.all(place => place.length().is_near(radius, 3.0))
    expect path_length(curve).is_near(6.283 * radius, 120.0)
  }
}

test "every listed thread grazes a curve of its color that Show sketch draws" {
  set_time_limit(120s)
  design = coarse(each(Example.heart, Example.star, Example.sails))
  tab = open_with(design)
  tab.click("Show sketch")
  (curves, nails) = (sketch_drawn(tab), nails_drawn(tab, ".board"))

  // They're the very curves that the proofs are about.
  traces = design.traces()
  expect curves == traces.map(trace => trace.path.map(point => point.vector()))

  // That's 5 mm, on a frame whose 6000 units are 60 cm.
  expect tab.is_visible("5.0 mm") and tab.value("Size in cm") == "60"
  tolerance = 50.0

  threads = printed_list(tab).filter(move => move.way == "across")
  expect threads.size > 20
  for move in threads {
    expect List.filled_by(curves.size, i => i).any(i => {
      traces[i].style.color == move.color
        and looks_grazed(curves[i], nails[move.from - 1], nails[move.to - 1], tolerance)
    })
  }
}

test "the selected curve is drawn along its sketch, and through its handles" {
  tab = open_with(coarse(:heart))
  tab.click("Curve 1")
  curve = corners_drawn(tab, ".selected-curve")
  expect curve == sketch_drawn(tab)[0]

  handles = List.filled_by(tab.count(css(".handle")), i => {
    place_drawn(tab, ".handle:nth-of-type({i + 1})", "cx", "cy")
  })

  expect handles == coarse(:heart).motifs[0].curve.handles.map(handle => handle.vector())
  expect handles.all(handle => distance_to_path(handle, curve) <= 3.0)
}

fn middle(box: BoundingBox) -> Vector { vector(box.x + box.width / 2.0, box.y + box.height / 2.0) }

// The other tests read coordinates, so they'd miss a layer that a style had moved, scaled or
// hidden.
test "on the screen, the threads run between their nails and the sketch is to the same scale" {
  set_time_limit(120s)
  tab = open_with(two_rings())
  threads = printed_list(tab).filter(move => move.way == "across")
  tab.click("Show sketch")
  nails = tab.bounding_boxes(css(".board .nails circle")).map(middle)
  boxes = tab.bounding_boxes(css(".board .threads line"))
  expect boxes.size == threads.size
  for i, move in threads {
    (from, to) = (nails[move.from - 1], nails[move.to - 1])
    expect distance(middle(boxes[i]), (from + to) / 2.0) < 1.0
    expect vector(boxes[i].width, boxes[i].height).length().is_near(distance(from, to), 2.0)
  }

  // The jade ring is half as wide as the frame.
  jade = tab.bounding_boxes(css(".guide"))[1]
  expect distance(middle(jade), (nails[0] + nails[24]) / 2.0) < 1.0
  expect jade.width.is_near(distance(nails[0], nails[24]) / 2.0, 2.0)
  expect jade.height.is_near(jade.width, 1.0)
}

test "a thin rectangle's numbers are all in the picture, and none runs into another" {
  set_time_limit(120s)
  (width, height) = each((120, 20), (20, 120))
  tab = open_with(Design { frame: rectangle(width, height, each(117, 353, 360)) })

  // A phone has the largest numbers.
  tab.resize(390, 800)
  board = tab.bounding_box(css(".board"))
  numbers = tab.bounding_boxes(css(".board .nails text"))
  for i, box in numbers {
    expect box.x >= board.x and box.x + box.width <= board.x + board.width
    expect box.y >= board.y and box.y + box.height <= board.y + board.height
    expect numbers[..i].all(earlier => not earlier.overlaps(box))
  }
}

test "a thumbnail has just the threads that its example lists" {
  set_time_limit(120s)
  tab = open_tab("/")
  button = ".examples button:nth-child({each(1..=Example.all.size)})"
  var shown = Set<Text>()
  for i in 1..=tab.count(css("{button} path")) {
    fan = "{button} path:nth-of-type({i})"
    (paint, lines) = (attribute(tab, fan, "stroke"), attribute(tab, fan, "d"))
    for line in lines.split('M').list()[1..] {
      shown.add("{paint} {line.split('L').list().sorted().join(" to ")}")
    }
  }

  tab.click(css(button))
  nails = nails_drawn(tab, ".board").map(nail => "{nail.x} {nail.y}")
  listed = printed_list(tab).filter(move => move.way == "across")
  expect shown.size == listed.size
  for move in listed {
    ends: List<Text> = [nails[move.from - 1], nails[move.to - 1]]
    expect shown.has("{move.color.first_shade} {ends.sorted().join(" to ")}")
  }
}
