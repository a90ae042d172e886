import ./frame { Centimeters, NailCount, Shape, Sides }
import ./geometry { distance_to_path }
import ../test_helpers/samples { rectangle }

fn places(frame: Frame, paper: Paper) -> List<(Int, Int)> {
  pages(frame, paper).map(page => (page.tile.row, page.tile.column))
}

test "the circle of 60 cm takes ten pages, and none is from the empty middle" {
  expect places(Frame {}, each(Paper.all))
    == [(1, 1), (1, 2), (1, 3), (1, 4), (2, 1), (2, 4), (3, 1), (3, 2), (3, 3), (3, 4)]
}

test "the circle of 20 cm takes two pages" {
  expect places(Frame { size: 20, nail_count: each(48, 240, 360) }, each(Paper.all))
    == [(1, 1), (1, 2)]
}

fn are_neighbors(a: Page, b: Page) -> Bool {
  (a.tile.row - b.tile.row).abs() + (a.tile.column - b.tile.column).abs() == 1
}

fn expect_one_piece(all: [Page]) {
  var joined: List<Int> = [0], next = 0
  while joined.get(next) is some(held) {
    for i, page in all {
      if not are_neighbors(all[held], page) { continue }
      shared = page.crosses.filter(cross => all[held].crosses.has(cross))
      expect shared.size == 2 and distance(shared[0], shared[1]) >= 70.0
      if not joined.has(i) { joined.push(i) }
    }

    next += 1
  }

  expect joined.size == all.size
}

// What's left of a page's paper, blank margins and all, once it's been cut as the guide says.
fn paper_left(page: Page, paper: Paper) -> Area {
  (left, top) = (page.tile.window.left - 110, page.tile.window.top - 110)
  Area {
    left: if page.tile.column == 1 { left } else { left + 230 },
    top: if page.tile.row == 1 { top } else { top + 230 },
    right: left + paper.width,
    bottom: top + paper.height,
  }
}

// Paper hides what's under it, so each corner of a mark has to be printed on the topmost page
// there.
fn expect_every_mark_to_show(frame: Frame, paper: Paper, all: [Page]) {
  sheets = all.map(page => paper_left(page, paper))
  for mark in marks(frame) {
    for x in [mark.room.left, mark.room.right] {
      for y in [mark.room.top, mark.room.bottom] {
        corner = Area { left: x, top: y, right: x, bottom: y }
        topmost = sheets.find_last_where(sheet => sheet.holds(corner)) else panic("there's a hole")
        expect all[topmost].numbered.has(mark) and all[topmost].dotted.has(mark)
      }
    }
  }
}

fn expect_a_clear_page(page: Page) {
  for cross in page.crosses {
    expect page.tile.window.holds(area_between(cross - cross_radius, cross + cross_radius))
  }

  for mark in page.numbered {
    ink = [mark.nail, mark.label]
    expect page.crosses.all(cross => distance_to_path(cross, ink) > cross_radius + 1.0)
    expect page.dashes.all(dash => distance_to_path(dash.from.mix(dash.to, 0.5), ink) > 1.0)
  }
}

fn expect_a_sound_template(frame: Frame, paper: Paper) {
  all = pages(frame, paper)
  expect_one_piece(all)
  expect_every_mark_to_show(frame, paper, all)
  for page in all { expect_a_clear_page(page) }
}

test "the thinnest and the largest frames join into one piece that shows every nail" {
  largest = Frame { shape: :square, size: 120, nail_count: 360 }
  expect_a_sound_template(
    each(rectangle(20, 120, 48), rectangle(120, 20, 48), largest),
    each(Paper.all),
  )
}

test "any frame's pages join into one piece that shows every nail" (
  shape: Shape,
  size: Centimeters,
  nail_count: NailCount,
  paper: Paper,
) {
  set_time_limit(120s)
  expect_a_sound_template(Frame { size, nail_count }.with_shape(shape), paper)
}

test "any rectangle's pages do too" (sides: Sides, nail_count: NailCount, paper: Paper) {
  set_time_limit(120s)
  expect_a_sound_template(rectangle(sides.width, sides.height, nail_count), paper)
}

fn checks_in_words(frame: Frame) -> List<Text> {
  checks(frame).map(check => "{check.from} {check.to} {check.millimeters.to_fixed(1)}")
}

test checks_in_words {
  Frame {}                  => ["1 121 600.0", "61 181 600.0"]
  Frame { shape: :oval }    => ["1 121 468.0", "61 181 600.0"]
  Frame { shape: :hexagon } => ["1 121 600.0", "61 181 519.6"]
  rectangle(60, 40, 200)    => ["1 101 721.1", "61 161 721.1"]
}
