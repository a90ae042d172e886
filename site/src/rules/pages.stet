// The nail template, cut into pages for a home printer. Places are in millimeters from the middle
// of the frame, as they are in the single drawing.
//
// Each page is cut along its top and its left, and laid on those before it in reading order. So
// whatever its blank margins hide is shown again by a later page.
import ./frame { Frame, nail_number }
import ./geometry { Vector, distance, divide, path_length, vector }
import ./marks { Mark, area_between, marks }
import ./tiling { Area, Paper, Tile, overlap, tiles }

pub const cross_radius = 4.0

pub data Dash { from: Vector, to: Vector }

// A nail at the edge of the window has a dot, but its number is left to a page where it's whole.
// The crosses are the marks to lay on a neighbor's, and the dashes show where to cut.
pub data Page {
  tile: Tile,
  dotted: List<Mark>,
  numbered: List<Mark>,
  crosses: List<Vector>,
  dashes: List<Dash>,
}

pub fn millimeters(tenths: Int) -> F64 { F64(tenths) / 10.0 }

pub fn true_outline(frame: Frame) -> List<Vector> {
  frame.outline().map(corner => corner * frame.millimeters(1.0))
}

pub fn pages(frame: Frame, paper: Paper) -> List<Page> {
  // Every nail is on some page, along with the whole of its number.
  claim every nail in 0..frame.nail_count {
    any page in result {
      any mark in page.numbered { mark.number == nail + 1 }
    }
  }

  claim every page in result {
    every mark in page.numbered { page.tile.window.holds(mark.room) }
  }

  all_marks = marks(frame)
  rooms = all_marks.map(mark => mark.room)
  grid = tiles(rooms + spots_along(true_outline(frame)), paper)
  grid.map(tile => Page {
    tile,
    dotted: all_marks.filter(mark => tile.window.holds(area_between(mark.nail, mark.nail))),
    numbered: all_marks.filter(mark => tile.window.holds(mark.room)),
    crosses: seams_of(tile, grid).flat_map(seam => crosses_on(seam, rooms)),
    dashes: cuts_of(tile).flat_map(cut => dashes_along(cut, rooms)),
  })
}

// These are much closer together than an overlap is wide. So the pages that have them make one
// piece, joined along their edges, however far apart the nails are.
fn spots_along(outline: [Vector]) -> List<Area> {
  pieces = (path_length(outline) / 2.0).to_int() else panic("an endless outline")
  divide(outline, pieces).map(spot => area_between(spot, spot))
}

// A line down the middle of an overlap, from one side of the window to the other.
fn left_seam(window: Area) -> List<Vector> {
  x = millimeters(window.left + overlap / 2)
  [vector(x, millimeters(window.top)), vector(x, millimeters(window.bottom))]
}

fn top_seam(window: Area) -> List<Vector> {
  y = millimeters(window.top + overlap / 2)
  [vector(millimeters(window.left), y), vector(millimeters(window.right), y)]
}

// A page is cut even where its neighbor was left out, or its margin could hide a diagonal one's
// nails.
fn cuts_of(tile: Tile) -> List<List<Vector>> {
  var cuts = List<List<Vector>>()
  if tile.column > 1 { cuts.push(left_seam(tile.window)) }
  if tile.row > 1 { cuts.push(top_seam(tile.window)) }
  cuts
}

// Both neighbors take their seam from the later one's window, so they agree on its crosses.
fn seams_of(tile: Tile, grid: [Tile]) -> List<List<Vector>> {
  grid.filter_map(other => match (other.row - tile.row, other.column - tile.column) {
    (0, -1) => left_seam(tile.window)
    (0, 1) => left_seam(other.window)
    (-1, 0) => top_seam(tile.window)
    (1, 0) => top_seam(other.window)
    else => none
  })
}

// The two clear places that are farthest apart, short of the corners that other pages share.
fn crosses_on(seam: [Vector], rooms: [Area]) -> List<Vector> {
  inset = (seam[1] - seam[0]).normalize_or_zero() * (millimeters(overlap) + cross_radius + 1.0)
  places = divide([seam[0] + inset, seam[1] - inset], 100)
  [places, places.reversed()].map(inward => {
    inward.first_where(place => is_clear(place - cross_radius, place + cross_radius, rooms))
      else panic("a seam that runs along the nails")
  })
}

fn dashes_along(cut: [Vector], rooms: [Area]) -> List<Dash> {
  ends = divide(cut, 79)
  List
    .filled_by(40, i => Dash { from: ends[2 * i], to: ends[2 * i + 1] })
    .filter(dash => is_clear(dash.from, dash.to, rooms))
}

// Whether a box keeps a millimeter away from every nail and number.
fn is_clear(low: Vector, high: Vector, rooms: [Area]) -> Bool {
  box = area_between(low - 1.0, high + 1.0)
  not rooms.any(room => room.touches(box))
}

// A distance between two nails, by their numbers, to measure on the joined pages.
pub data Check { from: Int, to: Int, millimeters: F64 }

// Both cross the whole frame. Where there are four corners they're the diagonals, which show a
// skew.
pub fn checks(frame: Frame) -> List<Check> {
  (nails, corners) = (frame.nails(), frame.corners())
  ends = if corners.size == 4 { corners } else { List.filled_by(4, i => i * nails.size / 4) }
  [(ends[0], ends[2]), (ends[1], ends[3])].map(((from, to)) => Check {
    from: nail_number(from),
    to: nail_number(to),
    millimeters: frame.millimeters(distance(nails[from].vector(), nails[to].vector())),
  })
}
