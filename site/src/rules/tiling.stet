// Lays a grid of overlapping pages over a drawing. Lengths here are in tenths of a millimeter, and
// places are measured from the middle of the drawing.

pub table Paper | label: Str | width: Int | height: Int {
  a4            | "A4"       | 2100       | 2970
  letter        | "Letter"   | 2159       | 2794
}

// A printer needs 10 mm. The rest is for a nail's dot on the very edge of a window.
pub const margin = 110

// The strip under the window that says which page this is.
pub const legend_height = 140

// A page is cut down the middle of its overlap. Half of it has room for a nail and its number, so
// any that the cut goes through is whole on both pages.
pub const overlap = 240

pub data Area { left: Int, top: Int, right: Int, bottom: Int }

pub fn Area.holds(self, other: Area) -> Bool {
  @left <= other.left and other.right <= @right and @top <= other.top and other.bottom <= @bottom
}

pub fn Area.touches(self, other: Area) -> Bool {
  @left <= other.right and other.left <= @right and @top <= other.bottom and other.top <= @bottom
}

pub fn Area.is_small(self) -> Bool {
  0 <= @right - @left <= overlap / 2 and 0 <= @bottom - @top <= overlap / 2
}

// `window` is the part of the drawing that a page shows. Rows and columns are counted from one.
pub data Tile { row: Int, column: Int, window: Area }

spec fn fits_on(window: Area, paper: Paper) -> Bool {
  window.right - window.left + 200 <= paper.width
    and window.bottom - window.top + legend_height + 200 <= paper.height
}

// Neighbors are in line with each other, and overlap by at least 15 mm.
spec fn lines_up(a: Tile, b: Tile) -> Bool {
  (a.row != b.row or a.window.top == b.window.top)
    and (a.column != b.column or a.window.left == b.window.left)
    and (b.column != a.column + 1 or a.window.right - b.window.left >= 150)
    and (b.row != a.row + 1 or a.window.bottom - b.window.top >= 150)
}

// The pages that it takes to show these things, in reading order.
pub fn tiles(things: [Area], paper: Paper) -> List<Tile> {
  // Nothing small is left out, or only shown in pieces, and no page is empty.
  claim every thing in things {
    not thing.is_small() or any tile in result { tile.window.holds(thing) }
  }

  claim every tile in result {
    any thing in things { tile.window.holds(thing) }
  }

  claim every tile in result { fits_on(tile.window, paper) }
  claim every a in result {
    every b in result { lines_up(a, b) }
  }

  var reach_x = 0, reach_y = 0
  for thing in things {
    reach_x = max(reach_x, max(-thing.left, thing.right))
    reach_y = max(reach_y, max(-thing.top, thing.bottom))
  }

  (width, height) = (paper.width - 2 * margin, paper.height - 2 * margin - legend_height)
  (lefts, tops) = (window_starts(reach_x, width), window_starts(reach_y, height))
  var found = List<Tile>()
  for row, top in tops {
    for column, left in lefts {
      window = Area { left, top, right: left + width, bottom: top + height }
      if things.any(thing => window.holds(thing)) {
        found.push(Tile { row: row + 1, column: column + 1, window })
      }
    }
  }

  found
}

// Where to begin each of the fewest windows of this length that cover from -reach to reach. They're
// centered, so that no seam runs along the frame's edge.
fn window_starts(reach: Int, length: Int) -> List<Int> {
  require reach >= 0 and length > overlap

  stride = length - overlap
  count = max((2 * reach - overlap).ceil_div(stride), 1)
  first = -((count * stride + overlap) / 2)
  List.filled_by(count, i => first + i * stride)
}
