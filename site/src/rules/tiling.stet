// Lays a grid of overlapping pages over a drawing. Lengths here are in tenths of a millimeter, and
// places are measured from the middle of the drawing.

pub table Paper | label: Str | width: Int | height: Int {
  a4            | "A4"       | 2100       | 2970
  letter        | "Letter"   | 2159       | 2794
}

// A printer needs 10 mm. The rest is for a nail's dot on the very edge of a window.
pub const margin = 110

// The strip under the window that says which page this is.
pub const legend_height = 140

// A page is cut down the middle of its overlap. Half of it has room for a nail and its number, so
// any that the cut goes through is whole on both pages.
pub const overlap = 240

pub fn Paper.window_width(self) -> Int { @width - 2 * margin }

pub data Area { left: Int, top: Int, right: Int, bottom: Int }

pub fn Area.holds(self, other: Area) -> Bool {
  @left <= other.left and other.right <= @right and @top <= other.top and other.bottom <= @bottom
}

pub fn Area.touches(self, other: Area) -> Bool {
  @left <= other.right and other.left <= @right and @top <= other.bottom and other.top <= @bottom
}

pub fn Area.is_small(self) -> Bool {
  0 <= @right - @left <= overlap / 2 and 0 <= @bottom - @top <= overlap / 2
}

// `window` is the part of the drawing that a page shows. Rows and columns are counted from one.
pub data Tile { row: Int, column: Int, window: Area }

spec fn fits_on(window: Area, paper: Paper) -> Bool {
  window.right - window.left + 200 <= paper.width
    and window.bottom - window.top + legend_height + 200 <= paper.height
}

// Neighbors are in line with each other, and overlap by at least 15 mm.
spec fn lines_up(a: Tile, b: Tile) -> Bool {
  (a.row != b.row or a.window.top == b.window.top)
    and (a.column != b.column or a.window.left == b.window.left)
    and (b.column != a.column + 1 or a.window.right - b.window.left >= 150)
    and (b.row != a.row + 1 or a.window.bottom - b.window.top >= 150)
}

// The pages that it takes to show these things, in reading order.
pub fn tiles(things: [Area], paper: Paper) -> List<Tile> {
  // Nothing small is left out, or only shown in pieces, and no page is empty.
  claim every thing in things {
    not thing.is_small() or any tile in result { tile.window.holds(thing) }
  }

  claim every tile in result {
    any thing in things { tile.window.holds(thing) }
  }

  claim every tile in result { fits_on(tile.window, paper) }
  claim every a in result {
    every b in result { lines_up(a, b) }
  }

  var reach_x = 0, reach_y = 0
  for done, thing in things {
    invariant reach_x >= 0 and reach_y >= 0
    invariant every earlier in things[..done] {
      -reach_x <= earlier.left
        and earlier.right <= reach_x
        and -reach_y <= earlier.top
        and earlier.bottom <= reach_y
    }

    reach_x = max(reach_x, max(-thing.left, thing.right))
    reach_y = max(reach_y, max(-thing.top, thing.bottom))
  }

  (width, height) = (paper.window_width(), paper.height - 2 * margin - legend_height)
  (lefts, tops) = (window_starts(reach_x, width), window_starts(reach_y, height))
  var found = List<Tile>()
  for row, top in tops {
    invariant every tile in found { is_placed(tile, lefts, tops, width, height) }
    invariant every thing in things {
      every r in 0..row {
        every c in 0..lefts.size { is_served(thing, lefts[c], tops[r], width, height, found) }
      }
    }

    for column, left in lefts {
      invariant every tile in found { is_placed(tile, lefts, tops, width, height) }
      invariant every thing in things {
        every r in 0..row {
          every c in 0..lefts.size { is_served(thing, lefts[c], tops[r], width, height, found) }
        }
      }

      invariant every thing in things {
        every c in 0..column { is_served(thing, lefts[c], top, width, height, found) }
      }

      window = Area { left, top, right: left + width, bottom: top + height }
      if things.any(thing => window.holds(thing)) {
        found.push(Tile { row: row + 1, column: column + 1, window })
      }
    }
  }

  prove every thing in things {
    not thing.is_small() or any tile in found { tile.window.holds(thing) }
  } by {
    if thing.is_small() {
      some_window_spans(lefts, width, thing.left, thing.right)
      some_window_spans(tops, height, thing.top, thing.bottom)
    }
  }

  found
}

spec fn is_placed(tile: Tile, lefts: [Int], tops: [Int], width: Int, height: Int) -> Bool {
  1 <= tile.row <= tops.size
    and 1 <= tile.column <= lefts.size
    and tile.window.left == lefts[tile.column - 1]
    and tile.window.right == tile.window.left + width
    and tile.window.top == tops[tile.row - 1]
    and tile.window.bottom == tile.window.top + height
}

// If the window at this place has the thing, then so does one of the pages that were kept.
spec fn is_served(thing: Area, left: Int, top: Int, width: Int, height: Int, kept: [Tile]) -> Bool {
  not (left <= thing.left
      and thing.right <= left + width
      and top <= thing.top
      and thing.bottom <= top + height)
    or any tile in kept { tile.window.holds(thing) }
}

// What runs past the end of one window, and is no longer than the overlap, begins inside the next.
proof fn some_window_spans(starts: [Int], length: Int, from: Int, to: Int) {
  require not starts.is_empty() and starts[0] <= from and to <= starts[starts.size - 1] + length
  require to - from <= overlap
  require every i in 1..starts.size { starts[i] == starts[i - 1] + length - overlap }
  claim any i in 0..starts.size { starts[i] <= from and to <= starts[i] + length }

  if starts.size > 1 and from < starts[starts.size - 1] {
    some_window_spans(starts[..starts.size - 1], length, from, to)
  }
}

// Where to begin each of the fewest windows of this length that cover from -reach to reach. They're
// centered, so that no seam runs along the frame's edge.
fn window_starts(reach: Int, length: Int) -> List<Int> {
  require reach >= 0 and length > overlap
  claim not result.is_empty() and result[0] <= -reach and reach <= result[result.size - 1] + length
  claim every i in 1..result.size { result[i] == result[i - 1] + length - overlap }

  stride = length - overlap
  count = max((2 * reach - overlap).ceil_div(stride), 1)
  first = -((count * stride + overlap) / 2)
  List.filled_by(count, i => first + i * stride)
}
