// The thread and the board that a crafter owns. They change how a design looks and reads, and never
// its steps.
import colors
import json { Json }
import palette
import unicode

import ./color { Color }

pub const longest_name = 20

const hex_digits = ascii_set("0123456789abcdef")

// It's written as a browser's color picker writes it, as in "#1b2a49".
pub type Shade = Text where it.size == 7 and it[0] == '#' and it.bytes.skip(1, hex_digits) == 7

pub type Paint = colors.Color

// A field can't hold a line break, and one from a link could put a false step in the steps as text.
pub type Name = Text
  where 1 <= unicode.grapheme_count(it) <= longest_name
    and unicode.trim(it) == it
    and not it.has('\n')
    and not it.has('\r')

pub table Board | label: Str {
  dark          | "Dark"
  pale          | "Pale"
}

pub Board is Json

// A swatch has a shade or a name here only if it's been given one of the crafter's own.
pub data Materials is Json {
  shades: Map<Color, Shade> = Map(),
  names: Map<Color, Name> = Map(),
  board: Board = :dark,
}

pub fn Materials.shade(self, color: Color) -> Shade {
  if @shades.get(color) is some(own) { own } else { "{color.paint}" }
}

// The same, in the form that markup takes.
pub fn Materials.paint(self, color: Color) -> Paint {
  colors.parse(@shade(color)) else panic("a shade isn't a color")
}

// What a thread is called inside a sentence.
pub fn Materials.name(self, color: Color) -> Text {
  if @names.get(color) is some(own) { own } else { "{color.name}" }
}

// What it's called on its own, or at the start of a line.
pub fn Materials.label(self, color: Color) -> Text {
  if @names.get(color) is some(own) { own } else { "{color.label}" }
}

pub fn Materials.with_shade(self, color: Color, shade: Shade) -> Materials {
  claim result.shade(color) == shade and result.names == @names and result.board == @board
  claim every other: Color { other == color or result.shade(other) == @shade(other) }

  var shades = @shades
  if shade == color.paint { _ = shades.swap_remove(color) } else { shades[color] = shade }
  Materials { ..self, shades }
}

pub fn Materials.with_name(self, color: Color, name: Name) -> Materials {
  claim result.name(color) == name and result.label(color) == name
  claim result.shades == @shades and result.board == @board
  claim every other: Color {
    other == color or result.names.get(other) == @names.get(other)
  }

  var names = @names
  names[color] = name
  Materials { ..self, names }
}

pub fn Materials.resetting(self, color: Color) -> Materials {
  claim result.shade(color) == color.paint and result.board == @board
  claim result.name(color) == color.name and result.label(color) == color.label
  claim every other: Color {
    other == color
      or (result.shade(other) == @shade(other) and result.names.get(other) == @names.get(other))
  }

  var reset = self
  _ = reset.shades.swap_remove(color)
  _ = reset.names.swap_remove(color)
  reset
}

// Returns none for a name that's empty or too long.
pub fn parse_name(typed: Str) -> Name? { Name.of(unicode.trim(typed)) }

// Black or white, whichever is easier to see against this paint.
pub fn ink_on(paint: Paint) -> Paint {
  (black, white) = (colors.rgb(0, 0, 0), colors.rgb(255, 255, 255))
  if palette.contrast(paint, black) >= palette.contrast(paint, white) { black } else { white }
}

// This is for any materials at all, so it covers those from an old link or a saved design.
pub proof fn no_two_swatches_share_a_name(materials: Materials, a: Color, b: Color) {
  claim a == b or unicode.name_key(materials.label(a)) != unicode.name_key(materials.label(b))
  claim a == b or unicode.name_key(materials.name(a)) != unicode.name_key(materials.name(b))
}
