// The thread and the board that a crafter owns. They change how a design looks and reads, and never
// its steps.
import colors
import json { Json }
import palette
import unicode

import ./color { Color }
import ./names {
  Name, are_all_apart, are_same_but_for, is_taken, label_in, making_room, told_apart,
}

const hex_digits = ascii_set("0123456789abcdef")

// It's written as a browser's color picker writes it, as in "#1b2a49".
pub type Shade = Text where it.size == 7 and it[0] == '#' and it.bytes.skip(1, hex_digits) == 7

pub type Paint = colors.Color

pub table Board | label: Str {
  dark          | "Dark"
  pale          | "Pale"
}

pub Board is Json

// A swatch has a shade or a name here only if it's been given one of the crafter's own. Old
// `names` may clash, so a thread is always named by `name` or `label`.
pub data Materials is Json {
  shades: Map<Color, Shade> = Map(),
  names: Map<Color, Name> = Map(),
  board: Board = :dark,
}

pub fn Materials.shade(self, color: Color) -> Shade {
  if @shades.get(color) is some(own) { own } else { "{color.paint}" }
}

// The same, in the form that markup takes.
pub fn Materials.paint(self, color: Color) -> Paint {
  colors.parse(@shade(color)) else panic("a shade isn't a color")
}

// What a thread is called inside a sentence.
pub fn Materials.name(self, color: Color) -> Text {
  if told_apart(@names).get(color) is some(own) { own } else { "{color.name}" }
}

// What it's called on its own, or at the start of a line.
pub fn Materials.label(self, color: Color) -> Text { label_in(told_apart(@names), color) }

pub fn Materials.with_shade(self, color: Color, shade: Shade) -> Materials {
  claim result.shade(color) == shade and result.names == @names and result.board == @board
  claim every other: Color { other == color or result.shade(other) == @shade(other) }

  var shades = @shades
  if shade == color.paint { _ = shades.swap_remove(color) } else { shades[color] = shade }
  Materials { ..self, shades }
}

pub fn Materials.with_name(self, color: Color, name: Name) -> Materials {
  claim fails == is_taken(told_apart(@names), color, name)
  claim if succeeds { result.shades == @shades and result.board == @board }
  claim if succeeds and told_apart(result.names) returns shown {
    result.name(color) == name
      and result.label(color) == name
      and are_same_but_for(color, shown, told_apart(@names))
  }

  var names = making_room(@names, color, name)
  names[color] = name
  prove are_all_apart(names)
  Materials { ..self, names }
}

pub fn Materials.resetting(self, color: Color) -> Materials {
  claim fails == is_taken(told_apart(@names), color, color.label)
  claim if succeeds {
    result.shade(color) == color.paint and result.board == @board
  }

  claim if succeeds {
    every other: Color { other == color or result.shade(other) == @shade(other) }
  }

  claim if succeeds and told_apart(result.names) returns shown {
    result.name(color) == color.name
      and result.label(color) == color.label
      and are_same_but_for(color, shown, told_apart(@names))
  }

  var reset = Materials { ..self, names: making_room(@names, color, color.label) }
  _ = reset.shades.swap_remove(color)
  _ = reset.names.swap_remove(color)
  prove are_all_apart(reset.names)
  reset
}

pub fn Materials.is_untouched(self, color: Color) -> Bool {
  not @shades.has(color) and not @names.has(color)
}

// Black or white, whichever is easier to see against this paint.
pub fn ink_on(paint: Paint) -> Paint {
  (black, white) = (colors.rgb(0, 0, 0), colors.rgb(255, 255, 255))
  if palette.contrast(paint, black) >= palette.contrast(paint, white) { black } else { white }
}

// This is for any materials at all, so it covers those from an old link or a saved design.
pub proof fn no_two_swatches_share_a_name(materials: Materials, a: Color, b: Color) {
  claim a == b or are_named_apart(materials, a, b)
}

// Their labels differ in more than case, and so do their names.
pub spec fn are_named_apart(materials: Materials, a: Color, b: Color) -> Bool {
  if keys_of(materials, a) returns first and keys_of(materials, b) returns second {
    first.0 != second.0 and first.1 != second.1
  }
}

// This is only for the proof, which can suppose that an ordinary function returns.
fn keys_of(materials: Materials, color: Color) -> (Text, Text) {
  claim result.0 == result.1

  (unicode.name_key(materials.label(color)), unicode.name_key(materials.name(color)))
}
