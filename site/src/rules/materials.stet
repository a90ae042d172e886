// The thread and the board that a crafter owns. They change how a design looks and reads, and never
// its steps.
import colors
import json { Json }
import palette
import unicode

import ./color { Color }
import ./names {
  Name, Names, are_all_apart, are_same_but_for, is_taken, label_in, refuse_if_taken, told_apart,
}

const hex_digits = ascii_set("0123456789abcdef")

// It's written as a browser's color picker writes it, as in "#1b2a49".
pub type Shade = Text where it.size == 7 and it[0] == '#' and it.bytes.skip(1, hex_digits) == 7

pub type Paint = colors.Color

pub table Board | label: Str {
  dark          | "Dark"
  pale          | "Pale"
}

pub Board is Json

// A swatch has a shade or a name here only if it's been given one of the crafter's own.
pub data Materials {
  shades: Map<Color, Shade> = Map(),
  saved_names: Map<Color, Name> = Map(),
  board: Board = :dark,
}

pub Materials is Json { saved_names as "names" }

pub fn Materials.shade(self, color: Color) -> Shade {
  if @shades.get(color) is some(own) { own } else { "{color.first_shade}" }
}

// The same, in the form that markup takes.
pub fn Materials.paint(self, color: Color) -> Paint {
  colors.parse(@shade(color)) else panic("a shade isn't a color")
}

// An old design's saved names may clash, and then they're shown with numbers.
fn Materials.shown_names(self) -> Names {
  claim are_all_apart(result)

  told_apart(@saved_names)
}

// What a swatch is called inside a sentence.
pub fn Materials.name(self, color: Color) -> Text {
  if @shown_names().get(color) is some(own) { own } else { "{color.name}" }
}

// What it's called on its own, or at the start of a line.
pub fn Materials.label(self, color: Color) -> Text { label_in(@shown_names(), color) }

pub fn Materials.with_shade(self, color: Color, shade: Shade) -> Materials {
  claim result.shade(color) == shade
    and result.saved_names == @saved_names
    and result.board == @board
  claim every other: Color { other == color or result.shade(other) == @shade(other) }

  var shades = @shades
  if shade == color.first_shade { _ = shades.swap_remove(color) } else { shades[color] = shade }
  Materials { ..self, shades }
}

pub fn Materials.with_name(self, color: Color, name: Name) -> Materials {
  claim fails == is_taken(@shown_names(), color, name)
  claim if succeeds { result.shades == @shades and result.board == @board }
  claim if succeeds and result.shown_names() returns shown {
    result.name(color) == name
      and result.label(color) == name
      and are_same_but_for(color, shown, @shown_names())
  }

  // The names are saved as they're shown, so that this can't take the number off another swatch.
  var names = @shown_names()
  refuse_if_taken(names, color, name)
  names[color] = name
  prove are_all_apart(names)
  Materials { ..self, saved_names: names }
}

pub fn Materials.resetting(self, color: Color) -> Materials {
  claim fails == is_taken(@shown_names(), color, color.first_label)
  claim if succeeds {
    result.shade(color) == color.first_shade and result.board == @board
  }

  claim if succeeds {
    every other: Color { other == color or result.shade(other) == @shade(other) }
  }

  claim if succeeds and result.shown_names() returns shown {
    result.name(color) == color.name
      and result.label(color) == color.first_label
      and are_same_but_for(color, shown, @shown_names())
  }

  var reset = Materials { ..self, saved_names: @shown_names() }
  refuse_if_taken(reset.saved_names, color, color.first_label)
  _ = reset.shades.swap_remove(color)
  _ = reset.saved_names.swap_remove(color)
  prove are_all_apart(reset.saved_names)
  reset
}

pub fn Materials.is_untouched(self, color: Color) -> Bool {
  not @shades.has(color) and not @saved_names.has(color)
}

// Black or white, whichever is easier to see against this paint.
pub fn ink_on(paint: Paint) -> Paint {
  (black, white) = (colors.rgb(0, 0, 0), colors.rgb(255, 255, 255))
  if palette.contrast(paint, black) >= palette.contrast(paint, white) { black } else { white }
}

// This is for any materials at all, so it covers those from an old link or a saved design.
pub proof fn no_two_swatches_share_a_name(materials: Materials, a: Color, b: Color) {
  claim a == b or are_named_apart(materials, a, b)
}

// Their labels differ in more than case, and so do their names.
//
// This doesn't use `reading_of` in names.stet, so that a slip there can't weaken the claim along
// with the code. It goes by the library's plainer key, which `reading_of` begins with. So names
// that read differently pass here, and it's only tested that invisible differences are ignored too.
pub spec fn are_named_apart(materials: Materials, a: Color, b: Color) -> Bool {
  if keys_of(materials, a) returns first and keys_of(materials, b) returns second {
    first.0 != second.0 and first.1 != second.1
  }
}

// This is only for the proof, which can suppose that an ordinary function returns.
fn keys_of(materials: Materials, color: Color) -> (Text, Text) {
  claim result.0 == result.1

  (unicode.name_key(materials.label(color)), unicode.name_key(materials.name(color)))
}
