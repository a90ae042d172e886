// What the swatches are called. A crafter knows a color by its name, so no two have the same one.
import unicode

import ./color { Color }

pub const longest_name = 20

// A field can't hold a line break, and one from a link could put a false step in the steps as text.
pub type Name = Text
  where 1 <= unicode.grapheme_count(it) <= longest_name
    and unicode.trim(it) == it
    and not it.has('\n')
    and not it.has('\r')

// The swatches that have a name of the crafter's own.
pub type Names = Map<Color, Name>

// Returns none for a name that's too long, or has nothing visible.
pub fn parse_name(typed: Str) -> Name? {
  if visible_words(typed).is_empty() { none } else { Name.of(unicode.trim(typed)) }
}

pub fn label_in(names: Names, color: Color) -> Text {
  if names.get(color) is some(own) { own } else { "{color.first_label}" }
}

// Two names are the same to a crafter if this is. It ignores case, and whatever can't be seen.
// `are_named_apart` in materials.stet judges the outcome without it, on purpose.
fn reading_of(name: Str) -> Text { visible_words(unicode.name_key(name)) }

fn visible_words(text: Str) -> Text {
  unicode.words(unicode.split_where(text, is_invisible).join("")).join(" ")
}

// The patterns are the control characters, and the Braille cell that has no dots.
fn is_invisible(c: Char) -> Bool {
  if c.is_space() { return false }
  unicode.is_default_ignorable(c) or c is '\u{0}'..='\u{1f}' | '\u{7f}'..='\u{9f}' | '\u{2800}'
}

// The swatches other than `color` that go by this name.
fn namesakes(names: Names, color: Color, name: Str) -> List<Color> {
  claim every other: Color {
    result.has(other) == (other != color and reading_of(label_in(names, other)) == reading_of(name))
  }

  reading = reading_of(name)
  Color.all.filter(other => other != color and reading_of(label_in(names, other)) == reading)
}

spec fn are_apart(names: Names, a: Color, b: Color) -> Bool {
  a == b or reading_of(label_in(names, a)) != reading_of(label_in(names, b))
}

pub spec fn are_all_apart(names: Names) -> Bool {
  every a: Color {
    every b: Color { are_apart(names, a, b) }
  }
}

// An old link or saved design may have a name twice. One swatch keeps it, and each of the others
// takes the lowest number that's free.
pub fn told_apart(given: Names) -> Names {
  claim are_all_apart(result)
  claim if are_all_apart(given) { identical(result, given) }

  var names = given
  for rank, color in Color.all {
    invariant if are_all_apart(given) { identical(names, given) }
    invariant every a: Color {
      every b: Color {
        Int(a) >= rank or not gives_way(given, a, b) or are_apart(names, a, b)
      }
    }

    label = label_in(names, color)
    if namesakes(names, color, label).any(other => gives_way(given, color, other)) {
      names[color] = numbered(names, color, label)
    }
  }

  names
}

// A swatch that has its first name keeps it, or else the first to be wound does.
fn gives_way(names: Names, color: Color, other: Color) -> Bool {
  (names.has(color), Int(color)) > (names.has(other), Int(other))
}

fn numbered(names: Names, color: Color, name: Str) -> Name {
  claim not is_taken(names, color, result)

  // There are only six other swatches, so the number has one digit.
  stem = unicode.trim(unicode.first_graphemes(name, longest_name - 2))
  for number in 2..=9 {
    candidate: Name = "{stem} {number}"
    if namesakes(names, color, candidate).is_empty() { return candidate }
  }

  panic("no number is free")
}

// `name` is as the swatch that has it is labeled.
pub data NameTaken { name: Text }

// Fails if a swatch other than `color` goes by this name.
pub fn refuse_if_taken(names: Names, color: Color, name: Str) {
  claim fails == is_taken(names, color, name)

  if namesakes(names, color, name).first() is some(other) {
    fail NameTaken { name: label_in(names, other) }
  }
}

pub spec fn is_taken(names: Names, color: Color, name: Str) -> Bool {
  any other: Color {
    other != color and reading_of(label_in(names, other)) == reading_of(name)
  }
}

pub spec fn are_same_but_for(color: Color, a: Names, b: Names) -> Bool {
  every other: Color { other == color or a.get(other) == b.get(other) }
}
