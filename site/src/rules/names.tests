import ./materials { Materials }
import ../test_helpers/samples { saved_with_names }

test parse_name {
  "  Écru <No. 5> & Co  "   => "Écru <No. 5> & Co"
  "\u{a0}navy  823\t"       => "navy  823"
  "x"                       => "x"
  ""                        => none
  "   "                     => none
  "\u{3000}"                => none
  "\u{200b}"                => none
  "\u{200d} \u{fe0f}\u{ad}" => none
  "\u{3164}\u{2800}\u{7}"   => none
}

test "a name's length is in characters as people count them, without the spaces at its ends" {
  character = each("W", "É", "E\u{301}", "紺", "🧵", "🇫🇷")
  expect parse_name(" {character.repeat(20)} ") == character.repeat(20)
  expect parse_name(character.repeat(21)) is none
}

test "a name is taken if it differs only in case, or in what can't be seen" {
  named = Materials {}.with_name(:jade, "Écru 5")
  name: Name = each("écru 5", "E\u{301}CRU 5", "Écru  5", "Écru\u{a0}5", "É\u{200b}cru 5 \u{200b}")
  expect named.with_name(:gold, name) fails NameTaken { name: "Écru 5" }
  expect named.with_name(:jade, name).label(:jade) == name
  for other in ["Ecru 5", "Écru5", "Jade"] {
    expect named.with_name(:gold, other).label(:gold) == other
  }
}

// What Jade, Rose and Gold are called, if they were saved with these names. "" is for none.
fn opened_as(jade: Str, rose: Str, gold: Str) -> List<Text> {
  saved = [(Color.gold, gold), (Color.rose, rose), (Color.jade, jade)]
  materials = saved_with_names(saved.filter_map(((color, name)) => (color, try Name.of(name))))
  [Color.jade, :rose, :gold].map(color => materials.label(color))
}

test opened_as {
  "Black", "BLACK", "black"     => ["Black", "BLACK 2", "black 3"]
  "Black", "Black", "black 2"   => ["Black", "Black 3", "black 2"]
  "Black 2", "Black", "Black"   => ["Black 2", "Black", "Black 3"]
  "Black", "Black 2", "Black 2" => ["Black", "Black 2", "Black 2 2"]
  "gold", "", ""                => ["gold 2", "Rose", "Gold"]
  "gold", "", "Gold"            => ["gold", "Rose", "Gold 2"]
  "Gold", "", "Jade"            => ["Gold", "Rose", "Jade"]
  "Sky", "Sky", ""              => ["Sky 2", "Sky 3", "Gold"]
  "\u{200b}", "\u{200b}", ""    => ["\u{200b}", "\u{200b} 2", "Gold"]
}

test "a name is shortened to fit its number, by whole characters" {
  character = each("W", "E\u{301}", "🇫🇷")
  long = character.repeat(20)
  expect opened_as(long, long, "")[..2] == [long, "{character.repeat(18)} 2"]
  spaced = "{character.repeat(17)} ab"
  expect opened_as(spaced, spaced, "")[1] == "{character.repeat(17)} 2"
  odd = "{character.repeat(17)} 3"
  expect opened_as(odd, odd, odd)[1..] == ["{character.repeat(17)} 2", "{character.repeat(17)} 4"]
  full = "{character.repeat(18)} 2"
  expect opened_as(full, full, "")[1] == "{character.repeat(18)} 3"
}

test "a number is free for each swatch, even if all had one name" (name: Name) {
  materials = saved_with_names(Color.all.map(color => (color, name)))
  labels = Color.all.map(color => materials.label(color))
  (stem, _) = labels[1].cut_last(' ')

  // A name that's shortened may itself be one of the numbered ones.
  free = List.filled_by(7, i => "{stem} {i + 2}").filter(it => reading_of(it) != reading_of(name))
  expect labels[0] == name and labels[1..] == free[..6]
}

test "a number stays when the name that it was told from is changed" {
  saved = saved_with_names([(:jade, "Black"), (:gold, "Black")])
  expect saved.with_name(:jade, "Navy").label(:gold) == "Black 2"
  expect saved.resetting(:jade).label(:gold) == "Black 2"
  expect saved.with_name(:rose, "black 2") fails NameTaken { name: "Black 2" }
}
