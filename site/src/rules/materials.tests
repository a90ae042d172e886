test "a swatch reads as it always has until it's named, and then as it was typed" {
  navy = Materials {}.with_shade(:jade, "#1b2a49")
  expect (navy.shade(:jade), navy.name(:jade), navy.label(:jade)) == ("#1b2a49", "jade", "Jade")
  expect (navy.shade(:rose), navy.name(:rose), navy.label(:rose)) == ("#ff77b0", "rose", "Rose")

  name: Name = each("navy", "NAVY", "Jade")
  named = navy.with_name(:jade, name)
  expect (named.shade(:jade), named.name(:jade), named.label(:jade)) == ("#1b2a49", name, name)
}

test "a swatch that's reset, or given its first shade again, is untouched" {
  navy = Materials {}.with_shade(:jade, "#1b2a49")
  expect navy.with_name(:jade, "Navy").resetting(:jade) == Materials {}
  expect navy.with_shade(:jade, "#4fdcb4") == Materials {}
}

test "the order in which swatches were changed makes no difference" {
  expect Materials {}.with_name(:jade, "Navy").with_name(:rose, "Black")
    == Materials {}.with_name(:rose, "Black").with_name(:jade, "Navy")
}

test "a number can be read on any shade" (red: u8, green: u8, blue: u8) {
  for paint in [colors.rgb(red, green, blue), colors.rgb(red, red, red)] {
    expect palette.contrast(paint, ink_on(paint)) >= 4.5
  }
}
