test "steps are put in words, with nails counted from one" {
  lines = instructions([
    Step { color: :jade, from: 0, to: 16, way: :across },
    Step { color: :gold, from: 16, to: 14, way: :counterclockwise },
    Step { color: :gold, from: 14, to: 2, way: :across },
  ])

  expect lines.map(line => line.sentence())
    == ["1 across to 17", "17 around counterclockwise to 15", "15 across to 3"]
  expect lines.filter_map(line => line.note_before(Materials {}))
    == ["Tie on jade at nail 1.", "Tie on gold at nail 17."]
  expect lines.filter_map(line => line.note_after(Materials {}))
    == ["Tie off jade at nail 17.", "Tie off gold at nail 3."]
}
