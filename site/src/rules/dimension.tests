fn parse_nails(text: Str) -> Int? { Dimension.nails.parse(text) }

test parse_nails {
  "48"                      => 48
  " 360 "                   => 360
  "47"                      => none
  "361"                     => none
  "-250"                    => none
  "200.5"                   => none
  "2e2"                     => none
  "250 nails"               => none
  "99999999999999999999999" => none
  ""                        => none
}

test "every amount that can be typed makes a frame" {
  dimension = each(Dimension.all)
  frame = Frame {}.with_shape(if dimension == :size { :oval } else { :rectangle })
  accepted = List.filled_by(400, i => "{i}").filter_map(text => dimension.parse(text))
  expect Set.of(accepted.map(amount => dimension.set(frame, amount))).size
    == if dimension == :nails { 313 } else { 101 }
}
