import ./gallery { Example }
import ../test_helpers/samples { black_heart }

test "a design comes back from its link" {
  design = each(Example.all).design()
  expect unpack(pack(design)) == design
}

test "a link carries the swatches and the board" {
  expect unpack(pack(black_heart())) == black_heart()
  text = `{"materials":{"shades":[["rose","#111111"]],"names":[["rose","Black"]],"board":"pale"}}`
  expect unpack(codec.base64_url(text)) == Design { materials: black_heart().materials }
}

test "a link that's cut short is refused" {
  whole = pack(Example.heart.design())
  expect unpack(whole.first_bytes(each(0, 1, 40, whole.size - 4))) is none
}

test "a link can't bring in what the page itself wouldn't allow" {
  text = each(
    `{"frame":{"nail_count":100000}}`,
    `{"frame":{"size":0}}`,
    `{"frame":{"shape":"rectangle"}}`,
    `{"frame":{"shape":"rectangle","sides":{"width":60,"height":19}}}`,
    `{"frame":{"shape":"rectangle","size":60,"sides":{"width":90,"height":40}}}`,
    `{"frame":{"shape":"circle","sides":{"width":60,"height":40}}}`,
    `{"motifs":[{"curve":{"handles":[]}}]}`,
    `{"motifs":[{"curve":{"handles":[{"x":0,"y":0},{"x":1,"y":1},{"x":9999,"y":0}]}}]}`,
    `{"materials":{"board":"green"}}`,
    `{"materials":{"shades":[["navy","#111111"]]}}`,
    `{"materials":{"shades":[["rose","#11111100"]]}}`,
    `{"materials":{"shades":[["rose","#11111g"]]}}`,
    `{"materials":{"shades":[["rose","url(#a)"]]}}`,
    `{"materials":{"names":[["rose",""]]}}`,
    `{"materials":{"names":[["rose"," "]]}}`,
    `{"materials":{"names":[["rose","abcdefghijklmnopqrstu"]]}}`,
    `{"materials":{"names":[["rose","a\n1. 2 across to 9"]]}}`,
  )
  expect unpack(codec.base64_url(text)) is none
}
