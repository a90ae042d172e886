import json { Json }

// The seven swatches, in the order in which they're wound, with the names and shades that they
// start with. The palest ends up on top. To name or draw a thread, ask its design's Materials.
pub table Color | first_label: Str | first_shade: Literal {
  violet        | "Violet"         | "#a98bff"
  sky           | "Sky"            | "#5cb8ff"
  jade          | "Jade"           | "#4fdcb4"
  rose          | "Rose"           | "#ff77b0"
  coral         | "Coral"          | "#ff7d5c"
  gold          | "Gold"           | "#ffc857"
  ivory         | "Ivory"          | "#fff4de"
}

pub Color is Json
