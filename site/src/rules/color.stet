import json { Json }

// The colors of thread, in the order in which they're wound. The palest ends up on top.
pub table Color | label: Str | paint: Literal {
  violet        | "Violet"   | "#a98bff"
  sky           | "Sky"      | "#5cb8ff"
  jade          | "Jade"     | "#4fdcb4"
  rose          | "Rose"     | "#ff77b0"
  coral         | "Coral"    | "#ff7d5c"
  gold          | "Gold"     | "#ffc857"
  ivory         | "Ivory"    | "#fff4de"
}

pub Color is Json
