// A whole design, packed so that it can follow the # of an address.
import codec
import json

import ./design { Design }

pub fn pack(design: Design) -> Text { codec.base64_url(json.encode(design)) }

// Returns none for text that's damaged, or whose design is outside the page's limits.
pub fn unpack(text: Str) -> Design? {
  bytes = try codec.from_base64_exact(text, codec.base64_url_safe)
  json.try_decode<Design>(try bytes.utf8())
}

pub proof fn a_link_gives_back_its_design(design: Design) { claim unpack(pack(design)) == design }
