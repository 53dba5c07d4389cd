// Designs for the tests to share.
import json
import ./design { Design }

pub const rosettes_json: Str = embed "../designs/four-rosettes.json"

pub fn rosettes() -> Design {
  json.decode_strict<Design>(rosettes_json) catch e { panic("the sample can't be read: {e}") }
}
