// The words that plans and work orders share.
import codec
import ./channels { Channel }

// What follows an antenna's name on a `revisit`, `visit` or `later` line.
pub fn job(was: Channel?, now: Channel?) -> Text {
  match (was, now) {
    (none, none) => " has no channel"
    (none, some(after)) => " gets {after}"
    (some(before), none) => " loses {before}"
    (some(before), some(after)) => " moves from {before} to {after}"
  }
}

// How a `retire` line spells a name. That comes from the old plan alone, which may have any bytes.
pub fn retired_name(name: [u8]) -> Text {
  if name.utf8() is some(text) and not text.char_list().any(char => char.is_unsafe_to_print()) {
    return text
  }

  codec.escape_bytes(name)
}
