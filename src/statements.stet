// The kinds of line in a network file and a plan, read a word at a time. The keyword has been read.
import ./channels { Channel, Gap, Span }
import ./lines { Reader }
import ./permit { Permit }

// antenna NAME SITE …
pub fn read_names(edit reader: Reader) -> (Str, Str) {
  name = read_name(edit reader, "the antenna's name")
  site = read_name(edit reader, "the antenna's site")
  (name, site)
}

// Names are printed in the plan, so they mustn't be able to control a terminal.
fn read_name(edit reader: Reader, what: Str) -> Str {
  name = reader.word(what).utf8() else fail reader.mistake("{what} isn't UTF-8")
  for char in name.chars {
    if char.is_unsafe_to_print() { fail reader.mistake("{what} has a control character") }
  }

  name
}

// … CHANNELS [locked CHANNEL]
pub fn read_permit(edit reader: Reader, name: [u8]) -> Permit {
  allowed = read_channels(edit reader)
  word = reader.next_word() else return Permit.new(allowed, none)
  if word != "locked" { fail reader.unexpected(word, "'locked'") }
  lock = reader.number("a channel")
  reader.finish_line()
  if not channels.has(allowed, lock) {
    fail reader.mistake("{name.utf8_lossy()} is locked to channel {lock}, which it isn't allowed")
  }

  Permit.new(allowed, lock)
}

fn read_channels(edit reader: Reader) -> List<Span> {
  var spans = List<Span>()
  for part in reader.word("the allowed channels, such as 1-8,12").split(',') {
    (first, last) = part.cut('-')
    low = reader.parse_number(first, "a channel")
    high = if last is some(digits) { reader.parse_number(digits, "a channel") } else { low }
    if high < low { fail reader.mistake("the range {low}-{high} runs backward") }
    spans.push(Span { low, high })
  }

  channels.to_set(spans)
}

// A separation whose names haven't been looked up yet.
pub data Apart { first: [u8], second: [u8], gap: Gap }

// apart NAME NAME GAP
pub fn read_apart(edit reader: Reader) -> Apart {
  first = reader.word("an antenna's name")
  second = reader.word("an antenna's name")
  gap = reader.number("a separation")
  reader.finish_line()
  Apart { first, second, gap }
}

// An antenna that has no channel is blocked.
pub type Entry = antenna(name: [u8], channel: Channel?) | end

// Reads a plan's line. Returns none for a site to revisit, since no command has a use for those.
pub fn read_entry(keyword: [u8], edit reader: Reader) -> Entry? {
  if keyword == "channel" {
    name = reader.word("an antenna's name")
    channel = reader.number("a channel")
    reader.finish_line()
    return :antenna(name, channel)
  }

  if keyword == "blocked" { return :antenna(reader.word("an antenna's name"), none) }
  if keyword == "revisit" { return none }
  if keyword != "end" {
    fail reader.unexpected(keyword, "'channel', 'blocked', 'revisit' or 'end'")
  }

  reader.finish_line()
  :end
}
