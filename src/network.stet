// The antennas and their separations, as the network file states them.
import parallel
import ./channels { Channel, Gap, Span }
import ./lines { Mistake, Reader }
import ./names { Key, Names }

// How many names' slots are fetched before any of them is needed.
const lookahead = 32

// An antenna's position in the network's list.
pub type Id = u32

// `allowed` is a set, as `channels.to_set` makes them.
pub data Antenna { name: Str, site: Str, allowed: List<Span>, lock: Channel? }

pub data Separation { first: Id, second: Id, gap: Gap }

// The names are borrowed from the file. A pair may have several separations, which all apply.
pub type Network {
  pub readonly antennas: List<Antenna>,
  pub readonly separations: List<Separation>,
  ids: Names,
}

pub fn Network.find(self, name: [u8]) -> Id? {
  if name.is_empty() { none } else { @ids.find(Key.new(name)) }
}

// Reads the file twice, since a separation may come before the antennas that it names.
pub fn Network.parse(file: [u8]) -> Network {
  pieces = lines.pieces(file)
  var antennas = List<Antenna>()
  for found in take parallel.map(pieces, piece => read_antennas(piece)) { antennas.append(found) }

  ids = number_names(antennas)
  separations = parallel.map(pieces, piece => read_separations(piece, ids)).flatten()
  Network { antennas, separations, ids }
}

fn read_antennas(take reader: Reader) -> List<Antenna> {
  var antennas = List<Antenna>()
  while reader.next_line() is some(keyword) {
    if keyword == "antenna" {
      antennas.push(read_antenna(edit reader))
    } else if keyword != "apart" {
      fail reader.unexpected(keyword, "'antenna' or 'apart'")
    }
  }

  antennas
}

// antenna NAME SITE CHANNELS [locked CHANNEL]
fn read_antenna(edit reader: Reader) -> Antenna {
  name = read_name(edit reader, "the antenna's name")
  site = read_name(edit reader, "the antenna's site")
  allowed = read_channels(edit reader)
  word = reader.next_word() else return Antenna { name, site, allowed, lock: none }
  if word != "locked" { fail reader.unexpected(word, "'locked'") }
  lock = reader.number("a channel")
  reader.finish_line()
  if not channels.has(allowed, lock) {
    fail reader.mistake("{name} is locked to channel {lock}, which it isn't allowed")
  }

  Antenna { name, site, allowed, lock }
}

// Names are printed in the plan, so they mustn't be able to control a terminal.
fn read_name(edit reader: Reader, what: Str) -> Str {
  name = reader.word(what).utf8() else fail reader.mistake("{what} isn't UTF-8")
  for char in name.chars {
    if char.is_unsafe_to_print() { fail reader.mistake("{what} has a control character") }
  }

  name
}

fn read_channels(edit reader: Reader) -> List<Span> {
  var spans = List<Span>()
  for part in reader.word("the allowed channels, such as 1-8,12").split(',') {
    (first, last) = part.cut('-')
    low = reader.parse_number(first, "a channel")
    high = if last is some(digits) { reader.parse_number(digits, "a channel") } else { low }
    if high < low { fail reader.mistake("the range {low}-{high} runs backward") }
    spans.push(Span { low, high })
  }

  channels.to_set(spans)
}

fn number_names(antennas: [Antenna]) -> Names {
  var ids = Names.new(antennas.size)
  for id, antenna in antennas {
    if antennas.get(id + lookahead) is some(later) { ids.prefetch(Key.new(later.name)) }
    if not ids.add(Key.new(antenna.name)) {
      fail Mistake { message: "antenna {antenna.name} is listed twice" }
    }
  }

  ids
}

// A separation whose names haven't been looked up yet. `line` is a reader that's on its line.
data Unresolved { first: Key, second: Key, gap: Gap, line: Reader }

// apart NAME NAME GAP
fn read_separations(take reader: Reader, ids: Names) -> List<Separation> {
  var separations = List<Separation>(), pending = List<Unresolved>()
  while reader.next_line() is some(keyword) {
    if keyword != "apart" { continue }
    first = Key.new(reader.word("an antenna's name"))
    second = Key.new(reader.word("an antenna's name"))
    ids.prefetch(first)
    ids.prefetch(second)
    gap = reader.number("a separation")
    reader.finish_line()
    pending.push(Unresolved { first, second, gap, line: reader })
    if pending.size == lookahead {
      for each in pending { separations.push(each.resolve(ids)) }
      pending.clear()
    }
  }

  for each in pending { separations.push(each.resolve(ids)) }
  separations
}

inline fn Unresolved.resolve(self, ids: Names) -> Separation {
  first = ids.find(@first) else fail @unknown(@first)
  second = ids.find(@second) else fail @unknown(@second)
  if first == second { fail @line.mistake("an antenna can't be apart from itself") }
  Separation { first, second, gap: @gap }
}

fn Unresolved.unknown(self, key: Key) -> Mistake {
  @line.mistake("there's no antenna named {key.name.utf8_lossy()}")
}
