// The antennas and their separations, as the network file states them.
import parallel
import ./channels { Channel, Gap, Span }
import ./lines { Mistake, Reader }
import ./names { Key, Names }
import ./proofreading
import ./statements

// How many names' slots are fetched before any of them is needed.
const lookahead = 32

// An antenna's position in the network's list.
pub type Id = u32

// `allowed` is a set, as `channels.to_set` makes them.
pub data Antenna { name: Str, site: Str, allowed: List<Span>, lock: Channel? }

pub data Separation { first: Id, second: Id, gap: Gap }

// The names are borrowed from the file. A pair may have several separations, which all apply.
pub type Network {
  pub readonly antennas: List<Antenna>,
  pub readonly separations: List<Separation>,
  ids: Names,
}

pub fn Network.find(self, name: [u8]) -> Id? {
  if name.is_empty() { none } else { @ids.find(Key.new(name)) }
}

pub fn Network.parse(file: [u8]) -> Network {
  read_network(file) catch _ {
    proofreading.check_network(file)
    panic("a network was refused, but has no mistake")
  }
}

// Reads the file twice, since a separation may come before the antennas that it names.
fn read_network(file: [u8]) -> Network {
  pieces = lines.pieces(file)
  var antennas = List<Antenna>()
  for found in take parallel.map(pieces, piece => read_antennas(piece)) { antennas.append(found) }

  ids = number_names(antennas)
  separations = parallel.map(pieces, piece => read_separations(piece, ids)).flatten()
  Network { antennas, separations, ids }
}

fn read_antennas(take reader: Reader) -> List<Antenna> {
  var antennas = List<Antenna>()
  while reader.next_line() is some(keyword) {
    if keyword == "antenna" {
      antennas.push(read_antenna(edit reader))
    } else if keyword != "apart" {
      fail reader.unexpected(keyword, "'antenna' or 'apart'")
    }
  }

  antennas
}

fn read_antenna(edit reader: Reader) -> Antenna {
  (name, site) = statements.read_names(edit reader)
  permit = statements.read_permit(edit reader, name)
  Antenna { name, site, allowed: permit.allowed, lock: permit.lock }
}

fn number_names(antennas: [Antenna]) -> Names {
  var ids = Names.new(antennas.size)
  for id, antenna in antennas {
    if antennas.get(id + lookahead) is some(later) { ids.prefetch(Key.new(later.name)) }
    if not ids.add(Key.new(antenna.name)) {
      fail Mistake { message: "antenna {antenna.name} is listed twice" }
    }
  }

  ids
}

// A separation whose names haven't been looked up yet. `line` is a reader that's on its line.
data Unresolved { first: Key, second: Key, gap: Gap, line: Reader }

// apart NAME NAME GAP
fn read_separations(take reader: Reader, ids: Names) -> List<Separation> {
  var separations = List<Separation>(), pending = List<Unresolved>()
  while reader.next_line() is some(keyword) {
    if keyword != "apart" { continue }
    first = Key.new(reader.word("an antenna's name"))
    second = Key.new(reader.word("an antenna's name"))
    ids.prefetch(first)
    ids.prefetch(second)
    gap = reader.number("a separation")
    reader.finish_line()
    pending.push(Unresolved { first, second, gap, line: reader })
    if pending.size == lookahead {
      for each in pending { separations.push(each.resolve(ids)) }
      pending.clear()
    }
  }

  for each in pending { separations.push(each.resolve(ids)) }
  separations
}

inline fn Unresolved.resolve(self, ids: Names) -> Separation {
  first = ids.find(@first) else fail @unknown(@first)
  second = ids.find(@second) else fail @unknown(@second)
  if first == second { fail @line.mistake("an antenna can't be apart from itself") }
  Separation { first, second, gap: @gap }
}

fn Unresolved.unknown(self, key: Key) -> Mistake {
  @line.mistake("there's no antenna named {key.name.utf8_lossy()}")
}
