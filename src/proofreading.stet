// Says what's wrong with a file. The readers for good files are built for speed, and only find out
// that something is wrong. These read the whole file plainly, and choose the mistake to report.
import parallel
import ./lines { Mistake, Reader }
import ./network { Network }
import ./roster { Id }
import ./statements { Apart }

// A separation's names are checked once this many separations have been read.
const batch_size = 32

// Reads the file twice, since a separation may come before the antennas that it names.
pub fn check_network(file: [u8]) {
  pieces = lines.pieces(file)
  var known = Set<[u8]>()
  for names in parallel.map(pieces, piece => antenna_names(piece)) {
    for name in names {
      if not known.add(name) { fail Mistake { message: "antenna {name} is listed twice" } }
    }
  }

  parallel.each_index(pieces.size, at => check_separations(pieces[at], known))
}

fn antenna_names(take reader: Reader) -> List<Str> {
  var names = List<Str>()
  while reader.next_line() is some(keyword) {
    if keyword == "antenna" {
      (name, _) = statements.read_names(edit reader)
      _ = statements.read_permit(edit reader, name)
      names.push(name)
    } else if keyword != "apart" {
      fail reader.unexpected(keyword, "'antenna' or 'apart'")
    }
  }

  names
}

fn check_separations(take reader: Reader, known: Set<[u8]>) {
  var batch = List<(Apart, Reader)>()
  while reader.next_line() is some(keyword) {
    if keyword != "apart" { continue }
    apart = statements.read_apart(edit reader)
    batch.push((apart, reader))
    if batch.size == batch_size {
      for (each, line) in batch { check_names(each, line, known) }
      batch.clear()
    }
  }

  for (each, line) in batch { check_names(each, line, known) }
}

fn check_names(apart: Apart, line: Reader, known: Set<[u8]>) {
  for name in [apart.first, apart.second] {
    if not known.has(name) {
      fail line.mistake("there's no antenna named {name.utf8_lossy()}")
    }
  }

  if apart.first == apart.second { fail line.mistake("an antenna can't be apart from itself") }
}

type Listed = antenna(Id) | unknown | end

pub fn check_plan(file: [u8], network: Network) {
  var is_listed = List.filled(network.roster.size(), false), has_ended = false
  for piece in parallel.map(lines.pieces(file), piece => read_listed(piece, network)) {
    for listed in piece {
      if has_ended {
        fail Mistake { message: "the plan goes on after its 'end' line" }
      }

      has_ended = listed is :end
      if listed is :antenna(id) and replace(edit is_listed[id], true) {
        fail Mistake { message: "antenna {network.roster.name_text(id)} is listed twice" }
      }
    }
  }

  // Without this, every antenna after the cut would count as added, and might get a new channel.
  if not has_ended {
    fail Mistake { message: "the plan has no 'end' line, so it may be cut short" }
  }
}

fn read_listed(take reader: Reader, network: Network) -> List<Listed> {
  var found = List<Listed>()
  while reader.next_line() is some(keyword) {
    entry = statements.read_entry(keyword, edit reader) else continue
    :antenna(name, dial) = entry else {
      found.push(:end)
      continue
    }

    id = network.find(name) else {
      found.push(:unknown)
      continue
    }

    if network.roster.permit(id).lock is some(lock) and dial is some(channel) and channel != lock {
      fail reader.mistake(
        "{name.utf8_lossy()} is on channel {channel} here, but is locked to {lock}"
      )
    }

    found.push(:antenna(id))
  }

  found
}
