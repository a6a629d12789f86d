import ./permit { Permit }
import ./roster { Section }

// Names that are all one byte, apart from one place, often differ only in length, or belong to one
// family. Nobody is named with a 0, which looks like the padding of a shorter name.
type Length = Int where 1 <= it <= 27
type Place = Int where 0 <= it < 27
type Letter = u8 where 'a' <= it <= 'f'
data Draft { length: Length, place: Place, letter: Letter, site_length: Length }

fn word_of(draft: Draft, filler: u8) -> List<u8> {
  place = min(draft.place, draft.length - 1)
  List.filled_by(draft.length, at => if at == place { draft.letter } else { filler })
}

fn roster_of(antennas: [(List<u8>, List<u8>)], section_size: Int) -> Roster {
  var roster = Roster.new()
  for some_antennas in antennas.chunks(section_size) {
    var section = Section.new()
    permit_number = section.add_permit(Permit.new([], none))
    for (name, site) in some_antennas { section.add(name, site, permit_number) }
    roster.append(section)
  }

  roster
}

test "it agrees with a plain list" (drafts: List<Draft>, strangers: List<Draft>) {
  names = drafts.map(draft => word_of(draft, 'a'))
  antennas = drafts.map(draft => (word_of(draft, 'a'), List.filled(draft.site_length, u8('s'))))
  roster = roster_of(antennas, 5)
  for id, (name, site) in antennas {
    expect roster.name_text(Id(id)).bytes == name and roster.site_bytes(Id(id)) == site
  }

  index = Index.new(roster) else {
    expect Set.of(names).size < names.size
    return
  }

  for id, name in names { expect index.find(name, roster) == Id(id) }
  for word in strangers.flat_map(draft => [word_of(draft, 'a'), word_of(draft, 0)]) {
    expect index.find(word, roster).map(id => Int(id)) == names.find(word)
  }
}

fn many_names() -> List<List<u8>> {
  var all = Set<List<u8>>()
  for length in 1..28 {
    for place in 0..27 {
      for letter in u8('a')..='f' {
        all.add(word_of(Draft { length, place, letter, site_length: 1 }, 'a'))
      }
    }
  }

  all.keys()
}

test "names that differ in one byte, or only in length, are told apart" {
  names = if each(false, true) { many_names() } else { many_names().sorted().reversed() }
  roster = roster_of(names.map(name => (copy name, copy "s".bytes)), each(1, 50, 5000))
  index = try Index.new(roster)
  for id, name in names {
    expect index.find(name, roster) == Id(id) and roster.name_text(Id(id)).bytes == name
    expect index.find(concat([[0], name]), roster) is none
  }
}

test "a name is a repeat wherever it is in its family, and whichever comes first" {
  stem = each("t", "a-long-name-of-a-tower-")
  family = ["0", "1", "2", "3"].map(member => (concat([stem, member]), copy "s".bytes))
  repeat = [family[each(0..4)]].list()
  expect roster_of(family, 4).families.size == 1
  expect Index.new(roster_of(if each(false, true) { family + repeat } else { repeat + family }, 9))
    is none
}
