// The network's antennas: their names, their sites and their permits.
//
// A site's antennas usually come one after another, with names such as hill-1, hill-2 and hill-3.
// Such a run is kept as one *family*. Any other antenna is a family by itself.
import ./channels { Channel }
import ./names { Name, Spellings, member_count }
import ./pen { Pen, Stamp }
import ./permit { Permit }

// An antenna's position in the network's list.
pub type Id = u32

// The members are `size` antennas from `first` on, and their names count up from `name`.
pub data Family { name: Name, site: Name, first: Id, size: u32 }

// For 32 antennas, a bit for each that starts a family, and how many families start before them.
data Signpost { starts: u32, earlier: u32 }

// Antenna k's permit is permits[permit_numbers[k]].
pub type Roster {
  pub readonly families: List<Family>,
  pub readonly spellings: Spellings,
  pub readonly permits: List<Permit>,
  pub readonly permit_numbers: List<u32>,
  signposts: List<Signpost>,
}

pub fn Roster.new() -> Roster {
  Roster {
    families: [],
    spellings: Spellings.new(),
    permits: [],
    permit_numbers: [],
    signposts: [],
  }
}

pub inline fn Roster.size(self) -> Size { @permit_numbers.size }

pub inline fn Roster.permit(self, id: Size) -> read Permit { @permits[@permit_numbers[id]] }

// Returns the lowest channel that any antenna is allowed.
pub fn Roster.lowest_channel(self) -> Channel {
  @permits.filter_map(permit => permit.allowed.first()?.low).min() else 0
}

pub inline fn Roster.family_number(self, id: Id) -> Int {
  signpost = @signposts[id / 32]
  Int(signpost.earlier) + (signpost.starts <<% (31 - Int(id % 32))).count_ones() - 1
}

pub inline fn Roster.name(self, id: Id) -> Name {
  claim @spellings.spelled(result) == @spelled_name(id)

  family = @families[@family_number(id)]
  family.name.plus(id - family.first)
}

// The text of an antenna's name, for claims. That it's the name in the file is only tested.
pub spec fn Roster.spelled_name(self, id: Int) -> [u8] {
  opaque
  family = @family_of(id) else return []
  low = u64.of(Int(family.name.low) + id - family.first) else return []
  @spellings.spelled(Name { low, high: family.name.high })
}

pub spec fn Roster.spelled_site(self, id: Int) -> [u8] {
  opaque
  if @family_of(id) is some(family) { @spellings.spelled(family.site) } else { [] }
}

spec fn Roster.family_of(self, id: Int) -> Family? {
  signpost = @signposts.get(id / 32) else return none
  if id < 0 { return none }
  @families.get(signpost.earlier + (signpost.starts <<% (31 - id % 32)).count_ones() - 1)
}

pub inline fn Roster.prefetch_name(self, id: Id) { @families.prefetch(@family_number(id)) }

pub fn Roster.name_text(self, id: Id) -> Text {
  @bytes_of(@name(id)).into_text() else panic("names were checked when they were read")
}

pub fn Roster.site_bytes(self, id: Id) -> List<u8> {
  claim result == @spelled_site(id)

  @bytes_of(@families[@family_number(id)].site)
}

const no_text = Stamp.of("")

fn Roster.bytes_of(self, name: Name) -> List<u8> {
  claim result == @spellings.spelled(name)

  var pen = Pen.new(48)
  pen.add_between(no_text, name, @spellings, no_text)
  pen.finish()
}

// The antennas of one part of the file, which a thread collects by itself.
pub type Section {
  families: List<Family>,
  spellings: Spellings,
  permits: List<Permit>,
  permit_numbers: List<u32>,
}

pub fn Section.new() -> Section {
  Section { families: [], spellings: Spellings.new(), permits: [], permit_numbers: [] }
}

// Returns the permit's number.
pub fn Section.add_permit(edit self, take permit: Permit) -> u32 {
  @permits.push(permit)
  u32(@permits.size - 1)
}

// Adds an antenna whose name and site are printable UTF-8.
pub fn Section.add(edit self, name: [u8], site: [u8], permit_number: u32) {
  is_next = @families.last() is some(family)
    and next_name(family) is some(next)
    and @spellings.spells(next, name)
    and @spellings.spells(family.site, site)
  if not is_next { @start_family(@spellings.add(name), @spellings.add(site)) }
  @add_member(permit_number)
}

// Like `add`, for a name and a site that are both short.
pub inline fn Section.add_short(edit self, name: Name, site: Name, permit_number: u32) {
  is_next = @families.last() is some(family) and next_name(family) == name and family.site == site
  if not is_next { @start_family(name, site) }
  @add_member(permit_number)
}

inline fn Section.start_family(edit self, name: Name, site: Name) {
  @families.push(Family { name, site, first: Id(@permit_numbers.size), size: 0 })
}

inline fn Section.add_member(edit self, permit_number: u32) {
  @families[@families.size - 1].size += 1
  @permit_numbers.push(permit_number)
}

// Returns none if the family is full.
inline fn next_name(family: Family) -> Name? {
  next = family.name.plus(family.size)
  if next.low % member_count == 0 { none } else { next }
}

// Makes room for as many antennas as a file of this size usually has at most. That's only a guess,
// which saves the lists from growing, and room that isn't used costs nothing.
pub fn Roster.reserve(edit self, file_size: Size) {
  @families.reserve(file_size / 256)
  @permit_numbers.reserve(file_size / 64)
}

pub fn Roster.append(edit self, take section: Section) {
  (first_id, first_permit) = (Id(@size()), u32(@permits.size))
  for number in section.permit_numbers { @permit_numbers.push(first_permit + number) }
  @permits.append(take section.permits)

  for family in section.families {
    first = first_id + family.first
    @add_signposts_for(Int(first) + 1)
    @signposts[first / 32].starts |= u32(1) << Int(first % 32)
    (name, site) = (@spellings.moved(family.name), @spellings.moved(family.site))
    @families.push(Family { name, site, first, size: family.size })
  }

  @add_signposts_for(@size())
  @spellings.append(section.spellings)
}

inline fn Roster.add_signposts_for(edit self, antenna_count: Size) {
  @signposts.grow_to(antenna_count.ceil_div(32), Signpost {
    starts: 0,
    earlier: u32(@families.size),
  })
}
