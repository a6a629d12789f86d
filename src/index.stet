// Finds antennas by name. Reading a network is mostly these lookups, so a slot serves a whole
// family, has a short name in it, and can be fetched before it's needed.
import parallel
import ./names { Name, Spellings, long_mark, member_bits, member_count }
import ./roster { Family, Id, Roster }

// The table is filled in parts, side by side. These count families.
const least_part_size = 64
const most_parts = 31
const stretch_count = 16

// What a name is looked up by. That's the name itself if it's short, and otherwise has a hash in
// place of where it's spelled.
type Key = Name

// `tag` is the key's high part, above a byte that has the family's size. It's 0 in an empty slot.
data Slot { low: u64 = 0, tag: u32 = 0, first: Id = 0 }

pub type Index { slots: List<Slot> }

inline fn key_of(name: Name, spellings: Spellings) -> Key {
  if name.is_long() { long_key(spellings.stem(name), name.last_byte()) } else { name }
}

fn long_key(stem: [u8], last_byte: u8) -> Key {
  var hash = u64(stem.size)
  for at in 0..stem.size by 8 {
    mixed = hash ^ stem[at..].load_le64_padded()
    hash = (mixed *% golden_ratio) ^ mixed.mul_high(golden_ratio)
  }

  Name { low: (hash <<% 8) | u64(last_byte), high: long_mark }
}

// 2^64 over the golden ratio.
const golden_ratio: u64 = 0x9e37_79b9_7f4a_7c15

// Returns the slot where a search starts, which is the same for all of a family. Given the number
// of equal parts in place of the number of slots, it returns the part that has that slot.
inline fn home_of(key: Key, slot_count: Size) -> Size {
  mixed = ((key.low >> member_bits) +% (u64(key.high) *% 0xd6e8_feb8_6659_fd93)) *% golden_ratio
  Size(mixed.mul_high(u64(slot_count)))
}

// The table has this many slots for each family.
const spread = 3

// Returns none if two antennas have the same name.
pub fn Index.new(roster: Roster) -> Index? {
  families = roster.families[..]
  part_count = min(families.size.ceil_div(least_part_size), most_parts) + 1
  part_size = spread * families.size / part_count + 1
  slot_count = part_count * part_size

  // Each part's families are listed by several threads, and then added by one.
  stretch_size = families.size / stretch_count + 1
  sorted = parallel.filled_by(families.size.ceil_div(stretch_size), stretch => {
    var by_part = List.filled(part_count, List<u32>())
    for at, family in families.chunk_up_to(stretch, stretch_size) {
      part = home_of(key_of(family.name, roster.spellings), part_count)
      by_part[part].push(u32(stretch * stretch_size + at))
    }

    by_part
  })

  var slots = List.filled(slot_count, Slot {})
  bounds = List.filled_by(part_count + 1, part => part * part_size)
  leftovers = parallel.map_parts(edit slots, bounds, (part, edit own) => {
    numbers = sorted.flat_map(by_part => by_part[part].list())
    fill_part(edit own, part * part_size, slot_count, numbers, roster)
  })

  for number in leftovers.flatten() {
    family = families[number]
    home = home_of(key_of(family.name, roster.spellings), slot_count)
    var outcome = add(edit slots, home, family, roster)
    if outcome is :past_end { outcome = add(edit slots, 0, family, roster) }
    if outcome is not :added { return none }
  }

  Index { slots }
}

// Adds the families whose homes are in this part, and returns those that it couldn't.
simd fn fill_part(
  edit part: [Slot],
  start: Size,
  slot_count: Size,
  numbers: [u32],
  roster: Roster,
) -> List<u32> {
  // The part is empty already, but writing it in order is the quickest way to get it into the
  // cache.
  part.fill(Slot {})

  var leftovers = List<u32>()
  for at, number in numbers {
    if numbers.get(at + 16) is some(later) { roster.families.prefetch(later) }
    family = roster.families[number]
    home = home_of(key_of(family.name, roster.spellings), slot_count)
    if add(edit part, home - start, family, roster) is not :added { leftovers.push(number) }
  }

  leftovers
}

type Outcome = added | repeated | past_end

inline fn add(edit slots: [Slot], from: Size, family: Family, roster: Roster) -> Outcome {
  key = key_of(family.name, roster.spellings)
  new = Slot { low: key.low, tag: (key.high << 8) | family.size, first: family.first }
  for at in from..slots.size {
    slot = slots[at]
    if slot.tag == 0 {
      slots[at] = new
      return :added
    }

    overlaps = slot.has(key) or new.has(slot.key())
    if overlaps and (not key.is_long() or have_same_stem(roster, slot.first, new.first)) {
      return :repeated
    }
  }

  :past_end
}

fn have_same_stem(roster: Roster, one: Id, other: Id) -> Bool {
  roster.spellings.stem(roster.name(one)) == roster.spellings.stem(roster.name(other))
}

inline fn Slot.key(self) -> Key { Name { low: @low, high: @tag >> 8 } }

inline fn Slot.has(self, key: Key) -> Bool {
  // A key that's below the family's wraps around, to far more steps than any family has.
  steps = key.low -% @low
  size = @tag ^ (key.high <<% 8)
  steps < u64(size) and size <= member_count
}

// Starts loading the name's slot, so that a later search needn't wait for it.
pub inline fn Index.prefetch(self, name: Name, spellings: Spellings) {
  @slots.prefetch(home_of(key_of(name, spellings), @slots.size))
}

// A family's ids. `first` has the member bits `lowest`.
pub data Members { first: Id, lowest: u32, size: u32 }

// Returns the antenna that has these member bits, if it's in the family.
pub inline fn Members.member(self, bits: Int) -> Id? {
  steps = u32(bits) -% @lowest
  if steps < @size { @first + steps } else { none }
}

// Returns the family of the antenna that has this name.
pub inline fn Index.find_family(
  self,
  name: Name,
  spellings: Spellings,
  roster: Roster,
) -> Members? {
  key = key_of(name, spellings)
  var at = home_of(key, @slots.size)
  loop {
    slot = @slots[at]
    is_found = slot.has(key)
      and (not key.is_long()
        or roster.spellings.stem(roster.name(slot.first)) == spellings.stem(name))
    if is_found {
      return Members {
        first: slot.first,
        lowest: u32(slot.low % member_count),
        size: slot.tag % 256,
      }
    }

    if slot.tag == 0 { return none }
    at = if at + 1 == @slots.size { 0 } else { at + 1 }
  }
}

pub fn Index.find(self, word: [u8], roster: Roster) -> Id? {
  if word.is_empty() { return none }
  var spellings = Spellings.new()
  name = spellings.add(word)
  @find_family(name, spellings, roster)?.member(name.last_byte() % member_count)
}
