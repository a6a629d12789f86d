// Finds antennas by name. Reading a network is mostly these lookups, so a slot serves a whole
// family, has a short name in it, and can be fetched before it's needed.
import parallel
import ./names { Name, long_mark }
import ./roster { Family, Id, Roster, member_bits }

// The table is filled in this many parts, side by side.
const part_count = 8

// What a name is looked up by. That's the name itself if it's short, and otherwise has a hash in
// place of where it's spelled.
pub type Key = Name

// `tag` is the key's high part, above a byte that has the family's size. It's 0 in an empty slot.
data Slot { low: u64 = 0, tag: u32 = 0, first: Id = 0 }

// At least half of the slots are empty.
pub type Index { slots: List<Slot> }

fn key_of(word: [u8]) -> Key {
  require not word.is_empty()

  Name.short(word) else long_key(word[..word.size - 1], word[word.size - 1])
}

fn long_key(stem: [u8], last_byte: u8) -> Key {
  var hash = u64(stem.size)
  for at in 0..stem.size by 8 {
    mixed = hash ^ stem[at..].load_le64_padded()
    hash = (mixed *% golden_ratio) ^ mixed.mul_high(golden_ratio)
  }

  Name { low: (hash <<% 8) | u64(last_byte), high: long_mark }
}

// 2^64 over the golden ratio.
const golden_ratio: u64 = 0x9e37_79b9_7f4a_7c15

inline fn family_key(roster: Roster, family: Family) -> Key {
  name = family.name
  if name.is_long() { long_key(roster.spellings.stem(name), name.last_byte()) } else { name }
}

// Returns the slot where a search starts, which is the same for all of a family.
inline fn home_of(key: Key, slot_count: Size) -> Size {
  mixed = ((key.low >> member_bits) +% (u64(key.high) *% 0xd6e8_feb8_6659_fd93)) *% golden_ratio
  Size(mixed.mul_high(u64(slot_count)))
}

// Returns none if two antennas have the same name.
pub fn Index.new(roster: Roster) -> Index? {
  families = roster.families[..]
  part_size = 3 * families.size / part_count + 1
  var slots = List.filled(part_count * part_size, Slot {})
  homes =
    parallel.map(families, family => home_of(family_key(roster, family), part_count * part_size))
  bounds = List.filled_by(part_count + 1, part => part * part_size)
  leftovers = parallel.map_parts(edit slots, bounds, (part, edit own) => {
    fill_part(edit own, part * part_size, homes, roster)
  })

  for number in leftovers.flatten() {
    var outcome = add(edit slots, homes[number], families[number], roster)
    if outcome is :past_end { outcome = add(edit slots, 0, families[number], roster) }
    if outcome is not :added { return none }
  }

  Index { slots }
}

// Adds the families whose homes are in this part, and returns those that it couldn't.
fn fill_part(edit part: [Slot], start: Size, homes: [Size], roster: Roster) -> List<Size> {
  var leftovers = List<Size>(), own = [0; 1024]
  for from in 0..homes.size by own.size {
    var count = 0
    for number in from..min(from + own.size, homes.size) {
      own[count] = number
      count += Int((start <= homes[number]) & (homes[number] < start + part.size))
    }

    for number in own[..count] { part.prefetch(homes[number] - start) }
    for number in own[..count] {
      outcome = add(edit part, homes[number] - start, roster.families[number], roster)
      if outcome is not :added { leftovers.push(number) }
    }
  }

  leftovers
}

type Outcome = added | repeated | past_end

inline fn add(edit slots: [Slot], from: Size, family: Family, roster: Roster) -> Outcome {
  key = family_key(roster, family)
  new = Slot { low: key.low, tag: (key.high << 8) | family.size, first: family.first }
  for at in from..slots.size {
    slot = slots[at]
    if slot.tag == 0 {
      slots[at] = new
      return :added
    }

    overlaps = slot.member(key) is not none or new.member(slot.key()) is not none
    if overlaps and (not key.is_long() or have_same_stem(roster, slot.first, new.first)) {
      return :repeated
    }
  }

  :past_end
}

fn have_same_stem(roster: Roster, one: Id, other: Id) -> Bool {
  roster.spellings.stem(roster.name(one)) == roster.spellings.stem(roster.name(other))
}

inline fn Slot.key(self) -> Key { Name { low: @low, high: @tag >> 8 } }

// Returns the member of the slot's family that has this key.
inline fn Slot.member(self, key: Key) -> Id? {
  // A key that's below the family's wraps around, to far more steps than any family has.
  steps = key.low -% @low
  size = @tag ^ (key.high <<% 8)
  if steps < u64(size) and size <= 1 << member_bits { @first + Id(steps) } else { none }
}

// Returns where to start looking for the key, and starts loading that slot.
pub inline fn Index.prepare(self, key: Key) -> Size {
  home = home_of(key, @slots.size)
  @slots.prefetch(home)
  home
}

inline fn Index.search(self, key: Key, home: Size, is_right: fn(Id) -> Bool) -> Id? {
  var at = home
  loop {
    slot = @slots[at]
    if slot.member(key) is some(id) and is_right(id) { return id }
    if slot.tag == 0 { return none }
    at = if at + 1 == @slots.size { 0 } else { at + 1 }
  }
}

// Finds a name that isn't long, from the place that `prepare` returned.
pub inline fn Index.find_short(self, name: Name, home: Size) -> Id? {
  @search(name, home, _ => true)
}

pub fn Index.prefetch(self, word: [u8]) { _ = @prepare(key_of(word)) }

pub fn Index.find(self, word: [u8], roster: Roster) -> Id? {
  if word.is_empty() { return none }
  key = key_of(word)
  @search(key, home_of(key, @slots.size), id => {
    not key.is_long() or roster.spellings.spells(roster.name(id), word)
  })
}
