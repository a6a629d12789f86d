// Numbers the antennas' names, and finds them again. Reading a network is mostly these lookups, and
// a built-in Map misses the cache three times for each. Here a short name is kept in its slot, and
// a caller can have the slots of many names fetched at once.

// A name of up to this many bytes is fully described by its size and the eight bytes at each end.
const short_size = 16

// A name that's ready to be looked up.
pub type Key { pub readonly name: [u8], head: u64, tail: u64, hash: u64 }

// A slot whose size is 0 is empty. Every name that isn't short has the size `short_size + 1`.
data Slot { head: u64 = 0, tail: u64 = 0, size: u8 = 0, number: u32 = 0 }

// The number of slots is a power of two, and at least half of them are empty.
pub type Names { slots: List<Slot>, names: List<[u8]> }

// Makes room for this many names. The table doesn't grow.
pub fn Names.new(capacity: Size) -> Names {
  Names { slots: List.filled(1 << (2 * capacity).bit_width(), Slot {}), names: [] }
}

pub inline fn Key.new(name: [u8]) -> Key {
  require not name.is_empty()

  head = name.load_le64_padded()
  tail = if name.size > 8 { name.load_le64(name.size - 8) } else { 0 }
  var hash = mix(head)
  for at in 8..name.size - 8 by 8 { hash = mix(hash ^ name.load_le64(at)) }
  Key { name, head, tail, hash: mix(hash ^ tail) }
}

// Makes each bit affect both ends of the result. The factor is 2^64 over the golden ratio.
inline fn mix(bits: u64) -> u64 {
  factor = u64(0x9e37_79b9_7f4a_7c15)
  (bits *% factor) ^ bits.mul_high(factor)
}

inline fn Key.slot_size(self) -> u8 { u8(min(@name.size, short_size + 1)) }

// Gives the name the next number, counting from 0. Returns false if it already has one.
pub fn Names.add(edit self, take key: Key) -> Bool {
  require 2 * @names.size + 2 <= @slots.size

  at = @slot_for(key)
  if @slots[at].size != 0 { return false }
  @slots[at] = Slot {
    head: key.head,
    tail: key.tail,
    size: key.slot_size(),
    number: u32(@names.size),
  }

  @names.push(key.name)
  true
}

pub inline fn Names.find(self, key: Key) -> u32? {
  slot = @slots[@slot_for(key)]
  if slot.size == 0 { none } else { slot.number }
}

// Starts loading the key's slot, so that a later `add` or `find` needn't wait for it.
pub inline fn Names.prefetch(self, key: Key) { @slots.prefetch(@home(key)) }

inline fn Names.home(self, key: Key) -> Int { Int(key.hash & u64(@slots.size - 1)) }

// Returns the slot that has the name, or else the empty one where it belongs.
inline fn Names.slot_for(self, key: Key) -> Int {
  var at = @home(key)
  loop {
    slot = @slots[at]
    if slot.size == 0 { return at }
    if (slot.head == key.head) & (slot.tail == key.tail) & (slot.size == key.slot_size()) {
      if key.name.size <= short_size or @names[slot.number] == key.name { return at }
    }

    at = (at + 1) & (@slots.size - 1)
  }
}
