// Writes many short words quickly. Each is stored in whole machine words, and the next one covers
// whatever went past its end.
import ./names { Name, Spellings, significant_bytes }

part proofs/shifting

// Up to 16 bytes of text.
pub type Stamp { bytes: [u8; 16], size: u8 where it <= 16 }

pub spec fn Stamp.text(self) -> [u8] { @bytes[..@size] }

pub fn Stamp.of(text: Str) -> Stamp {
  require text.size <= 16
  claim result.text() == text.bytes

  var bytes = [u8(0); 16]
  bytes[..text.size].copy_from(text)
  Stamp { bytes, size: u8(text.size) }
}

pub type Pen { bytes: List<u8>, size: Size = 0 }
  claim @size <= @bytes.size

pub spec fn Pen.written(self) -> [u8] { @bytes[..@size] }

pub fn Pen.new(expected_size: Size) -> Pen {
  claim result.written() == []

  Pen { bytes: List.filled(expected_size, 0) }
}

inline fn Pen.make_room(edit self, size: Size) {
  claim @written() == (old self).written() and @size == old @size and @size + size <= @bytes.size

  if @size + size > @bytes.size { @bytes.grow_to(@size + @size / 4 + size, 0) }
}

pub fn Pen.add(edit self, text: [u8]) {
  claim @written() == (old self).written() + text

  @make_room(text.size)
  @bytes[@size..@size + text.size].copy_from(text)
  @size += text.size
}

// Writes a name between two stamps.
pub inline fn Pen.add_between(
  edit self,
  before: Stamp,
  name: Name,
  spellings: Spellings,
  after: Stamp,
) {
  claim @written() == (old self).written() + before.text() + spellings.spelled(name) + after.text()

  if name.is_long() {
    @add(before.bytes[..before.size])
    @add(spellings.stem(name))
    @add([name.last_byte()])
    @add(after.bytes[..after.size])
    return
  }

  @make_room(48)
  size = fill(edit @bytes[@size..@size + 48], before, name, after)
  @size += size
}

// Returns how many of the bytes count.
inline fn fill(edit room: [u8], before: Stamp, name: Name, after: Stamp) -> Size {
  require room.size == 48
  claim result <= 48
  claim room[..result]
    == before.text()
      + significant_bytes(u64(name.high))
      + significant_bytes(name.low)
      + after.text()

  (high_size, low_size) = (name.high.bit_width().ceil_div(8), name.low.bit_width().ceil_div(8))
  name_end = before.size + high_size + low_size
  room[..16].copy_from(before.bytes)
  room.store_be32(before.size, u32(u64(name.high) << (32 - 8 * high_size)))
  proof high_bytes_come_first(name.high, high_size)
  room.store_be64(before.size + high_size, name.low << (64 - 8 * low_size))
  proof low_bytes_come_first(name.low, low_size)
  room[name_end..name_end + 16].copy_from(after.bytes)
  name_end + after.size
}

pub fn Pen.finish(take self) -> List<u8> {
  claim result == (old self).written()

  var bytes = take @bytes
  bytes.truncate(@size)
  bytes
}
