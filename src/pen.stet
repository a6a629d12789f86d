// Writes many short words quickly. Each is stored in whole machine words, and the next one covers
// whatever went past its end.
import ./names { Name, Spellings }

// Up to 16 bytes of text.
pub type Stamp { bytes: [u8; 16], size: u8 where it <= 16 }

pub fn Stamp.of(text: Str) -> Stamp {
  require text.size <= 16

  var bytes = [u8(0); 16]
  bytes[..text.size].copy_from(text)
  Stamp { bytes, size: u8(text.size) }
}

// What has been written is bytes[..size].
pub type Pen { bytes: List<u8>, size: Size = 0 }

pub fn Pen.new(expected_size: Size) -> Pen { Pen { bytes: List.filled(expected_size, 0) } }

inline fn Pen.make_room(edit self, size: Size) {
  if @size + size > @bytes.size { @bytes.grow_to(@size + @size / 4 + size, 0) }
}

pub fn Pen.add(edit self, text: [u8]) {
  @make_room(text.size)
  @bytes[@size..@size + text.size].copy_from(text)
  @size += text.size
}

// Writes a name between two stamps.
pub inline fn Pen.add_between(
  edit self,
  before: Stamp,
  name: Name,
  spellings: Spellings,
  after: Stamp,
) {
  if name.is_long() {
    @add(before.bytes[..before.size])
    @add(spellings.stem(name))
    @add([name.last_byte()])
    @add(after.bytes[..after.size])
    return
  }

  @make_room(48)
  edit room = @bytes[@size..@size + 48]
  (high_size, low_size) = (name.high.bit_width().ceil_div(8), name.low.bit_width().ceil_div(8))
  name_end = before.size + high_size + low_size
  room[..16].copy_from(before.bytes)
  room.store_be32(before.size, u32(u64(name.high) << (32 - 8 * high_size)))
  room.store_be64(before.size + high_size, name.low << (64 - 8 * low_size))
  room[name_end..name_end + 16].copy_from(after.bytes)
  @size += name_end + after.size
}

pub fn Pen.finish(take self) -> List<u8> {
  @bytes.truncate(@size)
  take @bytes
}
