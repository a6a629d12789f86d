// Writes many short words quickly. Each is stored in whole machine words, and the next one covers
// whatever went past its end.
import ./names { Name, Spellings }

// Up to 16 bytes of text.
pub type Stamp { bytes: [u8; 16], size: u8 where it <= 16 }

pub fn Stamp.of(text: Str) -> Stamp {
  require text.size <= 16

  var bytes = [u8(0); 16]
  bytes[..text.size].copy_from(text)
  Stamp { bytes, size: u8(text.size) }
}

// What has been written is bytes[..size].
pub type Pen { bytes: List<u8>, size: Size = 0 }

pub fn Pen.new(expected_size: Size) -> Pen { Pen { bytes: List.filled(expected_size, 0) } }

inline fn Pen.make_room(edit self, size: Size) {
  if @size + size > @bytes.size { @bytes.grow_to(@size + @size / 4 + size, 0) }
}

pub inline fn Pen.stamp(edit self, stamp: Stamp) {
  @make_room(16)
  @bytes[@size..@size + 16].copy_from(stamp.bytes)
  @size += stamp.size
}

pub fn Pen.add(edit self, text: [u8]) {
  @make_room(text.size)
  @bytes[@size..@size + text.size].copy_from(text)
  @size += text.size
}

pub inline fn Pen.add_name(edit self, name: Name, spellings: Spellings) {
  if name.is_long() {
    @add(spellings.stem(name))
    @add([name.last_byte()])
    return
  }

  @make_room(16)
  edit room = @bytes[@size..@size + 16]
  (high_size, low_size) = (name.high.bit_width().ceil_div(8), name.low.bit_width().ceil_div(8))
  room.store_be32(0, u32(u64(name.high) << (32 - 8 * high_size)))
  room.store_be64(high_size, name.low << (64 - 8 * low_size))
  @size += high_size + low_size
}

pub fn Pen.finish(take self) -> List<u8> {
  @bytes.truncate(@size)
  take @bytes
}
