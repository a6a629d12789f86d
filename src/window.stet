// Sets of channels as the bits of a word, for the 63 channels from a tuning's base up. A band
// usually fits, and then all that a neighbor rules out is found by one lookup.
import ./channels { Channel, Span }
import ./graph { Narrow, gap_bits, gap_of }
import ./tuning { base_code, far_code }

const width = 63

// This bit says that the others can't be trusted, and that spans have to be used.
pub const outside: u64 = 1 << width

// Returns the offsets from `low` to `high` that are in the window.
fn run(low: Int, high: Int) -> u64 {
  (start, end) = (max(low, 0), min(high + 1, width))
  if start < end { (u64(1) << end) - (u64(1) << start) } else { 0 }
}

// Returns those of the span's channels that are in the window.
pub fn overlap(span: Span, base: Channel) -> u64 {
  run(Int(span.low) - Int(base), Int(span.high) - Int(base))
}

pub inline fn lowest(bits: u64, base: Channel) -> Channel? {
  if bits == 0 { none } else { base + Channel(bits.trailing_zeros()) }
}

pub fn bits_of(set: [Span], base: Channel) -> u64 {
  var bits: u64 = 0
  for span in set {
    (low, high) = (Int(span.low) - Int(base), Int(span.high) - Int(base))
    bits |= if low < 0 or high >= width { outside } else { run(low, high) }
  }

  bits
}

pub fn set_of(bits: u64, base: Channel) -> List<Span> {
  require bits < outside

  var set = List<Span>(), left = bits
  while left != 0 {
    low = left.trailing_zeros()
    high = low + (~(left >> low)).trailing_zeros() - 1
    set.push(Span { low: base + Channel(low), high: base + Channel(high) })
    left &= ~run(low, high)
  }

  set
}

const ruled_out_table: List<u64> = List.filled_by(256 << gap_bits, at => {
  (code, gap) = (at >> gap_bits, Int(gap_of(Narrow(at))))
  offset = code - base_code
  if code == far_code {
    outside
  } else if offset < 0 {
    0
  } else {
    run(offset - gap + 1, offset + gap - 1)
  }
})

// Returns the channels that the link's neighbor rules out, if it has this code.
pub inline fn ruled_out_by(link: Narrow, code: u8) -> u64 {
  ruled_out_table[(Int(code) << gap_bits) + gap_of(link)]
}

// Returns the bits that are allowed and not ruled out, or none if the window doesn't show them.
pub inline fn without(allowed: u64, ruled_out: u64) -> u64? {
  if (allowed | ruled_out) >= outside { none } else { allowed & ~ruled_out }
}
