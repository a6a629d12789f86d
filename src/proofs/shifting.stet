// Why a number that's shifted to the top of a word is stored with its significant bytes first.
part of pen

proof fn high_bytes_come_first(high: u32, size: Int) {
  require size == high.bit_width().ceil_div(8)
  claim big_endian_bytes(Int(high) << (32 - 8 * size), 4)[..size] == significant_bytes(u64(high))
}

proof fn low_bytes_come_first(low: u64, size: Int) {
  require size == low.bit_width().ceil_div(8)
  claim big_endian_bytes(Int(low) << (64 - 8 * size), 8)[..size] == significant_bytes(low)

  shifted_bytes(Int(low), size, 8 - size)
}

proof fn shifted_bytes(number: Int, size: Int, zeros: Int) {
  require 0 <= number, 0 <= size, 0 <= zeros <= 8
  decreases zeros
  claim big_endian_bytes(number << (8 * zeros), size + zeros)[..size]
    == big_endian_bytes(number, size)

  if zeros > 0 { shifted_bytes(number, size, zeros - 1) }
}
