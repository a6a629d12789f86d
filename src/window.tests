test "a set in the window comes back from its bits" (bits: u64) {
  base = each(Channel(0), 512, Channel.max_value() - (width - 1))
  set = set_of(bits % outside, base)
  expect bits_of(set, base) == bits % outside and channels.to_set(set) == set
}

test "a set that leaves the window at either end is outside it" {
  expect bits_of([Span { low: 100, high: 162 }], 100) == outside - 1
  expect bits_of([each(Span { low: 99, high: 101 }, Span { low: 101, high: 163 })], 100) >= outside
}

test "a neighbor rules out exactly the channels that are too close" {
  for code in base_code..far_code {
    for gap in Narrow(1)..1 << gap_bits {
      span = channels.too_close_to(100 + Channel(code - base_code), gap)
      expect ruled_out_by(gap, code) == run(Int(span.low) - 100, Int(span.high) - 100)
    }
  }
}
