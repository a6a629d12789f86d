// Short spans in a band this narrow often touch and overlap. It's also wider than a machine word.
type Start = Int where 0 <= it < 80
type Length = Int where 0 <= it < 12
data Draft { start: Start, length: Length }

// The band is tried at both ends of the channel numbers.
const band_size = 91
const band_starts = [0, 4_294_967_296 - band_size]

fn spans_of(drafts: [Draft], base: Int) -> List<Span> {
  drafts.map(draft => Span {
    low: Channel(base + draft.start),
    high: Channel(base + draft.start + draft.length),
  })
}

fn plain_has(spans: [Span], channel: Int) -> Bool {
  spans.any(span => span.low <= channel <= span.high)
}

fn is_set(spans: [Span]) -> Bool {
  for at in 1..spans.size {
    if Int(spans[at - 1].high) + 1 >= spans[at].low { return false }
  }

  true
}

test too_close_to {
  10, 1                        => Span { low: 10, high: 10 }
  10, 3                        => Span { low: 8, high: 12 }
  1, 3                         => Span { low: 0, high: 3 }
  4_294_967_295, 4_294_967_295 => Span { low: 1, high: 4_294_967_295 }
}

test "a set has the channels that it was made from" (drafts: List<Draft>) {
  for base in band_starts {
    spans = spans_of(drafts, base)
    set = to_set(spans)
    expect is_set(set)
    var size = 0
    for channel in base..base + band_size {
      expect has(set, Channel(channel)) == plain_has(spans, channel)
      size += Int(plain_has(spans, channel))
    }

    expect count(set) == size
  }
}

test "exactly the blocked channels are removed" (allowed: List<Draft>, removed: List<Draft>) {
  for base in band_starts {
    set = to_set(spans_of(allowed, base))
    blocked = spans_of(removed, base)
    var scratch = copy blocked
    left = without(set, edit scratch)
    expect is_set(left) and lowest_without(set, edit scratch) == left.first()?.low
    for channel in base..base + band_size {
      expect plain_has(left, channel)
        == (plain_has(set, channel) and not plain_has(blocked, channel))
    }
  }
}
