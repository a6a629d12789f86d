// Sets of radio channels, kept as spans so that their cost doesn't depend on how wide a band is.

pub type Channel = u32

// How far apart two channels have to be. 1 only forbids the same channel, and 0 forbids nothing.
pub type Gap = u32

// The channels from low to high, including both.
pub data Span { low: Channel, high: Channel } where low <= high

pub spec fn includes(spans: [Span], channel: Int) -> Bool {
  any span in spans { span.low <= channel <= span.high }
}

// A *set* has spans in rising order, of which no two touch.
pub spec fn is_set(spans: [Span]) -> Bool {
  every later in 0..spans.size {
    every earlier in 0..later { spans[earlier].high + 1 < spans[later].low }
  }
}

// Returns true if there's another channel, and it's less than the gap away.
pub inline fn is_within(channel: Channel, other: Channel?, gap: Gap) -> Bool {
  other is some(theirs) and (Int(channel) - Int(theirs)).abs() < gap
}

// Returns the channels that an antenna on `channel` rules out for a neighbor.
pub fn too_close_to(channel: Channel, gap: Gap) -> Span {
  require gap > 0
  claim every other: Channel {
    (result.low <= other <= result.high) == ((Int(other) - Int(channel)).abs() < gap)
  }

  reach = Int(gap) - 1
  Span {
    low: Channel(max(Int(channel) - reach, 0)),
    high: Channel(min(Int(channel) + reach, Int(Channel.max_value()))),
  }
}

// Returns the channels that an antenna rules out for a neighbor wherever it is in this range.
pub fn too_close_to_all(range: Span, gap: Gap) -> Span? {
  require gap > 0
  claim every other: Channel {
    (result is some(span) and span.low <= other <= span.high)
      == ((Int(other) - Int(range.low)).abs() < gap and (Int(other) - Int(range.high)).abs() < gap)
  }

  (low, high) = (too_close_to(range.high, gap).low, too_close_to(range.low, gap).high)
  if low <= high { Span { low, high } } else { none }
}

pub fn to_set(take spans: List<Span>) -> List<Span> {
  claim is_set(result)
  claim every channel: Channel { includes(result, channel) == includes(old spans, channel) }

  spans.sort_by(span => span.low)
  spec sorted = spans
  var size = 0
  for at in 0..spans.size {
    invariant 0 <= size <= at and spans.size == sorted.size and spans[at..] == sorted[at..]
    invariant if size > 0 and at < sorted.size { spans[size - 1].low <= sorted[at].low }
    invariant every channel: Channel {
      includes(spans[..size], channel) == includes(sorted[..at], channel)
    }

    span = spans[at]
    if size > 0 and Int(span.low) <= Int(spans[size - 1].high) + 1 {
      last = spans[size - 1]
      spans[size - 1] = Span { low: last.low, high: max(last.high, span.high) }
    } else {
      spans[size] = span
      size += 1
    }
  }

  spans.truncate(size)
  spans
}

pub fn count(set: [Span]) -> Int { set.sum(span => Int(span.high) - Int(span.low) + 1) }

// Returns true if the set has any of the span's channels.
pub fn overlaps(set: [Span], span: Span) -> Bool {
  claim if is_set(set) {
    result == any channel: Channel { includes(set, channel) and span.low <= channel <= span.high }
  }

  at = set.partition_point(each => each.high < span.low)
  prove if at < set.size { includes(set, max(set[at].low, span.low)) or not is_set(set) }
  at < set.size and set[at].low <= span.high
}

pub fn has(set: [Span], channel: Channel) -> Bool {
  claim if is_set(set) { result == includes(set, channel) }

  overlaps(set, Span { low: channel, high: channel })
}

// Returns the set's lowest channel that isn't blocked. Those spans may overlap, and are reordered.
pub fn lowest_without(set: [Span], edit blocked: [Span]) -> Channel? {
  proved require is_set(set)
  claim if result is some(channel) {
    includes(set, channel) and not includes(old blocked, channel)
  }

  claim if result is none {
    every channel: Channel {
      if includes(set, channel) { includes(old blocked, channel) }
    }
  }

  blocked.sort_by(span => span.low)

  // The set's channels below `from` are all blocked.
  var next = 0, from = 0
  for at, span in set {
    from = max(from, Int(span.low))
    while next < blocked.size and blocked[next].low <= from {
      invariant 0 <= next <= blocked.size and every block in blocked[..next] { block.high < from }
      invariant span.low <= from and every each in set[..at] { each.high < from }
      invariant every channel: Channel {
        if channel < from and includes(set, channel) { includes(blocked, channel) }
      }

      from = max(from, Int(blocked[next].high) + 1)
      next += 1
    }

    if from <= span.high { return Channel(from) }
  }

  none
}

// Returns the set without the blocked channels. Those spans may overlap, and are reordered.
pub fn without(set: [Span], edit blocked: [Span]) -> List<Span> {
  blocked.sort_by(span => span.low)

  // Every channel below `from` has been either kept or dropped.
  var left = List<Span>(), next = 0, from = 0
  for span in set {
    from = max(from, Int(span.low))
    while next < blocked.size and blocked[next].low <= span.high {
      block = blocked[next]
      if from < block.low { left.push(Span { low: Channel(from), high: block.low - 1 }) }
      from = max(from, Int(block.high) + 1)
      next += 1
    }

    if from <= span.high { left.push(Span { low: Channel(from), high: span.high }) }
  }

  left
}
