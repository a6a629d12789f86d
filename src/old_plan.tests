fn parsed(file: [u8]) -> OldPlan {
  OldPlan.parse(file, Network.parse("antenna a s 1-9 locked 2\nantenna b s 1-9\nantenna c s 1-9"))
}

const whole = "blocked c by a=2\nchannel gone 4\nchannel a 2\nrevisit s: c has no channel\nend"

test "antennas are matched by name, in any order" {
  expect parsed(whole) == OldPlan { pasts: [:on(2), :added, :blocked], removed: 1 }
  expect parsed("blocked gone by a=2\nend").removed == 1
}

test "a plan that's cut short anywhere is refused" {
  expect parsed(whole[..each(0..whole.size)]) fails Mistake { .. }
}

fn complaint(file: Str) -> Text {
  _ = parsed(file) catch mistake { return mistake.message }
  "nothing"
}

test complaint {
  "channel a 3\nend"            => "a is on channel 3 here, but is locked to 2"
  "channel b 3\nblocked b\nend" => "antenna b is listed twice"
  "channel b 3 4\nend"          => "expected the end of the line, but found '4'"
  "channel b 3\n"               => "the plan has no 'end' line, so it may be cut short"
  "end\nchannel b 3"            => "the plan goes on after its 'end' line"
  "apart a b 1"                 => "expected 'channel', 'blocked', 'revisit' or 'end', but found 'apart'"
}
