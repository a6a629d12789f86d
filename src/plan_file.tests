import random
import ./lines { Mistake }
import ./plain_reader
import ./samples

fn dials_of(plan: PlanFile) -> List<Dial> {
  List.filled_by(plan.dials.size(), id => plan.dials.dial(Id(id)))
}

fn unknown_in(plan: PlanFile) -> List<Text> { plan.unknown.map(name => name.utf8_lossy()) }

fn parsed(file: [u8]) -> PlanFile {
  PlanFile.parse(file, Network.parse("antenna a s 1-9 locked 2\nantenna b s 1-9\nantenna c s 1-9"))
}

const whole = "blocked c by a=2\nchannel gone 4\nchannel a 2\nrevisit s: c has no channel\nend"

test "antennas are matched by name, in any order" {
  expect dials_of(parsed(whole)) == [:on(2), :undecided, :off]
    and unknown_in(parsed(whole)) == ["gone"]
  expect unknown_in(parsed("blocked gone by a=2\nend")) == ["gone"]
}

test "a plan that's cut short anywhere is refused" {
  expect parsed(whole[..each(0..whole.size)]) fails Mistake { .. }
}

fn complaint(file: Str) -> Text {
  _ = parsed(file) catch mistake { return mistake.message }
  "nothing"
}

test complaint {
  "channel a 3\nend"            => "a is on channel 3 here, but is locked to 2"
  "channel b 3\nblocked b\nend" => "antenna b is listed twice"
  "channel b 3 4\nend"          => "expected the end of the line, but found '4'"
  "channel b 3\n"               => "the plan has no 'end' line, so it may be cut short"
  "end\nchannel b 3"            => "the plan goes on after its 'end' line"
  "apart a b 1"                 => "expected 'channel', 'blocked', 'revisit' or 'end', but found 'apart'"
}

test "a plan is the same however it's laid out and cut" (seed: u32, size: u8, is_shuffled: Bool) {
  sample = samples.sample(seed).scaled(samples.any_scale(seed)).renamed(seed)
  network = Network.parse(sample.file())
  var rng = random.new(seed), entries: List<Text> = ["channel gone 1"]
  expected = sample.masts.map(mast => {
    channel = mast.lock else mast.allowed[rng.below(mast.allowed.size)]
    dial = [Dial.undecided, :off, :on(channel), :on(channel), :on(channel)][rng.below(5)]
    if dial is :off { entries.push("blocked {mast.name} by") }
    if dial is :on(_) { entries.push("channel {mast.name} {channel}") }
    dial
  })

  if is_shuffled { rng.shuffle(edit entries) }
  file = samples.untidy(entries + ["end", "revisit s: later"], edit rng)
  plan = PlanFile.read(Source.of(file, 1 + Int(size), 1 + Int(size) / 2), network)
  expect dials_of(plan) == expected and unknown_in(plan) == ["gone"]

  for attempt in 0..20 {
    damaged = samples.damaged(file, seed +% u32(attempt))
    expect samples.passes(() => {
      _ = PlanFile.read(Source.of(damaged, 1 + Int(size)), network)
    }) == samples.passes(() => proofreading.check_plan(damaged, network))

    // If it's still a plan, it's read as it's now written.
    reread = PlanFile.read(Source.of(damaged, 1 + Int(size)), network) catch _ { continue }
    listed = Map.of_pairs(plain_reader.entries(damaged))
    expect dials_of(reread) == sample.masts.map(mast => {
      channel = listed.get(mast.name) else return Dial.undecided
      Dial.of(channel.map(number => Channel(number)))
    })
  }
}

test "each unknown antenna is named once, in order, however the plan is cut" (seed: u32, size: u8) {
  sample = samples.sample(seed).renamed(seed)
  file = sample.stale_plan(seed)
  var expected = List<Text>()
  for (name, _) in plain_reader.entries(file) {
    if sample.masts.all(mast => mast.name != name) { expected.push_unique(name) }
  }

  plan = PlanFile.read(Source.of(file, 1 + Int(size)), Network.parse(sample.file()))
  expect unknown_in(plan) == expected
}

test "unknown names that aren't UTF-8 are told apart by their bytes" {
  expect parsed(concat(["blocked ", [0xfe], "\nblocked ", [0xff], "\nend"])).unknown.size == 2
}

test "a repeat, or a line after the end, is refused in whichever part it is" {
  network = Network.parse("antenna a s 1\nantenna b s 1")
  file = each(
    "channel a 1\nchannel b 1\nchannel b 1\nend",
    "channel a 1\nend\nchannel b 1\n",
    "end\nchannel gone 1",
    "end\nend",
  )
  expect PlanFile.read(Source.of(file, each(1..40)), network) fails Refused {}
}

test "a short number is read as far as its digits go" (number: u32, next: u8) {
  text = "{number}".first_bytes(each(0..=8))
  if next.is_digit() { return }
  bytes = concat([text, [next], "11111111"])
  expect short_number(bytes.load_le64(0)) == (Channel(text.to_int() else 0), text.size)
}
