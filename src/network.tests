import random
import ./batches
import ./channels { Span }
import ./lines { Mistake }
import ./permit { Permit }
import ./plain_reader
import ./samples
import ./separations { Separation }

test "every part of the format is read" {
  network = Network.parse("""
    apart b a 2  # A separation may come first.
    antenna a north 12,1-4,3-8,9
    antenna b south 5 locked 5
    apart a b 0
    """)
  roster = network.roster
  expect List.filled_by(
    roster.size(),
    id => (roster.name_text(Id(id)), roster.site_bytes(Id(id)).utf8_lossy()),
  ) == [("a", "north"), ("b", "south")]
  expect roster.permit(0)
    == Permit.new([Span { low: 1, high: 9 }, Span { low: 12, high: 12 }], none)
  expect roster.permit(1) == Permit.new([Span { low: 5, high: 5 }], 5)
  expect batches.unpacked(network.separations)
    == [Separation { first: 1, second: 0, gap: 2 }, Separation { first: 0, second: 1, gap: 0 }]
  expect network.find("b") == 1 and network.find("c") is none and network.find("") is none
}

test "an empty file is an empty network" { expect Network.parse("").roster.size() == 0 }

// Returns what's wrong with a line that follows two good ones.
fn complaint(line: Str) -> Text {
  file = "antenna a s 1\nantenna b s 1\n{line}"
  _ = Network.parse(file) catch mistake { return mistake.message }
  "nothing"
}

test complaint {
  "tower c s 1"                => "expected 'antenna' or 'apart', but found 'tower'"
  "antenna c"                  => "expected the antenna's site"
  "antenna c s"                => "expected the allowed channels, such as 1-8,12"
  "antenna c s 1,"             => "expected a channel from 0 to 4294967295, but found ''"
  "antenna c s 1-x"            => "expected a channel from 0 to 4294967295, but found 'x'"
  "antenna c s 5-4"            => "the range 5-4 runs backward"
  "antenna c s 1 2"            => "expected 'locked', but found '2'"
  "antenna c s 1 locked"       => "expected a channel"
  "antenna c s 1 locked 1 now" => "expected the end of the line, but found 'now'"
  "antenna c s 1,3 locked 2"   => "c is locked to channel 2, which it isn't allowed"
  "antenna c\u{1b} s 1"        => "the antenna's name has a control character"
  "antenna a t 2"              => "antenna a is listed twice"
  "apart a"                    => "expected an antenna's name"
  "apart a b"                  => "expected a separation"
  "apart a b -1"               => "expected a separation from 0 to 4294967295, but found '-1'"
  "apart a b 1 2"              => "expected the end of the line, but found '2'"
  "apart a c 1"                => "there's no antenna named c"
  "apart d a 1"                => "there's no antenna named d"
  "apart a a 1"                => "an antenna can't be apart from itself"
}

test "a name has to be UTF-8" {
  expect Network.parse(concat(["\nantenna a ", [0xff], " 1"])) fails Mistake { line: 2, .. }
}

test "an unknown name is reported at its own line, though it's looked up later" {
  good = "apart a b 1\n".repeat(40)
  file = "antenna a s 1\nantenna b s 1\n{good}apart a c 1\n{good}"
  expect Network.parse(file) fails Mistake { line: 43, .. }
}

test "of several mistakes, an antenna's is reported first, and an unknown name last" {
  unknown = "apart a c 1\n"
  expect complaint(unknown + "apart a b x\nantenna a s 1\nantenna d")
    == "expected the antenna's site"
  expect complaint(unknown + "apart a b x\nantenna a s 1") == "antenna a is listed twice"
  expect complaint(unknown + "apart a b") == "expected a separation"
}

test "a network is the same however it's laid out and cut" (seed: u32, size: u8) {
  sample = samples.sample(seed).scaled(samples.any_scale(seed)).renamed(seed)
  file = sample.untidy_file(seed)
  network = Network.read(Source.of(file, 1 + 3 * Int(size), 1 + Int(size)))

  expect network.roster.size() == sample.masts.size
  for id, mast in sample.masts {
    expect network.roster.name_text(Id(id)) == mast.name
    expect network.roster.site_bytes(Id(id)) == mast.site.bytes
    allowed = channels.to_set(mast.allowed.map(channel => Span { low: channel, high: channel }))
    expect network.roster.permit(Id(id)) == Permit.new(allowed, mast.lock)
  }

  found = batches.unpacked(network.separations)
  expect found.map(each => (Int(each.first), Int(each.second), Int(each.gap))).sorted()
    == sample.pairs.map(pair => (pair.first, pair.second, pair.gap)).sorted()
}

test "a damaged file is refused exactly if proofreading finds a mistake" (seed: u32) {
  whole = samples.sample(seed).renamed(seed).untidy_file(seed)
  for attempt in 0..20 {
    file = samples.damaged(whole, seed +% u32(attempt))
    expect samples.passes(() => { _ = Network.read(Source.of(file)) })
      == samples.passes(() => proofreading.check_network(file))
  }
}

test "more separations of one shape than a batch holds are all read" {
  file = "antenna a s 1\nantenna b s 1\n" + "apart a b 1\n".repeat(each(255, 256, 257, 700))
  expect batches.unpacked(Network.parse(file).separations).size == file.lines().size - 2
}

// The check and the search both take the network as it was read, so only tests can see a slip here.
fn expect_read_plainly(network: Network, file: [u8]) {
  (roster, antennas) = (network.roster, plain_reader.antennas(file))
  expect roster.size() == antennas.size
  for id, antenna in antennas {
    expect roster.name_text(Id(id)) == antenna.name
    expect roster.site_bytes(Id(id)) == antenna.site.bytes
    spans = antenna.allowed.map(((low, high)) => Span { low: u32(low), high: u32(high) })
    expect roster.permit(id).allowed == channels.to_set(spans)
    expect roster.permit(id).lock == antenna.lock.map(lock => u32(lock))
  }

  found = batches.unpacked(network.separations).map(each => {
    (roster.name_text(each.first), roster.name_text(each.second), Int(each.gap))
  })

  expect found == plain_reader.separations(file)
}

test "a damaged file that's still a network is read as it's now written" (seed: u32) {
  whole = samples.sample(seed).scaled(samples.any_scale(seed)).renamed(seed).untidy_file(seed)
  for attempt in 0..10 {
    file = samples.damaged(whole, seed +% u32(attempt))
    network = Network.read(Source.of(file)) catch _ { continue }
    expect_read_plainly(network, file)
  }
}

// Sites of up to six antennas, whose lines keep one shape for several batches. Their names and
// permits often differ in just one byte, which may be anywhere.
fn sites_file(seed: u32) -> Text {
  var rng = random.new(seed), file = "", names = List<Text>()
  (before, after) = ("n".repeat(rng.below(12)), "n".repeat([0, 0, 1, 8, 20, 60][rng.below(6)]))
  band = ["", "1,3,5,", "1,3,5,7,9,11,13,15,17,19,21,23,"][rng.below(3)]
  lowest_gap = [0, 0, 10, 999_999_990, 4_294_967_286][rng.below(5)]
  for site in 10..50 {
    sectors = ["012345", "ABCDEF", "ACEGIK", "321098"][rng.below(4)]
    for sector in sectors.first_bytes(1 + rng.below(6)).chars {
      name = "{before}{site}{after}{sector}"
      lock = if rng.chance(0.2) { " locked {40 + rng.below(2)}" } else { "" }
      file.add("antenna {name} s{site / 2} {band}40-4{1 + rng.below(3)}{lock}\n")
      start = rng.below(names.size + 1)
      for other in names[start..].first_items(rng.below(12)) {
        file.add("apart {name} {other} {lowest_gap + rng.below(10)}\n")
      }

      names.push(name)
    }
  }

  file
}

test "a network that's listed site by site is read as it's written" (seed: u32, is_cut: Bool) {
  file = sites_file(seed)
  source = if is_cut { Source.of(file, 9000, 700) } else { Source.of(file) }
  expect_read_plainly(Network.read(source), file)
}

test "more separations of no shape than a batch holds are all read" {
  lines = List.filled_by(each(255, 256, 257, 700), gap => "apart a! b! {gap}\n")
  file = "antenna a! s 1\nantenna b! s 1\n" + lines.join("")
  expect_read_plainly(Network.parse(file), file)
}
