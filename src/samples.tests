// Small random networks, and the spec's rules stated plainly. Nothing here calls the planner's
// code.
import random

pub data Mast { name: Text, site: Text, allowed: List<u32>, lock: u32? }
pub data Pair { first: Int, second: Int, gap: Int }
pub data Sample { masts: List<Mast> = [], pairs: List<Pair> = [] }

// The band is narrow, so most samples have antennas that are left out.
pub fn sample(seed: u32) -> Sample {
  var rng = random.new(seed), made = Sample {}
  for _ in 0..1 + rng.below(20) { made.add_antenna(edit rng) }
  made
}

// Adds an antenna and some separations from earlier ones. A pair may be repeated, or have no gap.
pub fn Sample.add_antenna(edit self, edit rng: random.Rng) {
  id = @masts.size
  allowed = List.filled_by(1 + rng.below(7), _ => u32(rng.below(9))).sorted()
  @masts.push(Mast { name: "a{id}", site: "s{rng.below(6)}", allowed, lock: none })
  for _ in 0..if id == 0 { 0 } else { rng.below(5) } {
    other = rng.below(id)
    (first, second) = if rng.chance(0.5) { (id, other) } else { (other, id) }
    @pairs.push(Pair { first, second, gap: [0, 1, 1, 1, 2, 2, 3][rng.below(7)] })
  }

  lock = allowed[rng.below(allowed.size)]
  if rng.chance(0.15) and @fits(@locks(), id, lock) { @masts[id].lock = lock }
}

// Puts channel c at `base + c * stretch`, along with the `width - 1` channels above it.
pub data Scale { base: Int, stretch: Int, width: Int }

// The planner treats narrow bands and small gaps differently, so these go past each of its sizes.
pub fn any_scale(seed: u32) -> Scale {
  var rng = random.stream(seed, 2)
  stretch = [1, 1, 2, 7, 8, 30, 100_000, 400_000_000][rng.below(8)]
  width = 1 + rng.below(min(stretch, 3))
  highest_base = Int(u32.max_value()) - 9 * stretch - width + 1
  Scale { base: [0, 512, highest_base][rng.below(3)], stretch, width }
}

pub fn Sample.scaled(self, scale: Scale) -> Sample {
  Scale { base, stretch, width } = scale
  masts = @masts.map(mast => Mast {
    ..mast,
    allowed: mast.allowed
      .flat_map(channel => List.filled_by(width, step => u32(base + channel * stretch + step)))
      .sorted(),
    lock: mast.lock.map(channel => u32(base + channel * stretch)),
  })

  Sample { masts, pairs: @pairs.map(pair => Pair { ..pair, gap: pair.gap * stretch }) }
}

// Gives the antennas and sites names of other lengths and alphabets, on both sides of each size
// that the readers treat differently.
pub fn Sample.renamed(self, seed: u32) -> Sample {
  var rng = random.stream(seed, 3), prefix = ""
  prefixes = [
    "",
    "",
    "S0187",
    "S01875",
    "S018759",
    "S018759-",
    "S0018759-",
    "é",
    "!",
    "x".repeat(70),
  ]
  masts = @masts.map(mast => {
    if rng.chance(0.2) { prefix = prefixes[rng.below(prefixes.size)] }
    Mast { ..mast, name: prefix + mast.name, site: prefix + mast.site }
  })

  Sample { masts, pairs: @pairs }
}

fn Sample.antenna_lines(self) -> List<Text> {
  @masts.map(mast => {
    lock = if mast.lock is some(channel) { " locked {channel}" } else { "" }
    "antenna {mast.name} {mast.site} {mast.allowed.map(each => "{each}").join(",")}{lock}"
  })
}

fn Sample.apart_lines(self) -> List<Text> {
  @pairs.map(pair => "apart {@masts[pair.first].name} {@masts[pair.second].name} {pair.gap}")
}

pub fn Sample.file(self) -> Text { (@antenna_lines() + @apart_lines()).join("\n") + "\n" }

// The same network, with the two kinds of line mixed, and with odd spacing and comments.
pub fn Sample.untidy_file(self, seed: u32) -> Text {
  var rng = random.stream(seed, 4), lines = @antenna_lines()
  for line in @apart_lines() { lines.insert(rng.below(lines.size + 1), line) }
  untidy(lines, edit rng)
}

// Each layout is kept for a few lines, as it would be in a real file.
pub fn untidy(lines: [Text], edit rng: random.Rng) -> Text {
  var file = "", indent = "", space = " ", ending = "\n"
  for line in lines {
    if rng.chance(0.2) {
      indent = ["", "", "", " ", "\n", "# apart a0 a1 9\n"][rng.below(6)]
      space = [" ", " ", " ", "\t", "    "][rng.below(5)]
      ending = ["\n", "\n", "\n", "\r\n", " \n", "# 1\n"][rng.below(6)]
    }

    file.add(indent + line.replace(" ", space) + ending)
  }

  if rng.chance(0.5) { file.trim_suffix("\n") } else { file }
}

// An old plan, in no order, for most of these antennas and some that have gone. Those may be listed
// several times, and a few names are only blockers or on `revisit` lines.
pub fn Sample.stale_plan(self, seed: u32) -> Text {
  var rng = random.stream(seed, 6), lines = List<Text>()
  for mast in @masts {
    channel = mast.lock else mast.allowed[rng.below(mast.allowed.size)]
    if rng.chance(0.2) { continue }
    lines.push(
      if rng.chance(0.8) {
        "channel {mast.name} {channel}"
      } else {
        "blocked {mast.name} by ghost=1"
      }
    )
  }

  for _ in 0..rng.below(8) {
    name = ["g", "é", "gone".repeat(20)][rng.below(3)] + "{rng.below(2)}"
    lines.push(match rng.below(4) {
      0 => "blocked {name} by"
      1 => "revisit s: {name} gets 1"
      else => "channel {name} {rng.below(3)}"
    })
  }

  rng.shuffle(edit lines)
  untidy(lines + ["end"], edit rng)
}

// Changes, adds or removes one byte.
pub fn damaged(file: Str, seed: u32) -> List<u8> {
  var rng = random.stream(seed, 5), bytes = copy file.bytes
  odd = concat([" \t\r\n#!$/09:ap", [0, 0x7f, 0x80, 0xf7, 0xff]])
  (at, byte) = (rng.below(bytes.size), odd[rng.below(odd.size)])
  match rng.below(3) {
    0 => bytes[at] = byte
    1 => bytes.insert(at, byte)
    else => bytes.remove(at)
  }

  bytes
}

pub fn passes<E>(check: fn() fails E) -> Bool {
  check() catch _ { return false }
  true
}

pub fn Sample.locks(self) -> List<u32?> { @masts.map(mast => mast.lock) }

// Returns the antennas that are too close to this channel, in order.
pub fn Sample.in_the_way(self, tuned: [u32?], antenna: Int, channel: u32) -> List<Int> {
  var found = List<Int>()
  for pair in @pairs {
    if pair.first != antenna and pair.second != antenna { continue }
    other = pair.first + pair.second - antenna
    if tuned[other] is some(theirs) and (Int(theirs) - Int(channel)).abs() < pair.gap {
      found.push_unique(other)
    }
  }

  found.sorted()
}

pub fn Sample.fits(self, tuned: [u32?], antenna: Int, channel: u32) -> Bool {
  @in_the_way(tuned, antenna, channel).is_empty()
}

pub fn Sample.lowest_free(self, tuned: [u32?], antenna: Int) -> u32? {
  @masts[antenna].allowed.first_where(channel => @fits(tuned, antenna, channel))
}

// Channels as someone might choose them by hand: safe, but with a few antennas left out for
// nothing.
pub fn Sample.any_safe_channels(self, edit rng: random.Rng) -> List<u32?> {
  var tuned = @locks(), order = List.filled_by(@masts.size, id => id)
  rng.shuffle(edit order)
  for id in order {
    if tuned[id] is not none or rng.chance(0.05) { continue }
    free = @masts[id].allowed.filter(channel => @fits(tuned, id, channel))
    if not free.is_empty() { tuned[id] = free[rng.below(free.size)] }
  }

  tuned
}

// What a rollout is given: a network, and its antennas' channels in the two plans.
pub data Change { sample: Sample, before: List<u32?>, after: List<u32?> }

// The old channels may clash, and may not be allowed. They're never off their locks.
pub fn any_change(seed: u32) -> Change {
  var rng = random.stream(seed, 7), made = Sample {}
  for _ in 0..1 + rng.below(60) { made.add_antenna(edit rng) }

  // With more channels to choose from, more antennas are on the air, and more jobs form rings.
  if rng.chance(0.7) {
    for edit mast in made.masts { mast.allowed = List.filled_by(9, channel => u32(channel)) }
  }

  network = made.scaled(any_scale(seed)).renamed(seed)
  after = network.any_safe_channels(edit rng)
  var before = network.any_safe_channels(edit rng)
  roughness = [0.0, 0.2, 1.0][rng.below(3)]
  for id, mast in network.masts {
    if not rng.chance(roughness) { continue }
    before[id] = if mast.lock is none { after[rng.below(after.size)] } else { none }
  }

  Change { sample: network, before, after }
}

// `earlier` has the first antennas' channels. The rest have no line, and nor do those in
// `unlisted`.
pub fn Sample.old_plan_file(self, earlier: [u32?], unlisted: [Int] = []) -> Text {
  var file = ""
  for id, past in earlier {
    if unlisted.has(id) { continue }
    name = @masts[id].name
    file.add(if past is some(was) { "channel {name} {was}\n" } else { "blocked {name} by\n" })
  }

  file + "end\n"
}

// Leaves out some of the antennas that have no channel.
pub fn Change.old_plan_file(self) -> Text {
  ids = List.filled_by(@before.size, id => id)
  @sample.old_plan_file(@before, unlisted: ids.filter(id => @before[id] is none and id % 2 == 1))
}

pub fn Change.new_plan_file(self) -> Text { @sample.plan_file(@after, @before) }

// Returns each antenna's channel in a plan file.
pub fn channels_in(plan: Str) -> List<u32?> {
  var tuned = List<u32?>()
  for line in plan.lines() {
    match line.words().list() {
      ["channel", _, digits] => tuned.push(u32(digits.to_int() else panic("not a channel")))
      ["blocked", ..] => tuned.push(none)
      else => {}
    }
  }

  tuned
}

// Returns true if the channels are allowed, locks are kept, and no left-out antenna has a free one.
pub fn Sample.is_sound(self, tuned: [u32?]) -> Bool {
  if tuned.size != @masts.size { return false }
  for id, mast in @masts {
    if mast.lock is not none and tuned[id] != mast.lock { return false }
    is_right = if tuned[id] is some(channel) {
      mast.allowed.has(channel) and @fits(tuned, id, channel)
    } else {
      @lowest_free(tuned, id) is none
    }

    if not is_right { return false }
  }

  true
}

// Returns the whole plan file that goes with these channels. `earlier` has the channels before a
// repair, or the same ones for a first plan.
pub fn Sample.plan_file(self, tuned: [u32?], earlier: [u32?]) -> Text {
  var file = "", jobs = Map<Text, List<Text>>()
  for id, mast in @masts {
    if tuned[id] is some(channel) {
      file.add("channel {mast.name} {channel}\n")
      if earlier[id] == channel { continue }
      verb = if earlier[id] is some(was) { "moves from {was} to" } else { "gets" }
      jobs.get_or_insert(mast.site, []).push("{mast.name} {verb} {channel}")
      continue
    }

    file.add("blocked {mast.name} by")
    for other, theirs in tuned {
      channel = theirs else continue
      if mast.allowed.any(wanted => @in_the_way(tuned, id, wanted).has(other)) {
        file.add(" {@masts[other].name}={channel}")
      }
    }

    file.add("\n")
    fate = if earlier[id] is some(was) { "loses {was}" } else { "has no channel" }
    jobs.get_or_insert(mast.site, []).push("{mast.name} {fate}")
  }

  for site, work in jobs { file.add("revisit {site}: {work.join(", ")}\n") }
  file + "end\n"
}

// One or two of the network's sites, or the same one twice.
pub fn Change.any_sites(self, seed: u32) -> List<Text> {
  var rng = random.stream(seed, 8)
  List.filled_by(1 + rng.below(2), _ => copy @sample.masts[rng.below(@sample.masts.size)].site)
}
