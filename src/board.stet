// A plan that's being worked on: the network, and the channels that its antennas have so far.
import parallel
import ./channels { Channel, Span }
import ./graph { Graph, Link, Links, gap_of, neighbor_of }
import ./lines { Mistake }
import ./network { Network }
import ./roster { Id, Roster }
import ./tuning { Change, Dial, Tuning }
import ./window

pub type Board {
  pub readonly roster: read Roster,
  pub readonly graph: Graph,
  pub readonly tuned: Tuning,
  // Each permit's allowed channels, as a window's bits.
  permit_bits: List<u64>,
}

// Starts with just the locked antennas tuned. Fails if two of them are too close.
pub fn Board.new(network: Network) -> Board {
  roster = network.roster
  graph = Graph.new(roster.size(), network.separations)
  tuned =
    Tuning.filled_by(roster.size(), roster.lowest_channel(), id => Dial.of(roster.permit(id).lock))
  permit_bits = roster.permits.map(permit => window.bits_of(permit.allowed, tuned.base))
  board = Board { roster, graph, tuned, permit_bits }
  for id in 0..roster.size() {
    lock = board.tuned.channel(Id(id)) else continue
    clash = board.clash(Id(id), lock) else continue
    names = "{roster.name_text(Id(id))} and {roster.name_text(clash.neighbor)}"
    fail Mistake { message: "{names} are both locked, but aren't {clash.gap} apart" }
  }

  board
}

// No two antennas have the same priority, and the higher one is served first.
//
// The most crowded antennas come first: those whose neighbors could rule out the most channels, for
// each one that's allowed. Ties go by a scramble of the id. Going by the id itself would make a row
// of like antennas wait for each other, one to a round.
pub inline fn Board.priority(self, id: Id) -> u64 {
  links = @graph.links(id)
  threatened = F64(2 * links.narrow.sum(link => Int(gap_of(link))) - links.narrow.size)
    + links.wide.sum(link => 2.0 * F64(link.gap) - 1.0)
  crowding = F32(threatened / F64(channels.count(@roster.permit(id).allowed)))

  // The bits of a float that isn't negative are in the same order as its value.
  (u64(crowding.bits()) << 32) | u64(scramble(id))
}

// Returns the antennas from the highest priority down.
pub fn Board.by_priority(self, antennas: [Id]) -> List<Id> {
  var ranked = parallel.map(antennas, antenna => (@priority(antenna), antenna))
  ranked.sort_by_int(((priority, _)) => -Int(priority))
  ranked.map(((_, antenna)) => antenna)
}

// Each step can be undone, so no two ids give the same result.
fn scramble(id: Id) -> u32 {
  var mixed = id *% 0x9e37_79b1
  mixed = (mixed ^ (mixed >> 16)) *% 0x85eb_ca6b
  mixed ^ (mixed >> 13)
}

pub fn Board.tune(edit self, antenna: Id, channel: Channel?) {
  require @roster.permit(antenna).lock is none

  @tuned.set(antenna, Dial.of(channel))
}

// The changes are to waiting antennas, which are never locked.
pub fn Board.tune_by_region(edit self, region_size: Size, changes: [List<Change>]) {
  @tuned.set_by_region(region_size, changes)
}

// Has these untuned antennas wait for the next coloring.
pub fn Board.line_up(edit self, antennas: [Id]) {
  for antenna in antennas { @tuned.set(antenna, :waiting) }
}

pub inline fn Board.prefetch_place(self, antenna: Id) {
  @graph.prefetch_start(antenna)
  @roster.permit_numbers.prefetch(antenna)
}

// Returns the link to the first antenna in the network that's too close to this channel.
pub fn Board.clash(self, antenna: Id, channel: Channel) -> Link? {
  var first: Link? = none
  @graph.links(antenna).each(link => {
    other = @tuned.channel(link.neighbor) else return
    if (Int(other) - Int(channel)).abs() >= link.gap { return }
    if first is none or first is some(found) and link.neighbor < found.neighbor { first = link }
  })

  first
}

// Returns the antenna's allowed channels, or `window.outside` if bits won't do for it.
pub inline fn Board.allowed_bits(self, antenna: Id, links: Links) -> u64 {
  if links.wide.is_empty() { @permit_bits[@roster.permit_numbers[antenna]] } else { window.outside }
}

// Like `free_channels`, but returns none if a window can't show them.
pub inline fn Board.free_bits(self, antenna: Id) -> u64? {
  links = @graph.links(antenna)
  codes = @tuned.codes[..]
  var ruled_out: u64 = 0
  for link in links.narrow {
    ruled_out |= window.ruled_out_by(link, codes[neighbor_of(link)])
  }

  window.without(@allowed_bits(antenna, links), ruled_out)
}

// Returns the set of allowed channels that no neighbor rules out.
pub fn Board.free_channels(self, antenna: Id) -> List<Span> {
  if @free_bits(antenna) is some(bits) { return window.set_of(bits, @tuned.base) }

  var blocked = List<Span>()
  @graph.links(antenna).each(link => {
    channel = @tuned.channel(link.neighbor) else return
    blocked.push(channels.too_close_to(channel, link.gap))
  })

  channels.without(@roster.permit(antenna).allowed, edit blocked)
}

pub fn Board.lowest_free_channel(self, antenna: Id) -> Channel? {
  bits = @free_bits(antenna) else return @free_channels(antenna).first()?.low
  @lowest_of(bits)
}

pub inline fn Board.lowest_of(self, bits: u64) -> Channel? {
  if bits == 0 { none } else { @tuned.base + Channel(bits.trailing_zeros()) }
}
