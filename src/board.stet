// A plan that's being worked on: the network, and the channels that its antennas have so far.
import parallel
import ./channels { Channel, Span, is_within }
import ./graph { Graph, Links, gap_of, neighbor_of }
import ./id_set { IdSet }
import ./locks
import ./network { Network }
import ./roster { Id, Roster }
import ./tuning { Change, Dial, Tuning }
import ./window

pub type Board {
  pub readonly roster: read Roster,
  pub readonly graph: Graph,
  pub readonly tuned: Tuning,
  // Each permit's allowed channels, as a window's bits.
  permit_bits: List<u64>,
}

// Starts with just the locked antennas tuned, and the rest undecided. Fails if two locks clash.
pub fn Board.new(network: Network) -> Board {
  roster = network.roster
  graph = Graph.new(roster.size(), network.separations)
  tuned = locks.alone(roster)
  locks.check_among(tuned.on_air(), roster, graph, tuned)
  Board.of(roster, graph, tuned)
}

// The locked antennas have to be on their locks.
pub fn Board.of(roster: Roster, take graph: Graph, take tuned: Tuning) -> Board {
  permit_bits = roster.permits.map(permit => window.bits_of(permit.allowed, tuned.base))
  Board { roster, graph, tuned, permit_bits }
}

// Frees the graph's memory for the check.
pub fn Board.into_tuning(take self) -> Tuning { take @tuned }

// No two antennas have the same priority, and the higher one is served first.
//
// The most crowded antennas come first: those whose neighbors could rule out the most channels, for
// each one that's allowed. Ties go by a scramble of the id. Going by the id itself would make a row
// of like antennas wait for each other, one to a round.
pub inline fn Board.priority(self, id: Id) -> u64 {
  crowding = F32(@graph.threatened(id) / F64(@roster.permit(id).count))

  // The bits of a float that isn't negative are in the same order as its value.
  (u64(crowding.bits()) << 32) | u64(scramble(id))
}

// Each step can be undone, so no two ids give the same result.
fn scramble(id: Id) -> u32 {
  var mixed = id *% 0x9e37_79b1
  mixed = (mixed ^ (mixed >> 16)) *% 0x85eb_ca6b
  mixed ^ (mixed >> 13)
}

pub fn Board.tune(edit self, antenna: Id, channel: Channel?) {
  require @roster.permit(antenna).lock is none

  @tuned.set(antenna, Dial.of(channel))
}

// The changes are to undecided antennas, which are never locked.
pub fn Board.tune_by_region(edit self, region_size: Size, changes: [List<Change>]) {
  @tuned.set_by_region(region_size, changes)
}

// Leaves these untuned antennas for the next coloring to decide.
pub fn Board.line_up(edit self, antennas: [Id]) {
  for antenna in antennas { @tuned.set(antenna, :undecided) }
}

// Returns the working antennas that have no channel.
pub fn Board.silenced(self, pasts: Tuning) -> List<Id> {
  @tuned.untuned().filter(antenna => pasts.dial(antenna) is :on(_))
}

// Returns the added antennas that have no channel.
pub fn Board.unserved(self, pasts: Tuning) -> List<Id> {
  @tuned.untuned().filter(antenna => pasts.dial(antenna) is :undecided)
}

// Starts loading what will soon be needed, for a loop that's at this place among the antennas.
pub inline fn Board.prefetch_ahead(self, antennas: [Id], at: Size) {
  @graph.prefetch_ahead(antennas, at, later => @roster.permit_numbers.prefetch(later))
}

// Returns the antennas and their neighbors, once each and in rising order.
pub fn Board.with_neighbors(self, antennas: [Id]) -> List<Id> {
  // A set costs a little for each antenna in the network, which a few links wouldn't repay.
  few = @roster.size() / 256
  if antennas.size < few and antennas.sum(antenna => @graph.links(antenna).size()) < few {
    var found = antennas.list()
    for antenna in antennas {
      @graph.links(antenna).each(link => found.push(link.neighbor))
    }

    found.sort()
    found.dedup()
    return found
  }

  parallel
    .fold(
      antennas.size,
      min(antennas.size / 1024 + 1, 8),
      IdSet.new(@roster.size()),
      (edit set, at) => {
        @prefetch_ahead(antennas, at)
        set.add(antennas[at])
        @graph.links(antennas[at]).each(link => set.add(link.neighbor))
      },
      (edit set, take other) => set.add_all(other),
    )
    .list()
}

// Returns true if no neighbor is too close to this channel.
pub fn Board.is_free(self, antenna: Id, channel: Channel) -> Bool {
  not @graph.links(antenna).any(link => is_within(channel, @tuned.channel(link.neighbor), link.gap))
}

// Returns the antenna's allowed channels, or `window.outside` if bits won't do for it.
pub inline fn Board.allowed_bits(self, antenna: Id, links: Links) -> u64 {
  if links.wide.is_empty() { @permit_bits[@roster.permit_numbers[antenna]] } else { window.outside }
}

// Like `free_channels`, but returns none if a window can't show them.
pub inline fn Board.free_bits(self, antenna: Id) -> u64? {
  links = @graph.links(antenna)
  codes = @tuned.codes[..]
  var ruled_out: u64 = 0
  for link in links.narrow {
    ruled_out |= window.ruled_out_by(link, codes[neighbor_of(link)])
  }

  window.without(@allowed_bits(antenna, links), ruled_out)
}

// Returns the set of allowed channels that no neighbor rules out.
pub fn Board.free_channels(self, antenna: Id) -> List<Span> {
  if @free_bits(antenna) is some(bits) { return window.set_of(bits, @tuned.base) }

  var blocked = List<Span>()
  @graph.links(antenna).each(link => {
    channel = @tuned.channel(link.neighbor) else return
    blocked.push(channels.too_close_to(channel, link.gap))
  })

  channels.without(@roster.permit(antenna).allowed, edit blocked)
}

pub fn Board.lowest_free_channel(self, antenna: Id) -> Channel? {
  bits = @free_bits(antenna) else return @free_channels(antenna).first()?.low
  window.lowest(bits, @tuned.base)
}
