// One part of the file's separations, before their names have been looked up.
//
// A line usually names the same families as the line before, on one side or on both. So each side
// is kept as *runs* of rows whose names differ only in their member bits, and only a run's first
// name is stored and looked up. In place of an id, a row has its run's number and its member bits.
import ./index { Index }
import ./lines { Refused }
import ./names { Name, Spellings, member_count }
import ./roster { Id, Roster }
import ./separations { Batch, Rows }

pub data Draft {
  batches: List<Batch> = [],
  firsts: List<Name> = [],
  seconds: List<Name> = [],
  spellings: Spellings = Spellings.new(),
}

// Returns what a row has for a name that's in this run, and ends with this byte.
pub inline fn reference(run: u32, last_byte: u8) -> u32 {
  run * member_count + u32(last_byte % member_count)
}

// Stands for a member that isn't in the same family as its run's first name.
const unknown = Id.max_value()

// What it takes to turn one side's references into ids.
data Runs { names: [Name], spellings: read Spellings, roster: read Roster, index: read Index }

// The index has this id for the reference's member, under the run's first name or under its own.
spec fn Runs.stands_for(self, reference: Int, id: Id) -> Bool {
  opaque
  member = reference % member_count
  name = @names.get(reference / member_count) else return false
  @index.find_family(name, @spellings, @roster)?.member(member) == id
    or @index.find_family(name.with_member(member), @spellings, @roster)?.member(member) == id
}

// `after` is `before`, row for row, with the ids of two different antennas in place of references.
spec fn is_resolved(before: Batch, after: Batch, firsts: Runs, seconds: Runs) -> Bool {
  after.size == before.size and every row in 0..after.size {
    (drafted, found) = (before.get(row), after.get(row))
    found.gap == drafted.gap
      and found.first != found.second
      and firsts.stands_for(drafted.first, found.first)
      and seconds.stands_for(drafted.second, found.second)
  }
}

// Puts ids in the batches, and drops the names. Fails if an antenna is unknown or apart from
// itself.
pub simd fn Draft.resolve(edit self, roster: Roster, index: Index) {
  (first_names, second_names) = (@firsts.take(), @seconds.take())
  firsts = Runs { names: first_names, spellings: @spellings, roster, index }
  resolve_all(edit @batches, firsts, Runs { ..firsts, names: second_names })
}

inline fn resolve_all(edit batches: [Batch], firsts: Runs, seconds: Runs) {
  claim if succeeds {
    every number, batch in batches { is_resolved((old batches)[number], batch, firsts, seconds) }
  }

  (first_ids, second_ids) = (firsts.look_up(), seconds.look_up())
  var references = Rows {}, rows = Rows {}
  for number in 0..batches.size {
    invariant every done in 0..number {
      is_resolved((old batches)[done], batches[done], firsts, seconds)
    }

    invariant every left in number..batches.size { batches[left] == (old batches)[left] }

    if batches.get(number + 1) is some(next) { next.prefetch() }
    edit batch = batches[number]
    batch.unpack(edit references)
    (rows.size, rows.gaps) = (references.size, references.gaps)
    for row in 0..rows.size {
      invariant firsts.are_known(references.firsts[..row], rows.firsts[..row])
      invariant seconds.are_known(references.seconds[..row], rows.seconds[..row])

      rows.firsts[row] = first_ids[references.firsts[row]]
      rows.seconds[row] = second_ids[references.seconds[row]]
    }

    if has_doubts(rows) {
      firsts.find_unknown(references.firsts[..rows.size], edit rows.firsts[..rows.size])
      seconds.find_unknown(references.seconds[..rows.size], edit rows.seconds[..rows.size])
      for row in 0..rows.size {
        if rows.firsts[row] == rows.seconds[row] { fail Refused {} }
      }
    }

    batch.repack(rows)
  }
}

inline fn has_doubts(rows: Rows) -> Bool {
  claim result or every row in 0..rows.size {
    rows.firsts[row] != rows.seconds[row] and max(rows.firsts[row], rows.seconds[row]) != unknown
  }

  var doubts: u32 = 0
  for row in 0..rows.size {
    (first, second) = (rows.firsts[row], rows.seconds[row])
    doubts |= u32((max(first, second) == unknown) | (first == second))
  }

  doubts != 0
}

// Each id is its reference's, unless it's `unknown`.
spec fn Runs.are_known(self, references: [u32], ids: [Id]) -> Bool {
  ids.size == references.size
    and every row, id in ids { id == unknown or @stands_for(references[row], id) }
}

// A name's slot is seldom in the cache, so it's sent for this many names ahead.
const lookahead = 16

// Returns the id for each reference that a row could have.
simd fn Runs.look_up(self) -> List<Id> {
  claim if succeeds {
    every reference, id in result { id == unknown or @stands_for(reference, id) }
  }

  var ids = List<Id>.filled(@names.size * member_count, 0)
  for run, name in @names {
    invariant ids.size == @names.size * member_count
    invariant every reference in 0..run * member_count {
      ids[reference] == unknown or @stands_for(reference, ids[reference])
    }

    if @names.get(run + lookahead) is some(later) { @index.prefetch(later, @spellings) }
    family = @index.find_family(name, @spellings, @roster) else fail Refused {}
    edit members = ids[run * member_count..(run + 1) * member_count]
    for member in 0..member_count { members[member] = family.member(member) else unknown }
  }

  ids
}

fn Runs.find_unknown(self, references: [u32], edit ids: [Id]) {
  proved require @are_known(references, ids)
  claim if succeeds {
    every row, id in ids { @stands_for(references[row], id) }
  }

  for row, reference in references {
    invariant every done in 0..row { @stands_for(references[done], ids[done]) }
    invariant every left in row..ids.size { ids[left] == (old ids)[left] }

    if ids[row] != unknown { continue }
    member = Int(reference % member_count)
    name = @names[reference / member_count].with_member(member)
    ids[row] = @index.find_family(name, @spellings, @roster)?.member(member) else fail Refused {}
  }
}
