// One part of the file's separations, before their names have been looked up.
//
// A line usually names the same families as the line before, on one side or on both. So each side
// is kept as *runs* of rows whose names differ only in their member bits, and only a run's first
// name is stored and looked up. In place of an id, a row has its run's number and its member bits.
import ./index { Index }
import ./lines { Refused }
import ./names { Name, Spellings, member_count }
import ./roster { Id, Roster }
import ./separations { Batch, Rows }

pub data Draft {
  batches: List<Batch> = [],
  firsts: List<Name> = [],
  seconds: List<Name> = [],
  spellings: Spellings = Spellings.new(),
}

// Returns what a row has for a name that's in this run, and ends with this byte.
pub inline fn reference(run: u32, last_byte: u8) -> u32 {
  run * member_count + u32(last_byte % member_count)
}

// Stands for a member that isn't in the same family as its run's first name.
const unknown = Id.max_value()

// Puts ids in the batches, and drops the names. Fails if an antenna is unknown or apart from
// itself.
pub simd fn Draft.resolve(edit self, roster: Roster, index: Index) {
  (firsts, seconds) = (@firsts.take(), @seconds.take())
  first_ids = look_up(firsts, @spellings, roster, index)
  second_ids = look_up(seconds, @spellings, roster, index)

  var references = Rows {}, rows = Rows {}
  for number in 0..@batches.size {
    if @batches.get(number + 1) is some(next) { next.prefetch() }
    edit batch = @batches[number]
    batch.unpack(edit references)
    (rows.size, rows.gaps) = (references.size, references.gaps)
    for row in 0..rows.size {
      rows.firsts[row] = first_ids[references.firsts[row]]
      rows.seconds[row] = second_ids[references.seconds[row]]
    }

    var doubts: u32 = 0
    for row in 0..rows.size {
      (first, second) = (rows.firsts[row], rows.seconds[row])
      doubts |= u32((max(first, second) == unknown) | (first == second))
    }

    for row in 0..if doubts == 0 { 0 } else { rows.size } {
      if rows.firsts[row] == unknown {
        rows.firsts[row] = find_member(firsts, references.firsts[row], @spellings, roster, index)
      }

      if rows.seconds[row] == unknown {
        rows.seconds[row] = find_member(seconds, references.seconds[row], @spellings, roster, index)
      }

      if rows.firsts[row] == rows.seconds[row] { fail Refused {} }
    }

    batch.repack(rows)
  }
}

// A name's slot is seldom in the cache, so it's sent for this many names ahead.
const lookahead = 16

// Returns the id for each reference that a row could have.
simd fn look_up(names: [Name], spellings: Spellings, roster: Roster, index: Index) -> List<Id> {
  var ids = List<Id>.filled(names.size * member_count, 0)
  for run, name in names {
    if names.get(run + lookahead) is some(later) { index.prefetch(later, spellings) }
    family = index.find_family(name, spellings, roster) else fail Refused {}
    edit members = ids[run * member_count..(run + 1) * member_count]
    for member in 0..member_count { members[member] = family.member(member) else unknown }
  }

  ids
}

fn find_member(
  names: [Name],
  reference: u32,
  spellings: Spellings,
  roster: Roster,
  index: Index,
) -> Id {
  member = Int(reference % member_count)
  name = names[reference / member_count].with_member(member)
  index.find_family(name, spellings, roster)?.member(member) else fail Refused {}
}
