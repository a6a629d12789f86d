// Why a batch gives back the separations that were packed into it.
part of separations

// The bits of a word that belong to the column.
spec fn Field.region(self) -> u32 { @mask <<% Int(@shift) }

spec fn Field.can_hold(self, value: u32) -> Bool {
  @low <= value <= @high
    and (value -% @low) & @mask == value -% @low
    and @region() >> Int(@shift) == @mask
}

// The column's bits are among those from `from` to `to` of each row, in the last word of those.
spec fn Field.is_placed(self, from: Int, to: Int, size: Int) -> Bool {
  word = (to - 1) / 32
  0 <= from < to <= 96
    and @start == word * size
    and from <= 32 * word + @shift
    and Int(@region()) < 1 << (to - 32 * word)
}

spec fn are_apart(one: Field, other: Field, size: Int) -> Bool {
  (Int(one.start) - Int(other.start)).abs() >= size
    or (one.start == other.start and one.region() & other.region() == 0)
}

// `after` is `before`, with the values' bits set in the column's words.
spec fn Field.is_added(self, values: [u32], before: [u32], after: [u32]) -> Bool {
  after.size == before.size and @start + values.size <= before.size and every at in 0..before.size {
    after[at]
      == if 0 <= at - @start < values.size {
        before[at] | @bits(values[at - @start])
      } else {
        before[at]
      }
  }
}

proof fn placed_apart(one: Field, a: Int, b: Int, other: Field, c: Int, d: Int, size: Int) {
  require 0 < size, b <= c, one.is_placed(a, b, size), other.is_placed(c, d, size)
  claim are_apart(one, other, size) and are_apart(other, one, size)

  if (b - 1) / 32 == (d - 1) / 32 { below_misses(one.region(), other, b - 32 * ((b - 1) / 32)) }
}

proof fn below_misses(bits: u32, field: Field, end: Int) {
  require 0 <= end <= field.shift, Int(bits) < 1 << end
  claim bits & field.region() == 0 by bits
}

proof fn stays_in_region(field: Field, value: u32) {
  require field.can_hold(value)
  claim field.bits(value) & field.region() == field.bits(value) by bits
}

proof fn reads_back(field: Field, value: u32, word: u32) {
  require field.can_hold(value), word & field.region() == field.bits(value)
  claim field.value(word) == value by bits
}

proof fn share_a_word(first: Field, second: Field, gap: Field, a: u32, b: u32, c: u32) {
  require first.can_hold(a), second.can_hold(b), gap.can_hold(c)
  require first.region() & second.region() == 0
  require first.region() & gap.region() == 0, second.region() & gap.region() == 0

  spec word = first.bits(a) | second.bits(b) | gap.bits(c)
  claim first.value(word) == a and second.value(word) == b and gap.value(word) == c

  // Each value only sets bits in its own region, so the other two can't disturb it.
  stays_in_region(first, a)
  stays_in_region(second, b)
  stays_in_region(gap, c)
  reads_back(first, a, word)
  reads_back(second, b, word)
  reads_back(gap, c, word)
}

// Adding one column leaves another's bits alone.
proof fn others_stay(added: Field, values: [u32], before: [u32], after: [u32], other: Field) {
  require added.is_added(values, before, after), every value in values { added.can_hold(value) }
  require are_apart(added, other, values.size), other.start + values.size <= before.size
  claim every row in 0..values.size {
    after[other.start + row] & other.region() == before[other.start + row] & other.region()
  } by {
    stays_in_region(added, values[row])
  }
}

// A column reads back if its bits were clear before it was added, and haven't changed since.
proof fn column_reads_back(field: Field, values: [u32], before: [u32], after: [u32], last: [u32]) {
  require field.is_added(values, before, after), every value in values { field.can_hold(value) }
  require last.size == after.size
  require every row in 0..values.size {
    before[field.start + row] & field.region() == 0
      and last[field.start + row] & field.region() == after[field.start + row] & field.region()
  }

  claim every row in 0..values.size { field.value(last[field.start + row]) == values[row] } by {
    stays_in_region(field, values[row])
    reads_back(field, values[row], last[field.start + row])
  }
}
