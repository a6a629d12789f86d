// Finds the few numbers in a range that pass a test, by trying 64 at a time.
import masks

pub spec fn is_rising(numbers: [u32]) -> Bool {
  every later in 0..numbers.size {
    every earlier in 0..later { numbers[earlier] < numbers[later] }
  }
}

// `found` has the numbers below `end` that pass the test, in order.
pub spec fn lists(found: [u32], end: Int, is_wanted: fn(Int) -> Bool) -> Bool {
  is_rising(found)
    and every number: u32 { found.has(number) == (number < end and is_wanted(number)) }
}

pub inline fn all_where(size: Size, is_wanted: fn(Int) -> Bool) -> List<u32> {
  claim lists(result, size, is_wanted)

  var found = List<u32>()
  refill(edit found, size, is_wanted)
  found
}

// Like `all_where`, in the memory of an earlier answer.
pub inline fn refill(edit found: List<u32>, size: Size, is_wanted: fn(Int) -> Bool) {
  claim lists(found, size, is_wanted)

  found.clear()
  for word in 0..size.ceil_div(64) {
    invariant lists(found, min(64 * word, size), is_wanted)

    from = 64 * word
    var wanted = bits_where(from, size, is_wanted)
    spec var next = 0
    while wanted != 0 {
      invariant 0 <= next <= 64 and lists(found, min(from + next, size), is_wanted)
      invariant every k in 0..64 {
        has_bit(wanted, k) == (k >= next and from + k < size and is_wanted(from + k))
      }

      found.push(u32(from + masks.first_set_bit(wanted)))
      spec next = masks.first_set_bit(wanted) + 1
      wanted = masks.clear_first_set_bit(wanted)
    }
  }
}

pub inline fn each_where(start: Size, end: Size, is_wanted: fn(Int) -> Bool, visit: fn(u32)) {
  for from in start..end by 64 {
    var wanted = bits_where(from, end, is_wanted)
    while wanted != 0 {
      visit(u32(from + masks.first_set_bit(wanted)))
      wanted = masks.clear_first_set_bit(wanted)
    }
  }
}

inline fn bits_where(from: Size, end: Size, is_wanted: fn(Int) -> Bool) -> u64 {
  claim every k in 0..64 {
    has_bit(result, k) == (from + k < end and is_wanted(from + k))
  }

  if from + 64 <= end {
    masks.bitmask_x64(k => is_wanted(from + k))
  } else {
    masks.bitmask_x64(k => from + k < end and is_wanted(from + k))
  }
}
