// The binary search in one page of a row, which is most of a step at play time.

// This code is inlined into the programs that call `next_step`. Without this line, they'd be told
// that its guards could panic. The line would cover any module that this one imported.
must not panic

// A search ends with this many halvings, which are enough for nearly every page.
const last_halvings = 6
const last_choices = 1 << last_halvings

type Half = u8 where it <= last_choices / 2

// For each number of runs beyond the first, how far ahead each of those halvings looks. Reading
// these is faster than working them out.
const halves: [[Half; last_halvings]; last_choices] = all_halves()

fn all_halves() -> [[Half; last_halvings]; last_choices] {
  var all: [[Half; last_halvings]; last_choices] = [[0; last_halvings]; last_choices]
  for rest in 0..last_choices {
    for level in 0..last_halvings { all[rest][level] = u8((rest + (1 << level)) >> (level + 1)) }
  }

  all
}

// By Half's range alone they stay within this many items, so one check of that covers them all.
pub const window_size = last_halvings * last_choices / 2 + 1

// Searches a page of the row at `handle`, whose items ascend. Returns the position of the last of
// them that's at most `key`, or else the position just before the page.
pub inline fn last_at_most(items: [u16], handle: Size, page: Size, key: u16) -> Size {
  spec before = handle + items[handle + page] - 1
  spec end = handle + items[handle + page + 1]

  proved require handle + page + 1 < items.size
  proved require 0 <= before < end and end + window_size <= items.size
  proved require every j in before + 1..end {
    every i in before + 1..j { items[i] <= items[j] }
  }

  claim before <= result < end
  claim result == before or items[result] <= key
  claim every i in result + 1..end { items[i] > key }

  (start, next_start) = (Int(items[handle + page]), Int(items[handle + page + 1]))

  // The answer is the item at `first`, or one of the `rest` after it.
  var first = handle + start - 1, rest: Size = next_start - start
  while rest >= last_choices {
    invariant before <= first and first + rest < end

    // Neither end of that range has passed the answer.
    invariant (first == before or items[first] <= key)
      and every i in first + rest + 1..end { items[i] > key }

    half = (rest + 1) >> 1
    first = if items[first + half] <= key { first + half } else { first }
    rest -= half
  }

  // The last halvings are always all done, even if they have nothing left to halve. With no branch
  // to guess wrong, the processor can start on the next character while this one waits for memory.
  window = items[first..first + window_size]
  var at = 0
  spec var left = rest
  for level, half in halves[rest] {
    invariant left == rest >> level and 0 <= at and at + left <= rest
    invariant every i in first + at + left + 1..end { items[i] > key }

    prove half == (left + 1) / 2 by { cases level }
    at = if window[at + half] <= key { at + half } else { at }
    spec left -= half
  }

  first + at
}
