// A set of rows of costs, in which two rows are the same if they differ by one amount in every
// lane.
//
// All the costs have to be below half of `no_route`, so that differences which wrap are only equal
// if they really are.

import masks
import ./matrix { Cost, Matrix, block_size, cheaper, load_block, store_block }

const empty = u32.max_value()

// Odd numbers with no relation to each other, to weigh a block's lanes in a hash.
const weights: [u32; block_size] = scattered()

fn scattered() -> [u32; block_size] {
  var numbers = [u32(0); block_size], state = u64(1)
  for edit number in numbers {
    state = state *% 6364136223846793005 +% 1442695040888963407
    number = u32(state >> 32) | 1
  }

  numbers
}

// The set's rows are added to the end of `costs`, after any that it had at the start.
pub type Patterns<T> {
  pub costs: Matrix<T>,
  pub readonly row_count: Size,
  first_row: Size,

  // This is `no_route` in each lane and 0 in the padding, so the cheaper of it and a row hides
  // that.
  mask: List<T>,

  // A hash table of row numbers, at most a quarter full, and the hash of each row in it.
  slots: List<u32>,
  hashes: List<u32> = [],
}

// The first `first_row` rows are left for the caller to fill in, and aren't part of the set.
pub fn Patterns.new<T: Cost>(first_row: Size, lane_count: Size, expected: Size) -> Patterns<T> {
  var costs = Matrix<T>.new(first_row, lane_count)
  costs.items.reserve(expected * costs.stride)
  mask =
    List.filled_by(costs.stride, lane => if lane < lane_count { T.no_route() } else { T.of_int(0) })
  slots = List.filled(2 << expected.bit_width(), empty)
  Patterns { costs, row_count: first_row, first_row, mask, slots }
}

// Sets each of `numbers` to the number of the row that matches one of `rows`, and adds those that
// are new. Each of `rows` begins `stride` items after the one before.
pub simd fn Patterns.add_all<T: Cost>(edit self, rows: [T], stride: Size, edit numbers: [u32]) {
  size = @costs.stride
  if size == 0 { panic("a pattern has at least one lane") }
  while @slots.size < 4 * (@hashes.size + numbers.size) { @grow() }

  // The hashes come first, so that the slots are in the cache by the time that they're needed.
  last_slot = @slots.size - 1
  for i, edit number in numbers {
    number = hash_of(rows[i * stride..][..size], @mask)
    @slots.prefetch(Int(number) & last_slot)
  }

  for i, edit number in numbers {
    (row, hash) = (rows[i * stride..][..size], number)
    var slot = Int(hash) & last_slot
    loop {
      number = @slots[slot]
      if number == empty {
        number = u32(@row_count)
        @slots[slot] = number
        @hashes.push(hash)
        @costs.items.extend(row)
        @row_count += 1
        break
      }

      if @hashes[number - @first_row] == hash and is_same(row, @costs.row(number), @mask) { break }
      slot = (slot + 1) & last_slot
    }
  }
}

fn Patterns.grow(edit self) {
  @slots = List.filled(2 * @slots.size, empty)
  last_slot = @slots.size - 1
  for i, hash in @hashes {
    var slot = Int(hash) & last_slot
    while @slots[slot] != empty { slot = (slot + 1) & last_slot }
    @slots[slot] = u32(@first_row + i)
  }
}

inline fn hash_of<T: Cost>(row: [T], mask: [T]) -> u32 {
  base = row[0]
  var mixed = [u16(0); block_size]
  for at in 0..row.size by block_size {
    (costs, kept) = (load_block(row, at), load_block(mask, at))
    for k in 0..block_size {
      mixed[k] = mixed[k] *% 0x9e35 +% cheaper(costs[k].minus(base), kept[k]).low_bits()
    }
  }

  var sum = u32(0)
  for k in 0..block_size { sum +%= u32(mixed[k]) *% weights[k] }
  sum ^ (sum >> 16)
}

// Whether two rows differ by the same amount in every lane that the mask keeps.
pub inline fn is_same<T: Cost>(a: [T], b: [T], mask: [T]) -> Bool {
  shift = a[0].minus(b[0])
  var unequal = u32(0)
  for at in 0..a.size by block_size {
    (x, y, kept) = (load_block(a, at), load_block(b, at), load_block(mask, at))
    unequal |= masks.bitmask_x32(
      k => cheaper(x[k].minus(y[k]).minus(shift), kept[k]) != T.of_int(0)
    )
  }

  unequal == 0
}
