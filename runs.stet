// A row holds the first moves from one tile to all the others that it can reach, as a list of runs.
// Each run gives one move for all the destinations from its start up to the next run's start. The
// row of a link's start is packed another way, in link_rows.stet.

import ./grid { Direction, max_tiles }

// A destination's position in a row's order. That covers one region, or all of those that links
// touch.
pub type Rank = Int where 0 <= it < max_tiles

// A run's start is in the high 29 bits, and its direction is in the low 3.
pub type Run = u32

// Bit n is set if the nth Direction is in the set.
pub type MoveSet = u8

// A tile is never asked for the move to itself, so that entry can join any run.
pub const any_move: MoveSet = 0xff

pub fn pack(start: Rank, direction: Direction) -> Run {
  claim start_of(result) == start and direction_of(result) == direction

  u32(start * 8 + Int(direction))
}

pub fn start_of(run: Run) -> Rank { Int(run) / 8 }

pub fn direction_of(run: Run) -> Direction { Direction.all[Int(run) % 8] }

// Returns the move that a row has for the destination with this rank.
pub fn look_up(row: [Run], rank: Rank) -> Direction {
  require row.size > 0 and start_of(row[0]) == 0
  claim if is_ascending(row) {
    every i in 0..row.size {
      if covers(row, i, rank) { result == direction_of(row[i]) }
    }
  }

  claim if is_ascending(row) { gives(row, rank, result) }

  // A long row is seldom in the cache, and the search would otherwise wait for one miss at a time.
  if row.size > 32 {
    for eighth in 0..8 { row.prefetch(row.size * (2 * eighth + 1) / 16) }
  }

  direction_of(row[row.partition_point(run => start_of(run) <= rank) - 1])
}

// Whether a row has exactly one move for each rank below `rank_count`, and all of them are allowed.
pub simd fn is_usable(row: [Run], allowed: MoveSet, rank_count: Size) -> Bool {
  claim result == (is_row(row, rank_count) and keeps_to(row, allowed))

  first = row.first() else return false
  var used = u32(1) << (first & 7), disorder = u32(0)
  for i in 1..row.size {
    invariant (disorder == 0) == is_ascending(row[..i])
    invariant (used & ~u32(allowed) == 0) == keeps_to(row[..i], allowed)

    used |= u32(1) << (row[i] & 7)
    disorder |= if (row[i - 1] | 7) < row[i] { 0 } else { 1 }
  }

  start_of(first) == 0
    and start_of(row[row.size - 1]) < rank_count
    and disorder == 0
    and used & ~u32(allowed) == 0
}

pub spec fn has_move(moves: MoveSet, direction: Direction) -> Bool {
  (moves >> Int(direction)) & 1 == 1
}

// Each rank below `rank_count` is in exactly one run, and each run has one of those ranks.
pub spec fn is_row(row: [Run], rank_count: Int) -> Bool {
  row.size > 0
    and start_of(row[0]) == 0
    and start_of(row[row.size - 1]) < rank_count
    and is_ascending(row)
}

pub spec fn keeps_to(row: [Run], allowed: MoveSet) -> Bool {
  every run in row { has_move(allowed, direction_of(run)) }
}

// Whether this is the move of the run that covers the rank.
pub spec fn gives(row: [Run], rank: Int, direction: Direction) -> Bool {
  any i in 0..row.size { covers(row, i, rank) and direction_of(row[i]) == direction }
}

pub spec fn is_ascending(row: [Run]) -> Bool {
  every i in 0..row.size {
    every j in 0..i { start_of(row[j]) < start_of(row[i]) }
  }
}

pub spec fn covers(row: [Run], i: Int, rank: Int) -> Bool {
  0 <= i < row.size
    and start_of(row[i]) <= rank
    and (i == row.size - 1 or rank < start_of(row[i + 1]))
}
