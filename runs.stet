// A row holds the first moves from one tile to all the others in its region, as a list of runs.
// Each run gives one move for all the destinations from its start up to the next run's start.

import ./grid { Direction, max_tiles }

// A destination's position in its region's order.
pub type Rank = Int where 0 <= it < max_tiles

// A run's start is in the high 29 bits, and its direction is in the low 3.
pub type Run = u32

// Bit n is set if the nth Direction is in the set.
pub type MoveSet = u8

// A tile is never asked for the move to itself, so that entry can join any run.
pub const any_move: MoveSet = 0xff

pub fn pack(start: Rank, direction: Direction) -> Run {
  claim start_of(result) == start and direction_of(result) == direction

  u32(start * 8 + Int(direction))
}

pub fn start_of(run: Run) -> Rank { Int(run) / 8 }

pub fn direction_of(run: Run) -> Direction { Direction.all[Int(run) % 8] }

// Returns the move that a row has for the destination with this rank.
pub fn look_up(row: [Run], rank: Rank) -> Direction {
  require row.size > 0 and start_of(row[0]) == 0
  claim if is_ascending(row) {
    every i in 0..row.size {
      if covers(row, i, rank) { result == direction_of(row[i]) }
    }
  }

  // A long row is seldom in the cache, and the search would otherwise wait for one miss at a time.
  if row.size > 32 {
    for eighth in 0..8 { row.prefetch(row.size * (2 * eighth + 1) / 16) }
  }

  direction_of(row[row.partition_point(run => start_of(run) <= rank) - 1])
}

spec fn is_ascending(row: [Run]) -> Bool {
  every i in 0..row.size {
    every j in 0..i { start_of(row[j]) < start_of(row[i]) }
  }
}

spec fn covers(row: [Run], i: Int, rank: Int) -> Bool {
  0 <= i < row.size
    and start_of(row[i]) <= rank
    and (i == row.size - 1 or rank < start_of(row[i + 1]))
}
