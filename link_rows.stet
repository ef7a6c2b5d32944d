// The row of a link's start. That tile has up to nine moves, which is one more than runs.stet and
// the vector code have room for. A map has few such rows, so they get plain code of their own, and
// the others stay as small and as fast as on a map without links.

part proofs/link_rows

import ./compressor
import ./grid { Direction, max_linked_tiles }
import ./outlook { Stretch }
import ./runs { MoveSet }

// A move is a Direction's number, or else this.
pub const by_link = 8

// A run's start is in the high 28 bits, and its move is in the low 4.
pub type LinkRun = u32

// Bit n is set if move n is in the set.
pub type Choices = u16

pub const any_choice: Choices = 0x1ff

pub fn pack(start: Size, move: Size) -> LinkRun {
  require start < max_linked_tiles and move <= by_link
  claim start_of(result) == start and move_of(result) == move

  u32(start * 16 + move)
}

pub fn start_of(run: LinkRun) -> Size { Int(run) / 16 }

pub fn move_of(run: LinkRun) -> Size { Int(run) % 16 }

// Returns the move that a row has for the destination with this rank.
pub fn look_up(row: [LinkRun], rank: Size) -> Size {
  require row.size > 0 and start_of(row[0]) == 0
  claim if is_ascending(row) {
    any i in 0..row.size { covers(row, i, rank) and move_of(row[i]) == result }
  }

  move_of(row[row.partition_point(run => start_of(run) <= rank) - 1])
}

// Whether a row has exactly one move for each rank below `rank_count`, and each is the link or else
// an allowed direction.
pub fn is_usable(row: [LinkRun], allowed: MoveSet, rank_count: Size) -> Bool {
  claim result == (is_row(row, rank_count) and keeps_to(row, allowed))

  first = row.first() else return false
  for i, run in row {
    move = move_of(run)
    if move > by_link or move < by_link and (allowed >> move) & 1 == 0 { return false }
    if i > 0 and start_of(row[i - 1]) >= start_of(run) { return false }
  }

  start_of(first) == 0 and start_of(row[row.size - 1]) < rank_count
}

// Returns the row with the fewest runs that gives each destination one of its best moves, which are
// choices[i] in stretch i. As in compressor.stet, a run goes on while some move suits all of it.
pub fn compress(stretches: [Stretch], choices: [Choices]) -> List<LinkRun> {
  claim if can_be_served(stretches, choices) { is_shortest(result, stretches, choices) }

  var row = List<LinkRun>(), start: Size = 0, common = any_choice
  for i, best in choices {
    // No other row has ended fewer runs by now, or can keep its open run going for longer.
    invariant if can_be_served(stretches, choices) {
      is_draft(row, start, common, stretches, choices, i)
    }

    if common & best == 0 {
      proof if can_be_served(stretches, choices) {
        run_ends(row, start, common, stretches, choices, i)
      }

      row.push(pack(start, common.trailing_zeros()))
      (start, common) = (stretches[i].start, best)
    } else {
      proof if can_be_served(stretches, choices) {
        run_goes_on(row, start, common, stretches, choices, i)
      }

      common &= best
    }
  }

  proof if can_be_served(stretches, choices) { ends_well(row, start, common, stretches, choices) }
  row.push(pack(start, common.trailing_zeros()))
  row
}

// Each rank below `rank_count` is in exactly one run, and each run has one of those ranks.
pub spec fn is_row(row: [LinkRun], rank_count: Int) -> Bool {
  row.size > 0
    and start_of(row[0]) == 0
    and start_of(row[row.size - 1]) < rank_count
    and is_ascending(row)
}

pub spec fn keeps_to(row: [LinkRun], allowed: MoveSet) -> Bool {
  every run in row {
    move = move_of(run)
    move == by_link or move < by_link and runs.has_move(allowed, Direction.all[move])
  }
}

pub spec fn is_ascending(row: [LinkRun]) -> Bool {
  every i in 0..row.size {
    every j in 0..i { start_of(row[j]) < start_of(row[i]) }
  }
}

pub spec fn covers(row: [LinkRun], i: Int, rank: Int) -> Bool {
  0 <= i < row.size
    and start_of(row[i]) <= rank
    and (i == row.size - 1 or rank < start_of(row[i + 1]))
}

// Whether a row gives each destination one of its best moves.
pub spec fn serves(row: [LinkRun], stretches: [Stretch], choices: [Choices]) -> Bool {
  is_row(row, max_linked_tiles) and every i, best in choices {
    every rank in 0..max_linked_tiles {
      every j, run in row {
        if compressor.is_in_stretch(stretches, i, rank) and covers(row, j, rank) {
          has_move(best, move_of(run))
        }
      }
    }
  }
}

// Whether each destination is in one stretch, and has some best move.
pub spec fn can_be_served(stretches: [Stretch], choices: [Choices]) -> Bool {
  stretches.size == choices.size
    and (every best in choices { 0 < best <= any_choice })
    and (stretches.size == 0 or stretches[0].start == 0)
    and every j, stretch in stretches {
      stretch.start < max_linked_tiles and every i in 0..j { stretches[i].start < stretch.start }
    }
}

pub spec fn is_shortest(row: [LinkRun], stretches: [Stretch], choices: [Choices]) -> Bool {
  opaque
  serves(row, stretches, choices) and every other: List<LinkRun> {
    if serves(other, stretches, choices) { row.size <= other.size }
  }
}

pub spec fn has_move(moves: Choices, move: Int) -> Bool {
  0 <= move <= by_link and (moves >> move) & 1 == 1
}
