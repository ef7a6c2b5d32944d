// The row of a link's start. That tile has up to nine moves, which is one more than runs.stet and
// the vector code have room for. A map has few such rows, so they get plain code of their own, and
// the others stay as small and as fast as on a map without links.

import ./grid { max_linked_tiles }
import ./outlook { Stretch }
import ./runs { MoveSet }

// A move is a Direction's number, or else this.
pub const by_link = 8

// A run's start is in the high 28 bits, and its move is in the low 4.
pub type LinkRun = u32

// Bit n is set if move n is in the set.
pub type Choices = u16

pub const any_choice: Choices = 0x1ff

pub fn pack(start: Size, move: Size) -> LinkRun {
  require start < max_linked_tiles and move <= by_link

  u32(start * 16 + move)
}

pub fn start_of(run: LinkRun) -> Size { Int(run) / 16 }

pub fn move_of(run: LinkRun) -> Size { Int(run) % 16 }

// Returns the move that a row has for the destination with this rank.
pub fn look_up(row: [LinkRun], rank: Size) -> Size {
  move_of(row[row.partition_point(run => start_of(run) <= rank) - 1])
}

// Whether a row has exactly one move for each rank below `rank_count`, and each is the link or else
// an allowed direction.
pub fn is_usable(row: [LinkRun], allowed: MoveSet, rank_count: Size) -> Bool {
  first = row.first() else return false
  for i, run in row {
    move = move_of(run)
    if move > by_link or move < by_link and (allowed >> move) & 1 == 0 { return false }
    if i > 0 and start_of(row[i - 1]) >= start_of(run) { return false }
  }

  start_of(first) == 0 and start_of(row[row.size - 1]) < rank_count
}

// Returns the row with the fewest runs that gives each destination one of its best moves, which are
// choices[i] in stretch i. As in compressor.stet, a run goes on while some move suits all of it.
pub fn compress(stretches: [Stretch], choices: [Choices]) -> List<LinkRun> {
  var row = List<LinkRun>(), start: Size = 0, common = any_choice
  for i, best in choices {
    if common & best == 0 {
      row.push(pack(start, common.trailing_zeros()))
      (start, common) = (stretches[i].start, best)
    } else {
      common &= best
    }
  }

  row.push(pack(start, common.trailing_zeros()))
  row
}
