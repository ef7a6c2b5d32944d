// Turns the best moves from a batch of sources into rows of runs, with one source in each vector
// lane.

part proofs/compressor

import masks
import cpu/simd512
import ./grid { Direction, max_tiles }
import ./matrix { Matrix }
import ./moves { lane_count }
import ./outlook { Stretch }
import ./runs { MoveSet, Run, any_move, covers, direction_of, has_move, is_row, pack }

// Where the runs of the lanes in `lanes` end. `common` has the moves that suit all of each.
data Ending { common: [MoveSet; lane_count], lanes: u64, next_start: u32 }

// One lane's share of an Ending.
data Turn { lane: u8, common: MoveSet, next_start: u32 }

// Stretches are read this many at a time, so that their endings stay in the cache.
const stretches_at_once = 128

// The last batch's rows, and memory that the next one can use again.
pub type Compressor {
  turns: List<Turn> = [],
  runs: List<Run> = [],
  bounds: [Size; lane_count + 1] = [0; lane_count + 1],
}

pub fn Compressor.new() -> Compressor { Compressor {} }

pub fn Compressor.row(self, lane: Size) -> [Run] { @runs[@bounds[lane]..@bounds[lane + 1]] }

// Whether a row gives each destination one of its best moves, which are choices[i] in stretch i.
pub spec fn serves(row: [Run], stretches: [Stretch], choices: [MoveSet]) -> Bool {
  is_row(row, max_tiles) and every i, moves in choices {
    every rank in 0..max_tiles {
      every j, run in row {
        if is_in_stretch(stretches, i, rank) and covers(row, j, rank) {
          has_move(moves, direction_of(run))
        }
      }
    }
  }
}

spec fn is_in_stretch(stretches: [Stretch], i: Int, rank: Int) -> Bool {
  0 <= i < stretches.size
    and stretches[i].start <= rank
    and (i == stretches.size - 1 or rank < stretches[i + 1].start)
}

// Whether each destination is in one stretch, and has some best move.
pub spec fn can_be_served(stretches: [Stretch], choices: [MoveSet]) -> Bool {
  stretches.size == choices.size
    and (every moves in choices { moves != 0 })
    and (stretches.size == 0 or stretches[0].start == 0)
    and every j, stretch in stretches {
      stretch.start < max_tiles and every i in 0..j { stretches[i].start < stretch.start }
    }
}

pub spec fn is_shortest(row: [Run], stretches: [Stretch], choices: [MoveSet]) -> Bool {
  opaque
  serves(row, stretches, choices) and every other: List<Run> {
    if serves(other, stretches, choices) { row.size <= other.size }
  }
}

// Finds, for each of `size` lanes from `first_lane` on, the row with the fewest runs that gives
// each destination one of its best moves.
//
// A run goes on for as long as some move is best for all of it. Ending it sooner couldn't help,
// since that only leaves more for the other runs to cover. Nobody can guess where runs will end, so
// these loops write down more than they keep, and don't branch.
pub simd fn Compressor.run(
  edit self,
  best: Matrix<MoveSet>,
  first_lane: Size,
  size: Size,
  stretches: [Stretch],
) {
  simd512.enable()
  used = u64.max_value() >> (lane_count - size)
  var common = [any_move; lane_count], turn_count: Size = 0
  var endings = [Ending { common, lanes: 0, next_start: 0 }; stretches_at_once]
  for chunk in stretches.chunks(stretches_at_once) {
    var count: Size = 0
    for stretch in chunk {
      here = best.items[stretch.row * best.stride + first_lane..][..lane_count]
      lanes = masks.bitmask_x64(k => common[k] & here[k] == 0) & used
      endings[count] = Ending { common, lanes, next_start: stretch.start }
      count += Int(lanes != 0)
      for k in 0..lane_count {
        common[k] = if common[k] & here[k] == 0 { here[k] } else { common[k] & here[k] }
      }
    }

    @turns.grow_to(turn_count + (count + 1) * lane_count, Turn {
      lane: 0,
      common: 0,
      next_start: 0,
    })

    for ending in endings[..count] {
      var lanes = ending.lanes, at = turn_count
      turn_count += lanes.count_ones()
      while at < turn_count {
        for edit turn in @turns[at..at + 8] {
          lane = lanes.trailing_zeros() % lane_count
          turn = Turn { lane: u8(lane), common: ending.common[lane], next_start: ending.next_start }
          lanes = masks.clear_first_set_bit(lanes)
        }

        at += 8
      }
    }
  }

  // Each lane also has a last run, which no turn ends.
  var sizes = [1; 256]
  for turn in @turns[..turn_count] { sizes[turn.lane] += 1 }

  var next = [0; 256], starts = [u32(0); 256], end: Size = 0
  for lane in 0..size {
    next[lane] = end
    end += sizes[lane]
    @bounds[lane + 1] = end
  }

  @runs.grow_to(end, 0)
  edit all = @runs[..end]
  for turn in @turns[..turn_count] {
    all[next[turn.lane]] = run_of(starts[turn.lane], turn.common)
    next[turn.lane] += 1
    starts[turn.lane] = turn.next_start
  }

  for lane in 0..size { all[next[lane]] = run_of(starts[lane], common[lane]) }
}

// Of the moves that suit a whole run, it gets the first.
inline fn run_of(start: u32, common: MoveSet) -> Run {
  pack(start, Direction.all[common.trailing_zeros()])
}
