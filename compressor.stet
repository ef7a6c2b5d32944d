// Turns the best moves from a batch of sources into rows of runs, with one source in each vector
// lane.

part proofs/compressor

import masks
import cpu/simd512
import ./grid { Direction, max_tiles }
import ./matrix { Matrix }
import ./moves { lane_count }
import ./outlook { Stretch }
import ./runs { MoveSet, Run, any_move, covers, direction_of, has_move, is_row, pack }

// Where the runs of the lanes in `lanes` end. `common` has the moves that suit all of each.
data Ending { common: [MoveSet; lane_count], lanes: u64, next_start: u32 }

// One lane's share of an Ending.
data Turn { lane: u8, common: MoveSet, next_start: u32 }

// Stretches are read this many at a time, so that their endings stay in the cache.
const stretches_at_once = 128

// The last batch's rows, and memory that the next one can use again.
pub type Compressor {
  turns: List<Turn> = [],
  runs: List<Run> = [],
  bounds: [Size; lane_count + 1] = [0; lane_count + 1],
}

pub fn Compressor.new() -> Compressor { Compressor {} }

pub fn Compressor.row(self, lane: Size) -> [Run] { @runs[@bounds[lane]..@bounds[lane + 1]] }

// Whether a row gives each destination one of its best moves, which are choices[i] in stretch i.
pub spec fn serves(row: [Run], stretches: [Stretch], choices: [MoveSet]) -> Bool {
  is_row(row, max_tiles) and every i, moves in choices {
    every rank in 0..max_tiles {
      every j, run in row {
        if is_in_stretch(stretches, i, rank) and covers(row, j, rank) {
          has_move(moves, direction_of(run))
        }
      }
    }
  }
}

pub spec fn is_in_stretch(stretches: [Stretch], i: Int, rank: Int) -> Bool {
  0 <= i < stretches.size
    and stretches[i].start <= rank
    and (i == stretches.size - 1 or rank < stretches[i + 1].start)
}

// Whether each destination is in one stretch, and has some best move.
pub spec fn can_be_served(stretches: [Stretch], choices: [MoveSet]) -> Bool {
  stretches.size == choices.size
    and (every moves in choices { moves != 0 })
    and (stretches.size == 0 or stretches[0].start == 0)
    and every j, stretch in stretches {
      stretch.start < max_tiles and every i in 0..j { stretches[i].start < stretch.start }
    }
}

pub spec fn is_shortest(row: [Run], stretches: [Stretch], choices: [MoveSet]) -> Bool {
  opaque
  serves(row, stretches, choices) and every other: List<Run> {
    if serves(other, stretches, choices) { row.size <= other.size }
  }
}

// One source's best moves to each stretch.
pub spec fn choices_of(best: Matrix<MoveSet>, stretches: [Stretch], lane: Int) -> [MoveSet] {
  stretches.map(stretch => best.items.get(stretch.row * best.stride + lane) else 0)
}

// Finds, for each of `size` lanes from `first_lane` on, the row with the fewest runs that gives
// each destination one of its best moves.
//
// A run goes on for as long as some move is best for all of it. Ending it sooner couldn't help,
// since that only leaves more for the other runs to cover. Nobody can guess where runs will end, so
// these loops write down more than they keep, and don't branch.
pub simd fn Compressor.run(
  edit self,
  best: Matrix<MoveSet>,
  first_lane: Size,
  size: Size,
  stretches: [Stretch],
) {
  require 1 <= size <= lane_count
  claim every lane in 0..size {
    choices = choices_of(best, stretches, first_lane + lane)
    @bounds[lane] <= @bounds[lane + 1] <= @runs.size
      and if can_be_served(stretches, choices) { is_shortest(@row(lane), stretches, choices) }
  }

  simd512.enable()
  var common = [any_move; lane_count], turn_count: Size = 0
  var endings = [Ending { common, lanes: 0, next_start: 0 }; stretches_at_once]
  for chunk in 0..stretches.size.ceil_div(stretches_at_once) {
    invariant every lane in 0..size {
      choices = choices_of(best, stretches, first_lane + lane)
      done = min(chunk * stretches_at_once, stretches.size)
      common[lane] == common_after(choices, done)
        and after_turns(@turns[..turn_count], lane) == draft_after(stretches, choices, done)
    }

    count = find_endings(
      best,
      first_lane,
      size,
      stretches,
      chunk * stretches_at_once,
      edit common,
      edit endings,
    )
    turn_count = add_turns(edit @turns, turn_count, endings[..count], size)
  }

  gather(@turns[..turn_count], common, size, edit @runs, edit @bounds)
  prove every lane in 0..size {
    choices = choices_of(best, stretches, first_lane + lane)
    if can_be_served(stretches, choices) {
      is_shortest(@runs[@bounds[lane]..@bounds[lane + 1]], stretches, choices)
    }
  } by {
    greedy_row_is_shortest(stretches, choices_of(best, stretches, first_lane + lane))
  }
}

// Reads a chunk of stretches from `first` on, and returns the number of endings that it has.
inline fn find_endings(
  best: Matrix<MoveSet>,
  first_lane: Size,
  size: Size,
  stretches: [Stretch],
  first: Size,
  edit common: [MoveSet; lane_count],
  edit endings: [Ending; stretches_at_once],
) -> Size {
  proved require 1 <= size <= lane_count and first <= stretches.size
  proved require every lane in 0..size {
    common[lane] == common_after(choices_of(best, stretches, first_lane + lane), first)
  }

  claim result <= stretches_at_once and keep_to_lanes(endings[..result], size)
  claim every lane in 0..size {
    choices = choices_of(best, stretches, first_lane + lane)
    is_read(
      stretches,
      choices,
      first,
      min(first + stretches_at_once, stretches.size),
      common[lane],
      endings[..result],
      lane,
    )
  }

  used = u64.max_value() >> (lane_count - size)
  var count: Size = 0
  for i in first..min(first + stretches_at_once, stretches.size) {
    invariant every lane in 0..size {
      is_read(
        stretches,
        choices_of(best, stretches, first_lane + lane),
        first,
        i,
        common[lane],
        endings[..count],
        lane,
      )
    }

    stretch = stretches[i]
    here = best.items[stretch.row * best.stride + first_lane..][..lane_count]
    lanes = masks.bitmask_x64(k => common[k] & here[k] == 0) & used
    endings[count] = Ending { common, lanes, next_start: stretch.start }
    count += Int(lanes != 0)
    for k in 0..lane_count {
      common[k] = if common[k] & here[k] == 0 { here[k] } else { common[k] & here[k] }
    }
  }

  count
}

// Adds a turn for each lane of each ending, after the first `count` turns. Returns the new count.
inline fn add_turns(edit turns: List<Turn>, count: Size, endings: [Ending], size: Size) -> Size {
  proved require count <= turns.size and every turn in turns[..count] { turn.lane < size }
  proved require keep_to_lanes(endings, size)
  claim result <= turns.size and every turn in turns[..result] { turn.lane < size }
  claim every lane in 0..lane_count {
    after_turns(turns[..result], lane)
      == after_endings(after_turns((old turns)[..count], lane), endings, lane)
  }

  turns.grow_to(count + (endings.size + 1) * lane_count, Turn { lane: 0, common: 0, next_start: 0 })
  var end = count
  for ending in endings { end = add_ending(edit turns, end, ending, size) }

  end
}

// The same for one ending. This may overwrite up to seven turns after its last.
inline fn add_ending(edit turns: [Turn], count: Size, ending: Ending, size: Size) -> Size {
  spec before = (old turns)[..count]

  proved require count <= turns.size and every turn in turns[..count] { turn.lane < size }
  proved require every k in size..lane_count { not has_bit(ending.lanes, k) }
  claim result <= turns.size and every turn in turns[..result] { turn.lane < size }
  claim every lane in 0..lane_count {
    after_turns(turns[..result], lane) == after_turns(before, lane).after(ending, lane)
  }

  var lanes = ending.lanes, at = count
  end = count + lanes.count_ones()
  while at < end {
    for i in 0..8 {
      // Importers redo this proof, and it's much slower without this.
      invariant at + i <= turns.size

      // The lanes that have been cleared are those that have their turns.
      invariant is_partly_added(
        before,
        turns[..min(at + i, end)],
        ending,
        lanes,
        max(end - at - i, 0),
        size,
      )

      spec (added, left) = (turns[..min(at + i, end)], lanes)
      lane = lanes.trailing_zeros() % lane_count
      turn = Turn { lane: u8(lane), common: ending.common[lane], next_start: ending.next_start }
      turns[at + i] = turn
      lanes = masks.clear_first_set_bit(lanes)
      proof adds_on(before, added, ending, left, max(end - at - i, 0), size, turn)
    }

    at += 8
  }

  proof all_are_added(before, turns[..end], ending, lanes, size)
  end
}

// Turns each lane's turns into its row, whose last run has the `common` moves.
inline fn gather(
  turns: [Turn],
  common: [MoveSet; lane_count],
  size: Size,
  edit rows: List<Run>,
  edit bounds: [Size; lane_count + 1],
) {
  proved require size <= lane_count and every turn in turns { turn.lane < size }
  claim every lane in 0..size {
    bounds[lane] <= bounds[lane + 1] <= rows.size
      and rows[bounds[lane]..bounds[lane + 1]]
        == after_turns(turns, lane).row(common[lane].trailing_zeros())
  }

  // A turn's lane is a u8, so with 256 entries these arrays need no check of an index in the hot
  // loops. Each size starts at 1, for the lane's last run, which no turn ends.
  var sizes = [1; 256]
  for i, turn in turns {
    invariant every lane in 0..size { sizes[lane] == 1 + after_turns(turns[..i], lane).runs.size }

    sizes[turn.lane] += 1
  }

  var next = [0; 256], starts = [u32(0); 256], end: Size = 0
  bounds[0] = 0
  for lane in 0..size {
    invariant end == bounds[lane] and every b in 0..lane + 1 {
      every a in 0..b { bounds[a] < bounds[b] }
    }

    invariant every a in 0..lane {
      next[a] == bounds[a] and bounds[a + 1] == bounds[a] + sizes[a]
    }

    next[lane] = end
    end += sizes[lane]
    bounds[lane + 1] = end
  }

  rows.grow_to(end, 0)
  edit all = rows[..end]
  for i, turn in turns {
    invariant every lane in 0..size {
      is_gathered(all, bounds[lane], next[lane], starts[lane], after_turns(turns[..i], lane))
    }

    proof later_turns_add_runs(turns, i + 1, turn.lane)

    all[next[turn.lane]] = run_of(starts[turn.lane], turn.common)
    next[turn.lane] += 1
    starts[turn.lane] = turn.next_start
  }

  for lane in 0..size {
    invariant every a in 0..size {
      draft = after_turns(turns, a)
      is_gathered(all, bounds[a], next[a], starts[a], draft)
        and if a < lane {
          all[next[a]] == u32.wrap(8 * Int(draft.start) + common[a].trailing_zeros())
        }
    }

    all[next[lane]] = run_of(starts[lane], common[lane])
  }
}

// Of the moves that suit a whole run, it gets the first.
inline fn run_of(start: u32, common: MoveSet) -> Run {
  pack(start, Direction.all[common.trailing_zeros()])
}
