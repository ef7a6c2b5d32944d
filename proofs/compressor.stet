// Why ending each run as late as possible gives a row with the fewest runs.

part of compressor

// The runs of a row that have ended, and where its open run starts.
spec data Draft { runs: List<Run> = [], start: u32 = 0 }

// Returns the row, if its open run is its last and has this move.
spec fn Draft.row(self, move: Int) -> [Run] { @runs + [u32.wrap(8 * Int(@start) + move)] }

spec fn Draft.turned(self, common: MoveSet, next_start: u32) -> Draft {
  Draft { runs: @row(common.trailing_zeros()), start: next_start }
}

// The moves that suit all of the open run, after `count` stretches.
spec fn common_after(choices: [MoveSet], count: Int) -> MoveSet {
  if count <= 0 or count > choices.size { return any_move }
  kept = common_after(choices, count - 1) & choices[count - 1]
  if kept == 0 { choices[count - 1] } else { kept }
}

spec fn draft_after(stretches: [Stretch], choices: [MoveSet], count: Int) -> Draft {
  if count <= 0 or count > choices.size or count > stretches.size { return Draft {} }
  (draft, common) = (draft_after(stretches, choices, count - 1), common_after(choices, count - 1))
  if common & choices[count - 1] == 0 {
    draft.turned(common, stretches[count - 1].start)
  } else {
    draft
  }
}

// The row that the compressor makes, one lane and one stretch at a time.
spec fn greedy_row(stretches: [Stretch], choices: [MoveSet]) -> [Run] {
  draft_after(stretches, choices, choices.size)
    .row(common_after(choices, choices.size).trailing_zeros())
}

proof fn greedy_row_is_shortest(stretches: [Stretch], choices: [MoveSet]) {
  require can_be_served(stretches, choices)
  claim is_shortest(greedy_row(stretches, choices), stretches, choices)

  draft_serves(stretches, choices, choices.size, first_move(common_after(choices, choices.size)))
  prove every other: List<Run> {
    if serves(other, stretches, choices) { greedy_row(stretches, choices).size <= other.size }
  } by {
    if choices.size > 0 { draft_stays_ahead(stretches, choices, choices.size, other) }
  }
}

spec fn first_move(moves: MoveSet) -> Direction {
  claim if moves != 0 {
    Int(result) == moves.trailing_zeros() and has_move(moves, result)
  }

  Direction.all[moves.trailing_zeros() % 8]
}

proof fn common_moves(a: MoveSet, b: MoveSet, move: Direction) {
  claim has_move(a & b, move) == (has_move(a, move) and has_move(b, move))
  claim has_move(any_move, move) and not has_move(0, move)
}

// Any of the common moves would do for the open run.
proof fn draft_serves(stretches: [Stretch], choices: [MoveSet], count: Int, move: Direction) {
  spec draft = draft_after(stretches, choices, count)

  require can_be_served(stretches, choices) and 0 <= count <= choices.size
  decreases count

  claim common_after(choices, count) != 0
  claim draft.start <= if count == 0 { 0 } else { stretches[count - 1].start }
  claim if has_move(common_after(choices, count), move) {
    serves(draft.row(Int(move)), stretches, choices[..count])
  }

  if count > 0 {
    common = common_after(choices, count - 1)
    if common & choices[count - 1] == 0 {
      draft_serves(stretches, choices, count - 1, first_move(common))
      if has_move(choices[count - 1], move) {
        before = draft_after(stretches, choices, count - 1).row(Int(first_move(common)))
        new_run_serves(stretches, choices, count, before, draft.row(Int(move)))
      }
    } else {
      draft_serves(stretches, choices, count - 1, move)
      if has_move(common & choices[count - 1], move) {
        last_run_serves(stretches, choices, count, draft.row(Int(move)))
      }
    }
  }
}

proof fn last_run_serves(stretches: [Stretch], choices: [MoveSet], count: Int, row: [Run]) {
  require can_be_served(stretches, choices) and 0 < count <= choices.size
  require serves(row, stretches, choices[..count - 1])
  require runs.start_of(row[row.size - 1]) <= stretches[count - 1].start
  require has_move(choices[count - 1], direction_of(row[row.size - 1]))
  claim serves(row, stretches, choices[..count])
}

proof fn new_run_serves(
  stretches: [Stretch],
  choices: [MoveSet],
  count: Int,
  before: [Run],
  row: [Run],
) {
  require can_be_served(stretches, choices) and 0 < count <= choices.size
  require serves(before, stretches, choices[..count - 1])
  require row.size == before.size + 1 and row[..before.size] == before
  require runs.start_of(before[before.size - 1])
    < runs.start_of(row[before.size])
    == stretches[count - 1].start
  require has_move(choices[count - 1], direction_of(row[before.size]))
  claim serves(row, stretches, choices[..count])
}

// The position of the run that covers a rank.
spec fn run_at(row: [Run], rank: Int) -> Int {
  claim if row.size > 0 and runs.start_of(row[0]) <= rank { covers(row, result, rank) }

  if row.size <= 1 or runs.start_of(row[row.size - 1]) <= rank { return row.size - 1 }
  run_at(row[..row.size - 1], rank)
}

// Another row has ended at least as many runs by any stretch. If it's just as many, its open run
// has one of the common moves, so it has to end no later.
proof fn draft_stays_ahead(stretches: [Stretch], choices: [MoveSet], count: Int, other: [Run]) {
  spec at = run_at(other, stretches[count - 1].start)
  spec ended = draft_after(stretches, choices, count).runs.size

  require can_be_served(stretches, choices) and 0 < count <= choices.size
  require serves(other, stretches, choices)
  decreases count

  claim ended <= at < other.size
  claim if at == ended {
    has_move(common_after(choices, count), direction_of(other[at]))
  }

  prove is_in_stretch(stretches, count - 1, stretches[count - 1].start)
  common_moves(common_after(choices, count - 1), choices[count - 1], direction_of(other[at]))
  if count > 1 { draft_stays_ahead(stretches, choices, count - 1, other) }
}

// The rest shows that the vector code makes that row in each lane.

spec fn Draft.after(self, ending: Ending, lane: Int) -> Draft {
  if not (0 <= lane < lane_count and has_bit(ending.lanes, lane)) { return self }
  @turned(ending.common[lane], ending.next_start)
}

spec fn after_endings(draft: Draft, endings: [Ending], lane: Int) -> Draft {
  last = endings.last() else return draft
  after_endings(draft, endings[..endings.size - 1], lane).after(last, lane)
}

spec fn after_turns(turns: [Turn], lane: Int) -> Draft {
  last = turns.last() else return Draft {}
  draft = after_turns(turns[..turns.size - 1], lane)
  if last.lane == lane { draft.turned(last.common, last.next_start) } else { draft }
}

spec fn keep_to_lanes(endings: [Ending], size: Size) -> Bool {
  every ending in endings {
    every k in size..lane_count { not has_bit(ending.lanes, k) }
  }
}

// Whether `common` and `endings` are what a lane makes of the stretches from `first` up to `end`.
spec fn is_read(
  stretches: [Stretch],
  choices: [MoveSet],
  first: Int,
  end: Int,
  common: MoveSet,
  endings: [Ending],
  lane: Int,
) -> Bool {
  common == common_after(choices, end)
    and after_endings(draft_after(stretches, choices, first), endings, lane)
      == draft_after(stretches, choices, end)
}

// Whether `turns` is `before`, and then a turn for each of an ending's lanes that isn't `left`.
// `count` lanes are left.
spec fn is_partly_added(
  before: [Turn],
  turns: [Turn],
  ending: Ending,
  left: u64,
  count: Int,
  size: Size,
) -> Bool {
  opaque
  left.count_ones() == count
    and (every turn in turns { turn.lane < size })
    and every lane in 0..lane_count {
      draft = after_turns(before, lane)
      (has_bit(ending.lanes, lane) or not has_bit(left, lane))
        and after_turns(turns, lane)
          == if has_bit(left, lane) { draft } else { draft.after(ending, lane) }
    }
}

proof fn clears_one_bit(lanes: u64) {
  spec rest = masks.clear_first_set_bit(lanes)

  claim rest.count_ones() == max(lanes.count_ones() - 1, 0)
    and (lanes.count_ones() == 0) == (lanes == 0)
  claim lanes == 0 or lanes.trailing_zeros() < 64 and has_bit(lanes, lanes.trailing_zeros())
  claim every k in 0..64 {
    has_bit(rest, k) == (has_bit(lanes, k) and k != lanes.trailing_zeros())
  }
}

proof fn adds_on(
  before: [Turn],
  turns: [Turn],
  ending: Ending,
  left: u64,
  count: Int,
  size: Size,
  turn: Turn,
) {
  require is_partly_added(before, turns, ending, left, count, size)
  require every k in size..lane_count { not has_bit(ending.lanes, k) }
  require turn.lane == left.trailing_zeros() % lane_count
  require turn.common == ending.common[turn.lane] and turn.next_start == ending.next_start
  claim is_partly_added(
    before,
    if count > 0 { turns + [turn] } else { turns },
    ending,
    masks.clear_first_set_bit(left),
    max(count - 1, 0),
    size,
  )

  unfold is_partly_added(before, turns, ending, left, count, size)
  clears_one_bit(left)
  prove (turns + [turn])[..turns.size] == turns
}

proof fn all_are_added(before: [Turn], turns: [Turn], ending: Ending, left: u64, size: Size) {
  require is_partly_added(before, turns, ending, left, 0, size)
  claim every turn in turns { turn.lane < size }
  claim every lane in 0..lane_count {
    after_turns(turns, lane) == after_turns(before, lane).after(ending, lane)
  }

  clears_one_bit(left)
}

// Whether a draft's runs are in all[from..to].
spec fn is_gathered(all: [Run], from: Int, to: Int, start: u32, draft: Draft) -> Bool {
  0 <= from
    and to == from + draft.runs.size
    and to <= all.size
    and start == draft.start
    and every at in from..to { all[at] == draft.runs[at - from] }
}

proof fn later_turns_add_runs(turns: [Turn], count: Int, lane: Int) {
  require 0 <= count <= turns.size
  decreases turns.size - count
  claim after_turns(turns[..count], lane).runs.size <= after_turns(turns, lane).runs.size

  if count < turns.size { later_turns_add_runs(turns, count + 1, lane) }
}
