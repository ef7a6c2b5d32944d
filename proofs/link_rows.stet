// Why ending each run as late as possible gives the fewest runs with nine moves too.

part of link_rows

// Returns a row whose last run has this start and this move.
spec fn closed(ended: [LinkRun], start: Int, move: Int) -> [LinkRun] {
  ended + [u32.wrap(16 * start + move)]
}

// Whether the runs that have `ended`, and an open one from `start`, are as good as can be for the
// first `count` stretches.
spec fn is_draft(
  ended: [LinkRun],
  start: Int,
  common: Choices,
  stretches: [Stretch],
  choices: [Choices],
  count: Int,
) -> Bool {
  opaque
  0 <= count <= choices.size == stretches.size
    and 0 < common <= any_choice
    and (if count == 0 {
      ended.size == 0 and start == 0 and common == any_choice
    } else {
      0 <= start <= stretches[count - 1].start
    })
    and (every move in 0..9 {
      if has_move(common, move) {
        serves(closed(ended, start, move), stretches, choices[..count])
      }
    })
    and every other: List<LinkRun> {
      if count > 0 and serves(other, stretches, choices) {
        is_behind(other, stretches[count - 1].start, ended.size, common)
      }
    }
}

// Whether a row has ended at least `count` runs by this rank. If it's just as many, its open run
// has one of the common moves, so it has to end no later.
spec fn is_behind(other: [LinkRun], rank: Int, count: Int, common: Choices) -> Bool {
  at = run_at(other, rank)
  0 <= at < other.size and count <= at and if at == count { has_move(common, move_of(other[at])) }
}

// The position of the run that covers a rank.
spec fn run_at(row: [LinkRun], rank: Int) -> Int {
  claim if row.size > 0 and start_of(row[0]) <= rank { covers(row, result, rank) }

  if row.size <= 1 or start_of(row[row.size - 1]) <= rank { return row.size - 1 }
  run_at(row[..row.size - 1], rank)
}

proof fn new_run_serves(
  stretches: [Stretch],
  choices: [Choices],
  i: Int,
  before: [LinkRun],
  row: [LinkRun],
) {
  require can_be_served(stretches, choices) and 0 <= i < choices.size
  require serves(before, stretches, choices[..i])
  require row.size == before.size + 1 and row[..before.size] == before
  require start_of(before[before.size - 1]) < start_of(row[before.size]) == stretches[i].start
  require has_move(choices[i], move_of(row[before.size]))
  claim serves(row, stretches, choices[..i + 1])
}

proof fn run_goes_on(
  ended: [LinkRun],
  start: Int,
  common: Choices,
  stretches: [Stretch],
  choices: [Choices],
  i: Int,
) {
  require can_be_served(stretches, choices) and 0 <= i < choices.size
  require is_draft(ended, start, common, stretches, choices, i) and common & choices[i] != 0
  claim is_draft(ended, start, common & choices[i], stretches, choices, i + 1)

  kept = common & choices[i]
  prove every move in 0..9 {
    if has_move(kept, move) {
      serves(closed(ended, start, move), stretches, choices[..i + 1])
    }
  }

  prove every other: List<LinkRun> {
    if serves(other, stretches, choices) { is_behind(other, stretches[i].start, ended.size, kept) }
  }
}

proof fn run_ends(
  ended: [LinkRun],
  start: Int,
  common: Choices,
  stretches: [Stretch],
  choices: [Choices],
  i: Int,
) {
  spec before = closed(ended, start, common.trailing_zeros())

  require can_be_served(stretches, choices) and 0 <= i < choices.size
  require is_draft(ended, start, common, stretches, choices, i) and common & choices[i] == 0

  claim is_draft(before, stretches[i].start, choices[i], stretches, choices, i + 1)

  prove i > 0 and serves(before, stretches, choices[..i])
  prove every move in 0..9 {
    if has_move(choices[i], move) {
      serves(closed(before, stretches[i].start, move), stretches, choices[..i + 1])
    }
  } by {
    new_run_serves(stretches, choices, i, before, closed(before, stretches[i].start, move))
  }
}

proof fn ends_well(
  ended: [LinkRun],
  start: Int,
  common: Choices,
  stretches: [Stretch],
  choices: [Choices],
) {
  require is_draft(ended, start, common, stretches, choices, choices.size)
  claim is_shortest(closed(ended, start, common.trailing_zeros()), stretches, choices)
}
