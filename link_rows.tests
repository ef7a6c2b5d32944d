import random
import ./model

fn compress_each(best: [Choices]) -> List<LinkRun> {
  compress(List.filled_by(best.size, rank => Stretch { start: u32(rank), row: u32(rank) }), best)
}

test "a run has four bits for its move" {
  expect pack(5, by_link) == 0b101_1000
  expect pack(max_linked_tiles - 1, 7) == 0xffff_fff7
  expect look_up([pack(0, 7), pack(max_linked_tiles - 1, by_link)], max_linked_tiles - 1) == by_link
}

test "a tie between the link and a step makes a run longer" {
  expect compress_each([0x101, 0x100, 0x102, 0x002]) == [pack(0, by_link), pack(3, 1)]
  expect compress_each([0x001, 0x101, 0x002]) == [pack(0, 0), pack(2, 1)]
}

test "a row gives each destination a best move, in the model's fewest runs" (seed: Int) {
  var rng = random.new(seed)
  best = List.filled_by(rng.between(1, 30), _ => u16(rng.below(512) | (1 << rng.below(9))))
  row = compress_each(best)
  expect is_usable(row, 0xff, best.size)
  for rank, moves in best { expect (moves >> look_up(row, rank)) & 1 == 1 }
  ranks = List.filled_by(best.size, rank => u32(rank))
  expect row.size == model.fewest_runs_by(-1, ranks, (to, move) => (best[to] >> move) & 1 == 1)
}

test "a row that can't be used is told from one that can" {
  expect is_usable([pack(0, by_link), pack(4, 1)], 0b10, 5)
  cases: List<List<LinkRun>> = [
    [],
    [pack(1, by_link)],              // No run covers rank 0.
    [pack(0, 1), pack(0, by_link)],  // Two runs have the same start.
    [pack(0, by_link), pack(5, 1)],  // A run starts past the end.
    [pack(0, by_link), pack(4, 0)],  // A step isn't allowed.
    [0b1001],                        // There's no tenth move.
  ]

  for row in cases { expect not is_usable(row, 0b10, 5) }
}
