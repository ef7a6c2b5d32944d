import ./runs { look_up, pack }

// Each node of a region has at least one best move.
type Choice = u8 where it != 0

// Compresses the sets in the last lane, with nothing to do in the others.
fn compress_one(best: [Choice]) -> List<Run> {
  var sets = Matrix { stride: lane_count, items: List.filled(best.size * lane_count, any_move) }
  for rank, choice in best { sets.at(rank, lane_count - 1) = choice }
  stretches = List.filled_by(best.size, rank => Stretch { start: u32(rank), row: u32(rank) })
  var compressor = Compressor.new()
  compressor.run(sets, 0, lane_count, stretches)
  compressor.row(lane_count - 1)
}

test "ties make runs longer" {
  // Taking the first of each destination's best moves would need four runs.
  expect compress_one([0b011, 0b010, 0b111, 0b100]) == [pack(0, :east), pack(3, :south)]
}

test "a row gives each destination one of its best moves" (best: List<Choice>) {
  row = compress_one(best)
  for rank, moves in best { expect (moves >> Int(look_up(row, rank))) & 1 == 1 }
}
