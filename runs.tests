test "a run is packed into 32 bits" {
  expect pack(5, :south) == 0b101_010
  expect pack(max_tiles - 1, :north_west) == 0xffff_ffff
}

test "a run covers the ranks from its start up to the next run's" {
  row = [pack(0, :west), pack(2, :north), pack(3, :south_east)]
  expect List.filled_by(5, rank => look_up(row, rank))
    == [:west, :west, :north, :south_east, :south_east]
  expect look_up(row, max_tiles - 1) == :south_east
}

test "ties make runs longer" {
  // Taking the first of each destination's best moves would need four runs.
  expect compress([0b011, 0b010, 0b111, 0b100]) == [pack(0, :east), pack(3, :south)]
}

type Choice = u8 where it != 0

test "a row gives each destination one of its best moves" (best: List<Choice>) {
  row = compress(best.map(moves => u8(moves)))
  for rank, moves in best { expect (moves >> Int(look_up(row, rank))) & 1 == 1 }
}
