test "a run is packed into 32 bits" {
  expect pack(5, :south) == 0b101_010
  expect pack(max_tiles - 1, :north_west) == 0xffff_ffff
}

test "a run covers the ranks from its start up to the next run's" {
  row = [pack(0, :west), pack(2, :north), pack(3, :south_east)]
  expect List.filled_by(5, rank => look_up(row, rank))
    == [:west, :west, :north, :south_east, :south_east]
  expect look_up(row, max_tiles - 1) == :south_east
}
