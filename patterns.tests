import random

type Lanes = Int where 1 <= it <= 70

test "rows share a number exactly when they differ by one amount" (lanes: Lanes, seed: Int) {
  var rng = random.new(seed), rows = Matrix<u16>.new(40, lanes)
  odd_lanes = [0, lanes - 1, rng.below(lanes)]
  for row in 0..40 {
    base = rng.below(30_000)
    for lane in 0..rows.stride {
      extra = if lane >= lanes or odd_lanes.has(lane) { rng.below(2) } else { 0 }
      rows.at(row, lane) = u16(base + 7 * lane + extra)
    }
  }

  var patterns = Patterns<u16>.new(3, lanes, 0), numbers = List.filled(40, u32(0))
  patterns.add_all(rows.items, rows.stride, edit numbers[..5])
  patterns.add_all(rows.rows(5, 40), rows.stride, edit numbers[5..])
  shapes = List.filled_by(40, row => shape_of(rows.row(row)[..lanes]))
  expect patterns.row_count == 3 + Set.of(shapes).size
  for row, number in numbers {
    expect number >= 3 and shape_of(patterns.costs.row(number)[..lanes]) == shapes[row]
  }
}

fn shape_of(row: [u16]) -> List<Int> { row.map(cost => Int(cost) - Int(row[0])) }

test "rows with the same hash are still told apart" {
  // A hash only sees the low 16 bits.
  var rows = Matrix<u32>.new(3, 2), patterns = Patterns<u32>.new(0, 2, 0), numbers = [u32(0); 3]
  for row, costs in [[u32(0), 5], [0, 5 + (1 << 16)], [9, 14]] {
    rows.row(row)[..2].copy_from(costs)
  }

  patterns.add_all(rows.items, rows.stride, edit numbers)
  expect numbers == [0, 1, 0]
}

test "a difference in any one lane tells rows apart, whichever block it's in" {
  var rows = Matrix<u32>.new(2, 70), patterns = Patterns<u32>.new(0, 70, 0), numbers = [u32(0); 2]
  rows.items.fill(5)

  // The hash doesn't see this.
  rows.at(1, each(0..70)) += 1 << 16
  patterns.add_all(rows.items, rows.stride, edit numbers)
  expect numbers == [0, 1]
}
