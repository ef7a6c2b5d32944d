import random

type Count = Int where 0 <= it <= 70

fn random_matrix(rows: Size, lanes: Size, edit rng: random.Rng) -> Matrix<u16> {
  var costs = Matrix<u16>.new(rows, lanes)
  for row in 0..rows {
    for lane in 0..lanes { costs.at(row, lane) = u16(rng.below(1 << 16)) }
  }

  costs
}

test "each end gets its cheapest route through the stops" (
  stop_count: Count,
  lanes: Count,
  first_lane: Count,
  seed: Int,
) {
  var rng = random.new(seed)
  end_count = rng.between(1, 10)
  before = random_matrix(end_count, lanes, edit rng)
  stops = random_matrix(stop_count, lanes, edit rng)
  legs = random_matrix(end_count, first_lane + stop_count, edit rng)

  var ends = copy before
  offer_all(edit ends.items, stops.items, stops.stride, legs.legs(0, first_lane))

  for end in 0..end_count {
    for lane in 0..lanes {
      var best = Int(before.at(end, lane))
      for stop in 0..stop_count {
        best = min(best, Int(stops.at(stop, lane)) + Int(legs.at(end, first_lane + stop)))
      }

      expect ends.at(end, lane) == best
    }
  }
}

// A route inside one part can cost far more than any cheapest route, so it needn't fit its lanes.
fn expect_sums_to_stop<T: Cost>() {
  (most, two) = (T.no_route(), T.of_int(2))
  nearly = most.minus(T.of_int(1))
  for leg in [two, nearly, most] {
    expect nearly.plus(leg).widened() == most.widened()
    expect leg.plus(nearly).widened() == most.widened()
  }
}

test "a sum that's too dear for its lanes is no route, at every width" {
  expect_sums_to_stop<u16>()
  expect_sums_to_stop<u32>()
  expect_sums_to_stop<u64>()
}
