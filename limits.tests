// Builds that have a limit on their runs. test/run_limits.sh tries those on full-size maps.

import random
import ./firststep { Grid, Movement, Route, Table, TooManyRuns }
import ./helpers { Side, at, destinations_of, link }
import ./model

// Checks that a map is built with a limit of `run_count`, just as with none, and not with one less.
fn expect_least_limit(grid: Grid, run_count: Int) {
  expect Table.build_within(grid, run_count).to_bytes() == Table.build(grid).to_bytes()
  expect_refusal(grid, run_count - 1)
}

fn expect_refusal(grid: Grid, limit: Int) {
  _ = Table.build_within(grid, limit) catch refusal {
    expect refusal == TooManyRuns { limit }
    return
  }

  panic("it was built with a limit of {limit}")
}

test "a table may have exactly as many runs as its limit" {
  (picture, run_count) = each(("...", 4), (".#.", 0), ("#", 0), ("...#...#...", 12))
  expect_least_limit(Grid.parse(picture, :four_way), run_count)
}

test "the rows of links' starts count toward a limit" {
  expect_least_limit(Grid.parse(".#.", :four_way, [link(0, 2, 5)]), 1)
  expect_least_limit(Grid.parse("..#..#...", :four_way, [link(1, 3, 5)]), 9)
}

test "a ring of ferries has one run for each island, and leads all the way around" {
  grid = Grid.parse(".#.#.", :four_way, [link(0, 2, 1), link(2, 4, 2), link(4, 0, 4)])
  expect_least_limit(grid, 3)
  paths = Table.build_within(grid, 3)
  around = Route { cells: [at(4, 0), at(0, 0)], cost: 6, link_steps: [0, 1] }
  expect paths.route(at(2, 0), at(0, 0)) == around
  expect paths.waypoints(at(2, 0), at(0, 0)) == around
}

test "a hundred rooms share one limit, whether or not two of them are linked" {
  rooms = "..#".repeat(100)
  expect_least_limit(Grid.parse(rooms, :four_way), 200)

  linked = Grid.parse(rooms, :four_way, [link(298, 0, 7)])
  expect_least_limit(linked, 201)
  paths = Table.build_within(linked, 201)
  expect paths.route(at(297, 0), at(1, 0))?.cost == 27
  expect paths.route(at(1, 0), at(297, 0)) is none
  expect paths.route(at(297, 0), at(3, 0)) is none
}

test "a limit may be any whole number" {
  grid = Grid.parse(each("...", ".#.", "#", "..#.."), :four_way)
  limit = each(Int.max_value(), Int.max_value() - 1, 1 << 62, 1 << 32)
  expect Table.build_within(grid, limit).to_bytes() == Table.build(grid).to_bytes()
  expect_refusal(grid, -1 - limit)
}

test "a refusal says that there were too many runs, and gives the limit" {
  expect "{TooManyRuns { limit: 3 }}" == "the table would have too many runs: the limit is 3"
}

test "a random map is refused exactly when the model has more runs than the limit" (
  width: Side,
  height: Side,
  movement: Movement,
  seed: Int,
) {
  var rng = random.new(seed)
  grid = model.random_linked_floors(width, height, movement, rng.below(4), edit rng)
  (lowest, tiles) = (model.lowest_costs(grid), destinations_of(grid))
  run_count = tiles.sum(from => model.fewest_runs(grid, lowest, from, tiles))
  expect_least_limit(grid, run_count)
  expect_refusal(grid, rng.between(-1, run_count - 1))
  expect Table.build_within(grid, rng.between(run_count, 3 * run_count)) == Table.build(grid)
}
