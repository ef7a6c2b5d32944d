// Checks builds that have a limit on their runs, on full-size maps.

import firststep { Cell, Grid, Link, Movement, Table, TooManyRuns }
import random { Rng }
import tasks
import ./maps

const server_limit = 50_000_000

fn check_refused(grid: Grid, limit: Int) {
  _ = Table.build_within(grid, limit) catch TooManyRuns(refusal) {
    if refusal.limit != limit { panic("the refusal gives {refusal.limit}, and not {limit}") }
    return
  }

  panic("a map was built with a limit of {limit}")
}

fn check_built(grid: Grid, limit: Int, run_count: Int) {
  paths = Table.build_within(grid, limit)
  if paths.run_count() != run_count { panic("{paths.run_count()} runs aren't {run_count}") }
  if paths.to_bytes() != Table.build(grid).to_bytes() { panic("a limit changed the saved bytes") }
}

fn check_least_limit(grid: Grid, run_count: Int) {
  check_built(grid, run_count, run_count)
  check_refused(grid, run_count - 1)
}

fn check_combs() {
  check_least_limit(maps.combs(32, 32, 255), 146_952)
  check_built(maps.combs(256, 256, 0), server_limit, 161_013)
  check_built(maps.combs(256, 256, 9), server_limit, 33_228_905)
  check_least_limit(maps.combs(256, 256, 9), 33_228_905)
  check_refused(maps.combs(256, 256, 255), server_limit)
}

// Fails if the refusal takes more than `memory` bytes. An isolated build runs on one core.
fn check_refused_early(grid: Grid, limit: Int, memory: Int) {
  tasks.isolated(limits: tasks.Limits { memory }, () => check_refused(grid, limit))
}

fn check_server_carries_on() {
  check_refused_early(maps.combs(32, 24_000, 255), server_limit, 1_000_000_000)
  paths = Table.build_within(Grid.parse("...", :four_way), server_limit)
  step = paths.next_step(Cell { x: 0, y: 0 }, Cell { x: 2, y: 0 })
  if step != :move(:east) { panic("the next map's first step is {step}") }
}

// Combs that walls cut into floors. Some or all of the floors have hedges, and links may join some.
fn random_floors(width: Size, height: Size, edit rng: Rng) -> Grid {
  floor_height = height >> rng.below(6)
  hedged_size = (width * height) >> rng.below(3)
  hedged_start = rng.between(0, width * height - hedged_size)
  var costs = maps.combs(width, height, u8(rng.between(100, 255))).costs
  for tile, edit cost in costs {
    is_hedged = hedged_start <= tile < hedged_start + hedged_size
    if (tile / width + 1) % floor_height == 0 or cost > 1 and not is_hedged { cost = 0 }
  }

  links = List.filled_by(rng.below(2) * rng.below(height / floor_height), floor => Link {
    start: Cell { x: 0, y: floor * floor_height },
    end: Cell { x: width - 1, y: (floor + 1) * floor_height },
    cost: rng.between(1, 1000),
  })

  Grid.new(width, height, costs, Movement.all[rng.below(2)], links)
}

// However a map's runs are spread, its limit is exact, and a refusal takes no more than the working
// space and README.md's 8 bytes for each run of the limit.
fn check_random_floors(seed: Int) {
  var rng = random.new(seed)
  small = random_floors(32, 512, edit rng)
  check_least_limit(small, Table.build(small).run_count())

  (working_space, limit) = (80_000_000, rng.below(8_000_000))
  check_refused_early(random_floors(32, 4096, edit rng), limit, working_space + 8 * limit)
}

fn main() {
  check_combs()
  for seed in 0..16 { check_random_floors(seed) }
  check_server_carries_on()
}
