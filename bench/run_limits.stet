// Checks builds that have a limit on their runs, on full-size maps.

import firststep { Grid, Table, TooManyRuns }
import ./maps

const server_limit = 50_000_000

fn check_refused(grid: Grid, limit: Int) {
  _ = Table.build_within(grid, limit) catch TooManyRuns(refusal) {
    if refusal.limit != limit { panic("the refusal gives {refusal.limit}, and not {limit}") }
    return
  }

  panic("a map was built with a limit of {limit}")
}

fn check_built(grid: Grid, limit: Int, run_count: Int) {
  paths = Table.build_within(grid, limit)
  if paths.run_count() != run_count { panic("{paths.run_count()} runs aren't {run_count}") }
  if paths.to_bytes() != Table.build(grid).to_bytes() { panic("a limit changed the saved bytes") }
}

fn check_least_limit(grid: Grid, run_count: Int) {
  check_built(grid, run_count, run_count)
  check_refused(grid, run_count - 1)
}

fn check_combs() {
  check_least_limit(maps.combs(32, 32, 255), 146_952)
  check_built(maps.combs(256, 256, 0), server_limit, 161_013)
  check_built(maps.combs(256, 256, 9), server_limit, 33_228_905)
  check_least_limit(maps.combs(256, 256, 9), 33_228_905)
  check_refused(maps.combs(256, 256, 255), server_limit)
}

fn main() { check_combs() }
