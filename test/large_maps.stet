// Builds full-size tables on several threads, saves and loads them, and then has several threads
// walk routes in them at once. Each route has to cost what a plain search says is the lowest.

import firststep { Cell, Direction, Grid, Movement, Table }
import parallel
import random
import ../bench/maps { Kind }

const sources_per_map = 12
const goals_per_source = 1000

// Returns the lowest cost to each tile that can be reached, by Dijkstra's algorithm.
fn lowest_costs(grid: Grid, from: Cell) -> Map<Cell, Int> {
  var lowest = Map<Cell, Int>(), queue = Heap<(Int, Int, Int)>()
  if grid.is_open(from) { queue.push((0, from.x, from.y), (a, b) => a < b) }
  while queue.pop((a, b) => a < b) is some((cost, x, y)) {
    cell = Cell { x, y }
    if lowest.has(cell) { continue }
    lowest[cell] = cost
    for direction in Direction.all {
      step = grid.step_cost(cell, direction) else continue
      next = cell.moved(direction)
      if not lowest.has(next) { queue.push((cost + step, next.x, next.y), (a, b) => a < b) }
    }
  }

  lowest
}

// Checks routes from one random cell, and returns how many of its goals could be reached.
fn check_routes(paths: Table, grid: Grid, seed: Int) -> Int {
  var rng = random.new(seed), reached = 0
  from = grid.cell_at(rng.below(grid.costs.size))
  lowest = lowest_costs(grid, from)
  for _ in 0..goals_per_source {
    goal = grid.cell_at(rng.below(grid.costs.size))
    route = paths.route(from, goal)
    if route?.cost != lowest.get(goal) { panic("the route from {from} to {goal} is wrong") }
    reached += Int(route is not none)
  }

  reached
}

fn check(kind: Kind, side: Size, movement: Movement) {
  grid = maps.generate(kind, side, movement)
  paths = Table.from_bytes(Table.build(grid).to_bytes())
  reached = parallel.filled_by(sources_per_map, seed => check_routes(paths, grid, seed)).sum()
  if reached < goals_per_source { panic("too few routes were tried") }
  Console.print("{kind.name}, {side} by {side}, {movement.name}: {reached} routes are the cheapest")
}

fn main() {
  check(:caves, 256, :eight_way)
  for kind in Kind.all {
    for movement in Movement.all { check(kind, 100, movement) }
  }
}
