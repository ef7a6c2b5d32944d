// Builds full-size tables on several threads, saves and loads them, and then has several threads
// walk routes in them at once. Each route has to cost what a plain search says is the lowest. For
// some goals, the moves from every cell also have to pass a proved audit.

import firststep { Cell, Direction, Grid, Movement, Table }
import parallel
import random
import ./audit
import ./maps { Kind }

const sources_per_map = 12
const goals_per_source = 1000
const audits_per_map = 24

// Returns the lowest cost to each tile that can be reached, by Dijkstra's algorithm.
fn lowest_costs(grid: Grid, from: Cell) -> Map<Cell, Int> {
  var lowest = Map<Cell, Int>(), queue = Heap<(Int, Int, Int)>()
  if grid.is_open(from) { queue.push((0, from.x, from.y), (a, b) => a < b) }
  while queue.pop((a, b) => a < b) is some((cost, x, y)) {
    cell = Cell { x, y }
    if lowest.has(cell) { continue }
    lowest[cell] = cost
    for direction in Direction.all {
      step = grid.step_cost(cell, direction) else continue
      next = cell.moved(direction)
      if not lowest.has(next) { queue.push((cost + step, next.x, next.y), (a, b) => a < b) }
    }
  }

  lowest
}

// Checks routes from one random cell, and returns how many of its goals could be reached.
fn check_routes(paths: Table, grid: Grid, seed: Int) -> Int {
  var rng = random.new(seed), reached = 0
  from = grid.cell_at(rng.below(grid.costs.size))
  lowest = lowest_costs(grid, from)
  for _ in 0..goals_per_source {
    goal = grid.cell_at(rng.below(grid.costs.size))
    route = paths.route(from, goal)
    if route?.cost != lowest.get(goal) { panic("the route from {from} to {goal} is wrong") }
    reached += Int(route is not none)
  }

  reached
}

// `checksum` ends the bytes that were saved for this map by the package's first version.
fn check(kind: Kind, side: Size, movement: Movement, checksum: u32) {
  grid = maps.generate(kind, side, movement)
  bytes = Table.build(grid).to_bytes()
  if bytes.le32(bytes.size - 4) != checksum { panic("the saved bytes have changed") }
  paths = Table.from_bytes(bytes)
  reached = parallel.filled_by(sources_per_map, seed => check_routes(paths, grid, seed)).sum()
  if reached < goals_per_source { panic("too few routes were tried") }
  open_tiles = List.filled_by(grid.costs.size, tile => tile).filter(tile => grid.costs[tile] != 0)
  parallel.each_index(audits_per_map, i => {
    goal = grid.cell_at(open_tiles[i * (open_tiles.size - 1) / (audits_per_map - 1)])
    if not audit.leads_cheaply_to(paths, goal) { panic("some move toward {goal} isn't the best") }
  })

  Console.print("{kind.name}, {side} by {side}, {movement.name}: {reached} routes are the cheapest")
}

fn main() {
  check(:caves, 256, :eight_way, 0xd42b5a98)
  check(:patches, 256, :four_way, 0x525c8034)
  check(:caves, 512, :eight_way, 0x5ccd00eb)
  for kind in Kind.all {
    for movement in Movement.all {
      check(kind, 100, movement, small_checksums(kind)[Int(movement)])
    }
  }
}

// Four-way, and then eight-way.
table small_checksums(kind: Kind) -> [u32; 2] {
  :open    => [0x961fb8b0, 0x63ed3c28]
  :forest  => [0x586c3156, 0x5f4ad738]
  :rooms   => [0x0015451a, 0x8eb07129]
  :caves   => [0x16fd841d, 0xfcdc670a]
  :maze    => [0xd61b4e33, 0xc53f7039]
  :swamp   => [0xf97f5e5a, 0x8104f7b7]
  :patches => [0xdd3aca64, 0xdbca4156]
  :noise   => [0x1c5d7e8b, 0x885faee0]
}
