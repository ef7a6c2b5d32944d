// Builds full-size tables on several threads, saves and loads them, and then has several threads
// walk routes in them at once. Each route has to cost what a plain search says is the lowest. For
// some goals, the moves from every cell also have to pass a proved audit.

import firststep { Cell, Direction, Grid, Link, Movement, Table }
import parallel
import random
import ./audit
import ./maps { Kind }

const sources_per_map = 12
const goals_per_source = 1000
const audits_per_map = 24

// Returns the lowest cost to each tile that can be reached, by Dijkstra's algorithm.
fn lowest_costs(grid: Grid, from: Cell) -> Map<Cell, Int> {
  var lowest = Map<Cell, Int>(), queue = Heap<(Int, Int, Int)>()
  if grid.is_open(from) { queue.push((0, from.x, from.y), (a, b) => a < b) }
  while queue.pop((a, b) => a < b) is some((cost, x, y)) {
    cell = Cell { x, y }
    if lowest.has(cell) { continue }
    lowest[cell] = cost
    if grid.link_at(cell) is some(link) {
      queue.push((cost + link.cost, link.end.x, link.end.y), (a, b) => a < b)
    }

    for direction in Direction.all {
      step = grid.step_cost(cell, direction) else continue
      next = cell.moved(direction)
      if not lowest.has(next) { queue.push((cost + step, next.x, next.y), (a, b) => a < b) }
    }
  }

  lowest
}

// Checks routes from one random cell, and returns how many of its goals could be reached.
fn check_routes(paths: Table, grid: Grid, seed: Int) -> Int {
  var rng = random.new(seed), reached = 0
  from = grid.cell_at(rng.below(grid.costs.size))
  lowest = lowest_costs(grid, from)
  for _ in 0..goals_per_source {
    goal = grid.cell_at(rng.below(grid.costs.size))
    route = paths.route(from, goal)
    if route?.cost != lowest.get(goal) { panic("the route from {from} to {goal} is wrong") }
    reached += Int(route is not none)
  }

  reached
}

// `checksum` ends the bytes that were saved for this map by the first version that could build it.
fn check(kind: Kind, side: Size, movement: Movement, checksum: u32) {
  grid = maps.generate(kind, side, movement)
  bytes = Table.build(grid).to_bytes()
  if bytes.le32(bytes.size - 4) != checksum { panic("the saved bytes have changed") }
  check_saved("{kind.name}, {side} by {side}, {movement.name}", grid, bytes)
}

fn check_saved(name: Str, grid: Grid, bytes: [u8]) {
  paths = Table.from_bytes(bytes)
  reached = parallel.filled_by(sources_per_map, seed => check_routes(paths, grid, seed)).sum()
  if reached < goals_per_source { panic("too few routes were tried") }
  open_tiles = List.filled_by(grid.costs.size, tile => tile).filter(tile => grid.costs[tile] != 0)
  parallel.each_index(audits_per_map, i => {
    goal = grid.cell_at(open_tiles[i * (open_tiles.size - 1) / (audits_per_map - 1)])
    if not audit.leads_cheaply_to(paths, goal) { panic("some move toward {goal} isn't the best") }
  })

  Console.print("{name}: {reached} routes are the cheapest")
}

// Checks a map with as many links as it may have, in place of any that it had.
fn check_most_links(name: Str, plain: Grid, link_of: fn(Size) -> Link) {
  links = List.filled_by(1000, i => link_of(i))
  grid = Grid.new(plain.width, plain.height, plain.costs, plain.movement, links)
  check_saved("{name}, with 1,000 links", grid, Table.build(grid).to_bytes())
}

fn check_crowds_of_links() {
  check_most_links("a line", Grid.parse(".".repeat(1002), :four_way), i => {
    Link { start: Cell { x: i, y: 0 }, end: Cell { x: 1001, y: 0 }, cost: 10 }
  })

  check_most_links("a ring of islands", Grid.parse(".#".repeat(1000), :four_way), i => {
    Link {
      start: Cell { x: 2 * i, y: 0 },
      end: Cell { x: (2 * i + 2) % 2000, y: 0 },
      cost: 1_000_000,
    }
  })

  floors = maps.generate(:floors, 100, :eight_way)
  var cells = List
    .filled_by(floors.costs.size, tile => floors.cell_at(tile))
    .filter(cell => floors.is_open(cell))
  var rng = random.new(3)
  rng.shuffle(edit cells)
  check_most_links("floors", floors, i => Link {
    start: cells[i],
    end: cells[i + 500],
    cost: 1 + i % 300,
  })
}

fn main() {
  check_crowds_of_links()
  check(:caves, 256, :eight_way, 0xd42b5a98)
  check(:patches, 256, :four_way, 0x525c8034)
  check(:caves, 512, :eight_way, 0x5ccd00eb)
  check(:floors, 256, :eight_way, 0x842c00fe)
  for kind in Kind.all {
    for movement in Movement.all {
      check(kind, 100, movement, small_checksums(kind)[Int(movement)])
    }
  }
}

// Four-way, and then eight-way.
table small_checksums(kind: Kind) -> [u32; 2] {
  :open    => [0x961fb8b0, 0x63ed3c28]
  :forest  => [0x586c3156, 0x5f4ad738]
  :rooms   => [0x0015451a, 0x8eb07129]
  :caves   => [0x16fd841d, 0xfcdc670a]
  :maze    => [0xd61b4e33, 0xc53f7039]
  :swamp   => [0xf97f5e5a, 0x8104f7b7]
  :patches => [0xdd3aca64, 0xdbca4156]
  :noise   => [0x1c5d7e8b, 0x885faee0]
  :floors  => [0x52670a0e, 0x466ddfd3]
}
