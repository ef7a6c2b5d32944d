// A slow model of the rules, written from SPEC.md and NOTES.md. It calls none of the package's
// code.

import random { Rng }
import ./grid { Cell, Grid, Link, Movement }

pub const no_route = 1 << 60

// North, east, south and west, and then the diagonals clockwise from north-east.
const offsets = [(0, -1), (1, 0), (0, 1), (-1, 0), (1, -1), (1, 1), (-1, 1), (-1, -1)]

// Moves are numbered as those directions are, and taking a link comes after them.
pub const by_link = 8
const move_count = 9

pub data Move { to: Int, cost: Int }

fn cost_at(grid: Grid, x: Int, y: Int) -> Int {
  if 0 <= x < grid.width and 0 <= y < grid.height { grid.costs[y * grid.width + x] } else { 0 }
}

// Returns where a move from a tile leads and what it costs, or none if it isn't allowed.
pub fn try_move(grid: Grid, tile: Int, direction: Int) -> Move? {
  (x, y) = (tile % grid.width, tile / grid.width)
  if direction == by_link {
    link = try grid.links.first_where(it => it.start == Cell { x, y })
    return Move { to: link.end.y * grid.width + link.end.x, cost: link.cost }
  }

  (dx, dy) = offsets[direction]
  cost = cost_at(grid, x + dx, y + dy)
  if cost_at(grid, x, y) == 0 or cost == 0 { return none }
  to = tile + dy * grid.width + dx
  if dx == 0 or dy == 0 { return Move { to, cost: 10 * cost } }
  if grid.movement is :four_way { return none }
  if cost_at(grid, x + dx, y) == 0 or cost_at(grid, x, y + dy) == 0 { return none }
  Move { to, cost: 14 * cost }
}

// Returns the lowest cost between each pair of tiles, by the Floyd-Warshall algorithm.
pub fn lowest_costs(grid: Grid) -> List<List<Int>> {
  size = grid.costs.size
  var lowest = List.filled(size, List.filled(size, no_route))
  for from in 0..size {
    if grid.costs[from] != 0 { lowest[from][from] = 0 }
    for direction in 0..move_count {
      move = try_move(grid, from, direction) else continue
      lowest[from][move.to] = min(lowest[from][move.to], move.cost)
    }
  }

  for via in 0..size {
    for from in 0..size {
      for to in 0..size {
        lowest[from][to] = min(lowest[from][to], lowest[from][via] + lowest[via][to])
      }
    }
  }

  lowest
}

// Returns all the first moves that begin a cheapest route to each tile, by Dijkstra's algorithm.
// Each is a bit. A tile that can't be reached has none, and the source has them all.
pub fn best_moves(grid: Grid, source: Size) -> List<u16> {
  var distances = List.filled(grid.costs.size, Int.max_value())
  var best = List.filled(grid.costs.size, u16(0))
  var queue = Heap<(Int, Int)>()
  (distances[source], best[source]) = (0, 0x1ff)
  queue.push((0, source), (a, b) => a < b)
  while queue.pop((a, b) => a < b) is some((distance, at)) {
    if distance > distances[at] { continue }
    for direction in 0..move_count {
      step = try_move(grid, at, direction) else continue
      total = distance + step.cost
      first = if at == source { u16(1) << direction } else { best[at] }
      if total < distances[step.to] {
        distances[step.to] = total
        best[step.to] = first
        queue.push((total, step.to), (a, b) => a < b)
      } else if total == distances[step.to] {
        best[step.to] |= first
      }
    }
  }

  best
}

// Returns the fewest runs that give each destination a best move. It weighs every way to choose the
// moves, and so doesn't share the package's belief that each run should be as long as it can.
pub fn fewest_runs(grid: Grid, lowest: [List<Int>], from: Int, destinations: [u32]) -> Int {
  fewest_runs_by(from, destinations, (to, direction) => {
    try_move(grid, from, direction) is some(move)
      and move.cost + lowest[move.to][to] == lowest[from][to]
  })
}

// The same, given a test of whether a move is best for a destination. None is if it can't be
// reached.
pub fn fewest_runs_by(from: Int, destinations: [u32], is_best: fn(Int, Int) -> Bool) -> Int {
  reached = destinations.filter(to => {
    to != from and List.filled_by(move_count, direction => is_best(to, direction)).has(true)
  })

  if reached.is_empty() { return 0 }

  // For each direction, the fewest runs so far if the last one has that direction.
  var fewest = List.filled(move_count, 1)
  for to in reached {
    with_new_run = (fewest.min() else panic("there are nine")) + 1
    for direction in 0..move_count {
      fewest[direction] = if is_best(to, direction) {
        min(fewest[direction], with_new_run)
      } else {
        no_route
      }
    }
  }

  fewest.min() else panic("there are nine")
}

// A map's costs are drawn from one of these. Few different costs make many ties.
const palettes: List<List<u8>> = [
  [1],
  [0, 1, 1, 1, 1, 1],
  [0, 1, 1],
  [0, 1, 1, 2, 2, 3],
  [5, 7],
  [0, 1, 1, 254, 255],
  [1, 1, 255],
  [0, 9, 254, 255],
]

pub fn random_grid(width: Size, height: Size, movement: Movement, edit rng: Rng) -> Grid {
  palette = palettes[rng.below(palettes.size)]
  Grid.new(
    width,
    height,
    List.filled_by(width * height, _ => palette[rng.below(palette.size)]),
    movement,
  )
}

// A random map with some lines of walls down it, so that it has floors side by side.
pub fn random_floors(width: Size, height: Size, movement: Movement, edit rng: Rng) -> Grid {
  var costs = random_grid(width, height, movement, edit rng).costs
  for _ in 0..rng.below(5) {
    x = rng.below(width)
    for y in 0..height { costs[y * width + x] = 0 }
  }

  Grid.new(width, height, costs, movement)
}

// The costs of a map's links are drawn from one of these. Most can tie with a walk, or just miss.
const link_palettes: List<List<Int>> = [
  [10],
  [1, 2, 3],
  [9, 10, 11, 14, 19, 20, 21, 24, 28, 30],
  [10, 20, 30, 40, 50, 70, 100, 140],
  [10, 2549, 2550, 2551, 3570, 16_000],
  [1, 10, 32_767, 65_535, 65_536, 999_999, 1_000_000],
]

// Gives a map up to `count` links. Some end beside their starts, or where another starts or ends.
pub fn with_random_links(grid: Grid, count: Size, edit rng: Rng) -> Grid {
  palette = link_palettes[rng.below(link_palettes.size)]
  open_cells = List
    .filled_by(grid.costs.size, tile => Cell { x: tile % grid.width, y: tile / grid.width })
    .filter(cell => cost_at(grid, cell.x, cell.y) != 0)
  var links = List<Link>()
  for _ in 0..count {
    start = rng.choice(open_cells) else break
    near =
      open_cells.filter(cell => (cell.x - start.x).abs() <= 2 and (cell.y - start.y).abs() <= 1)
    ends = match rng.below(4) {
      0 => near
      1 => near + links.flat_map(link => [link.start, link.end])
      else => open_cells
    }

    end = ends[rng.below(ends.size)]
    if end != start and links.all(link => link.start != start) {
      links.push(Link { start, end, cost: palette[rng.below(palette.size)] })
    }
  }

  Grid.new(grid.width, grid.height, grid.costs, grid.movement, links)
}

// Random floors with up to `link_count` links. There may be none, if few tiles are open.
pub fn random_linked_floors(
  width: Size,
  height: Size,
  movement: Movement,
  link_count: Size,
  edit rng: Rng,
) -> Grid {
  floors = random_floors(width, height, movement, edit rng)
  with_random_links(floors, link_count, edit rng)
}
