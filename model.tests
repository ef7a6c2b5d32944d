// A slow model of the rules, written from SPEC.md and NOTES.md. It calls none of the package's
// code.

import random { Rng }
import ./grid { Grid, Movement }

pub const no_route = 1 << 60

// North, east, south and west, and then the diagonals clockwise from north-east.
const offsets = [(0, -1), (1, 0), (0, 1), (-1, 0), (1, -1), (1, 1), (-1, 1), (-1, -1)]

pub data Move { to: Int, cost: Int }

fn cost_at(grid: Grid, x: Int, y: Int) -> Int {
  if 0 <= x < grid.width and 0 <= y < grid.height { grid.costs[y * grid.width + x] } else { 0 }
}

// Returns where a move from a tile leads and what it costs, or none if it isn't allowed.
pub fn try_move(grid: Grid, tile: Int, direction: Int) -> Move? {
  (x, y) = (tile % grid.width, tile / grid.width)
  (dx, dy) = offsets[direction]
  cost = cost_at(grid, x + dx, y + dy)
  if cost_at(grid, x, y) == 0 or cost == 0 { return none }
  to = tile + dy * grid.width + dx
  if dx == 0 or dy == 0 { return Move { to, cost: 10 * cost } }
  if grid.movement is :four_way { return none }
  if cost_at(grid, x + dx, y) == 0 or cost_at(grid, x, y + dy) == 0 { return none }
  Move { to, cost: 14 * cost }
}

// Returns the lowest cost between each pair of tiles, by the Floyd-Warshall algorithm.
pub fn lowest_costs(grid: Grid) -> List<List<Int>> {
  size = grid.costs.size
  var lowest = List.filled(size, List.filled(size, no_route))
  for from in 0..size {
    if grid.costs[from] != 0 { lowest[from][from] = 0 }
    for direction in 0..8 {
      if try_move(grid, from, direction) is some(move) { lowest[from][move.to] = move.cost }
    }
  }

  for via in 0..size {
    for from in 0..size {
      for to in 0..size {
        lowest[from][to] = min(lowest[from][to], lowest[from][via] + lowest[via][to])
      }
    }
  }

  lowest
}

// Returns all the first moves that begin a cheapest route to each tile, by Dijkstra's algorithm.
// Each is a bit. A tile that can't be reached has none, and the source has them all.
pub fn best_moves(grid: Grid, source: Size) -> List<u8> {
  var distances = List.filled(grid.costs.size, Int.max_value())
  var best = List.filled(grid.costs.size, u8(0))
  var queue = Heap<(Int, Int)>()
  (distances[source], best[source]) = (0, 0xff)
  queue.push((0, source), (a, b) => a < b)
  while queue.pop((a, b) => a < b) is some((distance, at)) {
    if distance > distances[at] { continue }
    for direction in 0..8 {
      step = try_move(grid, at, direction) else continue
      total = distance + step.cost
      first = if at == source { u8(1) << direction } else { best[at] }
      if total < distances[step.to] {
        distances[step.to] = total
        best[step.to] = first
        queue.push((total, step.to), (a, b) => a < b)
      } else if total == distances[step.to] {
        best[step.to] |= first
      }
    }
  }

  best
}

// Returns the fewest runs that give each destination a best move. It weighs every way to choose the
// moves, and so doesn't share the package's belief that each run should be as long as it can.
pub fn fewest_runs(grid: Grid, lowest: [List<Int>], from: Int, destinations: [u32]) -> Int {
  fewest_runs_by(from, destinations, (to, direction) => {
    try_move(grid, from, direction) is some(move)
      and move.cost + lowest[move.to][to] == lowest[from][to]
  })
}

// The same, given a test of whether a direction is best for a destination.
pub fn fewest_runs_by(from: Int, destinations: [u32], is_best: fn(Int, Int) -> Bool) -> Int {
  if destinations.all(to => to == from) { return 0 }

  // For each direction, the fewest runs so far if the last one has that direction.
  var fewest = List.filled(8, 1)
  for to in destinations {
    if to == from { continue }
    with_new_run = (fewest.min() else panic("there are eight")) + 1
    for direction in 0..8 {
      fewest[direction] = if is_best(to, direction) {
        min(fewest[direction], with_new_run)
      } else {
        no_route
      }
    }
  }

  fewest.min() else panic("there are eight")
}

// A map's costs are drawn from one of these. Few different costs make many ties.
const palettes: List<List<u8>> = [
  [1],
  [0, 1, 1, 1, 1, 1],
  [0, 1, 1],
  [0, 1, 1, 2, 2, 3],
  [5, 7],
  [0, 1, 1, 254, 255],
  [1, 1, 255],
  [0, 9, 254, 255],
]

pub fn random_grid(width: Size, height: Size, movement: Movement, edit rng: Rng) -> Grid {
  palette = palettes[rng.below(palettes.size)]
  Grid.new(
    width,
    height,
    List.filled_by(width * height, _ => palette[rng.below(palette.size)]),
    movement,
  )
}
