// Tables of the best first move between every pair of cells on a fixed tile map.
//
// Build a Table once for a map. After that, `next_step` steers a character with one binary search,
// and no search of the map.

pub module

part saving

import crc
import cursor
import ./graph
import ./grid as grids
import ./order { Order, Place, no_region }
import ./rows
import ./runs { Run }

pub type BadGrid = grids.BadGrid
pub type Cell = grids.Cell
pub type Direction = grids.Direction
pub type Grid = grids.Grid
pub type Movement = grids.Movement

pub type Step = move(Direction) | arrived | unreachable

// `cells` are the ones that are entered, so they end with the goal and leave out the start.
pub data Route { cells: List<Cell>, cost: Int }

// A tile's row is runs[row_starts[tile]..row_starts[tile + 1]]. It only covers the tile's own
// region, and it's empty for a wall or a tile that has no way out.
pub type Table {
  pub readonly grid: Grid,
  places: List<Place>,
  row_starts: List<Size>,
  runs: List<Run>,
} where places.size == grid.costs.size and row_starts.size == places.size + 1

// The time that this takes grows with the square of the number of tiles in a region.
pub fn Table.build(take grid: Grid) -> Table {
  order = Order.of(grid)
  region_rows = order.regions.map(tiles => {
    var by_rank = List.filled(tiles.size, List<Run>())
    if tiles.size == 1 { return by_rank }
    region = graph.Region.of(grid, tiles, order.places)
    for batch in rows.rows_of(region) {
      for i in 1..batch.bounds.size {
        by_rank[region.ranks[batch.start + i - 1]] =
          batch.runs[batch.bounds[i - 1]..batch.bounds[i]]
      }
    }

    by_rank
  })

  var row_starts: List<Size> = [0], all_runs = List<Run>()
  for place in order.places {
    if place.region != no_region { all_runs.extend(region_rows[place.region][place.rank]) }
    row_starts.push(all_runs.size)
  }

  Table { grid, places: order.places, row_starts, runs: all_runs }
}

// Returns the first move of a cheapest route. No route starts or ends in a wall or off the map.
pub fn Table.next_step(self, from: Cell, goal: Cell) -> Step {
  claim (result is :unreachable) == not @can_reach(from, goal)
  claim (result is :arrived) == (from == goal and @can_reach(from, goal))
  claim never allocates
  claim terminates

  from_tile = @grid.tile_at(from) else return :unreachable
  goal_tile = @grid.tile_at(goal) else return :unreachable
  place = @places[goal_tile]
  if place.region == no_region or place.region != @places[from_tile].region { return :unreachable }
  if from_tile == goal_tile { return :arrived }
  :move(runs.look_up(@row(from_tile), place.rank))
}

// Whether there's a route. This takes constant time, and reads no row.
pub fn Table.can_reach(self, from: Cell, goal: Cell) -> Bool {
  @region_at(from) is some(region) and @region_at(goal) == region
}

// Follows the stored moves all the way, or returns none if the goal is unreachable.
pub fn Table.route(self, from: Cell, goal: Cell) -> Route? {
  var route = Route { cells: [], cost: 0 }, cell = from
  for _ in 0..@grid.costs.size {
    match @next_step(cell, goal) {
      :unreachable => return none
      :arrived => return route
      :move(direction) => {
        route.cost += @grid.step_cost(cell, direction) else panic("a stored move is allowed")
        cell = cell.moved(direction)
        route.cells.push(cell)
      }
    }
  }

  panic("a cheapest route enters no tile twice")
}

// The number of runs in all the rows. Each takes four bytes.
pub fn Table.run_count(self) -> Size { @runs.size }

fn Table.region_at(self, cell: Cell) -> u32? {
  region = @places[try @grid.tile_at(cell)].region
  if region == no_region { none } else { region }
}

fn Table.row(self, tile: Size) -> [Run] { @runs[@row_starts[tile]..@row_starts[tile + 1]] }
