// Tables of the best first move between every pair of cells on a fixed tile map.
//
// Build a Table once for a map. After that, `next_step` steers a character with one binary search,
// and no search of the map.

pub module

import ./graph
import ./grid as grids
import ./order { Order, Place, no_region }
import ./rows
import ./runs { Run }

pub type BadGrid = grids.BadGrid
pub type Cell = grids.Cell
pub type Direction = grids.Direction
pub type Grid = grids.Grid
pub type Movement = grids.Movement

pub type Step = move(Direction) | arrived | unreachable

// A tile's row is runs[row_starts[tile]..row_starts[tile + 1]]. It only covers the tile's own
// region, and it's empty for a wall or a tile that has no way out.
pub type Table {
  pub readonly grid: Grid,
  places: List<Place>,
  row_starts: List<Size>,
  runs: List<Run>,
}

// The time that this takes grows with the square of the number of tiles in a region.
pub fn Table.build(take grid: Grid) -> Table {
  order = Order.of(grid)
  region_rows = order.regions.map(tiles => {
    if tiles.size == 1 { return [[]] }
    rows.rows_of(graph.nodes_of(grid, tiles, order.places))
  })

  var row_starts: List<Size> = [0], all_runs = List<Run>()
  for place in order.places {
    if place.region != no_region { all_runs.extend(region_rows[place.region][place.rank]) }
    row_starts.push(all_runs.size)
  }

  Table { grid, places: order.places, row_starts, runs: all_runs }
}

// Returns the first move of a cheapest route. No route starts or ends in a wall or off the map.
pub fn Table.next_step(self, from: Cell, goal: Cell) -> Step {
  claim never allocates
  claim terminates

  from_tile = @grid.tile_at(from) else return :unreachable
  goal_tile = @grid.tile_at(goal) else return :unreachable
  place = @places[goal_tile]
  if place.region == no_region or place.region != @places[from_tile].region { return :unreachable }
  if from_tile == goal_tile { return :arrived }
  :move(runs.look_up(@row(from_tile), place.rank))
}

// The number of runs in all the rows. Each takes four bytes.
pub fn Table.run_count(self) -> Size { @runs.size }

fn Table.row(self, tile: Size) -> [Run] { @runs[@row_starts[tile]..@row_starts[tile + 1]] }
