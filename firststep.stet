// Tables of the best first move between every pair of cells on a fixed tile map.
//
// Build a Table once for a map. After that, `next_step` steers a character with one binary search,
// and no search of the map.

pub module

part saving

import crc
import cursor
import parallel
import ./graph
import ./grid as grids
import ./order { Order, no_region }
import ./rows
import ./runs { MoveSet, Run }
import ./shelf { Shelf }

pub type BadGrid = grids.BadGrid
pub type Cell = grids.Cell
pub type Direction = grids.Direction
pub type Grid = grids.Grid
pub type Movement = grids.Movement

pub type Step = move(Direction) | arrived | unreachable

// `cells` are the ones that are entered, so they end with the goal and leave out the start.
pub data Route { cells: List<Cell>, cost: Int }

// Rows are numbered region by region, and by rank within each. So a tile's `row` minus its region's
// `first_row` is its rank, and two tiles are in one region if they have the same `first_row`.
data Seat { first_row: u32, row: u32 }

// Each open tile has a row, which only covers its own region. It's empty if there's no way out.
pub type Table { pub readonly grid: Grid, seats: List<Seat>, shelf: Shelf }
  where seats.size == grid.costs.size

// The first row of a wall.
const no_row = u32.max_value()

// Returns each tile's seat, and each row's tile.
fn seats_of(order: Order) -> (List<Seat>, List<u32>) {
  var seats = List.filled(order.places.size, Seat { first_row: no_row, row: no_row })
  var all_tiles = List<u32>()
  for tiles in order.regions {
    first_row = u32(all_tiles.size)
    for rank, tile in tiles { seats[tile] = Seat { first_row, row: first_row + u32(rank) } }
    all_tiles.extend(tiles)
  }

  (seats, all_tiles)
}

fn largest_region_size(order: Order) -> Size { order.regions.map(tiles => tiles.size).max() else 0 }

// The time that this takes grows a little more slowly than the square of the tiles in a region.
pub fn Table.build(take grid: Grid) -> Table {
  order = Order.of(grid)
  built = parallel.map(order.regions, tiles => {
    if tiles.size == 1 { return ([], []) }
    region = graph.Region.of(grid, tiles, order.places)
    (rows.rows_of(region), region.ranks)
  })

  var all_rows = List<[Run]>()
  for region, (batches, ranks) in built {
    first_row = all_rows.size
    all_rows.grow_by(order.regions[region].size, [])
    for batch in batches {
      for i in 1..batch.bounds.size {
        all_rows[first_row + ranks[batch.start + i - 1]] =
          batch.runs[batch.bounds[i - 1]..batch.bounds[i]]
      }
    }
  }

  var starts: List<Size> = [0]
  for i, row in all_rows { starts.push(starts[i] + row.size) }
  shelf =
    Shelf.of(starts, largest_region_size(order), (row, edit out) => out.copy_from(all_rows[row]))
  Table { grid, seats: seats_of(order).0, shelf }
}

// Returns the first move of a cheapest route. No route starts or ends in a wall or off the map.
pub inline fn Table.next_step(self, from: Cell, goal: Cell) -> Step {
  claim (result is :unreachable) == not @can_reach(from, goal)
  claim (result is :arrived) == (from == goal and @can_reach(from, goal))
  claim never allocates
  claim terminates

  from_tile = @grid.tile_at(from) else return :unreachable
  goal_tile = @grid.tile_at(goal) else return :unreachable
  (here, there) = (@seats[from_tile], @seats[goal_tile])
  if there.first_row == no_row or there.first_row != here.first_row { return :unreachable }
  if from_tile == goal_tile { return :arrived }
  :move(@shelf.look_up(here.row, there.row - there.first_row))
}

// Whether there's a route. This takes constant time, and reads no row.
pub fn Table.can_reach(self, from: Cell, goal: Cell) -> Bool {
  @region_at(from) is some(region) and @region_at(goal) == region
}

// Follows the stored moves all the way, or returns none if the goal is unreachable.
pub fn Table.route(self, from: Cell, goal: Cell) -> Route? {
  var direction = match @next_step(from, goal) {
    :move(first) => first
    :arrived => return Route { cells: [], cost: 0 }
    :unreachable => return none
  }

  goal_tile = goal.y * @grid.width + goal.x
  rank = @seats[goal_tile].row - @seats[goal_tile].first_row
  var cells = List<Cell>(), cost = 0, cell = from, tile = from.y * @grid.width + from.x
  cells.reserve((goal.x - from.x).abs() + (goal.y - from.y).abs())

  // Each pass is one straight stretch. Within it, the processor can guess where the next tiles are,
  // and fetch their rows before it has this one's.
  while cells.size < @seats.size {
    (heading, dx, dy, length) = (direction, direction.dx, direction.dy, direction.length)
    offset = dy * @grid.width + dx
    while direction == heading {
      (tile, cell) = (tile + offset, Cell { x: cell.x + dx, y: cell.y + dy })
      cost += length * Int(@grid.costs[tile])
      cells.push(cell)
      if tile == goal_tile { return Route { cells, cost } }
      direction = @shelf.look_up(@seats[tile].row, rank)
    }
  }

  panic("a cheapest route enters no tile twice")
}

// The number of runs in all the rows. Each takes four bytes when it's saved.
pub fn Table.run_count(self) -> Size { @shelf.run_count() }

fn Table.region_at(self, cell: Cell) -> u32? {
  region = @seats[try @grid.tile_at(cell)].first_row
  if region == no_row { none } else { region }
}

fn Table.row_size(self, tile: Size) -> Size {
  if @seats[tile].row == no_row { 0 } else { @shelf.size_of(@seats[tile].row) }
}
