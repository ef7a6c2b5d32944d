// Tables of the best first move between every pair of cells on a fixed tile map.
//
// Build a Table once for a map. After that, `next_step` steers a character with one binary search,
// and no search of the map.

pub module

part saving, proofs/firststep

import crc
import cursor
import parallel
import ./graph
import ./grid as grids
import ./order as orders { Order, no_region }
import ./rows { Batch }
import ./runs { Run }
import ./shelf { Shape, Shelf }
import ./walks { is_allowed, is_reachable }

pub type BadGrid = grids.BadGrid
pub type BadLink = grids.BadLink
pub type Cell = grids.Cell
pub type Direction = grids.Direction
pub type Grid = grids.Grid
pub type Link = grids.Link
pub type LinkFault = grids.LinkFault
pub type Movement = grids.Movement

pub type Step = move(Direction) | arrived | unreachable

// `cells` are the ones that are entered, so they end with the goal and leave out the start.
pub data Route { cells: List<Cell>, cost: Int }

// A tile's place in the order, and its row's handle on the shelf.
data Seat { region: u32, rank: u32 where it < grids.max_tiles, row: u32 }

// Each open tile has a row, which only covers its own region. It's empty if there's no way out.
pub type Table { pub readonly grid: Grid, seats: List<Seat>, shelf: Shelf }
  where seats.size == grid.costs.size
  claim tells_reach(@grid, @seats)
  claim every tile, seat in @seats {
    seat.region == no_region or steers(@grid, @seats, @shelf, tile, seat.row)
  }

// Makes a table whose rows have the sizes that `run_count` gives, and the runs that `read` copies
// out. Both take a tile. Returns none unless each row has an allowed move for each destination.
fn Table.of(
  grid: Grid,
  order: Order,
  run_count: fn(Size) -> Size,
  read: pure fn(Size, edit [Run]),
) -> Table? {
  proved require order.lists_tiles_of(grid) and order.tells_reach_in(grid)

  // Rows are shelved in the order of their tiles, so that a character's next one is near its last.
  tiles = order.regions.flatten()
  shapes = tiles.map(tile => Shape {
    run_count: u32(run_count(tile)),
    rank_count: u32(order.region_size(tile)),
    allowed: graph.allowed_moves(grid, tile),
  })

  if shapes.any(shape => (shape.run_count == 0) != (shape.rank_count == 1)) { return none }
  (shelf, handles) = try Shelf.of(shapes, (row, edit out) => read(tiles[row], edit out))
  var seats = order.places.map(place => Seat { region: place.region, rank: place.rank, row: 0 })
  prove every row, tile in tiles { steers_in(grid, order, shelf, tile, handles[row]) } by {
    held_row_steers(grid, order, shelf, tile, handles[row], shapes[row])
  }

  for row, tile in tiles {
    invariant are_placed_as(seats, order)
    invariant every done in tiles[..row] { steers_in(grid, order, shelf, done, seats[done].row) }

    seats[tile].row = handles[row]
  }

  prove every tile, place in order.places {
    place.region == no_region or steers_in(grid, order, shelf, tile, seats[tile].row)
  } by {
    if place.region != no_region { is_in_flattened(order.regions, place.region, place.rank) }
  }

  proof seats_keep_the_order(grid, order, seats, shelf)
  Table { grid, seats, shelf }
}

// The time that this takes grows a little more slowly than the square of the tiles in a region.
pub fn Table.build(take grid: Grid) -> Table {
  order = Order.of(grid)
  built = parallel.map(order.regions, tiles => {
    if tiles.size == 1 { return ([], []) }
    region = graph.Graph.of_region(grid, tiles, order.places)
    (rows.rows_of(region), region.tiles)
  })

  var batches = List<Batch>(), found = List.filled(grid.costs.size, Found {})
  for (region_batches, tiles) in take built {
    for batch in take region_batches {
      for i, handle in batch.handles {
        found[tiles[batch.start + i]] = Found {
          batch: u32(batches.size),
          handle,
          run_count: batch.shapes[i].run_count,
        }
      }

      batches.push(batch)
    }
  }

  Table.of(
    grid,
    order,
    tile => found[tile].run_count,
    (tile, edit out) => {
      if not out.is_empty() {
        batches[found[tile].batch].shelf.read(found[tile].handle, edit out)
      }
    },
  ) else panic("a build gives each destination an allowed move")
}

// Where a build has put a tile's row, if it has any runs.
data Found { batch: u32 = 0, handle: u32 = 0, run_count: u32 = 0 }

// Returns the first move of a cheapest route. No route starts or ends in a wall or off the map.
pub inline fn Table.next_step(self, from: Cell, goal: Cell) -> Step {
  claim (result is :unreachable) == not @can_reach(from, goal)
  claim (result is :arrived) == (from == goal and @can_reach(from, goal))
  claim if result is :move(direction) { is_allowed(@grid, from, direction) }
  claim never allocates
  claim never panics
  claim terminates

  from_tile = @grid.tile_at(from) else return :unreachable
  goal_tile = @grid.tile_at(goal) else return :unreachable
  (here, there) = (@seats[from_tile], @seats[goal_tile])
  if there.region == no_region or there.region != here.region { return :unreachable }
  if from_tile == goal_tile { return :arrived }
  :move(@shelf.look_up(here.row, there.rank))
}

// Whether there's a route. This takes constant time, and reads no row.
pub fn Table.can_reach(self, from: Cell, goal: Cell) -> Bool {
  claim result == is_reachable(@grid, from, goal)
  claim never panics

  @region_at(from) is some(region) and @region_at(goal) == region
}

// Whether each of these cells is where `next_step` leads from the one before.
pub spec fn Table.follows_moves(self, cells: [Cell], goal: Cell) -> Bool {
  every i in 1..cells.size {
    @next_step(cells[i - 1], goal) is :move(direction)
      and is_moved(cells[i - 1], direction, cells[i])
  }
}

spec fn is_moved(from: Cell, direction: Direction, to: Cell) -> Bool {
  to.x == from.x + direction.dx and to.y == from.y + direction.dy
}

// Follows the stored moves all the way, or returns none if the goal is unreachable.
pub fn Table.route(self, from: Cell, goal: Cell) -> Route? {
  claim (result is not none) == is_reachable(@grid, from, goal)
  claim if result is some(route) {
    walk = [from] + route.cells
    walks.leads(@grid, walk, from, goal)
      and route.cost == walks.cost_of_walk(@grid, walk)
      and @follows_moves(walk, goal)
  }

  claim terminates

  var direction = match @next_step(from, goal) {
    :move(first) => first
    :arrived => return Route { cells: [], cost: 0 }
    :unreachable => return none
  }

  goal_tile = goal.y * @grid.width + goal.x
  rank = @seats[goal_tile].rank
  var cells = List<Cell>(), cost = 0, cell = from, tile = from.y * @grid.width + from.x
  cells.reserve((goal.x - from.x).abs() + (goal.y - from.y).abs())

  // Each pass is one straight stretch. Within it, the processor can guess where the next tiles are,
  // and fetch their rows before it has this one's.
  while cells.size < @seats.size {
    invariant @has_walked([from] + cells, from, cell, goal, cost)
    invariant @grid.tile_at(cell) == tile and @next_step(cell, goal) == :move(direction)
    decreases @seats.size - cells.size

    spec size_before = cells.size
    (heading, dx, dy, length) = (direction, direction.dx, direction.dy, direction.length)
    offset = dy * @grid.width + dx
    while direction == heading {
      invariant @has_walked([from] + cells, from, cell, goal, cost)
      invariant @grid.tile_at(cell) == tile and @next_step(cell, goal) == :move(direction)
      invariant cells.size > size_before or cells.size == size_before and direction == heading
      decreases if offset > 0 { @seats.size - tile } else { tile }

      proof walks_on(self, [from] + cells, from, cell, direction, goal, cost)
      spec walked = [from] + cells
      (tile, cell) = (tile + offset, Cell { x: cell.x + dx, y: cell.y + dy })
      cost += length * Int(@grid.costs[tile])
      cells.push(cell)
      prove [from] + cells == walked + [cell]
      if tile == goal_tile { return Route { cells, cost } }
      direction = @shelf.look_up(@seats[tile].row, rank)
    }
  }

  panic("a cheapest route enters no tile twice")
}

// The number of runs in all the rows. Each takes four bytes when it's saved.
pub fn Table.run_count(self) -> Size { @shelf.run_count() }

fn Table.region_at(self, cell: Cell) -> u32? {
  region = @seats[try @grid.tile_at(cell)].region
  if region == no_region { none } else { region }
}

fn Table.row_size(self, tile: Size) -> Size {
  if @seats[tile].region == no_region { 0 } else { @shelf.size_of(@seats[tile].row) }
}
