// Tables of the best first move between every pair of cells on a fixed tile map.
//
// Build a Table once for a map. After that, `next_step` steers a character with one binary search,
// and no search of the map.
//
// An importer can call these:
//   in this file       Table.build, build_within, next_step, can_reach and run_count
//   in routes.stet     Table.route
//   in waypoints.stet  Table.waypoints
//   in saving.stet     Table.to_bytes and from_bytes
//   in grid.stet       Grid.new, Grid.parse, and the other `pub` methods of Grid and Cell

pub module

part routes, waypoints, saving, assembly, proofs/firststep, proofs/waypoints

import crc
import cursor
import parallel
import ./graph
import ./grid as grids
import ./link_rows { LinkRun }
import ./map_rows { MapRows }
import ./network as networks { Network }
import ./order as orders { Order, no_region }
import ./runs { Rank }
import ./shelf { Shape, Shelf }
import ./store { Slot, Store }
import ./walks { is_allowed, is_reachable }

pub type BadGrid = grids.BadGrid
pub type BadLink = grids.BadLink
pub type Cell = grids.Cell
pub type Direction = grids.Direction
pub type Grid = grids.Grid
pub type Link = grids.Link
pub type LinkFault = grids.LinkFault
pub type Movement = grids.Movement

// `:link` means to take the link that starts at the character's cell, and says where it ends.
pub type Step = move(Direction) | link(Cell) | arrived | unreachable

// `cells` are the ones that are entered, or just the waypoints among them, so they end with the
// goal and leave out the start. `link_steps` has the positions in `cells` of those that are entered
// by a link, in order.
pub data Route { cells: List<Cell>, cost: Int, link_steps: List<Int> = [] }

pub data TooManyRuns { limit: Int }

TooManyRuns is Shown {
  fn text(self) -> Text { "the table would have too many runs: the limit is {@limit}" }
}

// A tile's place in the order, and its row's handle if that's on the shelf.
data Seat { region: u32, rank: u32 where it < grids.max_tiles, row: u32 }

// Each open tile has a row, which covers the network if its region is in that, and otherwise just
// its region. It's empty if there's no way out. The rows of the links' starts are stored in the
// order of the map's links.
pub type Table { pub readonly grid: Grid, seats: List<Seat>, store: Store, network: Network }
  where seats.size == grid.costs.size
  claim tells_reach(@grid, @seats, @network)
  claim every tile, seat in @seats {
    if seat.region != no_region and @grid.link_number(tile) is none {
      steers(@grid, @seats, @store.shelf, @network, tile, seat.row)
    }
  }
  claim steer_from_links(@grid, @store.link_start_rows)

// The time that this takes grows a little more slowly than the square of the tiles in a region,
// or in all the regions that links join.
pub fn Table.build(take grid: Grid) -> Table {
  Table.build_within(grid, Int.max_value()) catch _ {
    panic("a table has at most one run for each pair of tiles")
  }
}

// The same, unless the table's `run_count` would be above the limit. It then stops early, having
// kept at most twice that many runs.
pub fn Table.build_within(take grid: Grid, run_limit: Int) -> Table fails TooManyRuns {
  order = Order.of(grid)
  network = Network.of(grid, order)
  rows = MapRows.find(grid, order, network, run_limit) else fail TooManyRuns { limit: run_limit }
  Table.of(
    grid,
    order,
    network,
    tile => rows.size_of(tile),
    (tile, edit out) => rows.read(tile, edit out),
  ) else panic("a build gives each destination an allowed move")
}

// Returns the first move of a cheapest route. No route starts or ends in a wall or off the map.
pub inline fn Table.next_step(self, from: Cell, goal: Cell) -> Step {
  claim (result is :unreachable) == not @can_reach(from, goal)
  claim (result is :arrived) == (from == goal and @can_reach(from, goal))
  claim if result is :move(direction) { is_allowed(@grid, from, direction) }
  claim if result is :link(end) { walks.is_link(@grid, from, end) }
  claim never allocates
  claim never panics
  claim terminates

  from_tile = @grid.tile_at(from) else return :unreachable
  goal_tile = @grid.tile_at(goal) else return :unreachable
  (here, there) = (@seats[from_tile], @seats[goal_tile])
  if not @network.leads(here.region, there.region) { return :unreachable }
  if from_tile == goal_tile { return :arrived }
  @stored_step(from_tile, there.rank)
}

// Whether there's a route, which needn't mean that there's one back. This takes constant time, and
// reads no row.
pub fn Table.can_reach(self, from: Cell, goal: Cell) -> Bool {
  claim result == is_reachable(@grid, from, goal)
  claim never panics

  from_tile = @grid.tile_at(from) else return false
  goal_tile = @grid.tile_at(goal) else return false
  @network.leads(@seats[from_tile].region, @seats[goal_tile].region)
}

// The number of runs in all the rows. Each takes four bytes when it's saved.
pub fn Table.run_count(self) -> Size { @store.run_count() }

// Returns the move that a tile's row has for the destination with this rank.
inline fn Table.stored_step(self, tile: Size, rank: Rank) -> Step {
  proved require tile < @seats.size and @seats[tile].region != no_region
  proved require @grid.link_number(tile) is not none
    or @store.shelf.can_look_up(@seats[tile].row, rank)
  claim result is :move(_) | :link(_)
  claim if result is :move(direction) { is_allowed(@grid, @grid.cell_at(tile), direction) }
  claim if result is :link(end) { walks.is_link(@grid, @grid.cell_at(tile), end) }
  claim never panics

  number = @grid.link_number(tile) else return :move(@store.shelf.look_up(@seats[tile].row, rank))
  @step_from_link(number, rank)
}

// This isn't inlined into callers, or they'd be told that its guards could panic.
fn Table.step_from_link(self, number: Size, rank: Rank) -> Step {
  move = link_rows.look_up(@store.link_start_rows[number], rank)
  if move == link_rows.by_link {
    :link(@grid.links[number].end)
  } else {
    :move(Direction.all[move])
  }
}

// Returns where a tile's row is stored, or none for a wall.
inline fn Table.slot_of(self, tile: Size) -> Slot? {
  if @grid.link_number(tile) is some(number) { return :link_start(u32(number)) }
  if @seats[tile].region == no_region { none } else { :shelved(@seats[tile].row) }
}

fn Table.row_size(self, tile: Size) -> Size { @store.size_of(@slot_of(tile) else return 0) }
