// Tables of the best first move between every pair of cells on a fixed tile map.
//
// Build a Table once for a map. After that, `next_step` steers a character with one binary search,
// and no search of the map.

pub module

part routes, waypoints, saving, proofs/firststep, proofs/waypoints

import crc
import cursor
import parallel
import ./budget { Budget, Budgeted }
import ./graph { Graph }
import ./grid as grids
import ./link_rows { LinkRun }
import ./network as networks { Network }
import ./order as orders { Order, no_region }
import ./rows { GraphRows }
import ./runs { Rank, Run }
import ./shelf { Shape, Shelf }
import ./walks { is_allowed, is_reachable }

pub type BadGrid = grids.BadGrid
pub type BadLink = grids.BadLink
pub type Cell = grids.Cell
pub type Direction = grids.Direction
pub type Grid = grids.Grid
pub type Link = grids.Link
pub type LinkFault = grids.LinkFault
pub type Movement = grids.Movement

// `:link` means to take the link that starts at the character's cell, and says where it ends.
pub type Step = move(Direction) | link(Cell) | arrived | unreachable

// `cells` are the ones that are entered, or just the waypoints among them, so they end with the
// goal and leave out the start. `link_steps` has the positions in `cells` of those that are entered
// by a link, in order.
pub data Route { cells: List<Cell>, cost: Int, link_steps: List<Int> = [] }

pub data TooManyRuns { limit: Int }

TooManyRuns is Shown {
  fn text(self) -> Text { "the table would have too many runs: the limit is {@limit}" }
}

// A tile's place in the order, and its row's handle on the shelf.
data Seat { region: u32, rank: u32 where it < grids.max_tiles, row: u32 }

// Each open tile has a row, which covers the network if its region is in that, and otherwise just
// its region. It's empty if there's no way out. The rows of the links' starts are in `link_rows`,
// in the order of the map's links, and are empty on the shelf.
pub type Table {
  pub readonly grid: Grid,
  seats: List<Seat>,
  shelf: Shelf,
  network: Network,
  link_rows: List<List<LinkRun>>,
} where seats.size == grid.costs.size
  claim tells_reach(@grid, @seats, @network)
  claim every tile, seat in @seats {
    seat.region == no_region or steers(@grid, @seats, @shelf, @network, tile, seat.row)
  }
  claim @link_rows.size == @grid.links.size and every number, link in @grid.links {
    steers_from_link(@grid, link.start, @link_rows[number])
  }

// Makes a table whose shelved rows have the sizes that `run_count` gives, and the runs that `read`
// copies out. Both take a tile. Returns none unless each row has an allowed move for each
// destination.
fn Table.of(
  grid: Grid,
  order: Order,
  take network: Network,
  take of_links: List<List<LinkRun>>,
  run_count: fn(Size) -> Size,
  read: pure fn(Size, edit [Run]),
) -> Table? {
  proved require order.lists_tiles_of(grid) and order.tells_reach_in(grid)
  proved require network.tells_reach_in(grid, order) and network.ranks_tiles_of(order)

  if not are_usable(grid, order, network, of_links) { return none }

  // Rows are shelved in the order of their tiles, so that a character's next one is near its last.
  tiles = order.regions.flatten()
  shapes = tiles.map(tile => Shape {
    run_count: if grid.link_number(tile) is none { u32(run_count(tile)) } else { 0 },
    rank_count: u32(network.rank_count(order, order.places[tile].region)),
    allowed: graph.allowed_moves(grid, tile),
  })

  for row, tile in tiles {
    if grid.link_number(tile) is not none { continue }
    if (shapes[row].run_count == 0) != (order.region_size(tile) == 1) { return none }
  }

  (shelf, handles) = try Shelf.of(shapes, (row, edit out) => {
    if not out.is_empty() { read(tiles[row], edit out) }
  })

  var seats = order.places.map(place => Seat {
    region: place.region,
    rank: u32(network.first_rank(place.region) + place.rank),
    row: 0,
  })

  prove every row, tile in tiles { steers_in(grid, order, shelf, network, tile, handles[row]) } by {
    held_row_steers(grid, order, shelf, network, tile, handles[row], shapes[row])
  }

  for row, tile in tiles {
    invariant every done in tiles[..row] {
      steers_in(grid, order, shelf, network, done, seats[done].row)
    }

    seats[tile].row = handles[row]
  }

  proof seats_keep_the_order(grid, order, seats, shelf, network)
  Table { grid, seats, shelf, network, link_rows: of_links }
}

// Whether each link's start has a row, with an allowed move for each destination.
fn are_usable(grid: Grid, order: Order, network: Network, of_links: [List<LinkRun>]) -> Bool {
  claim if result {
    of_links.size == grid.links.size
      and every number, link in grid.links { steers_from_link(grid, link.start, of_links[number]) }
  }

  if of_links.size != grid.links.size { return false }
  for number, link in grid.links {
    tile = grid.tile_at(link.start) else panic("a link starts on the map")
    rank_count = network.rank_count(order, order.places[tile].region)
    if not link_rows.is_usable(of_links[number], graph.allowed_moves(grid, tile), rank_count) {
      return false
    }
  }

  true
}

// The time that this takes grows a little more slowly than the square of the tiles in a region,
// or in all the regions that links join.
pub fn Table.build(take grid: Grid) -> Table {
  Table.build_within(grid, Int.max_value()) catch _ {
    panic("a table has at most one run for each pair of tiles")
  }
}

// The same, unless the table's `run_count` would be above the limit. It then stops early, having
// kept at most twice that many runs.
pub fn Table.build_within(take grid: Grid, run_limit: Int) -> Table fails TooManyRuns {
  order = Order.of(grid)
  network = Network.of(grid, order)
  built = find_rows(grid, order, network, run_limit) else fail TooManyRuns { limit: run_limit }

  var shelves = List<Shelf>(), locations = List.filled(grid.costs.size, Location {})
  var of_links = List.filled(grid.links.size, List<LinkRun>())
  for piece in take built {
    Section { rows, tiles, .. } = take piece.rows
    for batch in take rows.into_batches() {
      for (i, row) in batch.link_rows {
        of_links[grid.link_number(tiles[batch.start + i]) else panic("a link starts there")] = row
      }

      for i, handle in batch.handles {
        locations[tiles[batch.start + i]] = Location {
          shelf: u32(shelves.size),
          handle,
          run_count: batch.shapes[i].run_count,
        }
      }

      shelves.push(take batch.shelf)
    }
  }

  Table.of(
    grid,
    order,
    network,
    of_links,
    tile => locations[tile].run_count,
    (tile, edit out) => shelves[locations[tile].shelf].read(locations[tile].handle, edit out),
  ) else panic("a build gives each destination an allowed move")
}

// The work on one region's rows, or on all of the network's if that's its first member. `tiles` has
// the tile of each node.
data Section { region: u32, rows: GraphRows = GraphRows.new(), tiles: List<u32> = [] }

// Works out all of a map's rows, unless they have more runs than the limit.
fn find_rows(
  grid: Grid,
  order: Order,
  network: Network,
  run_limit: Int,
) -> List<Budgeted<Section>>? {
  if run_limit < 0 { return none }

  var pieces = List<Budgeted<Section>>()
  if network.regions.first() is some(region) {
    pieces.push(Budgeted.new(network.rank_count(order, region), Section { region }))
  }

  for number, tiles in order.regions {
    region = u32(number)
    if tiles.size == 1 or network.member(region) is not none { continue }
    pieces.push(Budgeted.new(tiles.size, Section { region }))
  }

  run_count = Budget.of(run_limit).spend(edit pieces, (_, edit section, share) => {
    graph = if network.member(section.region) is none {
      Graph.of_region(grid, order.regions[section.region], order.places)
    } else {
      Graph.of_network(grid, order, network)
    }

    counted = section.rows.fill(graph, share)
    section.tiles = take graph.tiles
    counted
  })

  if run_count > run_limit { none } else { pieces }
}

// Where a build has put a tile's row, if it has any runs.
data Location { shelf: u32 = 0, handle: u32 = 0, run_count: u32 = 0 }

// Returns the first move of a cheapest route. No route starts or ends in a wall or off the map.
pub inline fn Table.next_step(self, from: Cell, goal: Cell) -> Step {
  claim (result is :unreachable) == not @can_reach(from, goal)
  claim (result is :arrived) == (from == goal and @can_reach(from, goal))
  claim if result is :move(direction) { is_allowed(@grid, from, direction) }
  claim if result is :link(end) { walks.is_link(@grid, from, end) }
  claim never allocates
  claim never panics
  claim terminates

  from_tile = @grid.tile_at(from) else return :unreachable
  goal_tile = @grid.tile_at(goal) else return :unreachable
  (here, there) = (@seats[from_tile], @seats[goal_tile])
  if not @network.leads(here.region, there.region) { return :unreachable }
  if from_tile == goal_tile { return :arrived }
  @stored_step(from_tile, there.rank)
}

// Returns the move that a tile's row has for the destination with this rank.
inline fn Table.stored_step(self, tile: Size, rank: Rank) -> Step {
  proved require tile < @seats.size and @seats[tile].region != no_region
  proved require @grid.link_number(tile) is not none or @shelf.can_look_up(@seats[tile].row, rank)
  claim result is :move(_) | :link(_)
  claim if result is :move(direction) { is_allowed(@grid, @grid.cell_at(tile), direction) }
  claim if result is :link(end) { walks.is_link(@grid, @grid.cell_at(tile), end) }
  claim never panics

  number = @grid.link_number(tile) else return :move(@shelf.look_up(@seats[tile].row, rank))
  @step_from_link(number, rank)
}

// This isn't inlined into callers, or they'd be told that its guards could panic.
fn Table.step_from_link(self, number: Size, rank: Rank) -> Step {
  move = link_rows.look_up(@link_rows[number], rank)
  if move == link_rows.by_link {
    :link(@grid.links[number].end)
  } else {
    :move(Direction.all[move])
  }
}

// Whether there's a route, which needn't mean that there's one back. This takes constant time, and
// reads no row.
pub fn Table.can_reach(self, from: Cell, goal: Cell) -> Bool {
  claim result == is_reachable(@grid, from, goal)
  claim never panics

  from_tile = @grid.tile_at(from) else return false
  goal_tile = @grid.tile_at(goal) else return false
  @network.leads(@seats[from_tile].region, @seats[goal_tile].region)
}

// The number of runs in all the rows. Each takes four bytes when it's saved.
pub fn Table.run_count(self) -> Size { @shelf.run_count() + @link_rows.sum(row => row.size) }

fn Table.row_size(self, tile: Size) -> Size {
  if @grid.link_number(tile) is some(number) { return @link_rows[number].size }
  if @seats[tile].region == no_region { 0 } else { @shelf.size_of(@seats[tile].row) }
}
