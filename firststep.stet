// Tables of the best first move between every pair of cells on a fixed tile map.
//
// Build a Table once for a map. After that, `next_step` steers a character with one binary search,
// and no search of the map.

pub module

part routes, waypoints, saving, proofs/firststep, proofs/waypoints

import crc
import cursor
import parallel
import ./budget { Budget, Budgeted }
import ./graph { Graph }
import ./grid as grids
import ./link_rows { LinkRun }
import ./network as networks { Network }
import ./order as orders { Order, no_region }
import ./rows { Batch, GraphRows }
import ./runs { Rank }
import ./shelf { Shape, Shelf }
import ./store { Slot, Store }
import ./walks { is_allowed, is_reachable }

pub type BadGrid = grids.BadGrid
pub type BadLink = grids.BadLink
pub type Cell = grids.Cell
pub type Direction = grids.Direction
pub type Grid = grids.Grid
pub type Link = grids.Link
pub type LinkFault = grids.LinkFault
pub type Movement = grids.Movement

// `:link` means to take the link that starts at the character's cell, and says where it ends.
pub type Step = move(Direction) | link(Cell) | arrived | unreachable

// `cells` are the ones that are entered, or just the waypoints among them, so they end with the
// goal and leave out the start. `link_steps` has the positions in `cells` of those that are entered
// by a link, in order.
pub data Route { cells: List<Cell>, cost: Int, link_steps: List<Int> = [] }

pub data TooManyRuns { limit: Int }

TooManyRuns is Shown {
  fn text(self) -> Text { "the table would have too many runs: the limit is {@limit}" }
}

// A tile's place in the order, and its row's handle if that's on the shelf.
data Seat { region: u32, rank: u32 where it < grids.max_tiles, row: u32 }

// Each open tile has a row, which covers the network if its region is in that, and otherwise just
// its region. It's empty if there's no way out. The rows of the links' starts are stored in the
// order of the map's links.
pub type Table { pub readonly grid: Grid, seats: List<Seat>, store: Store, network: Network }
  where seats.size == grid.costs.size
  claim tells_reach(@grid, @seats, @network)
  claim every tile, seat in @seats {
    if seat.region != no_region and @grid.link_number(tile) is none {
      steers(@grid, @seats, @store.shelf, @network, tile, seat.row)
    }
  }
  claim steer_from_links(@grid, @store.link_start_rows)

// Makes a table whose rows have the sizes that `run_count` gives, and the runs that `read` copies
// out. Both take a tile. Returns none unless each row has an allowed move for each destination.
fn Table.of(
  grid: Grid,
  order: Order,
  take network: Network,
  run_count: fn(Size) -> Size,
  read: pure fn(Size, edit [u32]),
) -> Table? {
  proved require order.lists_tiles_of(grid) and order.tells_reach_in(grid)
  proved require network.tells_reach_in(grid, order) and network.ranks_tiles_of(order)

  link_start_rows = try read_link_starts(grid, order, network, run_count, read)

  // The others are shelved in the order of their tiles, so that a character's next row is near its
  // last.
  tiles = order.regions.flatten().filter(tile => grid.link_number(tile) is none)
  shapes = tiles.map(tile => Shape {
    run_count: u32(run_count(tile)),
    rank_count: u32(network.rank_count(order, order.places[tile].region)),
    allowed: graph.allowed_moves(grid, tile),
  })

  for row, tile in tiles {
    if (shapes[row].run_count == 0) != (order.region_size(tile) == 1) { return none }
  }

  (shelf, handles) = try Shelf.of(shapes, (row, edit out) => read(tiles[row], edit out))
  var seats = order.places.map(place => Seat {
    region: place.region,
    rank: u32(network.first_rank(place.region) + place.rank),
    row: 0,
  })

  prove every row, tile in tiles { steers_in(grid, order, shelf, network, tile, handles[row]) } by {
    held_row_steers(grid, order, shelf, network, tile, handles[row], shapes[row])
  }

  for row, tile in tiles {
    invariant every done in tiles[..row] {
      steers_in(grid, order, shelf, network, done, seats[done].row)
    }

    seats[tile].row = handles[row]
  }

  proof seats_keep_the_order(grid, order, seats, shelf, network)
  Table { grid, seats, store: Store { shelf, link_start_rows }, network }
}

// Returns the row of each link's start, or none unless each has an allowed move for each
// destination.
fn read_link_starts(
  grid: Grid,
  order: Order,
  network: Network,
  run_count: fn(Size) -> Size,
  read: pure fn(Size, edit [u32]),
) -> List<List<LinkRun>>? {
  claim if result is some(rows) { steer_from_links(grid, rows) }

  var rows = List<List<LinkRun>>()
  for link in grid.links {
    tile = grid.tile_at(link.start) else panic("a link starts on the map")
    var row = List.filled(run_count(tile), u32(0))
    read(tile, edit row)
    rank_count = network.rank_count(order, order.places[tile].region)
    if not link_rows.is_usable(row, graph.allowed_moves(grid, tile), rank_count) { return none }
    rows.push(row)
  }

  rows
}

// The time that this takes grows a little more slowly than the square of the tiles in a region,
// or in all the regions that links join.
pub fn Table.build(take grid: Grid) -> Table {
  Table.build_within(grid, Int.max_value()) catch _ {
    panic("a table has at most one run for each pair of tiles")
  }
}

// The same, unless the table's `run_count` would be above the limit. It then stops early, having
// kept at most twice that many runs.
pub fn Table.build_within(take grid: Grid, run_limit: Int) -> Table fails TooManyRuns {
  order = Order.of(grid)
  network = Network.of(grid, order)
  built = find_rows(grid, order, network, run_limit) else fail TooManyRuns { limit: run_limit }

  var batches = List<Batch>()
  for graph in take built { batches.append(graph.rows.into_batches()) }

  var locations = List<Location?>.filled(grid.costs.size, none)
  for number, batch in batches {
    for i, entry in batch.entries {
      locations[entry.tile] = Location { batch: u32(number), entry: u32(i) }
    }
  }

  rows = MapRows { batches, locations }
  Table.of(
    grid,
    order,
    network,
    tile => rows.size_of(tile),
    (tile, edit out) => rows.read(tile, edit out),
  ) else panic("a build gives each destination an allowed move")
}

// Works out the rows of each of a map's graphs, unless they have more runs than the limit.
fn find_rows(
  grid: Grid,
  order: Order,
  network: Network,
  run_limit: Int,
) -> List<Budgeted<GraphRows>>? {
  if run_limit < 0 { return none }

  regions = first_regions(order, network)
  var graphs =
    regions.map(region => Budgeted.new(network.rank_count(order, region), GraphRows.new()))
  run_count = Budget.of(run_limit).spend(edit graphs, (number, edit rows, share) => {
    region = regions[number]
    graph = if network.member(region) is none {
      Graph.of_region(grid, order.regions[region], order.places)
    } else {
      Graph.of_network(grid, order, network)
    }

    rows.fill(graph, share)
  })

  if run_count > run_limit { none } else { graphs }
}

// Lists the first region of each graph. The network is one graph, and so is each other region,
// unless it's a lone tile.
fn first_regions(order: Order, network: Network) -> List<u32> {
  var regions = copy network.regions.first_items(1)
  for number, tiles in order.regions {
    region = u32(number)
    if tiles.size > 1 and network.member(region) is none { regions.push(region) }
  }

  regions
}

// All of a map's rows, still in the batches that they were found in. `locations` is indexed by
// tile, and has none for a tile with no way out.
type MapRows { batches: List<Batch>, locations: List<Location?> }

data Location { batch: u32, entry: u32 }

// Returns the number of runs in a tile's row.
fn MapRows.size_of(self, tile: Size) -> Size {
  at = @locations[tile] else return 0
  @batches[at.batch].entries[at.entry].run_count
}

// Copies out the runs of a tile's row.
fn MapRows.read(self, tile: Size, edit out: [u32]) {
  at = @locations[tile] else return
  batch = @batches[at.batch]
  batch.store.read(batch.entries[at.entry].slot, edit out)
}

// Returns the first move of a cheapest route. No route starts or ends in a wall or off the map.
pub inline fn Table.next_step(self, from: Cell, goal: Cell) -> Step {
  claim (result is :unreachable) == not @can_reach(from, goal)
  claim (result is :arrived) == (from == goal and @can_reach(from, goal))
  claim if result is :move(direction) { is_allowed(@grid, from, direction) }
  claim if result is :link(end) { walks.is_link(@grid, from, end) }
  claim never allocates
  claim never panics
  claim terminates

  from_tile = @grid.tile_at(from) else return :unreachable
  goal_tile = @grid.tile_at(goal) else return :unreachable
  (here, there) = (@seats[from_tile], @seats[goal_tile])
  if not @network.leads(here.region, there.region) { return :unreachable }
  if from_tile == goal_tile { return :arrived }
  @stored_step(from_tile, there.rank)
}

// Returns the move that a tile's row has for the destination with this rank.
inline fn Table.stored_step(self, tile: Size, rank: Rank) -> Step {
  proved require tile < @seats.size and @seats[tile].region != no_region
  proved require @grid.link_number(tile) is not none
    or @store.shelf.can_look_up(@seats[tile].row, rank)
  claim result is :move(_) | :link(_)
  claim if result is :move(direction) { is_allowed(@grid, @grid.cell_at(tile), direction) }
  claim if result is :link(end) { walks.is_link(@grid, @grid.cell_at(tile), end) }
  claim never panics

  number = @grid.link_number(tile) else return :move(@store.shelf.look_up(@seats[tile].row, rank))
  @step_from_link(number, rank)
}

// This isn't inlined into callers, or they'd be told that its guards could panic.
fn Table.step_from_link(self, number: Size, rank: Rank) -> Step {
  move = link_rows.look_up(@store.link_start_rows[number], rank)
  if move == link_rows.by_link {
    :link(@grid.links[number].end)
  } else {
    :move(Direction.all[move])
  }
}

// Whether there's a route, which needn't mean that there's one back. This takes constant time, and
// reads no row.
pub fn Table.can_reach(self, from: Cell, goal: Cell) -> Bool {
  claim result == is_reachable(@grid, from, goal)
  claim never panics

  from_tile = @grid.tile_at(from) else return false
  goal_tile = @grid.tile_at(goal) else return false
  @network.leads(@seats[from_tile].region, @seats[goal_tile].region)
}

// The number of runs in all the rows. Each takes four bytes when it's saved.
pub fn Table.run_count(self) -> Size { @store.run_count() }

// Returns where a tile's row is stored, or none for a wall.
inline fn Table.slot_of(self, tile: Size) -> Slot? {
  if @grid.link_number(tile) is some(number) { return :link_start(u32(number)) }
  if @seats[tile].region == no_region { none } else { :shelved(@seats[tile].row) }
}

fn Table.row_size(self, tile: Size) -> Size { @store.size_of(@slot_of(tile) else return 0) }
