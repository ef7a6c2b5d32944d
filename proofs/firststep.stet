// What every table is known to have, whether it was built or loaded.

part of firststep

spec fn seated_region(grid: Grid, seats: [Seat], cell: Cell) -> u32 {
  tile = grid.tile_at(cell) else return no_region
  if tile < seats.size { seats[tile].region } else { no_region }
}

// Whether one cell's region leads to another's exactly when some mix of walking and links does.
spec fn tells_reach(grid: Grid, seats: [Seat], network: Network) -> Bool {
  every from: Cell {
    every goal: Cell {
      is_reachable(grid, from, goal)
        == network.leads(seated_region(grid, seats, from), seated_region(grid, seats, goal))
    }
  }
}

// Whether the row at this handle only has moves that the map allows from this tile.
spec fn has_allowed_row(grid: Grid, shelf: Shelf, tile: Int, handle: Int) -> Bool {
  0 <= tile < grid.costs.size and shelf.has_row(handle) and every run in shelf.row(handle) {
    is_allowed(grid, grid.cell_at(tile), runs.direction_of(run))
  }
}

// Whether that row can also be searched for each other tile that can be reached.
spec fn steers(
  grid: Grid,
  seats: [Seat],
  shelf: Shelf,
  network: Network,
  tile: Int,
  handle: Int,
) -> Bool {
  has_allowed_row(grid, shelf, tile, handle) and tile < seats.size and every other, seat in seats {
    if other != tile and network.leads(seats[tile].region, seat.region) {
      shelf.can_look_up(handle, seat.rank)
    }
  }
}

// Whether a link's start has a row that only takes the link, or steps that the map allows from
// there.
spec fn steers_from_link(grid: Grid, start: Cell, row: [LinkRun]) -> Bool {
  opaque
  row.size > 0
    and link_rows.start_of(row[0]) == 0
    and link_rows.is_ascending(row)
    and every run in row {
      move = link_rows.move_of(run)
      move == link_rows.by_link
        or move < link_rows.by_link and is_allowed(grid, start, Direction.all[move])
    }
}

spec fn steer_from_links(grid: Grid, rows: [List<LinkRun>]) -> Bool {
  rows.size == grid.links.size
    and every number, link in grid.links { steers_from_link(grid, link.start, rows[number]) }
}

// The same as `steers`, before there are any seats.
spec fn steers_in(
  grid: Grid,
  order: Order,
  shelf: Shelf,
  network: Network,
  tile: Int,
  handle: Int,
) -> Bool {
  opaque
  has_allowed_row(grid, shelf, tile, handle)
    and tile < order.places.size
    and every other, place in order.places {
      if other != tile
          and network.leads(order.places[tile].region, place.region)
          and network.first_rank(place.region) + place.rank < grids.max_tiles {
        shelf.can_look_up(handle, network.first_rank(place.region) + place.rank)
      }
    }
}

spec fn are_placed_as(seats: [Seat], order: Order, network: Network) -> Bool {
  seats.size == order.places.size and every tile, place in order.places {
    seats[tile].region == place.region
      and seats[tile].rank == network.first_rank(place.region) + place.rank
  }
}

proof fn held_row_steers(
  grid: Grid,
  order: Order,
  shelf: Shelf,
  network: Network,
  tile: Size,
  handle: Size,
  shape: Shape,
) {
  require order.lists_tiles_of(grid)
    and tile < grid.costs.size
    and order.places[tile].region != no_region
  require order.tells_reach_in(grid)
    and network.tells_reach_in(grid, order)
    and network.ranks_tiles_of(order)
  require shelf.holds(handle, shape)
  require grid.link_number(tile) is none
  require (shape.run_count == 0) == (order.region_size(tile) == 1)
  require shape.rank_count == network.rank_count(order, order.places[tile].region)
  require every direction: Direction {
    runs.has_move(shape.allowed, direction) == is_allowed(grid, grid.cell_at(tile), direction)
  }

  claim steers_in(grid, order, shelf, network, tile, handle)

  prove every other, place in order.places {
    if other != tile and network.leads(order.places[tile].region, place.region) {
      shape.run_count > 0 and network.first_rank(place.region) + place.rank < shape.rank_count
    }
  } by {
    has_way_out(grid, order, tile, grid.cell_at(other))
  }
}

// A tile that reaches another, and isn't a link's start, isn't alone in its region.
proof fn has_way_out(grid: Grid, order: Order, tile: Size, goal: Cell) {
  require order.lists_tiles_of(grid) and order.tells_reach_in(grid)
  require tile < grid.costs.size and order.places[tile].region != no_region
  require grid.link_number(tile) is none and goal != grid.cell_at(tile)
  require is_reachable(grid, grid.cell_at(tile), goal)
  claim order.region_size(tile) > 1

  from = grid.cell_at(tile)
  prove every walk: walks.Walk {
    if walks.leads(grid, walk.cells, from, goal, walk.link_steps) { order.region_size(tile) > 1 }
  } by {
    networks.step_keeps_region(grid, order, from, walk.cells[1])
  }
}

proof fn seats_keep_the_order(
  grid: Grid,
  order: Order,
  seats: [Seat],
  shelf: Shelf,
  network: Network,
) {
  require network.tells_reach_in(grid, order) and are_placed_as(seats, order, network)
  require every tile, seat in seats {
    if seat.region != no_region and grid.link_number(tile) is none {
      steers_in(grid, order, shelf, network, tile, seat.row)
    }
  }

  claim tells_reach(grid, seats, network)
  claim every tile, seat in seats {
    if seat.region != no_region and grid.link_number(tile) is none {
      steers(grid, seats, shelf, network, tile, seat.row)
    }
  }
}

// Whether `cells` lead from `from` to `at` at this cost, by the stored moves toward `goal`.
spec fn Table.has_walked(
  self,
  cells: [Cell],
  link_steps: [Int],
  from: Cell,
  at: Cell,
  goal: Cell,
  cost: Int,
) -> Bool {
  opaque
  walks.leads(@grid, cells, from, at, link_steps)
    and cost == walks.cost_of_walk(@grid, cells, link_steps)
    and @follows_moves(cells, goal, link_steps)
    and are_steps_of(link_steps, cells)
}

proof fn walks_on(
  paths: Table,
  cells: [Cell],
  link_steps: [Int],
  from: Cell,
  at: Cell,
  direction: Direction,
  goal: Cell,
  cost: Int,
) {
  spec grid = paths.grid
  spec next = at.moved(direction)

  require paths.next_step(at, goal) == :move(direction)
  require paths.has_walked(cells, link_steps, from, at, goal, cost)

  claim grid.tile_at(next) is some(tile)
    and paths.has_walked(
      cells + [next],
      link_steps,
      from,
      next,
      goal,
      cost + direction.length * grid.costs[tile],
    )
  claim paths.can_reach(next, goal)

  walks.step_keeps_reach(grid, at, next, goal)
}

proof fn links_on(
  paths: Table,
  cells: [Cell],
  link_steps: [Int],
  from: Cell,
  link: Link,
  goal: Cell,
  cost: Int,
) {
  spec more = link_steps + [cells.size - 1]

  require paths.next_step(link.start, goal) == :link(link.end)
  require walks.link_from(paths.grid, link.start) == link
  require paths.has_walked(cells, link_steps, from, link.start, goal, cost)

  claim paths.has_walked(cells + [link.end], more, from, link.end, goal, cost + link.cost)

  prove every i in 0..cells.size - 1 { more.has(i) == link_steps.has(i) }
}
