// What every table is known to have, whether it was built or loaded.

part of firststep

spec fn seated_region(grid: Grid, seats: [Seat], cell: Cell) -> u32 {
  tile = grid.tile_at(cell) else return no_region
  if tile < seats.size { seats[tile].region } else { no_region }
}

// Whether two cells are in one region exactly when a walk leads from the first to the second.
spec fn tells_reach(grid: Grid, seats: [Seat]) -> Bool {
  every from: Cell {
    every goal: Cell {
      region = seated_region(grid, seats, from)
      is_reachable(grid, from, goal)
        == (region != no_region and region == seated_region(grid, seats, goal))
    }
  }
}

// Whether the row at this handle only has moves that the map allows from this tile.
spec fn has_allowed_row(grid: Grid, shelf: Shelf, tile: Int, handle: Int) -> Bool {
  0 <= tile < grid.costs.size and shelf.has_row(handle) and every run in shelf.row(handle) {
    is_allowed(grid, grid.cell_at(tile), runs.direction_of(run))
  }
}

// Whether that row can also be searched for each other tile of the region.
spec fn steers(grid: Grid, seats: [Seat], shelf: Shelf, tile: Int, handle: Int) -> Bool {
  has_allowed_row(grid, shelf, tile, handle) and tile < seats.size and every other, seat in seats {
    if other != tile and seat.region == seats[tile].region { shelf.can_look_up(handle, seat.rank) }
  }
}

// The same, before there are any seats.
spec fn steers_in(grid: Grid, order: Order, shelf: Shelf, tile: Int, handle: Int) -> Bool {
  opaque
  has_allowed_row(grid, shelf, tile, handle)
    and tile < order.places.size
    and every other, place in order.places {
      if other != tile and place.region == order.places[tile].region {
        shelf.can_look_up(handle, place.rank)
      }
    }
}

spec fn are_placed_as(seats: [Seat], order: Order) -> Bool {
  seats.size == order.places.size and every tile, place in order.places {
    seats[tile].region == place.region and seats[tile].rank == place.rank
  }
}

proof fn held_row_steers(
  grid: Grid,
  order: Order,
  shelf: Shelf,
  tile: Size,
  handle: Size,
  shape: Shape,
) {
  require order.lists_tiles_of(grid)
    and tile < grid.costs.size
    and order.places[tile].region != no_region
  require shelf.holds(handle, shape) and (shape.run_count == 0) == (shape.rank_count == 1)
  require shape.rank_count == order.regions[order.places[tile].region].size <= grids.max_tiles
  require every direction: Direction {
    runs.has_move(shape.allowed, direction) == is_allowed(grid, grid.cell_at(tile), direction)
  }

  claim steers_in(grid, order, shelf, tile, handle)
}

proof fn is_in_flattened(regions: [List<u32>], region: Int, rank: Int) {
  require 0 <= region < regions.size and 0 <= rank < regions[region].size
  claim regions.flatten().has(regions[region][rank])
}

proof fn seats_keep_the_order(grid: Grid, order: Order, seats: [Seat], shelf: Shelf) {
  require order.tells_reach_in(grid) and are_placed_as(seats, order)
  require every tile, seat in seats {
    seat.region == no_region or steers_in(grid, order, shelf, tile, seat.row)
  }

  claim tells_reach(grid, seats)
  claim every tile, seat in seats {
    seat.region == no_region or steers(grid, seats, shelf, tile, seat.row)
  }
}

// Whether `cells` lead from `from` to `at` at this cost, by the stored moves toward `goal`.
spec fn Table.has_walked(self, cells: [Cell], from: Cell, at: Cell, goal: Cell, cost: Int) -> Bool {
  opaque
  walks.leads(@grid, cells, from, at)
    and cost == walks.cost_of_walk(@grid, cells)
    and @follows_moves(cells, goal)
}

proof fn walks_on(
  paths: Table,
  cells: [Cell],
  from: Cell,
  at: Cell,
  direction: Direction,
  goal: Cell,
  cost: Int,
) {
  spec grid = paths.grid
  spec next = at.moved(direction)

  require paths.next_step(at, goal) == :move(direction)
  require paths.has_walked(cells, from, at, goal, cost)

  claim grid.tile_at(next) is some(tile)
    and paths.has_walked(
      cells + [next],
      from,
      next,
      goal,
      cost + direction.length * grid.costs[tile],
    )
  claim paths.can_reach(next, goal)

  walks.reaches_further(grid, at, at, next)
}
