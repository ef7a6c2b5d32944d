// Why two tiles are in one region exactly when a walk without links leads from one to the other.

part of order

// Whether `places` and `regions` say the same.
pub spec fn is_listed(places: [Place], regions: [List<u32>]) -> Bool {
  (every tile, place in places {
    place.region == no_region
      or place.region < regions.size
        and place.rank < regions[place.region].size
        and regions[place.region][place.rank] == tile
  })
    and regions.size < no_region
    and every region, tiles in regions {
      every rank, tile in tiles {
        tile < places.size and places[tile].region == region and places[tile].rank == rank
      }
    }
}

spec fn is_open_tile(grid: Grid, tile: Int) -> Bool {
  0 <= tile < grid.costs.size and grid.costs[tile] != wall
}

// Whether a straight step leads from one tile to the other.
spec fn is_beside(grid: Grid, a: Int, b: Int) -> Bool {
  opaque
  is_open_tile(grid, a)
    and is_open_tile(grid, b)
    and (grid.cell_at(a).x - grid.cell_at(b).x).abs()
        + (grid.cell_at(a).y - grid.cell_at(b).y).abs()
      == 1
}

// The open tile that's next to this one in the nth direction, or else -1.
spec fn tile_toward(grid: Grid, tile: Int, n: Int) -> Int {
  opaque

  claim result == -1 or is_open_tile(grid, result)

  if not (0 <= tile < grid.costs.size and 0 <= n < 4) { return -1 }
  next = grid.tile_at(grid.cell_at(tile).moved(Direction.all[n])) else return -1
  if grid.costs[next] != wall { next } else { -1 }
}

proof fn beside_is_one_way(grid: Grid, tile: Int) {
  require is_open_tile(grid, tile)
  claim every other: Int {
    is_beside(grid, tile, other)
      == (other >= 0
        and (tile_toward(grid, tile, 0) == other
          or tile_toward(grid, tile, 1) == other
          or tile_toward(grid, tile, 2) == other
          or tile_toward(grid, tile, 3) == other))
  }
}

spec fn tile_reaches(grid: Grid, from: Int, goal: Int) -> Bool {
  is_open_tile(grid, from)
    and is_open_tile(grid, goal)
    and is_walkable(grid, grid.cell_at(from), grid.cell_at(goal))
}

// No step leaves a region.
spec fn is_closed(grid: Grid, places: [Place]) -> Bool {
  every a in 0..places.size {
    every b in 0..places.size {
      if is_beside(grid, a, b) { places[a].region == places[b].region }
    }
  }
}

// A region's first tile reaches all of the others.
spec fn is_joined(grid: Grid, regions: [List<u32>]) -> Bool {
  every tiles in regions {
    every tile in tiles { tile_reaches(grid, tiles[0], tile) }
  }
}

// `after` is `before`, with `tiles` placed in `region`. They had no places, and `first` reaches
// them.
spec fn is_flooded(
  grid: Grid,
  before: [Place],
  after: [Place],
  tiles: [u32],
  first: Int,
  region: u32,
) -> Bool {
  before.size == after.size
    and (every tile, place in after {
      place == before[tile]
        or place.region == region and place.rank < tiles.size and tiles[place.rank] == tile
    })
    and every rank, tile in tiles {
      tile < after.size
        and before[tile].region == no_region
        and after[tile].region == region
        and after[tile].rank == rank
        and tile_reaches(grid, first, tile)
    }
}

proof fn flood_adds_a_region(
  grid: Grid,
  before: [Place],
  regions: [List<u32>],
  after: [Place],
  tiles: [u32],
  first: Int,
) {
  require regions.size + 1 < no_region
  require is_listed(before, regions) and is_closed(grid, before) and is_joined(grid, regions)
  require is_flooded(grid, before, after, tiles, first, u32(regions.size))
  require every tile in tiles {
    every other in 0..after.size {
      if is_beside(grid, tile, other) { after[other].region != no_region }
    }
  }

  claim is_listed(after, regions + [tiles])
  claim is_closed(grid, after)
  claim is_joined(grid, regions + [tiles])

  prove every a: Int {
    every b: Int { is_beside(grid, a, b) == is_beside(grid, b, a) }
  }

  prove every tile in tiles { tile_reaches(grid, tiles[0], tile) } by {
    walks.walks_by_way_of(grid, grid.cell_at(first), grid.cell_at(tiles[0]), grid.cell_at(tile))
  }
}

proof fn step_stays_in_region(grid: Grid, places: [Place], from: Cell, to: Cell) {
  require places.size == grid.costs.size and is_closed(grid, places) and is_step(grid, from, to)
  claim region_at(grid, places, from) == region_at(grid, places, to)

  // A diagonal step could be taken as two straight ones.
  (a, corner, b) =
    (from.y * grid.width + from.x, from.y * grid.width + to.x, to.y * grid.width + to.x)
  prove grid.cell_at(a) == from and grid.cell_at(b) == to
  prove grid.cell_at(corner) == Cell { x: to.x, y: from.y }

  // These are those two.
  prove (a == corner or is_beside(grid, a, corner)) and (corner == b or is_beside(grid, corner, b))
}

proof fn walk_stays_in_region(grid: Grid, places: [Place], cells: [Cell], from: Cell, goal: Cell) {
  require places.size == grid.costs.size and is_closed(grid, places)
  require walks.leads(grid, cells, from, goal, [])
  decreases cells.size
  claim region_at(grid, places, from) == region_at(grid, places, goal)

  if cells.size > 1 {
    walk_stays_in_region(grid, places, cells[..cells.size - 1], from, cells[cells.size - 2])
    step_stays_in_region(grid, places, cells[cells.size - 2], goal)
  }
}

proof fn regions_tell_reach(grid: Grid, order: Order) {
  require order.lists_tiles_of(grid)
  require is_closed(grid, order.places) and is_joined(grid, order.regions)
  claim order.tells_reach_in(grid)

  prove every from: Cell {
    every goal: Cell {
      region = region_at(grid, order.places, from)
      is_walkable(grid, from, goal)
        == (region != no_region and region == region_at(grid, order.places, goal))
    }
  } by {
    region = region_at(grid, order.places, from)
    prove every walk: walks.Walk {
      if walks.leads(grid, walk.cells, from, goal, []) {
        region != no_region and region == region_at(grid, order.places, goal)
      }
    } by {
      walk_stays_in_region(grid, order.places, walk.cells, from, goal)
    }

    if region != no_region and region == region_at(grid, order.places, goal) {
      hub = order.regions[region][0]
      walks.walks_by_way_of(grid, grid.cell_at(hub), from, goal)
    }
  }
}
