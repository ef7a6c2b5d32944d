// Divides a map's open tiles into regions that are cut off from each other, and puts each region's
// tiles in the order that its rows use.
//
// Rows are short if tiles that are close by foot are close in the order. A Hilbert curve does that
// on open ground, but it jumps through walls, which is costly in rooms and mazes. So this floods
// each region instead, and always takes the step that stays within the smallest block of the curve.
// The tiles that are connected inside any block then come out together.

import ./grid { Cell, Direction, Grid, wall }

// The region of a wall.
pub const no_region: u32 = 0xffff_ffff

// A tile's rank is its position in its region's order.
pub data Place { region: u32, rank: u32 }

// `places` is indexed by tile, and each of `regions` lists its tiles by rank.
pub data Order { places: List<Place>, regions: List<List<u32>> }

pub fn Order.of(grid: Grid) -> Order {
  var places = List.filled(grid.costs.size, Place { region: no_region, rank: 0 })
  var regions = List<List<u32>>()
  for tile, cost in grid.costs {
    if cost != wall and places[tile].region == no_region {
      regions.push(flood(grid, tile, u32(regions.size), edit places))
    }
  }

  Order { places, regions }
}

// Returns the number of tiles in an open tile's region.
pub fn Order.region_size(self, tile: Size) -> Size { @regions[@places[tile].region].size }

// Gives a place to each tile that can be reached from `first`, and returns those tiles in order.
fn flood(grid: Grid, first: Size, region: u32, edit places: [Place]) -> List<u32> {
  depth = u64(max(grid.width, grid.height) - 1).bit_width()

  // waiting[n] is a stack of the tiles that are a step away, within a block of 2^n curve positions.
  var waiting = List.filled(2 * depth + 1, List<u32>()), tiles = List<u32>()
  waiting[0].push(u32(first))
  while pop_nearest(edit waiting) is some(tile) {
    if places[tile].region != no_region { continue }
    places[tile] = Place { region, rank: u32(tiles.size) }
    tiles.push(tile)

    // No diagonal step cuts a corner, so straight steps reach all that diagonal ones do.
    cell = grid.cell_at(tile)
    position = hilbert_position(cell, depth)
    for direction in [Direction.north, :east, :south, :west] {
      next = cell.moved(direction)
      next_tile = grid.tile_at(next) else continue
      if grid.costs[next_tile] != wall and places[next_tile].region == no_region {
        waiting[(position ^ hilbert_position(next, depth)).bit_width()].push(u32(next_tile))
      }
    }
  }

  tiles
}

fn pop_nearest(edit waiting: [List<u32>]) -> u32? {
  level = try waiting.find_where(stack => not stack.is_empty())
  waiting[level].pop()
}

// Returns how far a cell is along the Hilbert curve that fills a square with sides of 2^depth.
fn hilbert_position(cell: Cell, depth: Int) -> u64 {
  var x = u64(cell.x), y = u64(cell.y), position = u64(0)
  for level in reverse 0..depth {
    right = (x >> level) & 1
    lower = (y >> level) & 1
    position = (position << 2) | ((3 * right) ^ lower)

    // In the upper quadrants the curve is mirrored, so that its ends meet the lower ones'.
    if lower == 0 {
      (x, y) = if right == 0 { (y, x) } else { (~y, ~x) }
    }
  }

  position
}
