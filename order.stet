// Divides a map's open tiles into regions that are cut off from each other, and puts each region's
// tiles in the order that its rows use.
//
// Rows are short if tiles that are close by foot are close in the order. A Hilbert curve does that
// on open ground, but it jumps through walls, which is costly in rooms and mazes. So this floods
// each region instead, and always takes the step that stays within the smallest block of the curve.
// The tiles that are connected inside any block then come out together.

import ./grid { Cell, Direction, Grid, wall }

// The region of a wall.
pub const no_region: u32 = 0xffff_ffff

// A tile's rank is its position in its region's order.
pub data Place { region: u32, rank: u32 }

// `places` is indexed by tile, and each of `regions` lists its tiles by rank.
pub data Order { places: List<Place>, regions: List<List<u32>> }

pub fn Order.of(grid: Grid) -> Order {
  var places = List.filled(grid.costs.size, Place { region: no_region, rank: 0 })
  var regions = List<List<u32>>(), waiting = List.filled(64, List<u32>())
  for tile, cost in grid.costs {
    if cost != wall and places[tile].region == no_region {
      regions.push(flood(grid, tile, u32(regions.size), edit places, edit waiting))
    }
  }

  Order { places, regions }
}

// Returns the number of tiles in an open tile's region.
pub fn Order.region_size(self, tile: Size) -> Size { @regions[@places[tile].region].size }

// Gives a place to each tile that can be reached from `first`, and returns those tiles in order.
//
// waiting[n] is a stack of the tiles that are a step away, within a block of 2^n curve positions.
// The stacks are empty before and after.
fn flood(
  grid: Grid,
  first: Size,
  region: u32,
  edit places: [Place],
  edit waiting: [List<u32>],
) -> List<u32> {
  depth = u64(max(grid.width, grid.height) - 1).bit_width()
  var tiles = List<u32>(), levels_in_use = u64(1)
  waiting[0].push(u32(first))
  while levels_in_use != 0 {
    level = levels_in_use.trailing_zeros()
    tile = waiting[level].pop() else panic("this stack is in use")
    levels_in_use ^= u64(Int(waiting[level].is_empty())) << level
    if places[tile].region != no_region { continue }
    places[tile] = Place { region, rank: u32(tiles.size) }
    tiles.push(tile)

    // No diagonal step cuts a corner, so straight steps reach all that diagonal ones do.
    (x, y) = (Int(tile % u32(grid.width)), Int(tile / u32(grid.width)))
    turns = turns_at(x, y, depth)
    for direction in [Direction.north, :east, :south, :west] {
      next = Cell { x: x + direction.dx, y: y + direction.dy }
      next_tile = grid.tile_at(next) else continue
      if (grid.costs[next_tile] != wall) & (places[next_tile].region == no_region) {
        // The step crosses the middle of a square whose side is 2^(scale + 1). The curve does one
        // half of that before the other, so a step that stays in its half is in a smaller block.
        scale = ((x ^ next.x) | (y ^ next.y)).bit_width() - 1
        changes_half = ((turns >> scale) & 1 == 1) == (direction.dx == 0)
        next_level = 2 * scale + 1 + Int(changes_half)
        waiting[next_level].push(u32(next_tile))
        levels_in_use |= u64(1) << next_level
      }
    }
  }

  tiles
}

// The Hilbert curve that fills a square with sides of 2^depth does its left half and then its
// right. Bit n of the result is set if, in the cell's square with sides of 2^(n + 1), the curve is
// turned so that its halves are the top and the bottom.
inline fn turns_at(x: Int, y: Int, depth: Int) -> Int {
  var turns = 0, is_turned = 0, is_flipped = 0
  for level in reverse 0..depth {
    turns = 2 * turns + is_turned
    (x_bit, y_bit) = ((x >> level) & 1, (y >> level) & 1)
    change = ((x_bit ^ y_bit) & is_turned) ^ is_flipped
    (is_right, is_upper) = (x_bit ^ change, y_bit ^ change ^ 1)

    // In the upper quadrants the curve is mirrored, so that its ends meet the lower ones'.
    is_turned ^= is_upper
    is_flipped ^= is_upper & is_right
  }

  turns
}
