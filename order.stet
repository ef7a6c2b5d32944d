// Divides a map's open tiles into regions that no walk leads between, and puts each region's
// tiles in the order that its rows use.
//
// Rows are short if tiles that are close by foot are close in the order. A Hilbert curve does that
// on open ground, but it jumps through walls, which is costly in rooms and mazes. So this floods
// each region instead, and always takes the step that stays within the smallest block of the curve.
// The tiles that are connected inside any block then come out together.

part proofs/order

import ./grid { Cell, Direction, Grid, wall }
import ./walks { cost_at, is_walkable, is_step }

// The region of a wall.
pub const no_region: u32 = 0xffff_ffff

// A tile's rank is its position in its region's order.
pub data Place { region: u32, rank: u32 }

// `places` is indexed by tile, and each of `regions` lists its tiles by rank.
pub data Order { places: List<Place>, regions: List<List<u32>> }

// Whether each open tile has one place, and the regions list exactly the tiles that are placed
// there.
pub spec fn Order.lists_tiles_of(self, grid: Grid) -> Bool {
  @places.size == grid.costs.size
    and (every tile, place in @places { (place.region == no_region) == (grid.costs[tile] == wall) })
    and is_listed(@places, @regions)
    and every tiles in @regions { tiles.size <= @places.size }
}

// Whether two cells are in one region exactly when a walk without links leads from the first to the
// second.
pub spec fn Order.tells_reach_in(self, grid: Grid) -> Bool {
  opaque
  every from: Cell {
    every goal: Cell {
      region = region_at(grid, @places, from)
      is_walkable(grid, from, goal)
        == (region != no_region and region == region_at(grid, @places, goal))
    }
  }
}

pub spec fn region_at(grid: Grid, places: [Place], cell: Cell) -> u32 {
  tile = grid.tile_at(cell) else return no_region
  if tile < places.size { places[tile].region } else { no_region }
}

pub fn Order.of(grid: Grid) -> Order {
  claim result.lists_tiles_of(grid) and result.tells_reach_in(grid)

  var places = List.filled(grid.costs.size, Place { region: no_region, rank: 0 })
  var regions = List<List<u32>>(), waiting = Waiting.new()
  for tile, cost in grid.costs {
    invariant every other, place in places {
      if grid.costs[other] == wall {
        place.region == no_region
      } else {
        other >= tile or place.region != no_region
      }
    }

    // The regions so far agree with `places`, no step leaves one, and each is all of a piece.
    invariant is_listed(places, regions) and is_closed(grid, places) and is_joined(grid, regions)

    if cost != wall and places[tile].region == no_region {
      spec (places_before, regions_before) = (places, regions)
      tiles = flood(grid, tile, u32(regions.size), edit places, edit waiting)
      proof flood_adds_a_region(grid, places_before, regions_before, places, tiles, tile)
      regions.push(tiles)
    }
  }

  prove every tiles in regions { tiles.size <= places.size } by {
    pigeonhole_in_range(tiles, tile => Int(tile), 0, places.size)
  }

  order = Order { places, regions }
  proof regions_tell_reach(grid, order)
  order
}

// Returns the number of tiles in an open tile's region.
pub fn Order.region_size(self, tile: Size) -> Size { @regions[@places[tile].region].size }

// stacks[n] has the tiles that are a step away, within a block of 2^n curve positions.
type Waiting { stacks: List<List<u32>>, levels_in_use: u64 }
  claim @stacks.size == 64
  claim every level in 0..64 { has_bit(@levels_in_use, level) == (@stacks[level].size > 0) }

fn Waiting.new() -> Waiting {
  claim result.is_empty()

  Waiting { stacks: List.filled(64, List<u32>()), levels_in_use: 0 }
}

spec fn Waiting.has(self, tile: Int) -> Bool {
  opaque
  any stack in @stacks {
    any other in stack { other == tile }
  }
}

spec fn Waiting.is_empty(self) -> Bool {
  every tile: Int { not @has(tile) }
}

inline fn Waiting.push(edit self, level: Size, tile: u32) {
  claim every other: Int { @has(other) == (other == tile or (old self).has(other)) }

  @stacks[level].push(tile)
  @levels_in_use |= u64(1) << level
}

// Takes the latest tile of the lowest level.
inline fn Waiting.pop(edit self) -> u32? {
  claim if result is none { @is_empty() and (old self).is_empty() }
  claim if result is some(tile) {
    every other: Int { (old self).has(other) == (other == tile or @has(other)) }
  }

  if @levels_in_use == 0 { return none }
  level = @levels_in_use.trailing_zeros()
  tile = @stacks[level].pop() else panic("this stack is in use")
  @levels_in_use ^= u64(Int(@stacks[level].is_empty())) << level
  tile
}

// Gives a place to each tile that can be reached from `first`, and returns those tiles in order.
fn flood(
  grid: Grid,
  first: Size,
  region: u32,
  edit places: [Place],
  edit waiting: Waiting,
) -> List<u32> {
  proved require places.size == grid.costs.size and waiting.is_empty() and region != no_region
  proved require first < places.size
    and grid.costs[first] != wall
    and places[first].region == no_region
  claim waiting.is_empty() and places[first].region == region
  claim is_flooded(grid, old places, places, result, first, region)
  claim every tile in result {
    every other in 0..places.size {
      if is_beside(grid, tile, other) { places[other].region != no_region }
    }
  }

  depth = u64(max(grid.width, grid.height) - 1).bit_width()
  var tiles = List<u32>()
  waiting.push(0, u32(first))
  proof walks.walks_to_itself(grid, grid.cell_at(first))
  loop {
    invariant is_flooded(grid, old places, places, tiles, first, region)
    invariant places[first].region == region or waiting.has(first)
    invariant every other: Int {
      if waiting.has(other) { tile_reaches(grid, first, other) }
    }

    invariant every tile in tiles {
      every other in 0..places.size {
        if is_beside(grid, tile, other) { places[other].region != no_region or waiting.has(other) }
      }
    }

    tile = waiting.pop() else break
    if places[tile].region != no_region { continue }
    places[tile] = Place { region, rank: u32(tiles.size) }
    tiles.push(tile)
    add_neighbors(grid, tile, depth, places, edit waiting)
    prove every other: Int {
      if is_beside(grid, tile, other) { tile_reaches(grid, first, other) }
    } by {
      walks.walks_further(grid, grid.cell_at(first), grid.cell_at(tile), grid.cell_at(other))
    }
  }

  tiles
}

// Adds each open tile that's a straight step from `tile`, unless it has a place. No diagonal step
// cuts a corner, so straight steps reach all that diagonal ones do.
inline fn add_neighbors(grid: Grid, tile: u32, depth: Int, places: [Place], edit waiting: Waiting) {
  proved require tile < places.size == grid.costs.size and grid.costs[tile] != wall
  claim every other: Int {
    waiting.has(other)
      == ((old waiting).has(other)
        or is_beside(grid, tile, other) and places[other].region == no_region)
  }

  (x, y) = (Int(tile % u32(grid.width)), Int(tile / u32(grid.width)))
  turns = turns_at(x, y, depth)
  proof beside_is_one_way(grid, tile)
  for i, direction in [Direction.north, :east, :south, :west] {
    invariant every other: Int {
      waiting.has(other)
        == ((old waiting).has(other)
          or (any j in 0..i { tile_toward(grid, tile, j) == other })
            and other >= 0
            and places[other].region == no_region)
    }

    next = Cell { x: x + direction.dx, y: y + direction.dy }
    prove tile_toward(grid, tile, i)
      == if grid.tile_at(next) is some(it) and grid.costs[it] != wall { it } else { -1 }
    next_tile = grid.tile_at(next) else continue
    if (grid.costs[next_tile] != wall) & (places[next_tile].region == no_region) {
      // The step crosses the middle of a square whose side is 2^(scale + 1). The curve does one
      // half of that before the other, so a step that stays in its half is in a smaller block.
      scale = ((x ^ next.x) | (y ^ next.y)).bit_width() - 1
      changes_half = ((turns >> scale) & 1 == 1) == (direction.dx == 0)
      waiting.push(2 * scale + 1 + Int(changes_half), u32(next_tile))
    }
  }
}

// The Hilbert curve that fills a square with sides of 2^depth does its left half and then its
// right. Bit n of the result is set if, in the cell's square with sides of 2^(n + 1), the curve is
// turned so that its halves are the top and the bottom.
inline fn turns_at(x: Int, y: Int, depth: Int) -> Int {
  var turns = 0, is_turned = 0, is_flipped = 0
  for level in reverse 0..depth {
    turns = 2 * turns + is_turned
    (x_bit, y_bit) = ((x >> level) & 1, (y >> level) & 1)
    change = ((x_bit ^ y_bit) & is_turned) ^ is_flipped
    (is_right, is_upper) = (x_bit ^ change, y_bit ^ change ^ 1)

    // In the upper quadrants the curve is mirrored, so that its ends meet the lower ones'.
    is_turned ^= is_upper
    is_flipped ^= is_upper & is_right
  }

  turns
}
