import random
import ./grid { Movement }
import ./model

fn order_of(picture: Str) -> Order { Order.of(Grid.parse(picture, :eight_way)) }

test "open ground is ordered along the Hilbert curve" {
  expect order_of("....\n....\n....\n....").regions
    == [[0, 1, 5, 4, 8, 12, 13, 9, 10, 14, 15, 11, 7, 6, 2, 3]]
}

test "on a large open square, each tile is next to the one before it" {
  grid = Grid.new(32, 32, List.filled(32 * 32, u8(1)), :four_way)
  cells = Order.of(grid).regions[0].map(tile => grid.cell_at(tile))
  expect cells.size == 32 * 32
  for i in 1..cells.size {
    expect (cells[i].x - cells[i - 1].x).abs() + (cells[i].y - cells[i - 1].y).abs() == 1
  }
}

test "the order follows a corridor, and doesn't jump through its walls" {
  expect order_of("....\n###.\n....").regions == [[0, 1, 2, 3, 7, 11, 10, 9, 8]]
}

test "tiles that only touch at a corner are in different regions" {
  expect order_of(".#.\n#..").regions == [[0], [2, 5, 4]]
  expect order_of("##").regions == []
}

type Width = Int where 1 <= it <= 9

test "each open tile has exactly one place" (width: Width, is_open: List<Bool>) {
  height = is_open.size / width + 1
  costs = List.filled_by(width * height, i => if is_open.get(i) == false { wall } else { 1 })
  order = Order.of(Grid.new(width, height, costs, :four_way))
  expect order.regions.sum(tiles => tiles.size) == costs.count(cost => cost != wall)
  for tile, place in order.places {
    expect (place.region == no_region) == (costs[tile] == wall)
    if costs[tile] != wall { expect order.regions[place.region][place.rank] == tile }
  }
}

// The plain version, which works out each tile's position on the curve.
fn plain_order(grid: Grid) -> Order {
  var places = List.filled(grid.costs.size, Place { region: no_region, rank: 0 })
  var regions = List<List<u32>>()
  for tile, cost in grid.costs {
    if cost != wall and places[tile].region == no_region {
      regions.push(plain_flood(grid, tile, u32(regions.size), edit places))
    }
  }

  Order { places, regions }
}

// Gives a place to each tile that can be reached from `first`, and returns those tiles in order.
fn plain_flood(grid: Grid, first: Size, region: u32, edit places: [Place]) -> List<u32> {
  depth = u64(max(grid.width, grid.height) - 1).bit_width()

  // waiting[n] is a stack of the tiles that are a step away, within a block of 2^n curve positions.
  var waiting = List.filled(2 * depth + 1, List<u32>()), tiles = List<u32>()
  waiting[0].push(u32(first))
  while pop_nearest(edit waiting) is some(tile) {
    if places[tile].region != no_region { continue }
    places[tile] = Place { region, rank: u32(tiles.size) }
    tiles.push(tile)

    // No diagonal step cuts a corner, so straight steps reach all that diagonal ones do.
    cell = grid.cell_at(tile)
    position = hilbert_position(cell, depth)
    for direction in [Direction.north, :east, :south, :west] {
      next = cell.moved(direction)
      next_tile = grid.tile_at(next) else continue
      if grid.costs[next_tile] != wall and places[next_tile].region == no_region {
        waiting[(position ^ hilbert_position(next, depth)).bit_width()].push(u32(next_tile))
      }
    }
  }

  tiles
}

fn pop_nearest(edit waiting: [List<u32>]) -> u32? {
  level = try waiting.find_where(stack => not stack.is_empty())
  waiting[level].pop()
}

// Returns how far a cell is along the Hilbert curve that fills a square with sides of 2^depth.
fn hilbert_position(cell: Cell, depth: Int) -> u64 {
  var x = u64(cell.x), y = u64(cell.y), position = u64(0)
  for level in reverse 0..depth {
    right = (x >> level) & 1
    lower = (y >> level) & 1
    position = (position << 2) | ((3 * right) ^ lower)

    // In the upper quadrants the curve is mirrored, so that its ends meet the lower ones'.
    if lower == 0 {
      (x, y) = if right == 0 { (y, x) } else { (~y, ~x) }
    }
  }

  position
}

test "the order is the plain version's" (movement: Movement, seed: Int) {
  var rng = random.new(seed)
  width = rng.between(1, 1 << rng.between(0, 9))
  grid = model.random_grid(width, rng.between(1, 1200 / width), movement, edit rng)
  expect Order.of(grid) == plain_order(grid)
}
