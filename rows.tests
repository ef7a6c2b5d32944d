import random
import ./grid { Direction, Grid, Movement }
import ./model
import ./order { Order }
import ./parts { Part, max_leaf_size }
import ./runs { MoveSet, Run, any_move, pack }

fn plain_compress(best: [MoveSet]) -> List<Run> {
  var row = List<Run>(), start = 0, common = any_move
  for rank, moves in best {
    if common & moves == 0 {
      row.push(pack(start, Direction.all[common.trailing_zeros()]))
      (start, common) = (rank, any_move)
    }

    common &= moves
  }

  row.push(pack(start, Direction.all[common.trailing_zeros()]))
  row
}

// Compares the row of every `interval`th node of the map's largest region with the plain version's.
fn expect_plain_rows(grid: Grid, interval: Size, build: fn(Region) -> List<Batch>) {
  order = Order.of(grid)
  tiles = order.regions.max_by(region => region.size) else return
  if tiles.size == 1 { return }
  region = Region.of(grid, tiles, order.places)
  var node = 0
  for batch in build(region) {
    expect batch.start == node
    for handle in batch.handles {
      if node % interval == 0 {
        best = model.best_moves(grid, tiles[region.ranks[node]])
        var row = List.filled(batch.shelf.size_of(handle), u32(0))
        batch.shelf.read(handle, edit row)
        expect row == plain_compress(tiles.map(tile => u8.wrap(best[tile])))
      }

      node += 1
    }
  }

  expect node == tiles.size
}

test "the rows are the plain version's, with any limits and any width of costs" (
  movement: Movement,
  seed: Int,
) {
  var rng = random.new(seed)
  grid = model.random_grid(16, 16, movement, edit rng)
  limits = Limits { job: 1 << rng.between(4, 8), batch: 1 << rng.between(4, 8) }
  width = rng.below(4)
  expect_plain_rows(grid, 1, region => match width {
    0 => batches_of<u32>(region, limits)
    1 => batches_of<u64>(region, limits)
    else => rows_of(region, limits)
  })
}

test "the rows are exact where routes cost about as much as narrow lanes can hold" {
  // A step along this corridor costs 1,275 units, so 2^15 is passed at 26 steps and 2^16 at 52.
  length = each(25, 26, 27, 28, 51, 52, 53, 54, 120)
  grid = Grid.new(length, 3, List.filled(3 * length, u8(255)), each(Movement.all))
  expect_plain_rows(grid, 1, region => rows_of(region, Limits { job: 64, batch: 32 }))
}

test "the rows are exact in a corridor whose far end costs more than 2^24" {
  grid = Grid.new(7000, 2, List.filled(14_000, u8(255)), :eight_way)
  expect_plain_rows(grid, 6999, region => rows_of(region))
}

fn halved(start: Size, end: Size) -> Part {
  if end - start <= max_leaf_size { return Part { start, end, halves: [] } }
  middle = (start + end) / 2
  Part { start, end, halves: [halved(start, middle), halved(middle, end)] }
}

// A line of nodes from west to east. One part has all but the two at each end, and it takes `steps`
// steps of `cost` each to cross that part. The two outermost steps cost 1.
fn line_across(steps: Size, cost: u16) -> Region {
  size = steps + 3
  nodes = List.filled_by(size, at => {
    var node = Node { neighbors: [u32(at); 8], costs: [u16(0); 8] }
    for direction in [Direction.east, :west] {
      next = at + direction.dx
      if not (0 <= next < size) { continue }
      node.neighbors[Int(direction)] = u32(next)
      node.costs[Int(direction)] = if min(at, next) == 0 or max(at, next) == size - 1 {
        1
      } else {
        cost
      }
    }

    node
  })

  rest = Part { start: 2, end: size, halves: [halved(2, size - 2), halved(size - 2, size)] }
  whole = Part { start: 0, end: size, halves: [halved(0, 2), rest] }
  Region { nodes, ranks: List.filled_by(size, at => u32(at)), whole }
}

// The part costs 2^15 or 2^31 to cross. In lanes of 16 or 32 bits, every route's cost would fit,
// but a goal that's so much nearer to the part's west end would look like one that's nearer to its
// east.
test "the width of costs leaves room for their differences" {
  set_time_limit(120s)
  (steps, cost) = each((4, u16(1 << 13)), (1 << 16, u16(1 << 15)))
  last = steps + 2
  var at = 0
  for batch in rows_of(line_across(steps, cost), Limits { job: steps, batch: 32 }) {
    for handle in batch.handles {
      var row = List.filled(batch.shelf.size_of(handle), u32(0))
      batch.shelf.read(handle, edit row)
      if 0 < at < last { expect row == [pack(0, :west), pack(at + 1, :east)] }
      at += 1
    }
  }

  expect at == last + 1
}

test "no cheapest route costs more than the bound that picks the width" (
  movement: Movement,
  seed: Int,
) {
  var rng = random.new(seed)
  grid = model.random_grid(rng.between(1, 6), rng.between(1, 6), movement, edit rng)
  order = Order.of(grid)
  lowest = model.lowest_costs(grid)
  for tiles in order.regions {
    bound = graph.cost_unit * longest_route_bound(Region.of(grid, tiles, order.places).nodes)
    expect tiles.all(from => tiles.all(to => lowest[from][to] <= bound))
  }
}
