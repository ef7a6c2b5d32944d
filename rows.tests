import random
import ./grid { Direction, Grid, Movement }
import ./model
import ./order { Order }
import ./runs { MoveSet, Run, any_move, pack }

// Returns all the first moves that begin a cheapest route to each tile, by Dijkstra's algorithm.
fn plain_best_moves(grid: Grid, source: Size) -> List<MoveSet> {
  var distances = List.filled(grid.costs.size, Int.max_value())
  var best = List.filled(grid.costs.size, any_move)
  var queue = Heap<(Int, Int)>()
  distances[source] = 0
  queue.push((0, source), (a, b) => a < b)
  while queue.pop((a, b) => a < b) is some((distance, at)) {
    if distance > distances[at] { continue }
    for direction in 0..8 {
      step = model.try_move(grid, at, direction) else continue
      total = distance + step.cost
      first = if at == source { u8(1) << direction } else { best[at] }
      if total < distances[step.to] {
        distances[step.to] = total
        best[step.to] = first
        queue.push((total, step.to), (a, b) => a < b)
      } else if total == distances[step.to] {
        best[step.to] |= first
      }
    }
  }

  best
}

fn plain_compress(best: [MoveSet]) -> List<Run> {
  var row = List<Run>(), start = 0, common = any_move
  for rank, moves in best {
    if common & moves == 0 {
      row.push(pack(start, Direction.all[common.trailing_zeros()]))
      (start, common) = (rank, any_move)
    }

    common &= moves
  }

  row.push(pack(start, Direction.all[common.trailing_zeros()]))
  row
}

// Compares the row of every `interval`th node of the map's largest region with the plain version's.
fn expect_plain_rows(grid: Grid, interval: Size, build: fn(Region) -> List<Batch>) {
  order = Order.of(grid)
  tiles = order.regions.max_by(region => region.size) else return
  if tiles.size == 1 { return }
  region = Region.of(grid, tiles, order.places)
  var node = 0
  for batch in build(region) {
    expect batch.start == node
    for handle in batch.handles {
      if node % interval == 0 {
        best = plain_best_moves(grid, tiles[region.ranks[node]])
        var row = List.filled(batch.shelf.size_of(handle), u32(0))
        batch.shelf.read(handle, edit row)
        expect row == plain_compress(tiles.map(tile => best[tile]))
      }

      node += 1
    }
  }

  expect node == tiles.size
}

test "the rows are the plain version's, with any limits and any width of costs" (
  movement: Movement,
  seed: Int,
) {
  var rng = random.new(seed)
  grid = model.random_grid(16, 16, movement, edit rng)
  limits = Limits { job: 1 << rng.between(4, 8), batch: 1 << rng.between(4, 8) }
  width = rng.below(4)
  expect_plain_rows(grid, 1, region => match width {
    0 => batches_of<u32>(region, limits)
    1 => batches_of<u64>(region, limits)
    else => rows_of(region, limits)
  })
}

test "the rows are exact where routes cost about as much as narrow lanes can hold" {
  // A step along this corridor costs 1,275 units, so 2^15 is passed at 26 steps and 2^16 at 52.
  length = each(25, 26, 27, 28, 51, 52, 53, 54, 120)
  grid = Grid.new(length, 3, List.filled(3 * length, u8(255)), each(Movement.all))
  expect_plain_rows(grid, 1, region => rows_of(region, Limits { job: 64, batch: 32 }))
}

test "the rows are exact in a corridor whose far end costs more than 2^24" {
  grid = Grid.new(7000, 2, List.filled(14_000, u8(255)), :eight_way)
  expect_plain_rows(grid, 6999, region => rows_of(region))
}

test "no cheapest route costs more than the bound that picks the width" (
  movement: Movement,
  seed: Int,
) {
  var rng = random.new(seed)
  grid = model.random_grid(rng.between(1, 6), rng.between(1, 6), movement, edit rng)
  order = Order.of(grid)
  lowest = model.lowest_costs(grid)
  for tiles in order.regions {
    bound = graph.cost_unit * longest_route_bound(Region.of(grid, tiles, order.places).nodes)
    expect tiles.all(from => tiles.all(to => lowest[from][to] <= bound))
  }
}
