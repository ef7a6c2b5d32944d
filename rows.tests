import random
import ./graph { Region }
import ./grid { Cell, Direction, Grid, Link, Movement }
import ./helpers { linked_graph }
import ./model
import ./network { Network }
import ./order { Order }
import ./parts { Part, max_leaf_size }
import ./runs { MoveSet, Run, any_move, pack }

// Finds all of a graph's rows as a build does, with the narrowest type that its costs fit in.
fn batches_with_narrowest_costs(graph: Graph, sizes: PartSizes = PartSizes {}) -> List<Batch> {
  var rows = GraphRows.new()
  _ = rows.fill(graph, Budget.of(Int.max_value()), sizes)
  rows.into_batches()
}

// The same, with costs of type T.
fn batches_with_costs<T: Cost>(graph: Graph, sizes: PartSizes) -> List<Batch> {
  var rows = GraphRows.new()
  _ = rows.fill_using<T>(graph, Budget.of(Int.max_value()), sizes)
  rows.into_batches()
}

// Reads the row of each of a graph's nodes, and checks that none has two. A node that's in no batch
// gets no runs.
fn read_rows(graph: Graph, batches: [Batch]) -> List<List<u32>> {
  nodes = Map.of_pairs(List.filled_by(graph.tiles.size, node => (graph.tiles[node], node)))
  var rows = List.filled(graph.tiles.size, List<u32>())
  for batch in batches {
    for entry in batch.entries {
      edit row = rows[nodes.get(entry.tile) else panic("the tile isn't in the graph")]
      expect row.is_empty() and entry.run_count == batch.store.size_of(entry.slot)
      row.grow_to(entry.run_count, 0)
      batch.store.read(entry.slot, edit row)
    }
  }

  rows
}

fn plain_compress(best: [MoveSet]) -> List<Run> {
  var row = List<Run>(), start = 0, common = any_move
  for rank, moves in best {
    if common & moves == 0 {
      row.push(pack(start, Direction.all[common.trailing_zeros()]))
      (start, common) = (rank, any_move)
    }

    common &= moves
  }

  row.push(pack(start, Direction.all[common.trailing_zeros()]))
  row
}

// Compares the row of every `interval`th node of the map's largest region with the plain version's.
fn expect_plain_rows(grid: Grid, interval: Size, build: fn(Graph) -> List<Batch>) {
  order = Order.of(grid)
  tiles = order.regions.max_by(region => region.size) else return
  if tiles.size == 1 { return }
  region = Graph.of_region(grid, tiles, order.places)
  for node, row in read_rows(region, build(region)) {
    if node % interval == 0 {
      best = model.best_moves(grid, region.tiles[node])
      expect row == plain_compress(tiles.map(tile => u8.wrap(best[tile])))
    } else {
      expect not row.is_empty()
    }
  }
}

test "the rows are the plain version's, with any sizes of parts and any width of costs" (
  movement: Movement,
  seed: Int,
) {
  var rng = random.new(seed)
  grid = model.random_grid(16, 16, movement, edit rng)
  sizes = PartSizes { job: 1 << rng.between(4, 8), batch: 1 << rng.between(4, 8) }
  width = rng.below(4)
  expect_plain_rows(grid, 1, region => match width {
    0 => batches_with_costs<u32>(region, sizes)
    1 => batches_with_costs<u64>(region, sizes)
    else => batches_with_narrowest_costs(region, sizes)
  })
}

test "the rows are exact where routes cost about as much as narrow lanes can hold" {
  // A step along this corridor costs 1,275 units, so 2^15 is passed at 26 steps and 2^16 at 52.
  length = each(25, 26, 27, 28, 51, 52, 53, 54, 120)
  grid = Grid.new(length, 3, List.filled(3 * length, u8(255)), each(Movement.all))
  expect_plain_rows(grid, 1, region => batches_with_narrowest_costs(region, PartSizes {
    job: 64,
    batch: 32,
  }))
}

test "the rows are exact in a corridor whose far end costs more than 2^24" {
  grid = Grid.new(7000, 2, List.filled(14_000, u8(255)), :eight_way)
  expect_plain_rows(grid, 6999, region => batches_with_narrowest_costs(region))
}

fn halved(start: Size, end: Size) -> Part {
  if end - start <= max_leaf_size { return Part { start, end, halves: [] } }
  middle = (start + end) / 2
  Part { start, end, halves: [halved(start, middle), halved(middle, end)] }
}

// A line of nodes from west to east. One part has all but the two at each end, and it takes `steps`
// steps of `cost` each to cross that part. The two outermost steps cost 1.
fn line_across(steps: Size, cost: u16) -> Graph {
  size = steps + 3
  nodes = List.filled_by(size, at => {
    var node = Node { neighbors: [u32(at); 8], costs: [u16(0); 8] }
    for direction in [Direction.east, :west] {
      next = at + direction.dx
      if not (0 <= next < size) { continue }
      node.neighbors[Int(direction)] = u32(next)
      node.costs[Int(direction)] = if min(at, next) == 0 or max(at, next) == size - 1 {
        1
      } else {
        cost
      }
    }

    node
  })

  rest = Part { start: 2, end: size, halves: [halved(2, size - 2), halved(size - 2, size)] }
  whole = Part { start: 0, end: size, halves: [halved(0, 2), rest] }
  ranks = List.filled_by(size, at => u32(at))
  Graph { regions: [Region { nodes, ranks, whole }], tiles: ranks }
}

// The part costs 2^15 or 2^31 to cross. In lanes of 16 or 32 bits, every route's cost would fit,
// but a goal that's so much nearer to the part's west end would look like one that's nearer to its
// east.
test "the width of costs leaves room for their differences" {
  set_time_limit(120s)
  (steps, cost) = each((4, u16(1 << 13)), (1 << 16, u16(1 << 15)))
  line = line_across(steps, cost)
  rows = read_rows(line, batches_with_narrowest_costs(line, PartSizes { job: steps, batch: 32 }))
  last = steps + 2
  expect rows[0] == [pack(0, :east)] and rows[last] == [pack(0, :west)]
  for at in 1..last { expect rows[at] == [pack(0, :west), pack(at + 1, :east)] }
}

test "no cheapest route costs more than the bound that picks the width" (
  movement: Movement,
  seed: Int,
) {
  var rng = random.new(seed)
  grid = model.random_grid(rng.between(1, 6), rng.between(1, 6), movement, edit rng)
  order = Order.of(grid)
  lowest = model.lowest_costs(grid)
  for tiles in order.regions {
    bound = graph.cost_unit * longest_route_bound(Graph.of_region(grid, tiles, order.places))
    expect tiles.all(from => tiles.all(to => lowest[from][to] <= bound))
  }
}

// Checks that each row of a map's network gives best moves, in the model's fewest runs.
fn expect_true_linked_rows(grid: Grid, build: fn(Graph) -> List<Batch>) {
  if grid.links.is_empty() { return }
  order = Order.of(grid)
  destinations = Network.of(grid, order).regions.flat_map(region => order.regions[region])
  linked = linked_graph(grid)
  rows = read_rows(linked, build(linked))
  for node, from in linked.tiles {
    best = model.best_moves(grid, from)
    expect rows[node].size
      == model.fewest_runs_by(from, destinations, (to, move) => (best[to] >> move) & 1 == 1)

    // A run has four bits for its move at a link's start, and three anywhere else.
    radix = if model.try_move(grid, from, model.by_link) is none { 8 } else { 16 }
    for rank, to in destinations {
      if to == from or best[to] == 0 { continue }
      run = rows[node].last_where(it => Int(it) / radix <= rank) else panic("no run covers it")
      expect (best[to] >> (Int(run) % radix)) & 1 == 1
    }
  }
}

test "rows are right with links, with any sizes of parts and any width of costs" (
  movement: Movement,
  seed: Int,
) {
  set_time_limit(120s)
  var rng = random.new(seed)
  grid = model.random_linked_floors(16, 11, movement, 1 << rng.between(0, 6), edit rng)
  sizes = PartSizes { job: 1 << rng.between(4, 8), batch: 1 << rng.between(4, 8) }
  is_widest = rng.below(4) == 0
  expect_true_linked_rows(grid, linked => {
    if is_widest {
      batches_with_costs<u64>(linked, sizes)
    } else {
      batches_with_narrowest_costs(linked, sizes)
    }
  })
}

test "rows are right where links cost about as much as narrow lanes can hold" {
  // The corridor's ends lead to two islands, and each of those to a third that has no way back.
  cost = each(8000, 8100, 16_000, 16_383, 16_384, 32_767, 32_768, 65_535, 65_536)
  links = [(0, 41, cost), (39, 43, 1), (41, 45, cost), (43, 45, 2 * cost - 300)].map(
    ((start, end, price)) => {
      Link { start: Cell { x: start, y: 0 }, end: Cell { x: end, y: 0 }, cost: price }
    }
  )

  grid = Grid.parse(".".repeat(40) + "#.#.#..", :four_way, links)
  expect_true_linked_rows(grid, linked => batches_with_narrowest_costs(linked, PartSizes {
    job: 64,
    batch: 32,
  }))
}

test "no cheapest route by links costs as much as the bound that picks the width" (
  movement: Movement,
  seed: Int,
) {
  var rng = random.new(seed)
  grid = model.random_linked_floors(
    rng.between(2, 12),
    rng.between(1, 3),
    movement,
    rng.between(1, 12),
    edit rng,
  )
  if grid.links.is_empty() { return }
  linked = linked_graph(grid)
  (lowest, bound) = (model.lowest_costs(grid), longest_route_bound(linked))
  for from in linked.tiles {
    expect lowest[from].all(cost => cost == model.no_route or cost + turn_back_cost <= bound)
  }
}

test "a graph's rows keep to each budget, and are the same however often they're stopped" (
  movement: Movement,
  seed: Int,
) {
  set_time_limit(120s)
  var rng = random.new(seed)
  grid = model.random_linked_floors(20, 14, movement, 1 << rng.between(0, 4), edit rng)
  if grid.links.is_empty() { return }
  linked = linked_graph(grid)
  sizes = PartSizes { job: 1 << rng.between(4, 9), batch: 1 << rng.between(4, 8) }
  whole = batches_with_narrowest_costs(linked, sizes)
  run_count = whole.sum(batch => batch.store.run_count())

  var rows = GraphRows.new(), limit = 0
  while limit < run_count {
    expect limit < rows.fill(linked, Budget.of(limit), sizes) <= run_count
    expect rows.jobs.sum(job => job.rows.run_count()) <= 2 * limit
    limit += rng.between(1, run_count.ceil_div(2))
  }

  expect rows.fill(linked, Budget.of(run_count), sizes) == run_count
  expect rows.into_batches() == whole
}
