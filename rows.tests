import random
import ./graph
import ./grid { Grid, Movement }
import ./order { Order }
import ./runs { MoveSet, look_up }

// Returns all the first moves that begin a cheapest route to each node, by Dijkstra's algorithm.
fn plain_best_moves(nodes: [Node], source: Size) -> List<MoveSet> {
  var distances = List.filled(nodes.size, Int.max_value()), best = List.filled(nodes.size, any_move)
  var queue = Heap<(Int, Int)>()
  distances[source] = 0
  queue.push((0, source), (a, b) => a < b)
  while queue.pop((a, b) => a < b) is some((distance, at)) {
    if distance > distances[at] { continue }
    for i, next in nodes[at].neighbors {
      total = distance + nodes[at].costs[i]
      moves = if at == source { u8(1) << i } else { best[at] }
      if total < distances[next] {
        distances[next] = total
        best[next] = moves
        queue.push((total, Int(next)), (a, b) => a < b)
      } else if total == distances[next] {
        best[next] |= moves
      }
    }
  }

  best
}

fn plain_compress(best: [MoveSet]) -> List<Run> {
  var row = List<Run>(), start = 0, common = any_move
  for rank, moves in best {
    if common & moves == 0 {
      row.push(pack(start, Direction.all[common.trailing_zeros()]))
      (start, common) = (rank, any_move)
    }

    common &= moves
  }

  row.push(pack(start, Direction.all[common.trailing_zeros()]))
  row
}

// Each node of a region has at least one best move.
type Choice = u8 where it != 0

// Compresses the sets in the last lane, with nothing to do in the others.
fn compress_one(best: [Choice]) -> List<Run> {
  labels = best.map(moves => {
    var lanes = [u32(any_move); lane_count]
    lanes[lane_count - 1] = moves
    lanes
  })

  compress(labels)[lane_count - 1]
}

test "ties make runs longer" {
  // Taking the first of each destination's best moves would need four runs.
  expect compress_one([0b011, 0b010, 0b111, 0b100]) == [pack(0, :east), pack(3, :south)]
}

test "a row gives each destination one of its best moves" (best: List<Choice>) {
  row = compress_one(best)
  for rank, moves in best { expect (moves >> Int(look_up(row, rank))) & 1 == 1 }
}

fn largest_region(grid: Grid) -> List<Node> {
  order = Order.of(grid)
  tiles = order.regions.max_by(region => region.size) else panic("the map is all walls")
  graph.nodes_of(grid, tiles, order.places)
}

const palettes: List<List<u8>> = [
  [1],
  [0, 1, 1, 1, 1, 1],
  [0, 1, 1, 2, 2, 3],
  [1, 1, 255],
  [0, 9, 254, 255],
]

fn random_region(side: Size, movement: Movement, seed: Int) -> List<Node> {
  var rng = random.new(seed)
  palette = palettes[rng.below(palettes.size)]
  largest_region(
    Grid.new(
      side,
      side,
      List.filled_by(side * side, _ => palette[rng.below(palette.size)]),
      movement,
    )
  )
}

test "the rows are the plain version's, in a region of several batches" (
  movement: Movement,
  seed: Int,
) {
  nodes = random_region(16, movement, seed)
  for source, row in rows_of(nodes) {
    expect row == plain_compress(plain_best_moves(nodes, source))
  }
}

test "each node is in exactly one batch" (movement: Movement, seed: Int) {
  nodes = random_region(24, movement, seed)
  batches = batches_of(nodes)
  expect batches.all(batch => 1 <= batch.size <= lane_count)
  expect batches.flatten().sorted() == List.filled_by(nodes.size, rank => u32(rank))
}

test "a sweep is exact with the widest batch, and with costs too high for a label" {
  // The far end of this corridor costs more than 2^24.
  nodes = largest_region(Grid.new(7000, 2, List.filled(14_000, u8(255)), :eight_way))
  var far = u32(0)
  for _ in 0..max_spread { far = nodes[far].neighbors[Int(Direction.east)] }

  var sweep = Sweep.new(nodes.size)
  sweep.run(nodes, [0, far])
  expect sweep.labels.map(labels => u8.wrap(labels[0])) == plain_best_moves(nodes, 0)
  expect sweep.labels.map(labels => u8.wrap(labels[1])) == plain_best_moves(nodes, far)
}

// Only a region of thousands of tiles has enough batches for `rows_of` to use a sweep twice.
test "a sweep that's used again keeps nothing from its last batch" (movement: Movement, seed: Int) {
  nodes = random_region(16, movement, seed)
  var reused = Sweep.new(nodes.size)
  for sources in batches_of(nodes) {
    var fresh = Sweep.new(nodes.size)
    fresh.run(nodes, sources)
    reused.run(nodes, sources)
    expect reused.labels == fresh.labels
  }
}
