import random
import ./graph
import ./grid { Grid, Movement }
import ./model
import ./order { Order }

// Returns the lowest cost from a node to each node of a part, without leaving the part.
fn plain_costs_in(part: Atlas<u32>, nodes: [Node], source: Size) -> List<u32> {
  var lowest = List.filled(nodes.size, u32.max_value()), queue = Heap<(u32, u32)>()
  queue.push((0, u32(source)), (a, b) => a < b)
  while queue.pop((a, b) => a < b) is some((cost, at)) {
    if not part.has(at) or lowest[at] <= cost { continue }
    lowest[at] = cost
    for i, next in nodes[at].neighbors {
      queue.push((cost + nodes[at].costs[i], next), (a, b) => a < b)
    }
  }

  copy lowest[part.start..part.end]
}

test "an atlas finds the lowest costs in each of its parts" (movement: Movement, seed: Int) {
  var rng = random.new(seed)
  grid = model.random_grid(rng.between(1, 14), rng.between(1, 14), movement, edit rng)
  order = Order.of(grid)
  tiles = order.regions.max_by(region => region.size) else return
  region = graph.Region.of(grid, tiles, order.places)

  var waiting = [Atlas<u32>.of(region.nodes, region.whole)].list()
  while waiting.pop() is some(part) {
    sources = List.filled_by(rng.between(1, 5), _ => u32(rng.between(part.start, part.end - 1)))
    costs = part.costs_from(sources)
    for lane, source in sources {
      expect List.filled_by(part.end - part.start, row => costs.at(row, lane))
        == plain_costs_in(part, region.nodes, source)
    }

    waiting.extend(part.halves)
  }
}
