// Finds the cost from one node to all the others, by Dijkstra's algorithm with a ring of buckets in
// place of a heap.

import ./graph { Node, max_step_cost, min_step_cost }

// No step is cheaper than a bucket is wide, so the nodes in one bucket can't improve each other,
// and they can be visited in any order.
const bucket_width = 8
const bucket_count = 512

expect bucket_width <= min_step_cost
expect max_step_cost / bucket_width + 1 < bucket_count

// The last search's results. `nearest_first` has each node after all those on its cheapest routes.
pub type Survey {
  pub readonly distances: List<Int>,
  pub readonly nearest_first: List<u32>,
  buckets: List<List<u32>>,
}

pub fn Survey.new(node_count: Size) -> Survey {
  Survey {
    distances: List.filled(node_count, 0),
    nearest_first: [],
    buckets: List.filled(bucket_count, List<u32>()),
  }
}

// `nodes` has to be one whole region.
pub fn Survey.run(edit self, nodes: [Node], origin: u32) {
  require nodes.size == @distances.size

  @distances.fill(Int.max_value())
  @nearest_first.clear()
  @distances[origin] = 0
  @buckets[0].push(origin)
  var band: Size = 0, waiting = 1
  while waiting > 0 {
    while @buckets[band % bucket_count].pop() is some(at) {
      waiting -= 1
      distance = @distances[at]

      // A node that has moved to an earlier bucket leaves a stale entry behind.
      if distance < band * bucket_width { continue }
      @nearest_first.push(at)
      for i, next in nodes[at].neighbors {
        total = distance + nodes[at].costs[i]
        known = @distances[next]
        if total >= known { continue }
        @distances[next] = total
        if total / bucket_width != known / bucket_width {
          @buckets[total / bucket_width % bucket_count].push(next)
          waiting += 1
        }
      }
    }

    band += 1
  }
}
