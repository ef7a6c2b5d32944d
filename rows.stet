// Works out the rows of one region.

import ./graph { Node }
import ./runs { MoveSet, Run, any_move, compress }

// Returns each node's row, by rank.
pub fn rows_of(nodes: [Node]) -> List<List<Run>> {
  List.filled_by(nodes.size, source => compress(best_moves(nodes, source)))
}

// Returns all the first moves that begin a cheapest route to each node, by Dijkstra's algorithm.
fn best_moves(nodes: [Node], source: Size) -> List<MoveSet> {
  var distances = List.filled(nodes.size, Int.max_value()), best = List.filled(nodes.size, any_move)
  var queue = Heap<(Int, Int)>()
  distances[source] = 0
  queue.push((0, source), (a, b) => a < b)
  while queue.pop((a, b) => a < b) is some((distance, at)) {
    if distance > distances[at] { continue }
    for i, next in nodes[at].neighbors {
      total = distance + nodes[at].costs[i]
      moves = if at == source { u8(1) << i } else { best[at] }
      if total < distances[next] {
        distances[next] = total
        best[next] = moves
        queue.push((total, Int(next)), (a, b) => a < b)
      } else if total == distances[next] {
        best[next] |= moves
      }
    }
  }

  best
}
