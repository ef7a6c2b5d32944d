// Finds the best first moves from a batch of nearby sources at once, one in each vector lane.
//
// Routes from nearby sources spread out in nearly the same order. So one ordinary search, from the
// first source, fixes an order for the whole batch, and the sweep passes each node's labels on to
// its neighbors in that order. Where the order is wrong for some lane, a node changes after its
// turn, and it gets another turn at once. The sweep ends only when no step can improve any label,
// so the answers are exact in any order, and a good order only makes it fast.

import ./graph { Node, max_step_cost }
import ./runs { any_move }
import ./survey { Survey }

pub const lane_count = 64

// No source may be more steps than this from the first of its batch.
pub const max_spread = 255

// A label's low 8 bits are the first moves of the cheapest routes that have been found to its node.
// The rest hold their cost, minus the node's distance in the survey, plus a bias that keeps the
// result from being negative. That depends on the batch's spread and not on the map's size, so it
// fits even where the cost itself wouldn't.
pub type Label = u32
pub type Labels = [Label; lane_count]

// A lane with no source keeps this label, whose moves never end a run.
const unreached: Label = 0x8000_00ff

// The bias pays for the way out to a source, and the first source's own routes for the way back.
expect (2 * max_spread * max_step_cost) << 8 < unreached

// How many turns ahead a node's labels are fetched into the cache.
const lookahead = 3

// The memory for one region's sweeps, and the last one's results.
pub type Sweep { pub readonly labels: List<Labels>, survey: Survey, is_passed_on: List<Bool> }

pub fn Sweep.new(node_count: Size) -> Sweep {
  Sweep {
    labels: List.filled(node_count, [unreached; lane_count]),
    survey: Survey.new(node_count),
    is_passed_on: List.filled(node_count, false),
  }
}

// Afterward, `labels[node][k]` has all the best first moves from `sources[k]` to the node.
pub fn Sweep.run(edit self, nodes: [Node], sources: [u32]) {
  require 1 <= sources.size <= lane_count

  @survey.run(nodes, sources[0])
  @labels.fill([unreached; lane_count])
  @is_passed_on.fill(false)
  seed(nodes, sources, @survey.distances, edit @labels)
  spread(nodes, @survey.nearest_first, @survey.distances, edit @labels, edit @is_passed_on)
  for lane, source in sources { @labels[source][lane] |= any_move }
}

// Labels each source, and each of its neighbors with the move that leads there.
fn seed(nodes: [Node], sources: [u32], distances: [Int], edit labels: [Labels]) {
  var bias = 0
  for source in sources { bias = max(bias, distances[source]) }
  for lane, source in sources {
    for i, next in nodes[source].neighbors {
      labels[next][lane] = u32(((bias + nodes[source].costs[i] - distances[next]) << 8) | (1 << i))
    }

    // This comes last, since a step that isn't allowed leads back to the source.
    labels[source][lane] = u32((bias - distances[source]) << 8)
  }
}

simd fn spread(
  nodes: [Node],
  nearest_first: [u32],
  distances: [Int],
  edit labels: [Labels],
  edit is_passed_on: [Bool],
) {
  var queue = Deque<u32>()
  for turn, first in nearest_first {
    if nearest_first.get(turn + lookahead) is some(soon) {
      for next in nodes[soon].neighbors { labels.prefetch(next) }
    }

    var at = first
    loop {
      is_passed_on[at] = true
      from = labels[at]
      for i in 0..8 {
        next = nodes[at].neighbors[i]
        if next == at { continue }
        detour = u32((distances[at] + nodes[at].costs[i] - distances[next]) << 8)
        if improve(edit labels[next], from, detour) & is_passed_on[next] {
          is_passed_on[next] = false
          queue.push_back(next)
        }
      }

      at = queue.pop_front() else break
    }
  }
}

// Offers a node the routes that come through a neighbor, and returns whether any label changed. A
// cheaper route replaces a label, and one of the same cost adds its moves.
inline fn improve(edit labels: Labels, from: Labels, detour: u32) -> Bool {
  var changes = u32(0)
  for k in 0..lane_count {
    known = labels[k]
    offered = from[k] +% detour  // No label is above `unreached`, so this never wraps.
    labels[k] = if (known ^ offered) >> 8 == 0 { known | offered } else { min(known, offered) }
    changes |= known ^ labels[k]
  }

  changes != 0
}
