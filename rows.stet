// Works out the rows of one region, on all cores.
//
// Each job takes one large part, and finds its outlook from scratch. It then splits that again and
// again, down to batches of sources that are small enough to have a vector lane each.

import parallel
import ./atlas { Atlas }
import ./compressor { Compressor }
import ./graph { Node, Region }
import ./matrix { Cost }
import ./moves { lane_count }
import ./outlook { Outlook }
import ./shelf { Shape, Shelf }

// The most sources in a job and in a batch. Any limits give the same rows.
pub data Limits { job: Size = 6000, batch: Size = 128 }

// The rows of the nodes from `start` on. They wait on a small shelf of their own, to save memory.
pub data Batch { start: Size, shelf: Shelf, shapes: List<Shape>, handles: List<u32> }

// Returns batches that have each node's row between them, in the order of the nodes.
pub fn rows_of(region: Region, limits: Limits = Limits {}) -> List<Batch> {
  longest = longest_route_bound(region.nodes)
  if longest < 1 << 15 { return batches_of<u16>(region, limits) }
  if longest < 1 << 31 { batches_of<u32>(region, limits) } else { batches_of<u64>(region, limits) }
}

// Returns a cost that no cheapest route is above. It's that of going in to one node and back out,
// along a tree of the fewest steps.
fn longest_route_bound(nodes: [Node]) -> Int {
  root = nodes.size / 2
  var queue: List<(u32, Int, Int)> = [(u32(root), 0, 0)], is_seen = List.filled(nodes.size, false)
  is_seen[root] = true
  var most_out = 0, most_in = 0
  for turn in 0..nodes.size {
    (at, outward, inward) = queue[turn]
    (most_out, most_in) = (max(most_out, outward), max(most_in, inward))
    for direction, next in nodes[at].neighbors {
      if is_seen[next] { continue }
      is_seen[next] = true
      queue.push(
        (
          next,
          outward + nodes[at].costs[direction],
          inward + nodes[next].costs[graph.opposite[direction]],
        )
      )
    }
  }

  most_out + most_in
}

fn batches_of<T: Cost>(region: Region, limits: Limits) -> List<Batch> {
  // Patterns compares differences of costs, which may be negative, so they take one more bit.
  proved require 2 * longest_route_bound(region.nodes) < T.no_route().widened()

  whole = Atlas<T>.of(region.nodes, region.whole)
  var jobs = List<read Atlas<T>>(), waiting: List<read Atlas<T>> = [whole]
  while waiting.pop() is some(part) {
    if part.is_within(limits.job) {
      jobs.push(part)
    } else {
      waiting.extend([part.halves[1], part.halves[0]])
    }
  }

  var batches = List<Batch>()
  found = parallel.map(jobs, part => {
    var job = Job {}
    job.add_part(part, Outlook.of(part, whole, region), region.nodes, limits)
    take job.batches
  })

  for more in take found { batches.append(more) }
  batches
}

data Job { batches: List<Batch> = [], compressor: Compressor = Compressor.new() }

// allow(may-not-terminate): it follows the tree of parts
fn Job.add_part<T: Cost>(
  edit self,
  part: Atlas<T>,
  take view: Outlook<T>,
  nodes: [Node],
  limits: Limits,
) {
  if not part.is_within(limits.batch) {
    for side, half_view in take view.split(part, nodes) {
      @add_part(part.halves[side], half_view, nodes, limits)
    }

    return
  }

  best = moves.best_moves(view, part, nodes)
  for start in part.start..part.end by lane_count {
    size = min(lane_count, part.end - start)
    @compressor.run(best, start - part.start, size, view.stretches)
    shapes = List.filled_by(size, lane => Shape {
      run_count: u32(@compressor.row(lane).size),
      rank_count: u32(nodes.size),
    })

    (shelf, handles) = Shelf.of(shapes, (lane, edit out) => out.copy_from(@compressor.row(lane)))
      else panic("a compressed row ascends from rank 0")
    @batches.push(Batch { start, shelf, shapes, handles })
  }
}
