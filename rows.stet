// Works out the rows of one region, on all cores.
//
// Each job takes one large part, and finds its outlook from scratch. It then splits that again and
// again, down to batches of sources that are small enough to have a vector lane each.

import masks
import parallel
import ./atlas { Atlas }
import ./graph { Node, Region }
import ./matrix { Cost, Matrix }
import ./moves { lane_count }
import ./outlook { Outlook, Stretch }
import ./runs { MoveSet, Run, any_move }

// The most sources in a job and in a batch. Any limits give the same rows.
pub data Limits { job: Size = 4096, batch: Size = 128 }

// The rows of the nodes from `start` on. Row i is runs[bounds[i]..bounds[i + 1]].
pub data Batch { start: Size, bounds: List<Size>, runs: List<Run> }

// Returns batches that have each node's row between them, in the order of the nodes.
pub fn rows_of(region: Region, limits: Limits = Limits {}) -> List<Batch> {
  longest = longest_route_bound(region.nodes)
  if longest < 1 << 15 { return batches_of<u16>(region, limits) }
  if longest < 1 << 31 { batches_of<u32>(region, limits) } else { batches_of<u64>(region, limits) }
}

// Returns a cost that no cheapest route is above. It's that of going in to one node and back out,
// along a tree of the fewest steps.
fn longest_route_bound(nodes: [Node]) -> Int {
  root = nodes.size / 2
  var queue: List<(u32, Int, Int)> = [(u32(root), 0, 0)], is_seen = List.filled(nodes.size, false)
  is_seen[root] = true
  var most_out = 0, most_in = 0
  for turn in 0..nodes.size {
    (at, outward, inward) = queue[turn]
    (most_out, most_in) = (max(most_out, outward), max(most_in, inward))
    for direction, next in nodes[at].neighbors {
      if is_seen[next] { continue }
      is_seen[next] = true
      queue.push(
        (
          next,
          outward + nodes[at].costs[direction],
          inward + nodes[next].costs[graph.opposite[direction]],
        )
      )
    }
  }

  most_out + most_in
}

fn batches_of<T: Cost>(region: Region, limits: Limits) -> List<Batch> {
  whole = Atlas<T>.of(region.nodes, region.whole)
  batches_in(whole, whole, region, limits)
}

// allow(may-not-terminate): it follows the tree of parts
fn batches_in<T: Cost>(
  part: Atlas<T>,
  whole: Atlas<T>,
  region: Region,
  limits: Limits,
) -> List<Batch> {
  var batches = List<Batch>()
  if part.end - part.start <= limits.job or part.halves.is_empty() {
    add_batches(part, Outlook.of(part, whole, region), region.nodes, limits, edit batches)
  } else {
    for found in take parallel.map(part.halves, half => batches_in(half, whole, region, limits)) {
      batches.append(found)
    }
  }

  batches
}

// allow(may-not-terminate): it follows the tree of parts
fn add_batches<T: Cost>(
  part: Atlas<T>,
  take view: Outlook<T>,
  nodes: [Node],
  limits: Limits,
  edit batches: List<Batch>,
) {
  size = part.end - part.start
  if size <= limits.batch or part.halves.is_empty() {
    best = moves.best_moves(view, part, nodes)
    for lane in 0..size by lane_count {
      batches.push(
        compress(best, lane, min(lane_count, size - lane), view.stretches, part.start + lane)
      )
    }

    return
  }

  for side, half_view in take view.split(part, nodes) {
    add_batches(part.halves[side], half_view, nodes, limits, edit batches)
  }
}

// Where some runs end, which are those of the lanes in `lanes`. `common` has the moves that suit
// all of each.
data Ending { lanes: u64, next_start: u32, common: [MoveSet; lane_count] }

// Returns, for each of `size` lanes from `first_lane` on, the row with the fewest runs that gives
// each destination one of its best moves.
//
// A run goes on for as long as some move is best for all of it. Ending it sooner couldn't help,
// since that only leaves more for the other runs to cover.
simd fn compress(
  best: Matrix<MoveSet>,
  first_lane: Size,
  size: Size,
  stretches: [Stretch],
  start: Size,
) -> Batch {
  used = u64.max_value() >> (lane_count - size)
  var common = [any_move; lane_count]
  var endings = List.filled(stretches.size + 1, Ending { lanes: 0, next_start: 0, common })
  var count: Size = 0
  for stretch in stretches {
    here = best.items[stretch.row * best.stride + first_lane..][..lane_count]
    lanes = masks.bitmask_x64(k => common[k] & here[k] == 0) & used
    endings[count] = Ending { lanes, next_start: stretch.start, common }
    count += Int(lanes != 0)
    for k in 0..lane_count {
      common[k] = if common[k] & here[k] == 0 { here[k] } else { common[k] & here[k] }
    }
  }

  endings[count] = Ending { lanes: used, next_start: 0, common }
  var sizes = [u32(0); lane_count]
  for ending in endings[..count + 1] {
    for k in 0..lane_count { sizes[k] += u32((ending.lanes >> k) & 1) }
  }

  var bounds: List<Size> = [0], next = [0; lane_count], starts = [u32(0); lane_count]
  for lane in 0..size {
    next[lane] = bounds[lane]
    bounds.push(bounds[lane] + sizes[lane])
  }

  var all_runs = List.filled(bounds[size], u32(0))
  for ending in endings[..count + 1] {
    var lanes = ending.lanes
    while lanes != 0 {
      lane = masks.first_set_bit(lanes)
      all_runs[next[lane]] = starts[lane] * 8 + u32(ending.common[lane].trailing_zeros())
      next[lane] += 1
      starts[lane] = ending.next_start
      lanes = masks.clear_first_set_bit(lanes)
    }
  }

  Batch { start, bounds, runs: all_runs }
}
