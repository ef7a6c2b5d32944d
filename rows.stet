// Works out the rows of one region, on all cores.
//
// Each job takes one large part, and finds its outlook from scratch. It then splits that again and
// again, down to batches of sources that are small enough to have a vector lane each.

import masks
import parallel
import cpu/simd512
import ./atlas { Atlas }
import ./graph { Node, Region }
import ./matrix { Cost, Matrix }
import ./moves { lane_count }
import ./outlook { Outlook, Stretch }
import ./runs { MoveSet, Run, any_move }

// The most sources in a job and in a batch. Any limits give the same rows.
pub data Limits { job: Size = 4096, batch: Size = 128 }

// The rows of the nodes from `start` on. Row i is runs[bounds[i]..bounds[i + 1]].
pub data Batch { start: Size, bounds: List<Size>, runs: List<Run> }

// Returns batches that have each node's row between them, in the order of the nodes.
pub fn rows_of(region: Region, limits: Limits = Limits {}) -> List<Batch> {
  longest = longest_route_bound(region.nodes)
  if longest < 1 << 15 { return batches_of<u16>(region, limits) }
  if longest < 1 << 31 { batches_of<u32>(region, limits) } else { batches_of<u64>(region, limits) }
}

// Returns a cost that no cheapest route is above. It's that of going in to one node and back out,
// along a tree of the fewest steps.
fn longest_route_bound(nodes: [Node]) -> Int {
  root = nodes.size / 2
  var queue: List<(u32, Int, Int)> = [(u32(root), 0, 0)], is_seen = List.filled(nodes.size, false)
  is_seen[root] = true
  var most_out = 0, most_in = 0
  for turn in 0..nodes.size {
    (at, outward, inward) = queue[turn]
    (most_out, most_in) = (max(most_out, outward), max(most_in, inward))
    for direction, next in nodes[at].neighbors {
      if is_seen[next] { continue }
      is_seen[next] = true
      queue.push(
        (
          next,
          outward + nodes[at].costs[direction],
          inward + nodes[next].costs[graph.opposite[direction]],
        )
      )
    }
  }

  most_out + most_in
}

fn batches_of<T: Cost>(region: Region, limits: Limits) -> List<Batch> {
  whole = Atlas<T>.of(region.nodes, region.whole)
  batches_in(whole, whole, region, limits)
}

// allow(may-not-terminate): it follows the tree of parts
fn batches_in<T: Cost>(
  part: Atlas<T>,
  whole: Atlas<T>,
  region: Region,
  limits: Limits,
) -> List<Batch> {
  var batches = List<Batch>()
  if part.end - part.start <= limits.job or part.halves.is_empty() {
    var turns = List<Turn>()
    add_batches(
      part,
      Outlook.of(part, whole, region),
      region.nodes,
      limits,
      edit batches,
      edit turns,
    )
  } else {
    for found in take parallel.map(part.halves, half => batches_in(half, whole, region, limits)) {
      batches.append(found)
    }
  }

  batches
}

// allow(may-not-terminate): it follows the tree of parts
fn add_batches<T: Cost>(
  part: Atlas<T>,
  take view: Outlook<T>,
  nodes: [Node],
  limits: Limits,
  edit batches: List<Batch>,
  edit turns: List<Turn>,
) {
  size = part.end - part.start
  if size <= limits.batch or part.halves.is_empty() {
    best = moves.best_moves(view, part, nodes)
    for lane in 0..size by lane_count {
      batches.push(
        compress(
          best,
          lane,
          min(lane_count, size - lane),
          view.stretches,
          part.start + lane,
          edit turns,
        )
      )
    }

    return
  }

  for side, half_view in take view.split(part, nodes) {
    add_batches(part.halves[side], half_view, nodes, limits, edit batches, edit turns)
  }
}

// Where the runs of the lanes in `lanes` end. `common` has the moves that suit all of each.
data Ending { common: [MoveSet; lane_count], lanes: u64, next_start: u32 }

// One lane's share of an Ending.
data Turn { lane: u8, common: MoveSet, next_start: u32 }

// Stretches are read this many at a time, so that their endings stay in the cache.
const stretches_at_once = 128

// Returns, for each of `size` lanes from `first_lane` on, the row with the fewest runs that gives
// each destination one of its best moves. `turns` is scratch space.
//
// A run goes on for as long as some move is best for all of it. Ending it sooner couldn't help,
// since that only leaves more for the other runs to cover. Nobody can guess where runs will end, so
// these loops write down more than they keep, and don't branch.
simd fn compress(
  best: Matrix<MoveSet>,
  first_lane: Size,
  size: Size,
  stretches: [Stretch],
  start: Size,
  edit turns: List<Turn>,
) -> Batch {
  simd512.enable()
  used = u64.max_value() >> (lane_count - size)
  var common = [any_move; lane_count], turn_count: Size = 0
  var endings = [Ending { common, lanes: 0, next_start: 0 }; stretches_at_once]
  for chunk in stretches.chunks(stretches_at_once) {
    var count: Size = 0
    for stretch in chunk {
      here = best.items[stretch.row * best.stride + first_lane..][..lane_count]
      lanes = masks.bitmask_x64(k => common[k] & here[k] == 0) & used
      endings[count] = Ending { common, lanes, next_start: stretch.start }
      count += Int(lanes != 0)
      for k in 0..lane_count {
        common[k] = if common[k] & here[k] == 0 { here[k] } else { common[k] & here[k] }
      }
    }

    turns.grow_to(turn_count + (count + 1) * lane_count, Turn { lane: 0, common: 0, next_start: 0 })
    for ending in endings[..count] {
      var lanes = ending.lanes, at = turn_count
      turn_count += lanes.count_ones()
      while at < turn_count {
        for edit turn in turns[at..at + 8] {
          lane = lanes.trailing_zeros() % lane_count
          turn = Turn { lane: u8(lane), common: ending.common[lane], next_start: ending.next_start }
          lanes = masks.clear_first_set_bit(lanes)
        }

        at += 8
      }
    }
  }

  // Each lane also has a last run, which no turn ends.
  var sizes = [1; 256]
  for turn in turns[..turn_count] { sizes[turn.lane] += 1 }

  var bounds = List<Size>.filled(size + 1, 0), next = [0; 256], starts = [u32(0); 256]
  for lane in 0..size {
    next[lane] = bounds[lane]
    bounds[lane + 1] = bounds[lane] + sizes[lane]
  }

  var all_runs = List.filled(bounds[size], u32(0))
  for turn in turns[..turn_count] {
    all_runs[next[turn.lane]] = starts[turn.lane] * 8 + u32(turn.common.trailing_zeros())
    next[turn.lane] += 1
    starts[turn.lane] = turn.next_start
  }

  for lane in 0..size {
    all_runs[next[lane]] = starts[lane] * 8 + u32(common[lane].trailing_zeros())
  }

  Batch { start, bounds, runs: all_runs }
}
