// Works out the rows of one region, in batches of nearby sources, on all cores.

import masks
import parallel
import ./graph { Node }
import ./grid { Direction }
import ./runs { Run, any_move, pack }
import ./sweep { Labels, Sweep, lane_count, max_spread }

// The batches are split among this many jobs, each of which sets up the memory for a sweep once.
const job_count = 64

// Returns each node's row, by rank.
pub fn rows_of(nodes: [Node]) -> List<List<Run>> {
  batches = batches_of(nodes)
  jobs = batches.chunks(batches.size.ceil_div(job_count)).list()
  found = parallel.map(jobs, job => {
    var sweep = Sweep.new(nodes.size), rows = List<List<Run>>()
    for sources in job {
      sweep.run(nodes, sources)
      rows.extend(compress(sweep.labels)[..sources.size])
    }

    rows
  })

  var rows = List.filled(nodes.size, List<Run>())
  sources = batches.flatten()
  for i, row in take found.flatten() { rows[sources[i]] = row }
  rows
}

// Puts each node in one batch. A batch has the lowest node that's left, and those left nearest to
// it.
fn batches_of(nodes: [Node]) -> List<List<u32>> {
  var batches = List<List<u32>>(), is_taken = List.filled(nodes.size, false)
  for first in 0..nodes.size {
    if is_taken[first] { continue }
    var batch = List<u32>(), nearby: List<u32> = [u32(first)]
    for i in 0..=max_spread {
      at = nearby.get(i) else break
      if not is_taken[at] { batch.push(at) }
      is_taken[at] = true
      if batch.size == lane_count { break }
      for next in nodes[at].neighbors { nearby.push_unique(next) }
    }

    batches.push(batch)
  }

  batches
}

// Returns, for each lane, the row with the fewest runs that gives each node one of its best moves.
//
// A run goes on for as long as some move is best for all of it. Ending it sooner couldn't help,
// since that only leaves more for the other runs to cover.
simd fn compress(labels: [Labels]) -> List<List<Run>> {
  var rows = List.filled(lane_count, List<Run>())
  var starts = [0; lane_count], common = [u32(any_move); lane_count]
  for rank, here in labels {
    var ending = masks.bitmask_x64(k => common[k] & here[k] == 0)
    while ending != 0 {
      lane = masks.first_set_bit(ending)
      rows[lane].push(pack(starts[lane], Direction.all[common[lane].trailing_zeros()]))
      (starts[lane], common[lane]) = (rank, any_move)
      ending = masks.clear_first_set_bit(ending)
    }

    for k in 0..lane_count { common[k] &= here[k] }
  }

  for lane, edit row in rows {
    row.push(pack(starts[lane], Direction.all[common[lane].trailing_zeros()]))
  }

  rows
}
