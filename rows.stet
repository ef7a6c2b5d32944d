// Works out the rows of one graph, on all cores.
//
// Each job takes one large part, and finds its outlook from scratch. It then splits that again and
// again, down to batches of sources that are small enough to have a vector lane each.

import ./atlas { Atlas }
import ./budget { Budget, Budgeted }
import ./compressor { Compressor }
import ./graph { Graph, Node, opposite }
import ./link_rows
import ./matrix { Cost }
import ./moves { BestMoves, lane_count }
import ./outlook { Outlook, Stretch }
import ./shelf { Shape, Shelf }
import ./store { Slot, Store }
import ./survey { Survey, turn_back_cost }

// The most sources in a job and in a batch. Any sizes give the same rows.
pub data PartSizes { job: Size = 6000, batch: Size = 128 }

// Says where a tile's row is in its batch's store.
pub data Entry { tile: u32, run_count: u32, slot: Slot }

// The rows of some tiles that were compressed together. They wait in a small store of their own, to
// save memory.
pub data Batch { store: Store, entries: List<Entry> }

// The rows that one job has found so far.
data JobRows { batches: List<Batch> = [] }

fn JobRows.row_count(self) -> Size { @batches.sum(batch => batch.entries.size) }

fn JobRows.run_count(self) -> Size { @batches.sum(batch => batch.store.run_count()) }

// The rows that have been found so far for one graph, which is either a region that no link touches
// or all of those that links do.
pub type GraphRows { jobs: List<Budgeted<JobRows>> = [] }

pub fn GraphRows.new() -> GraphRows { GraphRows {} }

// Carries on with a graph's rows, and returns the number of their runs. If that's above the
// budget's limit, it has stopped early, and there may be more.
pub fn GraphRows.fill(
  edit self,
  graph: Graph,
  budget: Budget,
  sizes: PartSizes = PartSizes {},
) -> Int {
  longest = longest_route_bound(graph)
  if longest < 1 << 15 { return @fill_using<u16>(graph, budget, sizes) }
  if longest < 1 << 31 { return @fill_using<u32>(graph, budget, sizes) }
  @fill_using<u64>(graph, budget, sizes)
}

// Once they're all found, these have the row of each tile with a way out between them.
pub fn GraphRows.into_batches(take self) -> List<Batch> {
  var batches = List<Batch>()
  for job in take @jobs { batches.append(take job.rows.batches) }
  batches
}

// Returns a cost that no cheapest route is above, even from a link's lane. Whatever can be reached
// has some route that walks across each region at most once, and leaves it by at most one link.
fn longest_route_bound(graph: Graph) -> Int {
  var total = if graph.jumps.is_empty() { 0 } else { turn_back_cost }
  for number, region in graph.regions {
    total += longest_walk_bound(region.nodes)
    if graph.jumps_from(number).max_by(jump => jump.cost) is some(dearest) { total += dearest.cost }
  }

  total
}

// Returns a cost that no cheapest walk in a region is above. It's that of going in to one node and
// back out, along a tree of the fewest steps.
fn longest_walk_bound(nodes: [Node]) -> Int {
  root = nodes.size / 2
  var queue: List<(u32, Int, Int)> = [(u32(root), 0, 0)], is_seen = List.filled(nodes.size, false)
  is_seen[root] = true
  var most_out = 0, most_in = 0
  for turn in 0..nodes.size {
    (at, outward, inward) = queue[turn]
    (most_out, most_in) = (max(most_out, outward), max(most_in, inward))
    for direction, next in nodes[at].neighbors {
      if is_seen[next] { continue }
      is_seen[next] = true
      queue.push(
        (
          next,
          outward + nodes[at].costs[direction],
          inward + nodes[next].costs[opposite[direction]],
        )
      )
    }
  }

  most_out + most_in
}

fn GraphRows.fill_using<T: Cost>(edit self, graph: Graph, budget: Budget, sizes: PartSizes) -> Int {
  // Patterns compares differences of costs, which may be negative, so they take one more bit.
  proved require 2 * longest_route_bound(graph) < T.no_route().widened()

  survey = Survey<T>.of(graph)
  var jobs = List<(Size, read Atlas<T>)>()
  for home, whole in survey.atlases {
    if whole.end == 1 and graph.jumps_from(home).is_empty() { continue }
    var waiting: List<read Atlas<T>> = [whole]
    while waiting.pop() is some(part) {
      if part.is_within(sizes.job) {
        jobs.push((home, part))
      } else {
        waiting.extend([part.halves[1], part.halves[0]])
      }
    }
  }

  if @jobs.is_empty() {
    @jobs = jobs.map(((_, part)) => Budgeted.new(part.end - part.start, JobRows {}))
  }

  budget.spend(edit @jobs, (number, edit rows, share) => {
    (home, part) = jobs[number]
    region = graph.regions[home]
    var job = Job {
      nodes: region.nodes,
      tiles: graph.tiles[region.first..][..region.nodes.size],
      sizes,
      rank_count: graph.tiles.size,
      run_limit: share.limit,
      resume_at: part.start + rows.row_count(),
      run_count: rows.run_count(),
    }

    job.add_part(edit rows, part, Outlook.of(part, home, survey))
    job.run_count
  })
}

// `nodes` are those of the job's region, and `tiles` has the tile of each. The job's nodes before
// `resume_at` got their rows in an earlier round.
data Job {
  nodes: [Node],
  tiles: [u32],
  sizes: PartSizes,
  rank_count: Size,
  run_limit: Int,
  resume_at: Size,
  run_count: Int,
  compressor: Compressor = Compressor.new(),
}

// allow(may-not-terminate): it follows the tree of parts
fn Job.add_part<T: Cost>(edit self, edit rows: JobRows, part: Atlas<T>, take view: Outlook<T>) {
  if part.end <= @resume_at or @run_count > @run_limit { return }
  if not part.is_within(@sizes.batch) {
    for side, half_view in take view.split(part, @nodes) {
      @add_part(edit rows, part.halves[side], half_view)
    }

    return
  }

  best = moves.best_moves(view, part, @nodes)
  for start in max(part.start, @resume_at)..part.end by lane_count {
    size = min(lane_count, part.end - start)
    @compressor.run(best.walking, start - part.start, size, view.stretches)
    batch = @batch_of(start, size, best, view.stretches)

    // A batch that doesn't fit is counted but not kept, since one from each job could take
    // gigabytes.
    @run_count += batch.store.run_count()
    if @run_count > @run_limit { return }
    rows.batches.push(batch)
  }
}

// Collects the rows of `size` nodes from `start` on. The compressor has those that only walk.
fn Job.batch_of(self, start: Size, size: Size, best: BestMoves, stretches: [Stretch]) -> Batch {
  var lanes = List<Size>.filled_by(size, lane => lane)
  lanes.retain(lane => not best.link_moves.any(link => link.node == start + lane))
  var batch = @shelve(start, lanes)
  for link in best.link_moves {
    if not (start <= link.node < start + size) { continue }
    row = link_rows.compress(stretches, stretches.map(stretch => link.choices[stretch.row]))
    run_count = u32(row.size)
    slot = batch.store.add_link_start(row)
    batch.entries.push(Entry { tile: @tiles[link.node], run_count, slot })
  }

  batch
}

// Makes a batch of the compressor's rows in these lanes. Its first lane is node `start`.
fn Job.shelve(self, start: Size, lanes: [Size]) -> Batch {
  shapes = lanes.map(lane => Shape {
    run_count: u32(@compressor.row(lane).size),
    rank_count: u32(@rank_count),
  })

  (shelf, handles) = Shelf.of(shapes, (i, edit out) => out.copy_from(@compressor.row(lanes[i])))
    else panic("a compressed row ascends from rank 0")
  entries = List.filled_by(lanes.size, i => Entry {
    tile: @tiles[start + lanes[i]],
    run_count: shapes[i].run_count,
    slot: :shelved(handles[i]),
  })

  Batch { store: Store { shelf }, entries }
}
