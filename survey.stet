// The costs from a part's ring to all that it leads to, over all mixes of walking and links.
//
// An atlas only knows about walking, in one region. A route that takes links walks to the start of
// its first, goes somehow to the end of its last, and walks on from there. One small matrix has the
// middle of every such route, so the atlases only have to find its two ends.

import parallel
import ./atlas { Atlas, Source }
import ./graph { Graph, Jump }
import ./matrix { Cost, Matrix, offer, offer_all }
import ./rings { Exit }

// A link's lane may also turn back at this cost, and go on from its start without taking it. That's
// never part of a best route. It gives every lane a cost to all that the part can reach, and it
// lets destinations share a pattern however much too dear the link is for each.
pub const turn_back_cost = 1

// Cores take the walks from this many links' ends at a time.
const ends_per_job = 128

pub type Survey<T> {
  pub readonly graph: read Graph,
  pub readonly atlases: List<Atlas<T>>,

  // The cheapest routes from each link's end to each link's end that finish by taking that link.
  between: Matrix<T>,
}

pub fn Survey.of<T: Cost>(graph: Graph) -> Survey<T> {
  // A map may have very many small regions without links, and those mustn't pay to share out work.
  if graph.jumps.is_empty() {
    atlases = graph.regions.map(region => Atlas<T>.of(region.nodes, region.whole))
    return Survey { graph, between: Matrix<T>.new(0, 0), atlases }
  }

  atlases = parallel.map(graph.regions, region => Atlas<T>.of(region.nodes, region.whole))
  Survey { graph, between: costs_between(graph, atlases), atlases }
}

fn costs_between<T: Cost>(graph: Graph, atlases: [Atlas<T>]) -> Matrix<T> {
  jumps = graph.jumps
  var jobs = List<List<Size>>()
  numbers = List<Size>.filled_by(jumps.size, i => i).sorted_by(i => jumps[i].end.region)
  for in_one_region in numbers.chunks_by(i => jumps[i].end.region) {
    for job in in_one_region.chunks(ends_per_job) { jobs.push(copy job) }
  }

  found = parallel.map(jobs, job => {
    region = jumps[job[0]].end.region
    ends = job.map(i => jumps[i].end.node)
    costs_by_links(atlases[region], graph.jumps_from(region), atlas.sources_at<T>(ends))
  })

  var between = Matrix<T>.new(jumps.size, jumps.size)
  for i, job in jobs {
    region = jumps[job[0]].end.region
    first = graph.first_jump(region)
    for row in 0..graph.jumps_from(region).size {
      for lane, from in job { between.at(first + row, from) = found[i].at(row, lane) }
    }
  }

  for i in 0..jumps.size { between.at(i, i) = T.of_int(0) }
  atlas.close(edit between, jumps.size, 0)
  between
}

// Returns the costs of walking from the sources, which have a lane each, to each of a region's
// links, and then taking it.
fn costs_by_links<T: Cost>(whole: Atlas<T>, jumps: [Jump], sources: [Source<T>]) -> Matrix<T> {
  var taken = Matrix<T>.new(jumps.size, sources.size)
  if jumps.is_empty() { return taken }
  whole.spread(sources, sources.size, (leaf, costs) => {
    for i, node in leaf {
      row = jumps.partition_point(jump => jump.start.node < node)
      if jumps.get(row) is some(jump) and jump.start.node == node {
        offer(edit taken.row(row), costs.row(i), T.of_int(jump.cost))
      }
    }
  })

  taken
}

// Finds the cheapest routes from each exit of `ring`, which is that of a part of the `home` region.
// `visit` gets each leaf that can be reached, as its region, its nodes and a row of costs for each.
pub fn Survey.spread<T: Cost>(self, home: Size, ring: [Exit], visit: fn(Size, [u32], Matrix<T>)) {
  var sources = List.filled(@atlases.size, List<Source<T>>())
  sources[home] = walking_sources<T>(ring)
  if not @graph.jumps_from(home).is_empty() {
    landed = @costs_to_ends(home, ring)
    for i, jump in @graph.jumps {
      for lane, cost in landed.row(i)[..ring.size] {
        if cost == T.no_route() { continue }
        sources[jump.end.region].push(Source { lane: u32(lane), node: jump.end.node, cost })
      }
    }
  }

  for region, seeds in sources {
    if seeds.is_empty() { continue }
    @atlases[region].spread(seeds, ring.size, (leaf, costs) => visit(region, leaf, costs))
  }
}

// Returns where each exit's lane sets off on foot. A link's does that by turning back.
fn walking_sources<T: Cost>(ring: [Exit]) -> List<Source<T>> {
  List.filled_by(ring.size, lane => match ring[lane] {
    :step_to(node) => Source { lane: u32(lane), node, cost: T.of_int(0) }
    :link_from(node) => Source { lane: u32(lane), node, cost: T.of_int(turn_back_cost) }
  })
}

// Returns the cheapest routes from a ring that finish by taking each link of the graph.
fn Survey.costs_to_ends<T: Cost>(self, home: Size, ring: [Exit]) -> Matrix<T> {
  jumps = @graph.jumps_from(home)
  var taken = costs_by_links(@atlases[home], jumps, walking_sources<T>(ring))
  for lane, exit in ring {
    :link_from(start) = exit else continue
    row = jumps.partition_point(jump => jump.start.node < start)
    taken.at(row, lane) = T.of_int(jumps[row].cost)
  }

  var landed = Matrix<T>.new(@graph.jumps.size, ring.size)
  offer_all(edit landed.items, taken.items, taken.stride, @between.legs(0, @graph.first_jump(home)))
  landed
}
