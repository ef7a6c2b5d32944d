// For each part of a region, the costs between the few nodes where routes can enter it, leave it or
// cross between its halves. From those, the costs from many sources to every node take only a few
// matrix products, and no search.
//
// A route "in" a part never leaves it, so it may be dearer than the best one, or not exist.

import parallel
import ./graph { Node }
import ./matrix { Cost, Matrix, block_size, load_block, store_block, cheaper, offer, offer_all }
import ./parts { Part, min_shared_size }

// The nodes from `start` up to `end`.
//
// Its `gates` begin with its border, which is the nodes that have a step out of the part. They end
// with its seam, which is those with a step into the other half. Some may be both. A leaf's seam is
// all of its nodes.
pub type Atlas<T> {
  pub readonly start: Size,
  pub readonly end: Size,
  pub readonly halves: List<Atlas<T>>,
  gates: List<u32>,
  border_size: Size,
  seam_start: Size,

  // The cheapest routes in the part, from each gate to each gate.
  costs: Matrix<T>,

  // For each node of the border, its position among the gates of the part that this is half of.
  positions_above: List<u32> = [],
}

pub inline fn Atlas.has(self, node: Int) -> Bool { (@start <= node) & (node < @end) }

// Whether the part has at most `size` nodes, or else can't be made any smaller.
pub fn Atlas.is_within(self, size: Size) -> Bool { @end - @start <= size or @halves.is_empty() }

pub fn Atlas.border(self) -> [u32] { @gates[..@border_size] }

// allow(may-not-terminate): it follows the tree of parts
pub fn Atlas.of<T: Cost>(nodes: [Node], part: Part) -> Atlas<T> {
  if part.halves.is_empty() { return leaf_atlas<T>(nodes, part) }
  halves = if part.end - part.start >= min_shared_size {
    parallel.map(part.halves, half => Atlas<T>.of(nodes, half))
  } else {
    part.halves.map(half => Atlas<T>.of(nodes, half))
  }

  joined(nodes, halves)
}

// Whether all of a node's steps lead to the nodes from `start` up to `end`.
inline fn steps_within(node: Node, start: Size, end: Size) -> Bool {
  var is_within = true
  for next in node.neighbors { is_within &= (start <= next) & (next < end) }
  is_within
}

fn leaf_atlas<T: Cost>(nodes: [Node], part: Part) -> Atlas<T> {
  (start, size) = (part.start, part.end - part.start)
  var gates = List.filled(size, u32(0)), positions = [0; parts.max_leaf_size]
  var border_size: Size = 0, inner_start = size
  for i in 0..size {
    if steps_within(nodes[start + i], start, part.end) {
      inner_start -= 1
      positions[i] = inner_start
    } else {
      positions[i] = border_size
      border_size += 1
    }

    gates[positions[i]] = u32(start + i)
  }

  var costs = Matrix<T>.new(size, size)
  for from, gate in gates {
    for i, next in nodes[gate].neighbors {
      if start <= next < part.end {
        costs.at(positions[next - start], from) = T.of_int(nodes[gate].costs[i])
      }
    }

    costs.at(from, from) = T.of_int(0)
  }

  close(edit costs, size, 0)
  Atlas { start, end: part.end, halves: [], gates, border_size, seam_start: 0, costs }
}

// Where a gate goes among a part's gates.
type Role = border_only | border_and_seam | seam_only

fn joined<T: Cost>(nodes: [Node], take halves: List<Atlas<T>>) -> Atlas<T> {
  (start, end) = (halves[0].start, halves[1].end)
  roles = [0, 1].map(side => halves[side].border().map(gate => {
    other = halves[1 - side]
    if steps_within(nodes[gate], start, end) { return Role.seam_only }
    if nodes[gate].neighbors.any(next => other.has(next)) { :border_and_seam } else { :border_only }
  }))

  var counts = [0; 3]
  for side_roles in roles {
    for role in side_roles { counts[Int(role)] += 1 }
  }

  (seam_start, border_size) = (counts[0], counts[0] + counts[1])
  var gates = List.filled(border_size + counts[2], u32(0))
  var next_positions = [0, seam_start, border_size]
  for side, edit half in halves {
    half.positions_above = roles[side].map(role => {
      next_positions[Int(role)] += 1
      u32(next_positions[Int(role)] - 1)
    })

    for i, position in half.positions_above { gates[position] = half.gates[i] }
  }

  var costs = Matrix<T>.new(gates.size, gates.size)
  for half in halves {
    for to, position in half.positions_above {
      edit row = costs.row(position)
      inner = half.costs.row(to)[..half.positions_above.size]
      for from, lane in half.positions_above { row[lane] = inner[from] }
    }
  }

  middle = halves[0].end
  for from in seam_start..gates.size {
    node = nodes[gates[from]]
    for i, next in node.neighbors {
      if start <= next < end and (next < middle) != (gates[from] < middle) {
        to = gates[seam_start..].find(next) else panic("a step can be taken back")
        costs.at(seam_start + to, from) = T.of_int(node.costs[i])
      }
    }
  }

  close(edit costs, gates.size, seam_start)
  Atlas { start, end, halves, gates, border_size, seam_start, costs }
}

// Lets routes go by way of any gates from `first_stop` on, by the Floyd-Warshall algorithm.
pub simd fn close<T: Cost>(edit costs: Matrix<T>, size: Size, first_stop: Size) {
  var via = List.filled(costs.stride, T.no_route())
  for stop in first_stop..size {
    via.copy_from(costs.row(stop))
    for to in 0..size {
      edit row = costs.row(to)
      offer(edit row, via, row[stop])
    }
  }
}

// The cheapest routes in a part, from the sources to its gates. Only a half that has a source has a
// Climb of its own.
data Climb<T> { costs: Matrix<T>, halves: List<Climb<T>?> }

// A node where a lane's routes may start, and what they've cost by then.
pub data Source<T> { lane: u32, node: u32, cost: T }

// Gives each node a lane, whose routes start there at no cost.
pub fn sources_at<T: Cost>(nodes: [u32]) -> List<Source<T>> {
  List.filled_by(nodes.size, lane => Source {
    lane: u32(lane),
    node: nodes[lane],
    cost: T.of_int(0),
  })
}

// Finds each lane's cheapest routes in this part, from any of its sources. `visit` gets each leaf's
// nodes, with a row of costs for each.
pub fn Atlas.spread<T: Cost>(
  self,
  sources: [Source<T>],
  lane_count: Size,
  visit: fn([u32], Matrix<T>),
) {
  climb = @climb(sources.sorted_by(source => source.node), lane_count)
  @descend(climb.costs, climb.halves, visit)
}

// The same from nodes that have a lane each, as a matrix with a row for each of the part's nodes in
// turn.
pub fn Atlas.costs_from<T: Cost>(self, sources: [u32]) -> Matrix<T> {
  var all = Matrix<T>.new(@end - @start, sources.size)
  @spread(sources_at<T>(sources), sources.size, (leaf, costs) => {
    for i, node in leaf { all.row(node - @start).copy_from(costs.row(i)) }
  })

  all
}

// allow(may-not-terminate): it follows the tree of parts
fn Atlas.climb<T: Cost>(self, sources: [Source<T>], lane_count: Size) -> Climb<T> {
  var costs = Matrix<T>.new(@gates.size, lane_count), halves = List<Climb<T>?>()
  if @halves.is_empty() {
    for source in sources {
      from = @gates.find(source.node) else panic("a leaf's nodes are all gates")
      for to in 0..@gates.size {
        edit best = costs.at(to, source.lane)
        best = cheaper(best, source.cost.plus(@costs.at(to, from)))
      }
    }

    return Climb { costs, halves }
  }

  middle = sources.partition_point(source => source.node < @halves[0].end)
  for side, half in @halves {
    inside = if side == 0 { sources[..middle] } else { sources[middle..] }
    if inside.is_empty() {
      halves.push(none)
      continue
    }

    climb = half.climb(inside, lane_count)
    for i, position in half.positions_above { costs.row(position).copy_from(climb.costs.row(i)) }
    halves.push(climb)
  }

  // A route that leaves its source's half comes to the seam first.
  seam = copy costs.rows(@seam_start, @gates.size)
  offer_all(edit costs.items, seam, costs.stride, @costs.legs(0, @seam_start))
  Climb { costs, halves }
}

// `costs` has the final routes to this part's gates.
// allow(may-not-terminate): it follows the tree of parts
fn Atlas.descend<T: Cost>(
  self,
  costs: Matrix<T>,
  climbs: [Climb<T>?],
  visit: fn([u32], Matrix<T>),
) {
  if @halves.is_empty() { return visit(@gates, costs) }
  for side, half in @halves {
    var inner = Matrix<T>.new(half.gates.size, costs.stride)
    if climbs.get(side) is some(some(climb)) { inner.items.copy_from(climb.costs.items) }
    half.enter(costs, edit inner)
    if climbs.get(side) is some(some(climb)) {
      half.descend(inner, climb.halves, visit)
    } else {
      half.descend(inner, [], visit)
    }
  }
}

// Lowers the routes to this part's gates, given the final ones to those of the part that it's half
// of.
simd fn Atlas.enter<T: Cost>(self, above: Matrix<T>, edit costs: Matrix<T>) {
  stride = costs.stride
  costs.items.edit_split(@border_size * stride, (edit border, edit rest) => {
    for i, position in @positions_above {
      (from, to) = (position * stride, i * stride)
      for at in 0..stride by block_size {
        store_block(edit border, to + at, load_block(above.items, from + at))
      }
    }

    // A route that isn't all in the part enters it for the last time at its border.
    offer_all(edit rest, border, stride, @costs.legs(@border_size, 0))
  })
}
