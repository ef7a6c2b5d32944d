// The regions that links start or end in, and which of them lead to which.
//
// A character can walk anywhere in its region, so all of a region's tiles reach the same places.
// The members of the network share one order of destinations, which is each one's own order in
// turn. Any other region keeps its order to itself, as on a map without links.

part proofs/network

import ./grid as grids { Cell, Grid, max_tiles }
import ./order as orders { Order, no_region, region_at }
import ./walks { is_reachable }

const no_member = u16.max_value()

type TileCount = Int where 0 <= it <= max_tiles

pub type Network {
  // Each member's region. They ascend.
  pub readonly regions: List<u32>,

  // For each region, its position among the members. It's empty if there are none.
  members: List<u16>,

  // The rank of each member's first tile, and then the number of tiles in them all.
  first_ranks: List<TileCount>,

  // reach[a][b] says whether member a leads to member b.
  reach: List<List<Bool>>,
}
  claim @members.size < no_region and @first_ranks.size == @regions.size + 1
  claim every member in @members { member == no_member or member < @regions.size }
  claim is_square(@reach, @regions.size)

// Whether one cell's region leads to another's exactly when some mix of walking and links does.
pub spec fn Network.tells_reach_in(self, grid: Grid, order: Order) -> Bool {
  opaque
  every from: Cell {
    every goal: Cell {
      is_reachable(grid, from, goal)
        == @leads(region_at(grid, order.places, from), region_at(grid, order.places, goal))
    }
  }
}

// Whether each region's rows have a rank for every tile that it leads to.
pub spec fn Network.ranks_tiles_of(self, order: Order) -> Bool {
  opaque
  every from in 0..order.regions.size {
    every to, tiles in order.regions {
      if @leads(u32.wrap(from), u32.wrap(to)) {
        @first_rank(u32.wrap(to)) + tiles.size <= @rank_count(order, u32.wrap(from))
      }
    }
  }
}

pub fn Network.of(grid: Grid, order: Order) -> Network {
  proved require order.lists_tiles_of(grid) and order.tells_reach_in(grid)
  claim result.tells_reach_in(grid, order) and result.ranks_tiles_of(order)

  proof grids.links_are_sound(grid)
  joins =
    grid.links.map(link => (region_of(grid, order, link.start), region_of(grid, order, link.end)))
  var is_linked = List.filled(if joins.is_empty() { 0 } else { order.regions.size }, false)
  for i, (from, to) in joins {
    invariant every done in joins[..i] { is_linked[done.0] and is_linked[done.1] }

    (is_linked[from], is_linked[to]) = (true, true)
  }

  var members = List.filled(is_linked.size, no_member)
  var regions = List<u32>(), first_ranks: List<TileCount> = [0]
  for region in 0..members.size {
    invariant first_ranks.size == regions.size + 1 and are_members(members, regions)
    invariant every other, member in members {
      (member != no_member) == (other < region and is_linked[other])
    }

    invariant every member, other in regions {
      first_ranks[member] + order.regions[other].size <= first_ranks[regions.size]
    }

    if not is_linked[region] { continue }
    if regions.size == no_member { panic("each link touches at most two regions") }
    members[region] = u16(regions.size)
    first_ranks.push(first_ranks[regions.size] + order.regions[region].size)
    regions.push(u32(region))
  }

  var reach = List.filled_by(regions.size, a => List.filled_by(regions.size, b => a == b))
  proof each_reaches_itself(grid, order, regions, reach)
  for i, (from, to) in joins {
    invariant is_square(reach, regions.size)
      and is_closed(reach)
      and is_true(grid, order, regions, reach)
    invariant every done in joins[..i] { has(reach, members[done.0], members[done.1]) }

    spec before = reach
    join(edit reach, members[from], members[to])
    proof join_is_true(
      grid,
      order,
      regions,
      before,
      reach,
      grid.links[i],
      members[from],
      members[to],
    )
  }

  network = Network { regions, members, first_ranks, reach }
  proof network_tells_reach(grid, order, network)
  network
}

fn region_of(grid: Grid, order: Order, cell: Cell) -> u32 {
  claim result == region_at(grid, order.places, cell)

  order.places[grid.tile_of(cell)].region
}

// Whatever leads to `from` now also leads to all that `to` does.
simd fn join(edit reach: [List<Bool>], from: Size, to: Size) {
  spec before = old reach

  proved require is_square(reach, reach.size)
    and is_closed(reach)
    and from < reach.size
    and to < reach.size
  claim is_square(reach, reach.size) and is_joined(before, reach, from, to)

  beyond = copy reach[to]
  for a in 0..reach.size {
    invariant every other in a..reach.size { reach[other] == before[other] }
    invariant every done in 0..a {
      every b in 0..reach.size {
        reach[done][b] == (before[done][b] or before[done][from] and before[to][b])
      }
    }

    if not reach[a][from] or reach[a][to] { continue }

    add_all(edit reach[a], beyond)
  }
}

inline fn add_all(edit row: [Bool], more: [Bool]) {
  proved require row.size == more.size
  claim every i in 0..row.size { row[i] == ((old row)[i] or more[i]) }

  for i in 0..row.size { row[i] = row[i] | more[i] }
}

// Returns a region's position in `regions`, or none if no link touches it.
pub inline fn Network.member(self, region: u32) -> Size? {
  member = try @members.get(region)
  if member == no_member { none } else { member }
}

// Whether the tiles of one region can reach those of another, in constant time. Either may be
// `no_region`.
pub inline fn Network.leads(self, from: u32, to: u32) -> Bool {
  if from == to { return to != no_region }
  @member(from) is some(a) and @member(to) is some(b) and @member_leads(a, b)
}

// This isn't inlined into callers, or they'd be told that its guards could panic.
fn Network.member_leads(self, a: Size, b: Size) -> Bool { @reach[a][b] }

// Returns what a table adds to the ranks that a region's tiles have in its own order.
pub fn Network.first_rank(self, region: u32) -> Size {
  if @member(region) is some(member) { @first_ranks[member] } else { 0 }
}

// Returns the number of destinations in the order that a region's rows use.
pub fn Network.rank_count(self, order: Order, region: u32) -> Size {
  require region < order.regions.size

  if @member(region) is none { order.regions[region].size } else { @first_ranks[@regions.size] }
}
