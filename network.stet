// The regions that links start or end in, and which of them lead to which.
//
// A character can walk anywhere in its region, so all of a region's tiles reach the same places.
// The members of the network share one order of destinations, which is each one's own order in
// turn. Any other region keeps its order to itself, as on a map without links.

import ./grid { Cell, Grid }
import ./order { Order }

const no_member = u16.max_value()

pub type Network {
  // Each member's region. They ascend.
  pub readonly regions: List<u32>,

  // For each region, its position among the members. It's empty if there are none.
  members: List<u16>,

  // The rank of each member's first tile, and then the number of tiles in them all.
  first_ranks: List<Size>,

  // reach[a][b] says whether member a leads to member b.
  reach: List<List<Bool>>,
}

pub fn Network.of(grid: Grid, order: Order) -> Network {
  joins =
    grid.links.map(link => (region_of(grid, order, link.start), region_of(grid, order, link.end)))
  var members = List.filled(if joins.is_empty() { 0 } else { order.regions.size }, no_member)
  for (from, to) in joins { (members[from], members[to]) = (0, 0) }

  var regions = List<u32>(), first_ranks: List<Size> = [0]
  for region in 0..members.size {
    if members[region] == no_member { continue }
    members[region] = u16(regions.size)
    first_ranks.push(first_ranks[regions.size] + order.regions[region].size)
    regions.push(u32(region))
  }

  var reach = List.filled_by(regions.size, a => List.filled_by(regions.size, b => a == b))
  for (from, to) in joins { join(edit reach, members[from], members[to]) }
  Network { regions, members, first_ranks, reach }
}

fn region_of(grid: Grid, order: Order, cell: Cell) -> u32 {
  order.places[cell.y * grid.width + cell.x].region
}

// Whatever leads to `from` now also leads to all that `to` does.
simd fn join(edit reach: [List<Bool>], from: Size, to: Size) {
  beyond = copy reach[to]
  for edit row in reach {
    if not row[from] or row[to] { continue }
    for i, edit is_reached in row { is_reached |= beyond[i] }
  }
}

// Returns a region's position in `regions`, or none if no link touches it.
pub inline fn Network.member(self, region: u32) -> Size? {
  member = try @members.get(region)
  if member == no_member { none } else { member }
}

// Whether both regions are members, and the first leads to the second. This takes constant time.
pub inline fn Network.leads(self, from: u32, to: u32) -> Bool {
  @member(from) is some(a) and @member(to) is some(b) and @reach[a][b]
}

// Returns what a table adds to the ranks that a region's tiles have in its own order.
pub fn Network.first_rank(self, region: u32) -> Size {
  if @member(region) is some(member) { @first_ranks[member] } else { 0 }
}

// Returns the number of destinations in the order that a region's rows use.
pub fn Network.rank_count(self, order: Order, region: u32) -> Size {
  if @member(region) is none { order.regions[region].size } else { @first_ranks[@regions.size] }
}
