// Why one region leads to another exactly when some mix of walking and links does.

part of network

spec fn is_square(reach: [List<Bool>], size: Int) -> Bool {
  reach.size == size and every row in reach { row.size == size }
}

spec fn has(reach: [List<Bool>], a: Int, b: Int) -> Bool {
  0 <= a < reach.size and 0 <= b < reach[a].size and reach[a][b]
}

// Whether `members` and `regions` say the same.
spec fn are_members(members: [u16], regions: [u32]) -> Bool {
  (every region, member in members {
    member == no_member or member < regions.size and regions[member] == region
  })
    and regions.size <= no_member
    and every member, region in regions { region < members.size and members[region] == member }
}

// Each member leads to itself, and to all that's beyond any that it leads to.
spec fn is_closed(reach: [List<Bool>]) -> Bool {
  opaque
  (every a in 0..reach.size { has(reach, a, a) }) and every a in 0..reach.size {
    every b in 0..reach.size {
      every c in 0..reach.size {
        if has(reach, a, b) and has(reach, b, c) { has(reach, a, c) }
      }
    }
  }
}

spec fn is_joined(before: [List<Bool>], after: [List<Bool>], from: Int, to: Int) -> Bool {
  every a in 0..after.size {
    every b in 0..after.size {
      has(after, a, b) == (has(before, a, b) or has(before, a, from) and has(before, to, b))
    }
  }
}

// Whether each cell of one region can reach each cell of another.
spec fn region_reaches(grid: Grid, order: Order, a: u32, b: u32) -> Bool {
  opaque
  every from: Cell {
    every goal: Cell {
      if region_at(grid, order.places, from) == a and region_at(grid, order.places, goal) == b {
        is_reachable(grid, from, goal)
      }
    }
  }
}

// Whether there's a route wherever `reach` says so.
spec fn is_true(grid: Grid, order: Order, regions: [u32], reach: [List<Bool>]) -> Bool {
  opaque
  every a, from in regions {
    every b, to in regions {
      if has(reach, a, b) { region_reaches(grid, order, from, to) }
    }
  }
}

proof fn each_reaches_itself(grid: Grid, order: Order, regions: [u32], reach: [List<Bool>]) {
  require order.tells_reach_in(grid) and every region in regions { region != no_region }
  require is_square(reach, regions.size)
  require every a, row in reach {
    every b, is_reached in row { is_reached == (a == b) }
  }

  claim is_closed(reach) and is_true(grid, order, regions, reach)
}

proof fn link_joins_regions(grid: Grid, order: Order, a: u32, link: grids.Link, b: u32) {
  require walks.is_link(grid, link.start, link.end)
  require region_reaches(grid, order, a, region_at(grid, order.places, link.start))
  require region_reaches(grid, order, region_at(grid, order.places, link.end), b)
  claim region_reaches(grid, order, a, b)

  prove every from: Cell {
    every goal: Cell {
      if region_at(grid, order.places, from) == a and region_at(grid, order.places, goal) == b {
        is_reachable(grid, from, goal)
      }
    }
  } by {
    walks.reaches_further(grid, from, link.start, link.end)
    walks.reaches_through(grid, from, link.end, goal)
  }
}

proof fn join_is_true(
  grid: Grid,
  order: Order,
  regions: [u32],
  before: [List<Bool>],
  after: [List<Bool>],
  link: grids.Link,
  from: Size,
  to: Size,
) {
  require is_square(before, regions.size) and is_square(after, regions.size)
  require is_closed(before) and is_true(grid, order, regions, before)
  require from < regions.size and to < regions.size and is_joined(before, after, from, to)
  require walks.is_link(grid, link.start, link.end)
  require regions[from] == region_at(grid, order.places, link.start)
  require regions[to] == region_at(grid, order.places, link.end)
  claim is_closed(after)
  claim is_true(grid, order, regions, after)
  claim has(after, from, to)

  prove every a in 0..regions.size {
    every b in 0..regions.size {
      if has(before, a, from) and has(before, to, b) {
        region_reaches(grid, order, regions[a], regions[b])
      }
    }
  } by {
    link_joins_regions(grid, order, regions[a], link, regions[b])
  }
}

spec fn has_every_link(grid: Grid, order: Order, network: Network) -> Bool {
  every link in grid.links {
    network.leads(
      region_at(grid, order.places, link.start),
      region_at(grid, order.places, link.end),
    )
  }
}

pub proof fn step_keeps_region(grid: Grid, order: Order, from: Cell, to: Cell) {
  require order.tells_reach_in(grid) and walks.is_step(grid, from, to)
  claim region_at(grid, order.places, from) == region_at(grid, order.places, to)
  claim region_at(grid, order.places, from) != no_region

  walks.walks_to_itself(grid, from)
  walks.walks_further(grid, from, from, to)
}

proof fn leads_on(network: Network, a: u32, b: u32, c: u32) {
  require is_closed(network.reach) and network.leads(a, b) and network.leads(b, c)
  claim network.leads(a, c)
}

proof fn walk_stays_in_reach(
  grid: Grid,
  order: Order,
  network: Network,
  cells: [Cell],
  link_steps: [Int],
  from: Cell,
  goal: Cell,
) {
  require order.tells_reach_in(grid)
    and is_closed(network.reach)
    and has_every_link(grid, order, network)
  require walks.leads(grid, cells, from, goal, link_steps)
  decreases cells.size
  claim network.leads(region_at(grid, order.places, from), region_at(grid, order.places, goal))

  if cells.size == 1 {
    walks.walks_to_itself(grid, from)
  } else {
    via = cells[cells.size - 2]
    walk_stays_in_reach(grid, order, network, cells[..cells.size - 1], link_steps, from, via)
    if link_steps.has(cells.size - 2) {
      leads_on(
        network,
        region_at(grid, order.places, from),
        region_at(grid, order.places, via),
        region_at(grid, order.places, goal),
      )
    } else {
      step_keeps_region(grid, order, via, goal)
    }
  }
}

proof fn network_tells_reach(grid: Grid, order: Order, network: Network) {
  require order.tells_reach_in(grid) and are_members(network.members, network.regions)
  require is_closed(network.reach) and is_true(grid, order, network.regions, network.reach)
  require has_every_link(grid, order, network)
  claim network.tells_reach_in(grid, order)

  prove every from: Cell {
    every goal: Cell {
      is_reachable(grid, from, goal)
        == network.leads(region_at(grid, order.places, from), region_at(grid, order.places, goal))
    }
  } by {
    (here, there) = (region_at(grid, order.places, from), region_at(grid, order.places, goal))
    prove every walk: walks.Walk {
      if walks.leads(grid, walk.cells, from, goal, walk.link_steps) { network.leads(here, there) }
    } by {
      walk_stays_in_reach(grid, order, network, walk.cells, walk.link_steps, from, goal)
    }
  }
}
