// Why a character can follow a route's waypoints.

part of firststep

spec fn are_neighbors(a: Cell, b: Cell) -> Bool {
  -1 <= b.x - a.x <= 1 and -1 <= b.y - a.y <= 1 and a != b
}

// Whether a route lists its links in order, and each of its other steps is to a neighbor.
spec fn has_short_steps(route: Route, from: Cell) -> Bool {
  walk = [from] + route.cells
  are_steps_of(route.link_steps, walk) and every step, cell in route.cells {
    route.link_steps.has(step) or are_neighbors(walk[step], cell)
  }
}

// Whether exactly the first `count` of a route's links come before this step.
spec fn counts_links_before(route: Route, step: Int, count: Int) -> Bool {
  count <= route.link_steps.size
    and every i, link_step in route.link_steps { (link_step < step) == (i < count) }
}

// The last waypoint that's reached in a route's first `count` steps, or else the start.
spec fn last_stop(route: Route, from: Cell, count: Int) -> Cell {
  step = kept_steps(route, from, count).last() else return from
  route.cells.get(step) else from
}

// Whether there's a clear line from `stop` to `cell`, whose last step is from `before`.
spec fn ends_line(grid: Grid, stop: Cell, before: Cell, cell: Cell) -> Bool {
  walks.is_clear_line(grid, stop, cell)
    and (cell.x - stop.x).sign() == cell.x - before.x
    and (cell.y - stop.y).sign() == cell.y - before.y
}

proof fn line_goes_on(grid: Grid, stop: Cell, before: Cell, cell: Cell, after: Cell) {
  require ends_line(grid, stop, before, cell)
  require walks.is_step(grid, cell, after) and walks.is_between(before, cell, after)
  claim ends_line(grid, stop, cell, after)
}

// Each step on foot ends a clear line from the waypoint before it.
proof fn step_ends_line(grid: Grid, route: Route, from: Cell, goal: Cell, step: Size) {
  spec walk = [from] + route.cells
  spec stop = last_stop(route, from, step)

  require walks.leads(grid, walk, from, goal, route.link_steps)
  require step < route.cells.size and not route.link_steps.has(step)
  decreases step

  claim ends_line(grid, stop, walk[step], walk[step + 1])

  if step > 0 and not walks.ends_at_waypoint(walk, route.link_steps, step - 1) {
    step_ends_line(grid, route, from, goal, step - 1)
    line_goes_on(grid, stop, walk[step - 1], walk[step], walk[step + 1])
  }
}

proof fn kept_steps_only_grow(route: Route, from: Cell, count: Size, i: Size) {
  spec kept = kept_steps(route, from, count)

  require i < kept.size
  decreases count

  claim kept_steps(route, from, kept[i]) == kept[..i]

  if count > 0 and i < kept_steps(route, from, count - 1).size {
    kept_steps_only_grow(route, from, count - 1, i)
  }
}

proof fn waypoints_can_be_followed(
  grid: Grid,
  waypoints: Route,
  route: Route,
  from: Cell,
  goal: Cell,
) {
  spec stops = [from] + waypoints.cells

  require walks.leads(grid, [from] + route.cells, from, goal, route.link_steps)
  require are_waypoints_of(waypoints, route, from)

  claim stops.last() == goal and walks.can_follow(grid, stops, waypoints.link_steps)

  kept = kept_steps(route, from, route.cells.size)
  prove every i in 1..stops.size {
    if waypoints.link_steps.has(i - 1) {
      walks.is_link(grid, stops[i - 1], stops[i])
    } else {
      walks.is_clear_line(grid, stops[i - 1], stops[i])
    }
  } by {
    step = kept[i - 1]
    kept_steps_only_grow(route, from, route.cells.size, i - 1)
    if not route.link_steps.has(step) { step_ends_line(grid, route, from, goal, step) }
  }
}
