// A route without the cells that only say "keep going", which is shorter to send to players.

part of firststep

// Returns the route with just its turns, both ends of each link that it takes, and its goal. A
// character walks in a straight line to each one that isn't entered by a link.
pub fn Table.waypoints(self, from: Cell, goal: Cell) -> Route? {
  claim (result is not none) == is_reachable(@grid, from, goal)
  claim if result is some(waypoints) {
    @route(from, goal) is some(route) and are_waypoints_of(waypoints, route, from)
  }

  // A character that follows them gets to its goal, touches no wall, and only takes real links.
  claim if result is some(waypoints) {
    stops = [from] + waypoints.cells
    stops.last() == goal and walks.can_follow(@grid, stops, waypoints.link_steps)
  }

  claim terminates

  route = try @route(from, goal)
  waypoints = waypoints_of(route, from)
  proof waypoints_can_be_followed(@grid, waypoints, route, from, goal)
  waypoints
}

fn waypoints_of(route: Route, from: Cell) -> Route {
  spec is_sound = has_short_steps(route, from)

  claim if is_sound { are_waypoints_of(result, route, from) }

  var cells = List<Cell>(), link_steps = List<Int>(), before = from
  for i, cell in route.cells {
    invariant before == ([from] + route.cells)[i]
    invariant are_steps_of(link_steps, [from] + cells)
    invariant if is_sound { counts_links_before(route, i, link_steps.size) }
    invariant if is_sound {
      are_picked(cells, link_steps, route, kept_steps(route, from, i))
    }

    // No link is left out, so the number so far says which of the route's is next.
    is_link_end = route.link_steps.get(link_steps.size) == i
    if is_link_end { link_steps.push(cells.size) }
    is_link_start = route.link_steps.get(link_steps.size) == i + 1
    is_goal = i == route.cells.size - 1
    prove if is_sound { is_link_end == route.link_steps.has(i) }
    prove if is_sound { is_link_start == route.link_steps.has(i + 1) }

    // A link's ends are kept even if they're in line, since that line may go through a wall.
    if is_link_end or is_link_start or is_goal or is_turn(before, cell, route.cells[i + 1]) {
      cells.push(cell)
    }

    before = cell
  }

  Route { cells, cost: route.cost, link_steps }
}

fn is_turn(before: Cell, cell: Cell, after: Cell) -> Bool {
  cell.x - before.x != after.x - cell.x or cell.y - before.y != after.y - cell.y
}

// Whether `waypoints` has exactly a route's waypoints, in order, with its links and its cost.
pub spec fn are_waypoints_of(waypoints: Route, route: Route, from: Cell) -> Bool {
  kept = kept_steps(route, from, route.cells.size)
  waypoints.cost == route.cost
    and are_picked(waypoints.cells, waypoints.link_steps, route, kept)
    and are_steps_of(waypoints.link_steps, [from] + waypoints.cells)
}

// Which of a route's first `count` steps end at waypoints.
spec fn kept_steps(route: Route, from: Cell, count: Int) -> [Int] {
  if count <= 0 { return [] }
  earlier = kept_steps(route, from, count - 1)
  if walks.ends_at_waypoint([from] + route.cells, route.link_steps, count - 1) {
    earlier + [count - 1]
  } else {
    earlier
  }
}

// Whether `cells` are where these steps of a route end, and `link_steps` lists those that are
// links.
spec fn are_picked(cells: [Cell], link_steps: [Int], route: Route, steps: [Int]) -> Bool {
  cells.size == steps.size and every i, step in steps {
    route.cells.get(step) == cells[i] and link_steps.has(i) == route.link_steps.has(step)
  }
}
