// The rules for moving on a map, as NOTES.md gives them, written apart from the code that follows
// them. The package's claims are in these terms, so its users can have them too. None of this runs.

pub module

import ./grid

pub type BadGrid = grid.BadGrid
pub type BadLink = grid.BadLink
pub type Cell = grid.Cell
pub type Direction = grid.Direction
pub type Grid = grid.Grid
pub type Link = grid.Link
pub type LinkFault = grid.LinkFault
pub type Movement = grid.Movement

// What the tile at (x, y) costs to enter. That's 0 for a wall, and for what's off the map.
pub spec fn cost_at(grid: Grid, x: Int, y: Int) -> Int {
  if 0 <= x < grid.width and 0 <= y < grid.height { grid.costs[y * grid.width + x] } else { 0 }
}

// Whether one step leads from one cell to the other, and touches no wall, even at a corner.
pub spec fn is_step(grid: Grid, from: Cell, to: Cell) -> Bool {
  -1 <= to.x - from.x <= 1
    and -1 <= to.y - from.y <= 1
    and from != to
    and (grid.movement is :eight_way or from.x == to.x or from.y == to.y)
    and cost_at(grid, from.x, from.y) > 0
    and cost_at(grid, from.x, to.y) > 0
    and cost_at(grid, to.x, from.y) > 0
    and cost_at(grid, to.x, to.y) > 0
}

pub spec fn cost_of_step(grid: Grid, from: Cell, to: Cell) -> Int {
  cost = cost_at(grid, to.x, to.y)
  if from.x == to.x or from.y == to.y { 10 * cost } else { 14 * cost }
}

// Whether moving in a direction is a step. The first test only shows that the sums can't overflow.
pub spec fn is_allowed(grid: Grid, from: Cell, direction: Direction) -> Bool {
  cost_at(grid, from.x, from.y) > 0
    and is_step(grid, from, Cell { x: from.x + direction.dx, y: from.y + direction.dy })
}

// The map's link that starts at a cell. No two share a start.
pub spec fn link_from(grid: Grid, cell: Cell) -> Link? {
  opaque

  claim if result is some(link) { grid.links.has(link) and link.start == cell }
  claim if result is none {
    every link in grid.links { link.start != cell }
  }

  grid.links.first_where(link => link.start == cell)
}

// Whether a link leads from one cell to the other, in that direction.
pub spec fn is_link(grid: Grid, from: Cell, to: Cell) -> Bool {
  link_from(grid, from) is some(link) and link.end == to
}

// Whether a link is one that a map may have, whatever its other links are.
pub spec fn is_sound_link(grid: Grid, link: Link) -> Bool {
  cost_at(grid, link.start.x, link.start.y) > 0
    and cost_at(grid, link.end.x, link.end.y) > 0
    and link.start != link.end
    and 1 <= link.cost <= 1_000_000
}

pub proof fn links_are_sound(map: Grid) {
  claim every link in map.links {
    is_sound_link(map, link) and link_from(map, link.start) == link
  }

  grid.links_are_sound(map)
}

// The cells that a character stands on in turn, from its start to its goal. It may be of any
// length. Step i goes from cells[i] to the next, and is a link if `link_steps` has i.
pub spec data Walk { cells: List<Cell>, link_steps: List<Int> = [] }

pub spec fn leads(grid: Grid, cells: [Cell], from: Cell, goal: Cell, link_steps: [Int]) -> Bool {
  cells.size > 0
    and cells[0] == from
    and cells[cells.size - 1] == goal
    and cost_at(grid, from.x, from.y) > 0
    and every i in 1..cells.size {
      if link_steps.has(i - 1) {
        is_link(grid, cells[i - 1], cells[i])
      } else {
        is_step(grid, cells[i - 1], cells[i])
      }
    }
}

pub spec fn cost_of_walk(grid: Grid, cells: [Cell], link_steps: [Int]) -> Int {
  last = cells.size - 1
  if last < 1 { return 0 }
  cost_of_walk(grid, cells[..last], link_steps)
    + if link_steps.has(last - 1) {
      link_from(grid, cells[last - 1])?.cost else 0
    } else {
      cost_of_step(grid, cells[last - 1], cells[last])
    }
}

// Whether a cell lies on the straight line between two others: it's in line with them, and they're
// on opposite sides of it.
pub spec fn is_between(before: Cell, cell: Cell, after: Cell) -> Bool {
  (in_x, in_y) = (cell.x - before.x, cell.y - before.y)
  (out_x, out_y) = (after.x - cell.x, after.y - cell.y)
  in_x * out_y == in_y * out_x and in_x * out_x + in_y * out_y > 0
}

// Whether one of a walk's steps ends at a waypoint, which is the goal, an end of a link or a turn.
pub spec fn ends_at_waypoint(cells: [Cell], link_steps: [Int], step: Int) -> Bool {
  0 <= step < cells.size - 1
    and (step == cells.size - 2
      or link_steps.has(step)
      or link_steps.has(step + 1)
      or not is_between(cells[step], cells[step + 1], cells[step + 2]))
}

// Whether one or more steps, all in the same direction, lead from one cell to the other.
pub spec fn is_clear_line(grid: Grid, from: Cell, to: Cell) -> Bool {
  decreases (to.x - from.x).abs() + (to.y - from.y).abs()

  (dx, dy) = (to.x - from.x, to.y - from.y)
  before = Cell { x: to.x - dx.sign(), y: to.y - dy.sign() }
  (dx == 0 or dy == 0 or dx.abs() == dy.abs())
    and is_step(grid, before, to)
    and (before == from or is_clear_line(grid, from, before))
}

// Whether a character can go to each of these cells from the one before: by a link where
// `link_steps` says so, and otherwise in a straight line.
pub spec fn can_follow(grid: Grid, stops: [Cell], link_steps: [Int]) -> Bool {
  every i in 1..stops.size {
    if link_steps.has(i - 1) {
      is_link(grid, stops[i - 1], stops[i])
    } else {
      is_clear_line(grid, stops[i - 1], stops[i])
    }
  }
}

// Whether some mix of walking and links leads from one cell to the other.
pub spec fn is_reachable(grid: Grid, from: Cell, goal: Cell) -> Bool {
  opaque
  any walk: Walk { leads(grid, walk.cells, from, goal, walk.link_steps) }
}

// The same, without taking any link.
pub spec fn is_walkable(grid: Grid, from: Cell, goal: Cell) -> Bool {
  opaque
  any walk: Walk { leads(grid, walk.cells, from, goal, []) }
}

pub proof fn reached_by(grid: Grid, walk: Walk, from: Cell, goal: Cell) {
  require leads(grid, walk.cells, from, goal, walk.link_steps)
  claim is_reachable(grid, from, goal)
}

pub proof fn reaches_itself(grid: Grid, cell: Cell) {
  require cost_at(grid, cell.x, cell.y) > 0
  claim is_reachable(grid, cell, cell)

  reached_by(grid, Walk { cells: [cell] }, cell, cell)
}

pub proof fn reaches_further(grid: Grid, from: Cell, via: Cell, goal: Cell) {
  require is_reachable(grid, from, via) and (is_step(grid, via, goal) or is_link(grid, via, goal))
  claim is_reachable(grid, from, goal)

  prove every walk: Walk {
    if leads(grid, walk.cells, from, via, walk.link_steps) { is_reachable(grid, from, goal) }
  } by {
    last = walk.cells.size - 1
    link_steps = if is_link(grid, via, goal) {
      walk.link_steps + [last]
    } else {
      walk.link_steps.filter(i => i != last)
    }

    reached_by(grid, Walk { cells: walk.cells + [goal], link_steps }, from, goal)
  }
}

pub proof fn reaches_through(grid: Grid, from: Cell, via: Cell, goal: Cell) {
  require is_reachable(grid, from, via) and is_reachable(grid, via, goal)
  claim is_reachable(grid, from, goal)

  prove every walk: Walk {
    if leads(grid, walk.cells, via, goal, walk.link_steps) { is_reachable(grid, from, goal) }
  } by {
    reaches_along(grid, from, via, goal, walk.cells, walk.link_steps)
  }
}

proof fn reaches_along(
  grid: Grid,
  from: Cell,
  via: Cell,
  goal: Cell,
  cells: [Cell],
  link_steps: [Int],
) {
  require is_reachable(grid, from, via) and leads(grid, cells, via, goal, link_steps)
  decreases cells.size
  claim is_reachable(grid, from, goal)

  if cells.size > 1 {
    reaches_along(grid, from, via, cells[cells.size - 2], cells[..cells.size - 1], link_steps)
    reaches_further(grid, from, cells[cells.size - 2], goal)
  }
}

// A step on foot can be taken back.
pub proof fn step_keeps_reach(grid: Grid, from: Cell, next: Cell, goal: Cell) {
  require is_reachable(grid, from, goal) and is_step(grid, from, next)
  claim is_reachable(grid, next, goal)

  reaches_itself(grid, next)
  reaches_further(grid, next, next, from)
  reaches_through(grid, next, from, goal)
}

pub proof fn later_links_cost_nothing(grid: Grid, cells: [Cell], link_steps: [Int], more: [Int]) {
  require every i in 0..cells.size - 1 { more.has(i) == link_steps.has(i) }
  decreases cells.size
  claim cost_of_walk(grid, cells, more) == cost_of_walk(grid, cells, link_steps)

  if cells.size > 1 {
    later_links_cost_nothing(grid, cells[..cells.size - 1], link_steps, more)
  }
}

pub proof fn walkable_is_reachable(grid: Grid, from: Cell, goal: Cell) {
  require is_walkable(grid, from, goal)
  claim is_reachable(grid, from, goal)
}

pub proof fn walked_by(grid: Grid, walk: Walk, from: Cell, goal: Cell) {
  require leads(grid, walk.cells, from, goal, [])
  claim is_walkable(grid, from, goal)
}

pub proof fn walks_to_itself(grid: Grid, cell: Cell) {
  require cost_at(grid, cell.x, cell.y) > 0
  claim is_walkable(grid, cell, cell)

  walked_by(grid, Walk { cells: [cell] }, cell, cell)
}

pub proof fn walks_further(grid: Grid, from: Cell, via: Cell, goal: Cell) {
  require is_walkable(grid, from, via) and is_step(grid, via, goal)
  claim is_walkable(grid, from, goal)

  prove every walk: Walk {
    if leads(grid, walk.cells, from, via, []) { is_walkable(grid, from, goal) }
  } by {
    walked_by(grid, Walk { cells: walk.cells + [goal] }, from, goal)
  }
}

// Two cells that can be walked to from a third can walk to each other, by going back to it first.
pub proof fn walks_by_way_of(grid: Grid, hub: Cell, from: Cell, goal: Cell) {
  require is_walkable(grid, hub, from) and is_walkable(grid, hub, goal)
  claim is_walkable(grid, from, goal)

  prove every back: Walk {
    every on: Walk {
      if leads(grid, back.cells, hub, from, []) and leads(grid, on.cells, hub, goal, []) {
        is_walkable(grid, from, goal)
      }
    }
  } by {
    walked_by(grid, Walk { cells: back.cells.reversed() + on.cells[1..] }, from, goal)
  }
}
