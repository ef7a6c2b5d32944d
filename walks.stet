// The rules for moving on a map, as NOTES.md gives them, written apart from the code that follows
// them. The package's claims are in these terms, so its users can have them too. None of this runs.

pub module

import ./grid

pub type BadGrid = grid.BadGrid
pub type BadLink = grid.BadLink
pub type Cell = grid.Cell
pub type Direction = grid.Direction
pub type Grid = grid.Grid
pub type Link = grid.Link
pub type LinkFault = grid.LinkFault
pub type Movement = grid.Movement

// What the tile at (x, y) costs to enter. That's 0 for a wall, and for what's off the map.
pub spec fn cost_at(grid: Grid, x: Int, y: Int) -> Int {
  if 0 <= x < grid.width and 0 <= y < grid.height { grid.costs[y * grid.width + x] } else { 0 }
}

// Whether one step leads from one cell to the other, and touches no wall, even at a corner.
pub spec fn is_step(grid: Grid, from: Cell, to: Cell) -> Bool {
  -1 <= to.x - from.x <= 1
    and -1 <= to.y - from.y <= 1
    and from != to
    and (grid.movement is :eight_way or from.x == to.x or from.y == to.y)
    and cost_at(grid, from.x, from.y) > 0
    and cost_at(grid, from.x, to.y) > 0
    and cost_at(grid, to.x, from.y) > 0
    and cost_at(grid, to.x, to.y) > 0
}

pub spec fn cost_of_step(grid: Grid, from: Cell, to: Cell) -> Int {
  cost = cost_at(grid, to.x, to.y)
  if from.x == to.x or from.y == to.y { 10 * cost } else { 14 * cost }
}

// Whether moving in a direction is a step. The first test only shows that the sums can't overflow.
pub spec fn is_allowed(grid: Grid, from: Cell, direction: Direction) -> Bool {
  cost_at(grid, from.x, from.y) > 0
    and is_step(grid, from, Cell { x: from.x + direction.dx, y: from.y + direction.dy })
}

// The cells that a character stands on in turn, from its start to its goal. It may be of any
// length.
pub spec data Walk { cells: List<Cell> }

pub spec fn leads(grid: Grid, cells: [Cell], from: Cell, goal: Cell) -> Bool {
  cells.size > 0
    and cells[0] == from
    and cells[cells.size - 1] == goal
    and cost_at(grid, from.x, from.y) > 0
    and every i in 1..cells.size { is_step(grid, cells[i - 1], cells[i]) }
}

pub spec fn cost_of_walk(grid: Grid, cells: [Cell]) -> Int {
  last = cells.size - 1
  if last < 1 { return 0 }
  cost_of_walk(grid, cells[..last]) + cost_of_step(grid, cells[last - 1], cells[last])
}

pub spec fn is_reachable(grid: Grid, from: Cell, goal: Cell) -> Bool {
  opaque
  any walk: Walk { leads(grid, walk.cells, from, goal) }
}

pub proof fn reached_by(grid: Grid, walk: Walk, from: Cell, goal: Cell) {
  require leads(grid, walk.cells, from, goal)
  claim is_reachable(grid, from, goal)
}

pub proof fn reaches_itself(grid: Grid, cell: Cell) {
  require cost_at(grid, cell.x, cell.y) > 0
  claim is_reachable(grid, cell, cell)

  reached_by(grid, Walk { cells: [cell] }, cell, cell)
}

pub proof fn reaches_further(grid: Grid, from: Cell, via: Cell, goal: Cell) {
  require is_reachable(grid, from, via) and is_step(grid, via, goal)
  claim is_reachable(grid, from, goal)

  prove every walk: Walk {
    if leads(grid, walk.cells, from, via) { is_reachable(grid, from, goal) }
  } by {
    reached_by(grid, Walk { cells: walk.cells + [goal] }, from, goal)
  }
}

// Two cells that can be reached from a third can reach each other, by going back to it first.
pub proof fn reaches_by_way_of(grid: Grid, hub: Cell, from: Cell, goal: Cell) {
  require is_reachable(grid, hub, from) and is_reachable(grid, hub, goal)
  claim is_reachable(grid, from, goal)

  prove every back: Walk {
    every on: Walk {
      if leads(grid, back.cells, hub, from) and leads(grid, on.cells, hub, goal) {
        is_reachable(grid, from, goal)
      }
    }
  } by {
    reached_by(grid, Walk { cells: back.cells.reversed() + on.cells[1..] }, from, goal)
  }
}
