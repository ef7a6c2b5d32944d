// The rules for moving on a map, as NOTES.md gives them, for claims to use. They share no code with
// the package, and say nothing of its tables of directions.

import ./grid { Cell, Direction, Grid }

// What the tile at (x, y) costs to enter. That's 0 for a wall, and for what's off the map.
pub spec fn cost_at(grid: Grid, x: Int, y: Int) -> Int {
  if 0 <= x < grid.width and 0 <= y < grid.height { grid.costs[y * grid.width + x] } else { 0 }
}

// Whether one step leads from one cell to the other, and touches no wall, even at a corner.
pub spec fn is_step(grid: Grid, from: Cell, to: Cell) -> Bool {
  -1 <= to.x - from.x <= 1
    and -1 <= to.y - from.y <= 1
    and from != to
    and (grid.movement is :eight_way or from.x == to.x or from.y == to.y)
    and cost_at(grid, from.x, from.y) > 0
    and cost_at(grid, from.x, to.y) > 0
    and cost_at(grid, to.x, from.y) > 0
    and cost_at(grid, to.x, to.y) > 0
}

pub spec fn cost_of_step(grid: Grid, from: Cell, to: Cell) -> Int {
  cost = cost_at(grid, to.x, to.y)
  if from.x == to.x or from.y == to.y { 10 * cost } else { 14 * cost }
}

// Whether moving in a direction is a step. The first test only shows that `moved` can't overflow.
pub spec fn is_allowed(grid: Grid, from: Cell, direction: Direction) -> Bool {
  cost_at(grid, from.x, from.y) > 0 and is_step(grid, from, from.moved(direction))
}
