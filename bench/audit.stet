// A proved check that a table's moves toward one goal are the cheapest, from every cell of its map.
//
// The build that chooses those moves isn't proved, and checking every goal would take far longer
// than it does. So large_maps.stet checks some goals, each of which reads every row of its region.

import firststep { Cell, Direction, Table }
import ../walks { Walk, cost_of_step, cost_of_walk, is_reachable, is_step, leads }

// Whether the stored moves lead from one cell to the other, and no walk there is cheaper.
pub spec fn is_led_cheaply(paths: Table, from: Cell, goal: Cell) -> Bool {
  any walk: Walk {
    leads(paths.grid, walk.cells, from, goal)
      and paths.follows_moves(walk.cells, goal)
      and every other: Walk {
        if leads(paths.grid, other.cells, from, goal) {
          cost_of_walk(paths.grid, walk.cells) <= cost_of_walk(paths.grid, other.cells)
        }
      }
  }
}

pub fn leads_cheaply_to(paths: Table, goal: Cell) -> Bool {
  claim if result {
    every from: Cell {
      if is_reachable(paths.grid, from, goal) { is_led_cheaply(paths, from, goal) }
    }
  }

  costs = costs_of_moves(paths, goal)
  if costs.size != paths.grid.costs.size { return false }
  for tile in 0..costs.size {
    invariant every done in 0..tile { is_settled(paths, costs, paths.grid.cell_at(done), goal) }

    if not check_cell(paths, costs, paths.grid.cell_at(tile), goal) { return false }
  }

  prove every from: Cell { is_settled(paths, costs, from, goal) } by {
    if paths.grid.tile_at(from) is some(tile) { prove paths.grid.cell_at(tile) == from }
  }

  prove every from: Cell {
    if is_reachable(paths.grid, from, goal) { is_led_cheaply(paths, from, goal) }
  } by {
    moves_are_cheapest(paths, costs, from, goal)
  }

  true
}

// Returns what the stored moves cost from each tile. It's -1 where they don't reach the goal.
fn costs_of_moves(paths: Table, goal: Cell) -> List<Int> {
  grid = paths.grid
  var costs = List.filled(grid.costs.size, -1), waiting: List<(Cell, Int)> = [(goal, 0)]
  while waiting.pop() is some((cell, cost)) {
    costs[grid.tile_at(cell) else continue] = cost
    for direction in Direction.all {
      before = Cell { x: cell.x - direction.dx, y: cell.y - direction.dy }
      step = grid.step_cost(before, direction) else continue
      if paths.next_step(before, goal) == :move(direction) { waiting.push((before, cost + step)) }
    }
  }

  costs
}

spec fn cost_from(paths: Table, costs: [Int], cell: Cell) -> Int {
  tile = paths.grid.tile_at(cell) else return -1
  costs.get(tile) else -1
}

// Whether a cell's cost is that of its stored move and then the rest, and no other step would beat
// it.
spec fn is_settled(paths: Table, costs: [Int], cell: Cell, goal: Cell) -> Bool {
  opaque
  here = cost_from(paths, costs, cell)
  match paths.next_step(cell, goal) {
    :unreachable => true
    :arrived => here == 0
    :link(_) => false
    :move(stored) => here >= 0 and every direction: Direction {
      if walks.is_allowed(paths.grid, cell, direction) {
        next = Cell { x: cell.x + direction.dx, y: cell.y + direction.dy }
        total = cost_of_step(paths.grid, cell, next) + cost_from(paths, costs, next)
        if direction == stored { here == total } else { here <= total }
      }
    }
  }
}

fn check_cell(paths: Table, costs: [Int], cell: Cell, goal: Cell) -> Bool {
  require costs.size == paths.grid.costs.size
  claim result == is_settled(paths, costs, cell, goal)

  grid = paths.grid
  here = costs[grid.tile_at(cell) else return true]
  match paths.next_step(cell, goal) {
    :unreachable => true
    :arrived => here == 0
    :link(_) => false
    :move(stored) => here >= 0 and Direction.all.all(direction => {
      step = grid.step_cost(cell, direction) else return true
      total = step + costs[(cell.y + direction.dy) * grid.width + cell.x + direction.dx]
      if direction == stored { here == total } else { here <= total }
    })
  }
}

// The stored moves, for as long as each lowers the cost that's left.
spec fn walk_of(paths: Table, costs: [Int], from: Cell, goal: Cell) -> [Cell] {
  decreases max(cost_from(paths, costs, from), 0)

  :move(direction) = paths.next_step(from, goal) else return [from]
  next = Cell { x: from.x + direction.dx, y: from.y + direction.dy }
  if not (0 <= cost_from(paths, costs, next) < cost_from(paths, costs, from)) { return [from] }
  [from] + walk_of(paths, costs, next, goal)
}

proof fn moves_are_cheapest(paths: Table, costs: [Int], from: Cell, goal: Cell) {
  require every cell: Cell { is_settled(paths, costs, cell, goal) }
  require is_reachable(paths.grid, from, goal)
  claim is_led_cheaply(paths, from, goal)

  walk = Walk { cells: walk_of(paths, costs, from, goal) }
  moves_cost_that(paths, costs, from, goal)
  prove every other: Walk {
    if leads(paths.grid, other.cells, from, goal) {
      cost_of_walk(paths.grid, walk.cells) <= cost_of_walk(paths.grid, other.cells)
    }
  } by {
    no_walk_is_cheaper(paths, costs, other.cells, from, goal)
  }
}

proof fn moves_cost_that(paths: Table, costs: [Int], from: Cell, goal: Cell) {
  spec cells = walk_of(paths, costs, from, goal)

  require every cell: Cell { is_settled(paths, costs, cell, goal) }
  require is_reachable(paths.grid, from, goal)
  decreases max(cost_from(paths, costs, from), 0)

  claim leads(paths.grid, cells, from, goal) and paths.follows_moves(cells, goal)
  claim cost_of_walk(paths.grid, cells) == cost_from(paths, costs, from)

  if paths.next_step(from, goal) is :move(direction) {
    next = Cell { x: from.x + direction.dx, y: from.y + direction.dy }
    step_keeps_reach(paths, from, next, goal)
    moves_cost_that(paths, costs, next, goal)
    first_step_adds_its_cost(paths, from, walk_of(paths, costs, next, goal))
  }
}

proof fn step_keeps_reach(paths: Table, from: Cell, next: Cell, goal: Cell) {
  require is_reachable(paths.grid, from, goal) and is_step(paths.grid, from, next)
  claim is_reachable(paths.grid, next, goal)

  walks.reaches_further(paths.grid, from, from, next)
}

proof fn first_step_adds_its_cost(paths: Table, first: Cell, rest: [Cell]) {
  require rest.size > 0
  decreases rest.size
  claim cost_of_walk(paths.grid, [first] + rest)
    == cost_of_step(paths.grid, first, rest[0]) + cost_of_walk(paths.grid, rest)

  if rest.size > 1 {
    first_step_adds_its_cost(paths, first, rest[..rest.size - 1])
  }
}

proof fn no_walk_is_cheaper(paths: Table, costs: [Int], cells: [Cell], from: Cell, goal: Cell) {
  require every cell: Cell { is_settled(paths, costs, cell, goal) }
  require leads(paths.grid, cells, from, goal)
  decreases cells.size
  claim cost_from(paths, costs, from) <= cost_of_walk(paths.grid, cells)

  if cells.size > 1 {
    next = cells[1]
    no_walk_is_cheaper(paths, costs, cells[1..], next, goal)
    step_keeps_reach(paths, from, next, goal)
    first_step_adds_its_cost(paths, from, cells[1..])
    prove any direction in Direction.all {
      next.x == from.x + direction.dx and next.y == from.y + direction.dy
    }
  }
}
