// A proved check that a table's moves toward one goal are the cheapest, from every cell of its map.
//
// The build that chooses those moves isn't proved, and checking every goal would take far longer
// than it does. So large_maps.stet checks some goals, each of which reads every row that leads
// there.

import firststep { Cell, Direction, Table }
import ../walks { Walk, cost_of_step, cost_of_walk, is_reachable, is_step, leads, link_from }

// Whether the stored moves lead from one cell to the other, and no mix of walking and links is
// cheaper.
pub spec fn is_led_cheaply(paths: Table, from: Cell, goal: Cell) -> Bool {
  any walk: Walk {
    leads(paths.grid, walk.cells, from, goal, walk.link_steps)
      and paths.follows_moves(walk.cells, goal, walk.link_steps)
      and every other: Walk {
        if leads(paths.grid, other.cells, from, goal, other.link_steps) {
          cost_of_walk(paths.grid, walk.cells, walk.link_steps)
            <= cost_of_walk(paths.grid, other.cells, other.link_steps)
        }
      }
  }
}

pub fn leads_cheaply_to(paths: Table, goal: Cell) -> Bool {
  claim if result {
    every from: Cell {
      if is_reachable(paths.grid, from, goal) { is_led_cheaply(paths, from, goal) }
    }
  }

  costs = costs_of_moves(paths, goal)
  if costs.size != paths.grid.costs.size { return false }
  for tile in 0..costs.size {
    invariant every done in 0..tile { is_settled(paths, costs, paths.grid.cell_at(done), goal) }

    if not check_cell(paths, costs, paths.grid.cell_at(tile), goal) { return false }
  }

  prove every from: Cell { is_settled(paths, costs, from, goal) } by {
    if paths.grid.tile_at(from) is some(tile) { prove paths.grid.cell_at(tile) == from }
  }

  prove every from: Cell {
    if is_reachable(paths.grid, from, goal) { is_led_cheaply(paths, from, goal) }
  } by {
    moves_are_cheapest(paths, costs, from, goal)
  }

  true
}

// Returns what the stored moves cost from each tile. It's -1 where they don't reach the goal.
fn costs_of_moves(paths: Table, goal: Cell) -> List<Int> {
  grid = paths.grid
  var costs = List.filled(grid.costs.size, -1), waiting: List<(Cell, Int)> = [(goal, 0)]
  while waiting.pop() is some((cell, cost)) {
    costs[grid.tile_at(cell) else continue] = cost
    for direction in Direction.all {
      before = Cell { x: cell.x - direction.dx, y: cell.y - direction.dy }
      step = grid.step_cost(before, direction) else continue
      if paths.next_step(before, goal) == :move(direction) { waiting.push((before, cost + step)) }
    }

    for link in grid.links {
      if link.end == cell and paths.next_step(link.start, goal) is :link(_) {
        waiting.push((link.start, cost + link.cost))
      }
    }
  }

  costs
}

spec fn cost_from(paths: Table, costs: [Int], cell: Cell) -> Int {
  tile = paths.grid.tile_at(cell) else return -1
  costs.get(tile) else -1
}

// Whether a cell's cost is that of its stored move and then the rest, and no other move would beat
// it. A link only counts if the goal can be reached from its end.
spec fn is_settled(paths: Table, costs: [Int], cell: Cell, goal: Cell) -> Bool {
  opaque
  (here, stored) = (cost_from(paths, costs, cell), paths.next_step(cell, goal))
  if stored is :unreachable { return true }
  if stored is :arrived { return here == 0 }
  here >= 0
    and (every direction: Direction {
      if walks.is_allowed(paths.grid, cell, direction) {
        next = Cell { x: cell.x + direction.dx, y: cell.y + direction.dy }
        total = cost_of_step(paths.grid, cell, next) + cost_from(paths, costs, next)
        if stored == :move(direction) { here == total } else { here <= total }
      }
    })
    and if link_from(paths.grid, cell) is some(link) and is_reachable(paths.grid, link.end, goal) {
      total = link.cost + cost_from(paths, costs, link.end)
      if stored is :link(_) { here == total } else { here <= total }
    } else {
      stored is not :link(_)
    }
}

fn check_cell(paths: Table, costs: [Int], cell: Cell, goal: Cell) -> Bool {
  require costs.size == paths.grid.costs.size
  claim result == is_settled(paths, costs, cell, goal)

  grid = paths.grid
  (here, stored) = (costs[grid.tile_at(cell) else return true], paths.next_step(cell, goal))
  if stored is :unreachable { return true }
  if stored is :arrived { return here == 0 }
  is_link_settled = if grid.link_at(cell) is some(link) and paths.can_reach(link.end, goal) {
    total = link.cost + costs[link.end.y * grid.width + link.end.x]
    if stored is :link(_) { here == total } else { here <= total }
  } else {
    stored is not :link(_)
  }

  here >= 0 and is_link_settled and Direction.all.all(direction => {
    step = grid.step_cost(cell, direction) else return true
    total = step + costs[(cell.y + direction.dy) * grid.width + cell.x + direction.dx]
    if stored == :move(direction) { here == total } else { here <= total }
  })
}

proof fn moves_are_cheapest(paths: Table, costs: [Int], from: Cell, goal: Cell) {
  require every cell: Cell { is_settled(paths, costs, cell, goal) }
  require is_reachable(paths.grid, from, goal)
  claim is_led_cheaply(paths, from, goal)

  prove every other: Walk {
    if leads(paths.grid, other.cells, from, goal, other.link_steps) {
      cost_from(paths, costs, from) <= cost_of_walk(paths.grid, other.cells, other.link_steps)
    }
  } by {
    no_walk_is_cheaper(paths, costs, other.cells, other.link_steps, from, goal, goal)
  }

  moves_cost_that(paths, costs, Walk { cells: [from] }, from, from, goal)
}

// Whether a walk follows the stored moves as far as `at`, and has cost what `costs` says.
spec fn is_on_course(
  paths: Table,
  costs: [Int],
  walk: Walk,
  from: Cell,
  at: Cell,
  goal: Cell,
) -> Bool {
  leads(paths.grid, walk.cells, from, at, walk.link_steps)
    and paths.follows_moves(walk.cells, goal, walk.link_steps)
    and (every step in walk.link_steps { step < walk.cells.size - 1 })
    and cost_of_walk(paths.grid, walk.cells, walk.link_steps)
      == cost_from(paths, costs, from) - cost_from(paths, costs, at)
}

// Such a walk can be carried on to the goal, since each move lowers the cost that's left.
proof fn moves_cost_that(paths: Table, costs: [Int], walk: Walk, from: Cell, at: Cell, goal: Cell) {
  require every cell: Cell { is_settled(paths, costs, cell, goal) }
  require is_reachable(paths.grid, at, goal) and is_on_course(paths, costs, walk, from, at, goal)
  decreases max(cost_from(paths, costs, at), 0)
  claim any whole: Walk { is_on_course(paths, costs, whole, from, goal, goal) }

  prove is_settled(paths, costs, at, goal)

  if paths.next_step(at, goal) is :move(direction) {
    next = Cell { x: at.x + direction.dx, y: at.y + direction.dy }
    walks.step_keeps_reach(paths.grid, at, next, goal)
    prove is_settled(paths, costs, next, goal) and not walk.link_steps.has(walk.cells.size - 1)
    moves_cost_that(
      paths,
      costs,
      Walk { cells: walk.cells + [next], link_steps: walk.link_steps },
      from,
      next,
      goal,
    )
  } else if paths.next_step(at, goal) is :link(end) {
    link_steps = walk.link_steps + [walk.cells.size - 1]
    walks.links_are_sound(paths.grid)
    prove is_settled(paths, costs, end, goal) and link_steps.has(walk.cells.size - 1)
    prove every i in 0..walk.cells.size - 1 { link_steps.has(i) == walk.link_steps.has(i) }
    walks.later_links_cost_nothing(paths.grid, walk.cells, walk.link_steps, link_steps)
    moves_cost_that(paths, costs, Walk { cells: walk.cells + [end], link_steps }, from, end, goal)
  }
}

proof fn no_walk_is_cheaper(
  paths: Table,
  costs: [Int],
  cells: [Cell],
  link_steps: [Int],
  from: Cell,
  at: Cell,
  goal: Cell,
) {
  require every cell: Cell { is_settled(paths, costs, cell, goal) }
  require leads(paths.grid, cells, from, at, link_steps) and is_reachable(paths.grid, at, goal)
  decreases cells.size
  claim cost_from(paths, costs, from)
    <= cost_of_walk(paths.grid, cells, link_steps) + cost_from(paths, costs, at)

  if cells.size > 1 {
    before = cells[cells.size - 2]
    walks.links_are_sound(paths.grid)
    walks.reaches_itself(paths.grid, before)
    walks.reaches_further(paths.grid, before, before, at)
    walks.reaches_through(paths.grid, before, at, goal)
    no_walk_is_cheaper(paths, costs, cells[..cells.size - 1], link_steps, from, before, goal)
    prove is_settled(paths, costs, before, goal) and is_settled(paths, costs, at, goal)
    prove link_steps.has(cells.size - 2) or any direction in Direction.all {
      at.x == before.x + direction.dx and at.y == before.y + direction.dy
    }
  }
}
