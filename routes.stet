// A whole route at once, for a caller that wants more than the next step.

part of firststep

// Follows the stored moves all the way, or returns none if the goal is unreachable.
pub fn Table.route(self, from: Cell, goal: Cell) -> Route? {
  claim (result is not none) == is_reachable(@grid, from, goal)
  claim if result is some(route) {
    walk = [from] + route.cells
    walks.leads(@grid, walk, from, goal, route.link_steps)
      and route.cost == walks.cost_of_walk(@grid, walk, route.link_steps)
      and @follows_moves(walk, goal, route.link_steps)
      and are_steps_of(route.link_steps, walk)
  }

  claim terminates

  var step = @next_step(from, goal)
  if step is :unreachable { return none }

  goal_tile = @grid.tile_of(goal)
  rank = @seats[goal_tile].rank
  var cells = List<Cell>(), cost = 0, link_steps = List<Int>(), cell = from
  cells.reserve((goal.x - from.x).abs() + (goal.y - from.y).abs())

  // Each pass is a link, or one straight stretch. Within that, the processor can guess where the
  // next tiles are, and fetch their rows before it has this one's.
  while cells.size < @seats.size {
    invariant @has_walked([from] + cells, link_steps, from, cell, goal, cost)
    invariant @next_step(cell, goal) == step
    decreases @seats.size - cells.size

    spec size_before = cells.size
    match step {
      :arrived => return Route { cells, cost, link_steps }
      :unreachable => panic("a cheapest route takes no link that cuts it off from its goal")
      :link(end) => {
        link = @grid.link_at(cell) else panic("a link is only taken from its start")
        proof links_on(self, [from] + cells, link_steps, from, link, goal, cost)
        spec walked = [from] + cells
        link_steps.push(cells.size)
        cells.push(end)
        prove [from] + cells == walked + [end]
        (cell, cost) = (end, cost + link.cost)
        step = @next_step(cell, goal)
      }
      :move(heading) => {
        (dx, dy, length) = (heading.dx, heading.dy, heading.length)
        offset = dy * @grid.width + dx
        var tile = @grid.tile_of(cell)
        while step == :move(heading) {
          invariant @has_walked([from] + cells, link_steps, from, cell, goal, cost)
          invariant @grid.tile_at(cell) == tile and @next_step(cell, goal) == step
          invariant cells.size > size_before or cells.size == size_before and step == :move(heading)
          decreases if offset > 0 { @seats.size - tile } else { tile }

          proof walks_on(self, [from] + cells, link_steps, from, cell, heading, goal, cost)
          spec walked = [from] + cells
          (tile, cell) = (tile + offset, Cell { x: cell.x + dx, y: cell.y + dy })
          cost += length * Int(@grid.costs[tile])
          cells.push(cell)
          prove [from] + cells == walked + [cell]
          if tile == goal_tile { return Route { cells, cost, link_steps } }
          step = @stored_step(tile, rank)
        }
      }
    }
  }

  panic("a cheapest route enters no tile twice")
}

// Whether each of these cells is where `next_step` leads from the one before, and `link_steps`
// says which of those steps are links.
pub spec fn Table.follows_moves(self, cells: [Cell], goal: Cell, link_steps: [Int]) -> Bool {
  every i in 1..cells.size {
    match @next_step(cells[i - 1], goal) {
      :move(direction) => is_moved(cells[i - 1], direction, cells[i]) and not link_steps.has(i - 1)
      :link(end) => cells[i] == end and link_steps.has(i - 1)
      :arrived | :unreachable => false
    }
  }
}

// Whether these ascend, and each is the position of one of a walk's steps.
pub spec fn are_steps_of(steps: [Int], cells: [Cell]) -> Bool {
  every i, step in steps {
    0 <= step < cells.size - 1 and every j in 0..i { steps[j] < step }
  }
}

spec fn is_moved(from: Cell, direction: Direction, to: Cell) -> Bool {
  to.x == from.x + direction.dx and to.y == from.y + direction.dy
}
