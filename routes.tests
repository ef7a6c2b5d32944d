import random
import ./helpers { Side, at, table_of }
import ./model

test "a route lists the cells that it enters, and their cost" {
  paths = table_of(".#3#.\n2..##", :eight_way)
  expect paths.route(at(0, 0), at(2, 0))
    == Route { cells: [at(0, 1), at(1, 1), at(2, 1), at(2, 0)], cost: 70 }
  expect paths.route(at(0, 0), at(0, 0)) == Route { cells: [], cost: 0 }
  expect paths.route(at(0, 0), at(4, 0)) is none
}

test "a route may cross every tile" {
  expect table_of("....", :four_way).route(at(0, 0), at(3, 0))?.cost == 30
}

// `route`'s claims would let it give up on a long way, by panicking.
test "a route may be long, and turn all the way" {
  set_time_limit(120s)
  paths = table_of("...\n##.\n...\n.##\n".repeat(1250), :eight_way)
  route = paths.route(at(0, 0), at(0, 4999))
  expect route?.cells.size == 9999 and route?.cost == 99_990
}

// The plain version of `route`, which asks for one step at a time.
fn plain_route(paths: Table, from: Cell, goal: Cell) -> Route? {
  var route = Route { cells: [], cost: 0 }, cell = from
  loop {
    match paths.next_step(cell, goal) {
      :unreachable => return none
      :arrived => return route
      :move(direction) => {
        route.cost += paths.grid.step_cost(cell, direction) else panic("a forbidden move")
        cell = cell.moved(direction)
        route.cells.push(cell)
      }
      :link(end) => {
        route.cost += (paths.grid.link_at(cell) else panic("no link starts here")).cost
        route.link_steps.push(route.cells.size)
        cell = end
        route.cells.push(cell)
      }
    }
  }
}

test "a route is the plain version's" (width: Side, height: Side, movement: Movement, seed: Int) {
  var rng = random.new(seed)
  grid = model.random_grid(width, height, movement, edit rng)
  for link_count in [0, 8] {
    paths = Table.build(model.with_random_links(grid, link_count, edit rng))
    for _ in 0..100 {
      from = at(rng.between(-1, width), rng.between(-1, height))
      goal = at(rng.between(-1, width), rng.between(-1, height))
      expect paths.route(from, goal) == plain_route(paths, from, goal)
    }
  }
}
