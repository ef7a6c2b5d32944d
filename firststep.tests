import random
import ./helpers { Side, at, destinations_of, ferries, islands, link, linked_line, table_of }
import ./model

test "a character goes around ground that's dearer than the detour" {
  expect table_of(".4.\n...", :four_way).next_step(at(0, 0), at(2, 0)) == :move(:south)
  expect table_of(".2.\n...", :four_way).next_step(at(0, 0), at(2, 0)) == :move(:east)
  expect table_of(".2.\n...", :eight_way).next_step(at(0, 0), at(2, 0)) == :move(:south_east)
}

test "a character on its goal has arrived, even if it's walled in" {
  expect table_of(each("..", ".#", "."), :eight_way).next_step(at(0, 0), at(0, 0)) == :arrived
}

test "there's no route to or from another region, a wall or a cell off the map" {
  paths = table_of("..#\n##.", :eight_way)
  other =
    each(at(2, 1), at(2, 0), at(3, 0), at(-1, 1), at(0, 2), at(Int.min_value(), Int.max_value()))
  expect paths.next_step(at(1, 0), other) == :unreachable
  expect paths.next_step(other, at(1, 0)) == :unreachable
  expect not paths.can_reach(at(1, 0), other) and not paths.can_reach(other, at(1, 0))
  expect table_of("#", :four_way).next_step(at(0, 0), at(0, 0)) == :unreachable
}

test "a corridor needs one run for each way out of a tile" {
  expect table_of(".....\n####.\n.....", :eight_way).run_count() == 2 * 9 + 2
}

test "a route lists the cells that it enters, and their cost" {
  paths = table_of(".#3#.\n2..##", :eight_way)
  expect paths.route(at(0, 0), at(2, 0))
    == Route { cells: [at(0, 1), at(1, 1), at(2, 1), at(2, 0)], cost: 70 }
  expect paths.route(at(0, 0), at(0, 0)) == Route { cells: [], cost: 0 }
  expect paths.route(at(0, 0), at(4, 0)) is none
}

test "a route may cross every tile" {
  expect table_of("....", :four_way).route(at(0, 0), at(3, 0))?.cost == 30
}

// `route`'s claims would let it give up on a long way, by panicking.
test "a route may be long, and turn all the way" {
  set_time_limit(120s)
  paths = table_of("...\n##.\n...\n.##\n".repeat(1250), :eight_way)
  route = paths.route(at(0, 0), at(0, 4999))
  expect route?.cells.size == 9999 and route?.cost == 99_990
}

// Follows the stored moves by the model's rules, and returns what they cost.
fn walked_cost(paths: Table, from: Size, goal: Size) -> Int {
  var tile = from, total = 0
  for _ in 0..paths.grid.costs.size {
    match paths.next_step(paths.grid.cell_at(tile), paths.grid.cell_at(goal)) {
      :move(direction) => {
        move = model.try_move(paths.grid, tile, Int(direction)) else panic("a forbidden move")
        (tile, total) = (move.to, total + move.cost)
      }
      :link(end) => {
        move = model.try_move(paths.grid, tile, model.by_link) else panic("no link starts here")
        if paths.grid.cell_at(move.to) != end { panic("the link ends somewhere else") }
        (tile, total) = (move.to, total + move.cost)
      }
      :arrived => return if tile == goal { total } else { panic("it stopped short of its goal") }
      :unreachable => return if tile == from { model.no_route } else { panic("it gave up midway") }
    }
  }

  panic("it's going in circles")
}

fn expect_every_rule(grid: Grid) {
  paths = Table.build(grid)
  expect Table.from_bytes(paths.to_bytes()) == paths
  lowest = model.lowest_costs(grid)
  for from in 0..grid.costs.size {
    for goal in 0..grid.costs.size {
      expect walked_cost(paths, from, goal) == lowest[from][goal]
      expect paths.can_reach(grid.cell_at(from), grid.cell_at(goal))
        == (lowest[from][goal] != model.no_route)
    }
  }

  tiles = destinations_of(grid)
  fewest = tiles.map(from => model.fewest_runs(grid, lowest, from, tiles))
  expect tiles.map(from => paths.row_size(from)) == fewest and paths.run_count() == fewest.sum()
}

test "every map of 3 by 3 walls and floors obeys the rules" {
  movement = each(Movement.all)
  for floors in 0..1 << 9 {
    expect_every_rule(Grid.new(3, 3, List.filled_by(9, i => u8((floors >> i) & 1)), movement))
  }
}

test "random maps obey the rules" (width: Side, height: Side, movement: Movement, seed: Int) {
  var rng = random.new(seed)
  expect_every_rule(model.random_grid(width, height, movement, edit rng))
}

test "every two links on a small map obey the rules" {
  set_time_limit(120s)
  (picture, costs) = (each(".#.#.", "..#..", ".2..."), each((10, 10), (20, 1), (1_000_000, 29)))
  open_xs = List.filled_by(5, x => x).filter(x => picture[x] != '#')
  pairs = open_xs.flat_map(start => open_xs.filter(end => end != start).map(end => (start, end)))
  for (a, b) in pairs {
    for (c, d) in pairs {
      if a == c { continue }
      expect_every_rule(Grid.parse(picture, :four_way, [link(a, b, costs.0), link(c, d, costs.1)]))
    }
  }
}

test "random maps with links obey the rules" (
  width: Side,
  height: Side,
  movement: Movement,
  seed: Int,
) {
  var rng = random.new(seed)
  floors = model.random_floors(width, height, movement, edit rng)
  expect_every_rule(model.with_random_links(floors, 1 << rng.between(0, 6), edit rng))
}

// Checks all that a table says about going from one open tile, against a search from there.
fn expect_true_row(paths: Table, destinations: [u32], from: Size) {
  grid = paths.grid
  best = model.best_moves(grid, from)
  for goal, moves in best {
    match paths.next_step(grid.cell_at(from), grid.cell_at(goal)) {
      :move(direction) => expect goal != from and (moves >> Int(direction)) & 1 == 1
      :link(end) => expect goal != from
        and (moves >> model.by_link) & 1 == 1
        and paths.grid.tile_at(end) == model.try_move(grid, from, model.by_link)?.to
      :arrived => expect goal == from
      :unreachable => expect moves == 0
    }
  }

  expect paths.row_size(from)
    == model.fewest_runs_by(from, destinations, (to, direction) => (best[to] >> direction) & 1 == 1)
}

// Checks the row of every `interval`th open tile and of each link's start, and returns the table.
fn checked_table(grid: Grid, interval: Size) -> Table {
  (paths, tiles) = (Table.build(grid), destinations_of(grid))
  expect Table.from_bytes(paths.to_bytes()) == paths
  for i, tile in tiles {
    if i % interval == 0 or grid.link_number(tile) is not none {
      expect_true_row(paths, tiles, tile)
    }
  }

  paths
}

test "every row is right on maps that take several batches" (movement: Movement, seed: Int) {
  set_time_limit(120s)
  var rng = random.new(seed)
  width = rng.between(4, 100)
  _ = checked_table(model.random_grid(width, 400 / width, movement, edit rng), 1)
}

test "rows are right in a region that takes several jobs and pages" {
  set_time_limit(120s)

  // The first has many ties and 16-bit costs, and the second has 32-bit ones.
  palette: List<u8> = each([0, 1, 1, 1, 1, 1, 2], [0, 1, 1, 9, 254, 255, 255])
  var rng = random.new(1)
  costs = List.filled_by(100 * 100, _ => palette[rng.below(palette.size)])
  grid = Grid.new(100, 100, costs, each(Movement.all))
  expect Order.of(grid).regions.any(tiles => tiles.size > max(shelf.page_size, rows.Limits {}.job))
  expect checked_table(grid, 401).shelf is :paged(_)
}

test "rows are right on linked floors that take several jobs and pages" {
  set_time_limit(120s)

  // The wall leaves one floor that's larger than a job, and one that's smaller.
  var rng = random.new(each(1, 2))
  costs = List.filled_by(110 * 100, tile => u8(Int(tile % 110 != 80 and rng.chance(0.85))))
  grid = model.with_random_links(Grid.new(110, 100, costs, :eight_way), 12, edit rng)
  order = Order.of(grid)
  sizes = Network.of(grid, order).regions.map(region => order.regions[region].size)
  expect sizes.size > 1
    and sizes.sum() > shelf.page_size
    and sizes.any(size => size > rows.Limits {}.job)
  expect checked_table(grid, 701).shelf is :paged(_)
}

test "rows are right in a corridor that's too long to be worth paging" {
  set_time_limit(120s)
  grid = Grid.new(45_000, 1, List.filled_by(45_000, x => u8(1 + x % 9)), :eight_way)
  expect checked_table(grid, 14_999).shelf is :plain(_)
}

// The plain version of `route`, which asks for one step at a time.
fn plain_route(paths: Table, from: Cell, goal: Cell) -> Route? {
  var route = Route { cells: [], cost: 0 }, cell = from
  loop {
    match paths.next_step(cell, goal) {
      :unreachable => return none
      :arrived => return route
      :move(direction) => {
        route.cost += paths.grid.step_cost(cell, direction) else panic("a forbidden move")
        cell = cell.moved(direction)
        route.cells.push(cell)
      }
      :link(end) => {
        route.cost += (paths.grid.link_at(cell) else panic("no link starts here")).cost
        route.link_steps.push(route.cells.size)
        cell = end
        route.cells.push(cell)
      }
    }
  }
}

test "a route is the plain version's" (width: Side, height: Side, movement: Movement, seed: Int) {
  var rng = random.new(seed)
  grid = model.random_grid(width, height, movement, edit rng)
  for link_count in [0, 8] {
    paths = Table.build(model.with_random_links(grid, link_count, edit rng))
    for _ in 0..100 {
      from = at(rng.between(-1, width), rng.between(-1, height))
      goal = at(rng.between(-1, width), rng.between(-1, height))
      expect paths.route(from, goal) == plain_route(paths, from, goal)
    }
  }
}

test "a straight road has one waypoint, whatever its ground costs and however long it is" {
  paths = table_of(".9...", :four_way)
  expect paths.waypoints(at(0, 0), at(4, 0)) == Route { cells: [at(4, 0)], cost: 120 }
  expect paths.waypoints(at(0, 0), at(1, 0)) == Route { cells: [at(1, 0)], cost: 90 }
  expect table_of(".".repeat(10_000), :four_way).waypoints(at(0, 0), at(9999, 0))
    == Route { cells: [at(9999, 0)], cost: 99_990 }
}

const hairpin = "...\n##.\n..."

test "the waypoints around a wall are its corners and the goal" {
  expect table_of(hairpin, each(Movement.all)).waypoints(at(0, 0), at(0, 2))
    == Route { cells: [at(2, 0), at(2, 2), at(0, 2)], cost: 60 }
}

test "a diagonal has no waypoints along it" {
  paths = table_of("..###\n...##\n#....", :eight_way)
  expect paths.waypoints(at(0, 0), at(4, 2)) == Route { cells: [at(2, 2), at(4, 2)], cost: 48 }
  expect paths.waypoints(at(4, 2), at(0, 0)) == Route { cells: [at(2, 2), at(0, 0)], cost: 48 }
}

fn two_floors() -> Table {
  stairs = Link { start: at(0, 2), end: at(2, 2), cost: 25 }
  Table.build(Grid.parse(".#.\n.#.\n.#.", :four_way, [stairs]))
}

test "waypoints say which are reached by a link, in a table that's built or loaded" {
  paths = each(two_floors(), Table.from_bytes(two_floors().to_bytes()))
  expect paths.waypoints(at(0, 0), at(2, 0))
    == Route { cells: [at(0, 2), at(2, 2), at(2, 0)], cost: 65, link_steps: [1] }
  expect paths.waypoints(at(0, 2), at(2, 2))
    == Route { cells: [at(2, 2)], cost: 25, link_steps: [0] }
}

test "a character on its goal has no waypoints, at no cost" {
  expect table_of(hairpin, :four_way).waypoints(at(2, 1), at(2, 1)) == Route { cells: [], cost: 0 }
}

test "asking for waypoints gives none where there's no route" {
  (from, goal) =
    each((at(2, 0), at(0, 0)), (at(0, 0), at(1, 0)), (at(1, 0), at(1, 0)), (at(-1, 0), at(0, 0)))
  expect two_floors().waypoints(from, goal) is none
}

test "both ends of a link are waypoints, even in line with the cells around them" {
  paths = linked_line(each("...#...", "......."), [link(2, 4, 15)])
  expect paths.waypoints(at(0, 0), at(6, 0))
    == Route { cells: [at(2, 0), at(4, 0), at(6, 0)], cost: 55, link_steps: [1] }
  expect linked_line(islands, ferries).waypoints(at(0, 0), at(4, 0))
    == Route { cells: [at(2, 0), at(4, 0)], cost: 1_000_007, link_steps: [0, 1] }
}

test "a link to the next tile only adds waypoints if it's taken" {
  expect linked_line("..9.", [link(1, 2, 89)]).waypoints(at(0, 0), at(3, 0))
    == Route { cells: [at(1, 0), at(2, 0), at(3, 0)], cost: 109, link_steps: [1] }
  expect linked_line("..9.", [link(1, 2, 91)]).waypoints(at(0, 0), at(3, 0))
    == Route { cells: [at(3, 0)], cost: 110 }
}

test "a link along a diagonal only adds waypoints if it's cheaper than the walk" {
  (cost, expected) = each(
    (27, Route { cells: [at(1, 1), at(3, 3), at(4, 4)], cost: 55, link_steps: [1] }),
    (29, Route { cells: [at(4, 4)], cost: 56 }),
  )

  shortcut = Link { start: at(1, 1), end: at(3, 3), cost }
  paths = Table.build(Grid.parse(".....\n".repeat(5), :eight_way, [shortcut]))
  expect paths.waypoints(at(0, 0), at(4, 4)) == expected
  expect paths.waypoints(at(4, 4), at(0, 0)) == Route { cells: [at(0, 0)], cost: 56 }
}

fn heading(from: Cell, to: Cell) -> (Int, Int) { ((to.x - from.x).sign(), (to.y - from.y).sign()) }

// Fills in the cells between waypoints, as a player's screen would.
fn filled_in(waypoints: Route, from: Cell) -> Route {
  var route = Route { cells: [], cost: waypoints.cost }, cell = from
  for i, next in waypoints.cells {
    if waypoints.link_steps.has(i) {
      route.link_steps.push(route.cells.size)
    } else {
      (dx, dy) = heading(cell, next)
      for steps in 1..max((next.x - cell.x).abs(), (next.y - cell.y).abs()) {
        route.cells.push(at(cell.x + steps * dx, cell.y + steps * dy))
      }
    }

    route.cells.push(next)
    cell = next
  }

  route
}

test "waypoints give the whole route back, and none of them could be left out" (
  width: Side,
  height: Side,
  movement: Movement,
  seed: Int,
) {
  var rng = random.new(seed)
  grid = model.random_grid(width, height, movement, edit rng)
  for link_count in [0, 8] {
    paths = Table.build(model.with_random_links(grid, link_count, edit rng))
    for _ in 0..100 {
      from = at(rng.between(-1, width), rng.between(-1, height))
      goal = at(rng.between(-1, width), rng.between(-1, height))
      answer = paths.waypoints(from, goal)
      expect answer.map(it => filled_in(it, from)) == paths.route(from, goal)
      waypoints = answer else continue
      stops = [from] + waypoints.cells
      for i in 1..stops.size - 1 {
        expect waypoints.link_steps.has(i - 1)
          or waypoints.link_steps.has(i)
          or heading(stops[i - 1], stops[i]) != heading(stops[i], stops[i + 1])
      }
    }
  }
}
