import random
import ./helpers { Side, at, ferries, islands, link, linked_line, table_of }
import ./model

test "a straight road has one waypoint, whatever its ground costs and however long it is" {
  paths = table_of(".9...", :four_way)
  expect paths.waypoints(at(0, 0), at(4, 0)) == Route { cells: [at(4, 0)], cost: 120 }
  expect paths.waypoints(at(0, 0), at(1, 0)) == Route { cells: [at(1, 0)], cost: 90 }
  expect table_of(".".repeat(10_000), :four_way).waypoints(at(0, 0), at(9999, 0))
    == Route { cells: [at(9999, 0)], cost: 99_990 }
}

const hairpin = "...\n##.\n..."

test "the waypoints around a wall are its corners and the goal" {
  expect table_of(hairpin, each(Movement.all)).waypoints(at(0, 0), at(0, 2))
    == Route { cells: [at(2, 0), at(2, 2), at(0, 2)], cost: 60 }
}

test "a diagonal has no waypoints along it" {
  paths = table_of("..###\n...##\n#....", :eight_way)
  expect paths.waypoints(at(0, 0), at(4, 2)) == Route { cells: [at(2, 2), at(4, 2)], cost: 48 }
  expect paths.waypoints(at(4, 2), at(0, 0)) == Route { cells: [at(2, 2), at(0, 0)], cost: 48 }
}

fn two_floors() -> Table {
  stairs = Link { start: at(0, 2), end: at(2, 2), cost: 25 }
  Table.build(Grid.parse(".#.\n.#.\n.#.", :four_way, [stairs]))
}

test "waypoints say which are reached by a link, in a table that's built or loaded" {
  paths = each(two_floors(), Table.from_bytes(two_floors().to_bytes()))
  expect paths.waypoints(at(0, 0), at(2, 0))
    == Route { cells: [at(0, 2), at(2, 2), at(2, 0)], cost: 65, link_steps: [1] }
  expect paths.waypoints(at(0, 2), at(2, 2))
    == Route { cells: [at(2, 2)], cost: 25, link_steps: [0] }
}

test "a character on its goal has no waypoints, at no cost" {
  expect table_of(hairpin, :four_way).waypoints(at(2, 1), at(2, 1)) == Route { cells: [], cost: 0 }
}

test "asking for waypoints gives none where there's no route" {
  (from, goal) =
    each((at(2, 0), at(0, 0)), (at(0, 0), at(1, 0)), (at(1, 0), at(1, 0)), (at(-1, 0), at(0, 0)))
  expect two_floors().waypoints(from, goal) is none
}

test "both ends of a link are waypoints, even in line with the cells around them" {
  paths = linked_line(each("...#...", "......."), [link(2, 4, 15)])
  expect paths.waypoints(at(0, 0), at(6, 0))
    == Route { cells: [at(2, 0), at(4, 0), at(6, 0)], cost: 55, link_steps: [1] }
  expect linked_line(islands, ferries).waypoints(at(0, 0), at(4, 0))
    == Route { cells: [at(2, 0), at(4, 0)], cost: 1_000_007, link_steps: [0, 1] }
}

test "a link to the next tile only adds waypoints if it's taken" {
  expect linked_line("..9.", [link(1, 2, 89)]).waypoints(at(0, 0), at(3, 0))
    == Route { cells: [at(1, 0), at(2, 0), at(3, 0)], cost: 109, link_steps: [1] }
  expect linked_line("..9.", [link(1, 2, 91)]).waypoints(at(0, 0), at(3, 0))
    == Route { cells: [at(3, 0)], cost: 110 }
}

test "a link along a diagonal only adds waypoints if it's cheaper than the walk" {
  (cost, expected) = each(
    (27, Route { cells: [at(1, 1), at(3, 3), at(4, 4)], cost: 55, link_steps: [1] }),
    (29, Route { cells: [at(4, 4)], cost: 56 }),
  )

  shortcut = Link { start: at(1, 1), end: at(3, 3), cost }
  paths = Table.build(Grid.parse(".....\n".repeat(5), :eight_way, [shortcut]))
  expect paths.waypoints(at(0, 0), at(4, 4)) == expected
  expect paths.waypoints(at(4, 4), at(0, 0)) == Route { cells: [at(0, 0)], cost: 56 }
}

fn heading(from: Cell, to: Cell) -> (Int, Int) { ((to.x - from.x).sign(), (to.y - from.y).sign()) }

// Fills in the cells between waypoints, as a player's screen would.
fn filled_in(waypoints: Route, from: Cell) -> Route {
  var route = Route { cells: [], cost: waypoints.cost }, cell = from
  for i, next in waypoints.cells {
    if waypoints.link_steps.has(i) {
      route.link_steps.push(route.cells.size)
    } else {
      (dx, dy) = heading(cell, next)
      for steps in 1..max((next.x - cell.x).abs(), (next.y - cell.y).abs()) {
        route.cells.push(at(cell.x + steps * dx, cell.y + steps * dy))
      }
    }

    route.cells.push(next)
    cell = next
  }

  route
}

test "waypoints give the whole route back, and none of them could be left out" (
  width: Side,
  height: Side,
  movement: Movement,
  seed: Int,
) {
  var rng = random.new(seed)
  grid = model.random_grid(width, height, movement, edit rng)
  for link_count in [0, 8] {
    paths = Table.build(model.with_random_links(grid, link_count, edit rng))
    for _ in 0..100 {
      from = at(rng.between(-1, width), rng.between(-1, height))
      goal = at(rng.between(-1, width), rng.between(-1, height))
      answer = paths.waypoints(from, goal)
      expect answer.map(it => filled_in(it, from)) == paths.route(from, goal)
      waypoints = answer else continue
      stops = [from] + waypoints.cells
      for i in 1..stops.size - 1 {
        expect waypoints.link_steps.has(i - 1)
          or waypoints.link_steps.has(i)
          or heading(stops[i - 1], stops[i]) != heading(stops[i], stops[i + 1])
      }
    }
  }
}
