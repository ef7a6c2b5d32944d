// Stairs, drops and teleporters, worked by hand. firststep.tests checks links against the model.

import ./firststep { Direction, Grid, Link, Route, Step, Table }
import ./helpers { at, expect_island_answers, ferries, islands, link, linked_line, trip }

test "stairs are two links, whose costs may differ" {
  paths = linked_line("..#..", [link(1, 3, 25), link(3, 1, 40)])
  expect trip(paths, 0, 4) == ([:move(:east), :link(at(3, 0)), :move(:east)], 45)
  expect paths.route(at(0, 0), at(4, 0))
    == Route { cells: [at(1, 0), at(3, 0), at(4, 0)], cost: 45, link_steps: [1] }
  expect trip(paths, 4, 0) == ([:move(:west), :link(at(1, 0)), :move(:west)], 60)
}

test "a drop only goes one way" {
  paths = linked_line("..#..", [link(1, 3, 25)])
  expect trip(paths, 0, 4).1 == 45
  expect paths.next_step(at(4, 0), at(3, 0)) == :move(:west)
  (from, goal) = each((at(4, 0), at(0, 0)), (at(3, 0), at(1, 0)))
  expect paths.next_step(from, goal) == :unreachable and paths.route(from, goal) is none
  expect paths.can_reach(goal, from) and not paths.can_reach(from, goal)
}

test "a teleporter is taken where it's cheaper, and walked across where it isn't" {
  paths = linked_line("........", [link(0, 6, 15)])
  expect trip(paths, 1, 7) == ([:move(:west), :link(at(6, 0)), :move(:east)], 35)
  expect trip(paths, 0, 5) == ([:link(at(6, 0)), :move(:west)], 25)
  expect trip(paths, 0, 2) == ([:move(:east), :move(:east)], 20)
  expect trip(paths, 6, 0) == (List.filled(6, Step.move(:west)), 60)
  expect paths.next_step(at(0, 0), at(0, 0)) == :arrived
}

test "a link to the next tile is told apart from the step there" {
  (cheap, dear) = (linked_line(".9", [link(0, 1, 89)]), linked_line(".9", [link(0, 1, 91)]))
  expect cheap.next_step(at(0, 0), at(1, 0)) == :link(at(1, 0))
  expect cheap.route(at(0, 0), at(1, 0)) == Route { cells: [at(1, 0)], cost: 89, link_steps: [0] }
  expect dear.next_step(at(0, 0), at(1, 0)) == :move(:east)
  expect dear.route(at(0, 0), at(1, 0)) == Route { cells: [at(1, 0)], cost: 90, link_steps: [] }
}

test "one tile may have nine moves" {
  middle = at(1, 1)
  paths = Table.build(Grid.parse("...#.\n".repeat(3), :eight_way, [
    Link { start: middle, end: at(4, 1), cost: 5 },
  ]))
  for way in Direction.all {
    expect paths.next_step(middle, middle.moved(way)) == :move(way)
  }

  expect paths.next_step(middle, at(4, 0)) == :link(at(4, 1))
  expect paths.route(middle, at(4, 0))?.cost == 15
  expect paths.route(at(0, 0), at(4, 2))
    == Route { cells: [middle, at(4, 1), at(4, 2)], cost: 29, link_steps: [1] }
}

test "links join islands, and what can't be reached adds no run" {
  expect_island_answers(linked_line(islands, ferries))
}
