// Maps and shorthands that several files of tests share. Unlike model.tests, these call the
// package.

import ./firststep { Cell, Grid, Link, Movement, Step, Table }
import ./graph { Graph }
import ./network { Network }
import ./order { Order }

pub fn table_of(picture: Str, movement: Movement) -> Table {
  Table.build(Grid.parse(picture, movement))
}

pub fn at(x: Int, y: Int) -> Cell { Cell { x, y } }

// A link between two cells of the top line.
pub fn link(start: Int, end: Int, cost: Int) -> Link {
  Link { start: at(start, 0), end: at(end, 0), cost }
}

pub fn linked_line(picture: Str, links: [Link]) -> Table {
  Table.build(Grid.parse(picture, :four_way, links))
}

// Returns the steps from one cell of the top line to another, and what the route there costs.
pub fn trip(paths: Table, from: Int, goal: Int) -> (List<Step>, Int) {
  route = paths.route(at(from, 0), at(goal, 0)) else panic("there's no route")
  cells = [at(from, 0)] + route.cells
  (cells[..route.cells.size].map(cell => paths.next_step(cell, at(goal, 0))), route.cost)
}

pub const islands = ".#.#.#."
pub const ferries: List<Link> = [link(0, 2, 7), link(2, 4, 1_000_000), link(6, 4, 9)]

pub fn expect_island_answers(paths: Table) {
  expect trip(paths, 0, 4) == ([:link(at(2, 0)), :link(at(4, 0))], 1_000_007)
  expect not paths.can_reach(at(0, 0), at(6, 0)) and not paths.can_reach(at(6, 0), at(0, 0))
  for x in -1..8 { expect paths.can_reach(at(4, 0), at(x, 0)) == (x == 4) }
  expect paths.run_count() == 3
}

// The width or the height of a random map.
pub type Side = Int where 1 <= it <= 10

// Lists all the open tiles, in an order that agrees with each row's.
pub fn destinations_of(grid: Grid) -> List<u32> { Order.of(grid).regions.flatten() }

// Returns the graph of the regions that a map's links touch.
pub fn linked_graph(grid: Grid) -> Graph {
  order = Order.of(grid)
  Graph.of_network(grid, order, Network.of(grid, order))
}
