import random
import ./helpers { Side, at, destinations_of, link, table_of }
import ./model
import ./rows

test "a character goes around ground that's dearer than the detour" {
  expect table_of(".4.\n...", :four_way).next_step(at(0, 0), at(2, 0)) == :move(:south)
  expect table_of(".2.\n...", :four_way).next_step(at(0, 0), at(2, 0)) == :move(:east)
  expect table_of(".2.\n...", :eight_way).next_step(at(0, 0), at(2, 0)) == :move(:south_east)
}

test "a character on its goal has arrived, even if it's walled in" {
  expect table_of(each("..", ".#", "."), :eight_way).next_step(at(0, 0), at(0, 0)) == :arrived
}

test "there's no route to or from another region, a wall or a cell off the map" {
  paths = table_of("..#\n##.", :eight_way)
  other =
    each(at(2, 1), at(2, 0), at(3, 0), at(-1, 1), at(0, 2), at(Int.min_value(), Int.max_value()))
  expect paths.next_step(at(1, 0), other) == :unreachable
  expect paths.next_step(other, at(1, 0)) == :unreachable
  expect not paths.can_reach(at(1, 0), other) and not paths.can_reach(other, at(1, 0))
  expect table_of("#", :four_way).next_step(at(0, 0), at(0, 0)) == :unreachable
}

test "a corridor needs one run for each way out of a tile" {
  expect table_of(".....\n####.\n.....", :eight_way).run_count() == 2 * 9 + 2
}

// Follows the stored moves by the model's rules, and returns what they cost.
fn walked_cost(paths: Table, from: Size, goal: Size) -> Int {
  var tile = from, total = 0
  for _ in 0..paths.grid.costs.size {
    match paths.next_step(paths.grid.cell_at(tile), paths.grid.cell_at(goal)) {
      :move(direction) => {
        move = model.try_move(paths.grid, tile, Int(direction)) else panic("a forbidden move")
        (tile, total) = (move.to, total + move.cost)
      }
      :link(end) => {
        move = model.try_move(paths.grid, tile, model.by_link) else panic("no link starts here")
        if paths.grid.cell_at(move.to) != end { panic("the link ends somewhere else") }
        (tile, total) = (move.to, total + move.cost)
      }
      :arrived => return if tile == goal { total } else { panic("it stopped short of its goal") }
      :unreachable => return if tile == from { model.no_route } else { panic("it gave up midway") }
    }
  }

  panic("it's going in circles")
}

fn expect_every_rule(grid: Grid) {
  paths = Table.build(grid)
  expect Table.from_bytes(paths.to_bytes()) == paths
  lowest = model.lowest_costs(grid)
  for from in 0..grid.costs.size {
    for goal in 0..grid.costs.size {
      expect walked_cost(paths, from, goal) == lowest[from][goal]
      expect paths.can_reach(grid.cell_at(from), grid.cell_at(goal))
        == (lowest[from][goal] != model.no_route)
    }
  }

  tiles = destinations_of(grid)
  fewest = tiles.map(from => model.fewest_runs(grid, lowest, from, tiles))
  expect tiles.map(from => paths.row_size(from)) == fewest and paths.run_count() == fewest.sum()
}

test "every map of 3 by 3 walls and floors obeys the rules" {
  movement = each(Movement.all)
  for floors in 0..1 << 9 {
    expect_every_rule(Grid.new(3, 3, List.filled_by(9, i => u8((floors >> i) & 1)), movement))
  }
}

test "random maps obey the rules" (width: Side, height: Side, movement: Movement, seed: Int) {
  var rng = random.new(seed)
  expect_every_rule(model.random_grid(width, height, movement, edit rng))
}

test "every two links on a small map obey the rules" {
  set_time_limit(120s)
  (picture, costs) = (each(".#.#.", "..#..", ".2..."), each((10, 10), (20, 1), (1_000_000, 29)))
  open_xs = List.filled_by(5, x => x).filter(x => picture[x] != '#')
  pairs = open_xs.flat_map(start => open_xs.filter(end => end != start).map(end => (start, end)))
  for (a, b) in pairs {
    for (c, d) in pairs {
      if a == c { continue }
      expect_every_rule(Grid.parse(picture, :four_way, [link(a, b, costs.0), link(c, d, costs.1)]))
    }
  }
}

test "random maps with links obey the rules" (
  width: Side,
  height: Side,
  movement: Movement,
  seed: Int,
) {
  var rng = random.new(seed)
  expect_every_rule(
    model.random_linked_floors(width, height, movement, 1 << rng.between(0, 6), edit rng)
  )
}

// Checks all that a table says about going from one open tile, against a search from there.
fn expect_true_row(paths: Table, destinations: [u32], from: Size) {
  grid = paths.grid
  best = model.best_moves(grid, from)
  for goal, moves in best {
    match paths.next_step(grid.cell_at(from), grid.cell_at(goal)) {
      :move(direction) => expect goal != from and (moves >> Int(direction)) & 1 == 1
      :link(end) => expect goal != from
        and (moves >> model.by_link) & 1 == 1
        and paths.grid.tile_at(end) == model.try_move(grid, from, model.by_link)?.to
      :arrived => expect goal == from
      :unreachable => expect moves == 0
    }
  }

  expect paths.row_size(from)
    == model.fewest_runs_by(from, destinations, (to, direction) => (best[to] >> direction) & 1 == 1)
}

// Checks the row of every `interval`th open tile and of each link's start, and returns the table.
fn checked_table(grid: Grid, interval: Size) -> Table {
  (paths, tiles) = (Table.build(grid), destinations_of(grid))
  expect Table.from_bytes(paths.to_bytes()) == paths
  for i, tile in tiles {
    if i % interval == 0 or grid.link_number(tile) is not none {
      expect_true_row(paths, tiles, tile)
    }
  }

  paths
}

test "every row is right on maps that take several batches" (movement: Movement, seed: Int) {
  set_time_limit(120s)
  var rng = random.new(seed)
  width = rng.between(4, 100)
  _ = checked_table(model.random_grid(width, 400 / width, movement, edit rng), 1)
}

test "rows are right in a region that takes several jobs and pages" {
  set_time_limit(120s)

  // The first has many ties and 16-bit costs, and the second has 32-bit ones.
  palette: List<u8> = each([0, 1, 1, 1, 1, 1, 2], [0, 1, 1, 9, 254, 255, 255])
  var rng = random.new(1)
  costs = List.filled_by(100 * 100, _ => palette[rng.below(palette.size)])
  grid = Grid.new(100, 100, costs, each(Movement.all))
  expect Order.of(grid).regions
    .any(tiles => tiles.size > max(shelf.page_size, rows.PartSizes {}.job))
  expect checked_table(grid, 401).store.shelf is :paged(_)
}

test "rows are right on linked floors that take several jobs and pages" {
  set_time_limit(120s)

  // The wall leaves one floor that's larger than a job, and one that's smaller.
  var rng = random.new(each(1, 2))
  costs = List.filled_by(110 * 100, tile => u8(Int(tile % 110 != 80 and rng.chance(0.85))))
  grid = model.with_random_links(Grid.new(110, 100, costs, :eight_way), 12, edit rng)
  order = Order.of(grid)
  sizes = Network.of(grid, order).regions.map(region => order.regions[region].size)
  expect sizes.size > 1
    and sizes.sum() > shelf.page_size
    and sizes.any(size => size > rows.PartSizes {}.job)
  expect checked_table(grid, 701).store.shelf is :paged(_)
}

test "rows are right in a corridor that's too long to be worth paging" {
  set_time_limit(120s)
  grid = Grid.new(45_000, 1, List.filled_by(45_000, x => u8(1 + x % 9)), :eight_way)
  expect checked_table(grid, 14_999).store.shelf is :plain(_)
}
