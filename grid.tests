test "a picture gives each tile's cost, line by line" {
  grid = Grid.parse(".#3\r\n91.\n", :four_way)
  expect grid.width == 3 and grid.height == 2
  expect grid.costs == [1, 0, 3, 9, 1, 1]
  expect grid.tile_at(Cell { x: 1, y: 1 }) == 4
  expect grid.cell_at(5) == Cell { x: 2, y: 1 }
}

test "a bad picture is refused, with the place of the mistake" {
  expect Grid.parse(each("", "\n"), :four_way) fails :bad_size
  expect Grid.parse("..\n..\n.", :four_way) fails :uneven_line(2)
  expect Grid.parse("..\n...\n.", :four_way) fails :uneven_line(1)
  expect Grid.parse(each("...\n..0", "...\n..é"), :four_way) fails :unknown_tile(Cell {
    x: 2,
    y: 1,
  })
}

test "a size that doesn't fit the costs is refused" {
  expect Grid.new(2, 2, [1, 1, 1], :four_way) fails :wrong_tile_count
  expect Grid.new(0, 3, [], :four_way) fails :bad_size
  expect Grid.new(-1, -1, [1], :four_way) fails :bad_size
  expect Grid.new(1 << 15, 1 << 15, [], :four_way) fails :bad_size
  expect Grid.new(Int.max_value(), 2, [], :four_way) fails :bad_size
}

test "a step costs its length times the tile that it enters" {
  grid = Grid.parse("123\n456\n789", :eight_way)
  costs = Direction.all.filter_map(direction => grid.step_cost(Cell { x: 1, y: 1 }, direction))
  expect costs == [20, 60, 80, 40, 42, 126, 98, 14]
}

fn exits(picture: Str, movement: Movement, from: Cell) -> List<Direction> {
  grid = Grid.parse(picture, movement)
  Direction.all.filter(direction => grid.step_cost(from, direction) is not none)
}

test "walls, corners and edges block steps" {
  middle = Cell { x: 1, y: 1 }
  expect exits(".#.\n...\n..#", :eight_way, middle) == [:east, :south, :west, :south_west]
  expect exits("...\n...\n...", :four_way, middle) == [:north, :east, :south, :west]
  expect exits("..\n..", :eight_way, middle) == [:north, :west, :north_west]
  expect exits("...\n.#.\n...", :eight_way, middle) == []
  expect exits("..", :eight_way, Cell { x: each(-1, 2, Int.max_value()), y: 0 }) == []
}
