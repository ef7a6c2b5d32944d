import ./helpers { link }

test "a picture gives each tile's cost, line by line" {
  grid = Grid.parse(".#3\r\n91.\n", :four_way)
  expect grid.width == 3 and grid.height == 2
  expect grid.costs == [1, 0, 3, 9, 1, 1]
  expect grid.tile_at(Cell { x: 1, y: 1 }) == 4
  expect grid.cell_at(5) == Cell { x: 2, y: 1 }
}

test "a bad picture is refused, with the place of the mistake" {
  expect Grid.parse(each("", "\n"), :four_way) fails :bad_size
  expect Grid.parse("..\n..\n.", :four_way) fails :uneven_line(2)
  expect Grid.parse("..\n...\n.", :four_way) fails :uneven_line(1)
  expect Grid.parse(each("...\n..0", "...\n..é"), :four_way) fails :unknown_tile(Cell {
    x: 2,
    y: 1,
  })
}

test "a size that doesn't fit the costs is refused" {
  expect Grid.new(2, 2, [1, 1, 1], :four_way) fails :wrong_tile_count
  expect Grid.new(0, 3, [], :four_way) fails :bad_size
  expect Grid.new(-1, -1, [1], :four_way) fails :bad_size
  expect Grid.new(1 << 15, 1 << 15, [], :four_way) fails :bad_size
  expect Grid.new(Int.max_value(), 2, [], :four_way) fails :bad_size
}

// Returns what the failure to make a map says.
fn complaint(make: fn() -> Grid fails BadGrid) -> Text {
  _ = make() catch bad { return "{bad}" }
  panic("the map was accepted")
}

test "a bad map says what's wrong with it" {
  expect complaint(() => Grid.parse("..\n.", :four_way))
    == "the line at y = 1 isn't as long as the first"
  expect complaint(() => Grid.parse(".x", :four_way))
    == "the tile at (1, 0) isn't '#', '.' or a digit from 1 to 9"
  expect complaint(() => Grid.new(2, 2, [1, 1, 1], :four_way))
    == "a map needs exactly one cost for each tile"
}

test "a step costs its length times the tile that it enters" {
  grid = Grid.parse("123\n456\n789", :eight_way)
  costs = Direction.all.filter_map(direction => grid.step_cost(Cell { x: 1, y: 1 }, direction))
  expect costs == [20, 60, 80, 40, 42, 126, 98, 14]
}

fn exits(picture: Str, movement: Movement, from: Cell) -> List<Direction> {
  grid = Grid.parse(picture, movement)
  Direction.all.filter(direction => grid.step_cost(from, direction) is not none)
}

test "walls, corners and edges block steps" {
  middle = Cell { x: 1, y: 1 }
  expect exits(".#.\n...\n..#", :eight_way, middle) == [:east, :south, :west, :south_west]
  expect exits("...\n...\n...", :four_way, middle) == [:north, :east, :south, :west]
  expect exits("..\n..", :eight_way, middle) == [:north, :west, :north_west]
  expect exits("...\n.#.\n...", :eight_way, middle) == []
  expect exits("..", :eight_way, Cell { x: each(-1, 2, Int.max_value()), y: 0 }) == []
}

test "a map says which link starts at a cell, however they were listed" {
  links = [link(4, 3, 1), link(1, 3, 1_000_000), link(3, 1, 40)]
  grid = Grid.parse("..#..", :four_way, links)
  expect List.filled_by(7, i => grid.link_at(Cell { x: i - 1, y: 0 }))
    == [none, none, links[1], none, links[2], links[0], none]
  expect grid == Grid.new(5, 1, [1, 1, 0, 1, 1], :four_way, links.reversed())
  expect Grid.parse("..#..", :four_way).link_at(Cell { x: 1, y: 0 }) is none
}

test "a bad link is refused, with its reason" {
  (bad, fault) = each(
    (link(0, 2, 10), LinkFault.end_in_wall),
    (link(2, 0, 10), LinkFault.start_in_wall),
    (link(5, 0, 10), LinkFault.start_off_map),
    (link(Int.min_value(), 0, 10), LinkFault.start_off_map),
    (link(0, -1, 10), LinkFault.end_off_map),
    (link(1, 1, 10), LinkFault.ends_at_start),
    (link(1, 3, 0), LinkFault.bad_cost),
    (link(1, 3, -1), LinkFault.bad_cost),
    (link(1, 3, 1_000_001), LinkFault.bad_cost),
  )

  expect Grid.parse("..#..", :four_way, [bad]) fails :bad_link(BadLink {
    index: 0,
    link: bad,
    fault,
  })
}

test "a link with several faults is refused for the first of them" {
  (bad, fault) = each(
    (link(2, 9, 0), LinkFault.start_in_wall),
    (link(0, 9, 0), LinkFault.end_off_map),
    (link(1, 1, 0), LinkFault.ends_at_start),
  )

  expected = BadLink { index: 0, link: bad, fault }
  expect Grid.parse("..#..", :four_way, [bad]) fails :bad_link(expected)
}

test "a link's cost is checked before whether it shares its start" {
  links = [link(1, 3, 5), link(1, 4, 0)]
  expected = BadLink { index: 1, link: links[1], fault: :bad_cost }
  expect Grid.parse("..#..", :four_way, links) fails :bad_link(expected)
}

test "the first bad link in the list is the one that's named" {
  links = [link(1, 3, 10), link(1, 4, 10), link(0, 2, 10)]
  second = BadLink { index: 1, link: links[1], fault: :shared_start }
  expect Grid.parse("..#..", :four_way, links[..each(2, 3)]) fails :bad_link(second)
  expect "{BadGrid.bad_link(second)}"
    == "the link at index 1, from (1, 0) to (4, 0), starts where an earlier link does"
}

test "a map may have 1,000 links, and no more" {
  (line, links) = (".".repeat(1002), List.filled_by(1001, x => link(x, 1001, 10)))
  expect Grid.parse(line, :four_way, links[..1000]).links == links[..1000]
  expect Grid.parse(line, :four_way, links) fails :too_many_links
  expect Grid.parse(line, :four_way, [link(0, 0, 10)] + links) fails :bad_link(BadLink {
    index: 0,
    ..,
  })
}

test "only a map with links is limited to 2^28 tiles" {
  expect Grid.new((1 << 28) + 1, 1, [], :four_way, [link(0, 1, 10)]) fails :too_large_for_links
  expect Grid.new(1 << 28, 1, [], :four_way, [link(0, 1, 10)]) fails :wrong_tile_count
  expect Grid.new((1 << 28) + 1, 1, [], :four_way) fails :wrong_tile_count
}
