fn order_of(picture: Str) -> Order { Order.of(Grid.parse(picture, :eight_way)) }

test "open ground is ordered along the Hilbert curve" {
  expect order_of("....\n....\n....\n....").regions
    == [[0, 1, 5, 4, 8, 12, 13, 9, 10, 14, 15, 11, 7, 6, 2, 3]]
}

test "on a large open square, each tile is next to the one before it" {
  grid = Grid.new(32, 32, List.filled(32 * 32, u8(1)), :four_way)
  cells = Order.of(grid).regions[0].map(tile => grid.cell_at(tile))
  expect cells.size == 32 * 32
  for i in 1..cells.size {
    expect (cells[i].x - cells[i - 1].x).abs() + (cells[i].y - cells[i - 1].y).abs() == 1
  }
}

test "the order follows a corridor, and doesn't jump through its walls" {
  expect order_of("....\n###.\n....").regions == [[0, 1, 2, 3, 7, 11, 10, 9, 8]]
}

test "tiles that only touch at a corner are in different regions" {
  expect order_of(".#.\n#..").regions == [[0], [2, 5, 4]]
  expect order_of("##").regions == []
}

type Width = Int where 1 <= it <= 9

test "each open tile has exactly one place" (width: Width, is_open: List<Bool>) {
  height = is_open.size / width + 1
  costs = List.filled_by(width * height, i => if is_open.get(i) == false { wall } else { 1 })
  order = Order.of(Grid.new(width, height, costs, :four_way))
  expect order.regions.sum(tiles => tiles.size) == costs.count(cost => cost != wall)
  for tile, place in order.places {
    expect (place.region == no_region) == (costs[tile] == wall)
    if costs[tile] != wall { expect order.regions[place.region][place.rank] == tile }
  }
}
