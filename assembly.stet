// Puts a table together from its rows, whether they were built or loaded, and checks each of them.

part of firststep

// Makes a table whose rows have the sizes that `run_count` gives, and the runs that `read` copies
// out. Both take a tile. Returns none unless each row has an allowed move for each destination.
fn Table.of(
  grid: Grid,
  order: Order,
  take network: Network,
  run_count: fn(Size) -> Size,
  read: pure fn(Size, edit [u32]),
) -> Table? {
  proved require order.lists_tiles_of(grid) and order.tells_reach_in(grid)
  proved require network.tells_reach_in(grid, order) and network.ranks_tiles_of(order)

  link_start_rows = try read_link_starts(grid, order, network, run_count, read)

  // The others are shelved in the order of their tiles, so that a character's next row is near its
  // last.
  tiles = order.regions.flatten().filter(tile => grid.link_number(tile) is none)
  shapes = tiles.map(tile => Shape {
    run_count: u32(run_count(tile)),
    rank_count: u32(network.rank_count(order, order.places[tile].region)),
    allowed: graph.allowed_moves(grid, tile),
  })

  for row, tile in tiles {
    if (shapes[row].run_count == 0) != (order.region_size(tile) == 1) { return none }
  }

  (shelf, handles) = try Shelf.of(shapes, (row, edit out) => read(tiles[row], edit out))
  var seats = order.places.map(place => Seat {
    region: place.region,
    rank: u32(network.first_rank(place.region) + place.rank),
    row: 0,
  })

  prove every row, tile in tiles { steers_in(grid, order, shelf, network, tile, handles[row]) } by {
    held_row_steers(grid, order, shelf, network, tile, handles[row], shapes[row])
  }

  for row, tile in tiles {
    invariant every done in tiles[..row] {
      steers_in(grid, order, shelf, network, done, seats[done].row)
    }

    seats[tile].row = handles[row]
  }

  proof seats_keep_the_order(grid, order, seats, shelf, network)
  Table { grid, seats, store: Store { shelf, link_start_rows }, network }
}

// Returns the row of each link's start, or none unless each has an allowed move for each
// destination.
fn read_link_starts(
  grid: Grid,
  order: Order,
  network: Network,
  run_count: fn(Size) -> Size,
  read: pure fn(Size, edit [u32]),
) -> List<List<LinkRun>>? {
  claim if result is some(rows) { steer_from_links(grid, rows) }

  var rows = List<List<LinkRun>>()
  for link in grid.links {
    tile = grid.tile_of(link.start)
    var row = List.filled(run_count(tile), u32(0))
    read(tile, edit row)
    rank_count = network.rank_count(order, order.places[tile].region)
    if not link_rows.is_usable(row, graph.allowed_moves(grid, tile), rank_count) { return none }
    rows.push(row)
  }

  rows
}
