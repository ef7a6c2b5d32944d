import random
import sim
import tasks
import ./helpers { Side, at, expect_island_answers, ferries, islands, link, linked_line, table_of }
import ./model

fn with_checksum(take bytes: List<u8>) -> List<u8> {
  bytes.put_le32(crc.crc32(0, bytes))
  bytes
}

fn words(numbers: [u32]) -> List<u8> { numbers.flat_map(number => number.le_bytes()) }

const corner = "..\n#."

// The bytes of a table for that map, with any rows and a correct checksum.
fn corner_bytes(rows: [List<u32>]) -> List<u8> {
  var bytes = concat(["1STP", [1, 4], [2, 0, 0, 0], [2, 0, 0, 0], [1, 1, 0, 1]])
  for row in rows {
    bytes.put_le32(u32(row.size))
    for run in row { bytes.put_le32(run) }
  }

  with_checksum(bytes)
}

// The bytes of a table for "..#..", with any links, any row for (1, 0) and a correct checksum.
fn drop_bytes(links: [u32], row: [u32]) -> List<u8> {
  rows = concat([words([1, 1, u32(row.size)]), words(row), words([0, 1, 1, 1, 3])])
  with_checksum(concat(["1STP", [2, 4], words([5, 1]), [1, 1, 0, 1, 1], words(links), rows]))
}

test "the saved format, worked by hand" {
  // The middle tile goes west from rank 0, and south from rank 2.
  bytes = corner_bytes([[0b001], [0b011, 0b10_010], [], [0b000]])
  expect table_of(corner, :four_way).to_bytes() == bytes
  expect bytes.le32(bytes.size - 4) == 0x6ce54cd8
  expect Table.from_bytes(bytes).next_step(at(1, 0), at(1, 1)) == :move(:south)
}

test "a table loads unchanged when a side of its map takes more than 16 bits" {
  (width, height) = each((0x1_0002, 1), (1, 0x1_0002))
  costs = List.filled_by(width * height, tile => u8(Int(tile >= 0xfffe)))
  paths = Table.build(Grid.new(width, height, costs, :four_way))
  expect Table.from_bytes(paths.to_bytes()) == paths
}

// If this fails, tables that were saved before would steer wrongly, so raise the format's versions.
test "the order of destinations is the one that saved tables assume" {
  grid = Grid.parse(".....#\n.##...\n...#..\n#....#\n..#...", :eight_way)
  expect Order.of(grid).regions
    == [[0, 6, 1, 2, 3, 9, 12, 13, 19, 20, 21, 14, 27, 25, 24, 28, 29, 22, 16, 17, 11, 10, 4]]
}

test "a table is saved and loaded with its links, however they were listed" {
  bytes = linked_line(islands, ferries).to_bytes()
  paths = Table.from_bytes(bytes)
  expect_island_answers(paths)
  expect paths.grid.link_at(at(6, 0)) == link(6, 4, 9)
  expect linked_line(islands, ferries.reversed()).to_bytes() == bytes
}

test "shuffling a map's links changes no saved byte" (
  width: Side,
  height: Side,
  movement: Movement,
  seed: Int,
) {
  var rng = random.new(seed)
  grid = model.random_linked_floors(width, height, movement, 12, edit rng)
  var links = copy grid.links
  rng.shuffle(edit links)
  shuffled = Grid.new(width, height, grid.costs, movement, links)
  expect Table.build(shuffled).to_bytes() == Table.build(grid).to_bytes()
}

test "a table that was saved before there were links still loads, and is still saved that way" {
  rows = words([1, 1, 1, 3, 0, 1, 1, 1, 3])
  bytes = concat(["1STP", [1, 4], words([5, 1]), [1, 1, 0, 1, 1], rows, [0xf6, 0x04, 0xd0, 0x8c]])
  expect Table.from_bytes(bytes).next_step(at(0, 0), at(1, 0)) == :move(:east)
  expect table_of("..#..", :four_way).to_bytes() == bytes
}

// If this fails, tables that were saved before would steer wrongly, so raise `version_with_links`.
test "the saved format with links, worked by hand" {
  // The link's start goes west from rank 0, and takes the link from rank 2.
  expect linked_line("..#..", [link(1, 3, 25)]).to_bytes()
    == drop_bytes([1, 1, 3, 25], [0b0011, 0b10_1000])
}

test "bytes that are cut short, extended or changed anywhere are refused, in either format" {
  bytes = each(table_of(".2.\n.#.", :eight_way), linked_line(islands, ferries)).to_bytes()
  expect Table.from_bytes(concat([bytes, [0]])) fails :damaged
  for size in 0..4 { expect Table.from_bytes(bytes[..size]) fails :not_a_table }
  for size in 4..bytes.size { expect Table.from_bytes(bytes[..size]) fails :damaged }
  for i in 0..bytes.size {
    for number in 0..256 {
      value = u8(number)
      var changed = copy bytes
      changed[i] = value
      if changed == bytes { continue }
      match i {
        0..=3 => expect Table.from_bytes(changed) fails :not_a_table
        4 if value != 1 and value != 2 =>
          expect Table.from_bytes(changed) fails :other_version(value)
        else => expect Table.from_bytes(changed) fails :damaged
      }
    }
  }
}

test "bad bytes say what's wrong with them" {
  (bytes, message) = each(
    (concat(["hello"]), "these bytes aren't a first step table"),
    (concat(["1STP"]), "the table is damaged or incomplete"),
    (concat(["1STP", [3]]), "the table has format 3, and not 1 or 2"),
  )

  _ = Table.from_bytes(bytes) catch bad {
    expect "{bad}" == message
    return
  }

  panic("they were loaded")
}

test "a correct checksum doesn't excuse rows that can't be used" {
  cases: List<List<List<u32>>> = [
    [[0b010], [0b011, 0b10_010], [], [0]],           // A move leads into the wall.
    [[0b001], [0b011, 0b10_010], [], []],            // An open tile has no runs.
    [[0b001], [0b011, 0b10_010], [0], [0]],          // The wall has one.
    [[0b001], [0b10_010], [], [0]],                  // No run covers rank 0.
    [[0b001], [0b011, 0b010], [], [0]],              // Two runs have the same start.
    [[0b001], [0b010, 0b011], [], [0]],              // The same, with their moves in order.
    [[0b001], [0b011, 0b10_010, 0b1_011], [], [0]],  // The starts go back.
    [[0b001], [0b011, 0b10_000], [], [0]],           // A later run's move leaves the map.
    [[0b001], [0b011, 0b11_010], [], [0]],           // A run starts past the region's end.
    [[0b001], [0b011, 0b10_010], []],                // A row is missing.
    [[0b001], [0b011, 0b10_010], [], [0], []],       // There's a row too many.
  ]

  for rows in cases { expect Table.from_bytes(corner_bytes(rows)) fails :damaged }
}

test "a tile with no way out can't be given a move" {
  bytes = concat(["1STP", [1, 4], [1, 0, 0, 0], [1, 0, 0, 0], [1], [1, 0, 0, 0], [0, 0, 0, 0]])
  expect Table.from_bytes(with_checksum(bytes)) fails :damaged
}

test "a huge size in the header is refused before anything is allocated" {
  side: List<u8> = each([0xff, 0xff, 0xff, 0xff], [0, 0x40, 0, 0])
  expect Table.from_bytes(with_checksum(concat(["1STP", [1, 8], side, side]))) fails :damaged
}

test "a correct checksum doesn't excuse bad links, or a link's row that can't be used" {
  (links, row) = ([u32(1), 1, 3, 25].list(), [u32(0b0011), 0b10_1000].list())
  bad_links: List<List<u32>> = [
    [1, 1, 2, 25],
    [1, 1, 5, 25],
    [1, 1, 3, 0],
    [2, 1, 3, 25, 1, 4, 25],
    [0xffff_ffff],
  ]
  for bad in bad_links { expect Table.from_bytes(drop_bytes(bad, row)) fails :damaged }
  bad_rows: List<List<u32>> = [
    [],
    [0b1_1000],
    [0b0001],
    [0b1001],
    [0b0011, 0b1000],
    [0b0011, 0b100_1000],
  ]
  for bad in bad_rows {
    expect Table.from_bytes(drop_bytes(links, bad)) fails :damaged
  }

  no_width = concat(["1STP", [2, 4], words([0, 1]), words(links)])
  expect Table.from_bytes(with_checksum(no_width)) fails :damaged
}

fn expect_route_panics(paths: Table, from: Cell, goal: Cell) {
  sim.allow_panics(1)
  expect tasks.isolated(() => paths.route(from, goal)) fails tasks.StopReport { reason: :panic, .. }
}

test "a route that a forged table leads in circles panics, and doesn't run forever" {
  // The middle tile always goes west, and the first always goes east.
  paths = Table.from_bytes(corner_bytes([[0b001], [0b011], [], [0]]))
  expect_route_panics(paths, at(0, 0), at(1, 1))
}

test "a route that a forged table sends down a drop with no way back panics" {
  // The link's start always takes the link.
  paths = Table.from_bytes(drop_bytes([1, 1, 3, 25], [0b1000]))
  expect_route_panics(paths, at(1, 0), at(0, 0))
}

fn expect_allowed_steps(paths: Table) {
  grid = paths.grid
  for from in 0..grid.costs.size {
    for goal in 0..grid.costs.size {
      match paths.next_step(grid.cell_at(from), grid.cell_at(goal)) {
        :move(direction) => expect model.try_move(grid, from, Int(direction)) is not none
        :link(end) => expect model.try_move(grid, from, model.by_link) is some(move)
          and grid.cell_at(move.to) == end
        :arrived | :unreachable => {}
      }
    }
  }
}

test "a forged table that loads only takes the steps and links that its map has" (
  position: u8,
  value: u8,
) {
  with_links = linked_line("..#..", [link(1, 3, 25), link(4, 0, 5)])
  for original in [table_of(".2.\n.#.", :eight_way), with_links] {
    bytes = original.to_bytes()
    var forged = copy bytes[..bytes.size - 4]
    forged[Int(position) % forged.size] = value
    paths = Table.from_bytes(with_checksum(forged)) catch _ { continue }
    expect_allowed_steps(paths)
  }
}
