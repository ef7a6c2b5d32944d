import crc
import firststep { Grid, Link }

const goal = Cell { x: 2, y: 0 }

fn table_of(picture: Str) -> Table { Table.build(Grid.parse(picture, :four_way)) }

// Loads a table with one saved byte changed, and a checksum to match.
fn forged(paths: Table, at: Size, value: u8) -> Table {
  var bytes = paths.to_bytes()
  bytes[at] = value
  bytes.store_le32(bytes.size - 4, crc.crc32(0, bytes[..bytes.size - 4]))
  Table.from_bytes(bytes)
}

test "a built table passes, for any goal" {
  paths = table_of(".4.#.\n...#2")
  expect leads_cheaply_to(paths, Cell { x: each(-1..6), y: each(0, 1) })
}

test "moves that reach the goal by a dearer way fail" {
  // The map begins at byte 14. Its moves go around the second tile, or straight through it.
  expect not leads_cheaply_to(forged(table_of(".4.\n..."), 15, 1), goal)
  expect not leads_cheaply_to(forged(table_of("...\n..."), 15, 4), goal)
}

test "moves that lead in circles fail" {
  // Byte 33 is the middle tile's second run, which now goes west from rank 2.
  expect not leads_cheaply_to(forged(table_of("..."), 33, 0b10_011), goal)
}

// A line with a link from its first tile to the tile at `end`.
fn linked_line(picture: Str, end: Int, cost: Int) -> Table {
  link = Link { start: Cell { x: 0, y: 0 }, end: Cell { x: end, y: 0 }, cost }
  Table.build(Grid.parse(picture, :four_way, [link]))
}

test "a built table with a link passes, for any goal" {
  paths = linked_line("...#..", each(2, 4), each(1, 20, 21))
  expect leads_cheaply_to(paths, Cell { x: each(-1..7), y: 0 })
}

test "moves that take a dear link, or pass up a cheap one, fail" {
  // Byte 29 is the link's cost, and walking costs 20.
  expect not leads_cheaply_to(forged(linked_line("...", 2, 19), 29, 21), goal)
  expect not leads_cheaply_to(forged(linked_line("...", 2, 21), 29, 19), goal)
}

test "a move down a drop that cuts a character off from its goal fails" {
  // Byte 39 is the first run of the link's start, which now takes the link.
  expect not leads_cheaply_to(forged(linked_line("...#.", 4, 1), 39, 0b1000), goal)
}
