import crc
import firststep { Grid }

const goal = Cell { x: 2, y: 0 }

fn table_of(picture: Str) -> Table { Table.build(Grid.parse(picture, :four_way)) }

// Loads a table with one saved byte changed, and a checksum to match.
fn forged(paths: Table, at: Size, value: u8) -> Table {
  var bytes = paths.to_bytes()
  bytes[at] = value
  bytes.store_le32(bytes.size - 4, crc.crc32(0, bytes[..bytes.size - 4]))
  Table.from_bytes(bytes)
}

test "a built table passes, for any goal" {
  paths = table_of(".4.#.\n...#2")
  expect leads_cheaply_to(paths, Cell { x: each(-1..6), y: each(0, 1) })
}

test "moves that reach the goal by a dearer way fail" {
  // The map begins at byte 14. Its moves go around the second tile, or straight through it.
  expect not leads_cheaply_to(forged(table_of(".4.\n..."), 15, 1), goal)
  expect not leads_cheaply_to(forged(table_of("...\n..."), 15, 4), goal)
}

test "moves that lead in circles fail" {
  // Byte 33 is the middle tile's second run, which now goes west from rank 2.
  expect not leads_cheaply_to(forged(table_of("..."), 33, 0b10_011), goal)
}
