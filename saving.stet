// A table as bytes, so that a server can load what was built ahead of time. Numbers are
// little-endian.
//
//   4 bytes   "1STP"
//   1 byte    the format's version
//   1 byte    the number of directions, 4 or 8
//   8 bytes   the width and the height
//   the map   one byte for each tile's cost
//   the rows  for each tile, the number of its runs and then the runs, in 4 bytes each
//   4 bytes   the CRC-32 of all that comes before
//
// The order of destinations is worked out again from the map, so a change to order.stet or to the
// rules for a step needs a new version.

part of firststep

const signature = "1STP"
const format_version: u8 = 1

pub type BadBytes = not_a_table | other_version(u8) | damaged

BadBytes is Shown {
  fn text(self) -> Text {
    match self {
      :not_a_table => "these bytes aren't a first step table"
      :other_version(version) => "the table has format {version}, and not {format_version}"
      :damaged => "the table is damaged or incomplete"
    }
  }
}

// The same map gives the same bytes on every machine.
pub fn Table.to_bytes(self) -> List<u8> {
  var out = copy signature.bytes
  out.extend([format_version, u8(@grid.movement.direction_count)])
  out.put_le32(u32(@grid.width))
  out.put_le32(u32(@grid.height))
  out.extend(@grid.costs)
  for tile in 0..@grid.costs.size {
    out.put_le32(u32(@row(tile).size))
    for run in @row(tile) { out.put_le32(run) }
  }

  out.put_le32(crc.crc32(0, out))
  out
}

// Reads what `to_bytes` wrote. It checks that each stored move is allowed, but only the checksum
// vouches that the moves are the best ones, so don't load a table that a player could have made.
pub fn Table.from_bytes(bytes: [u8]) -> Table fails BadBytes {
  after_signature = bytes.strip_prefix(signature) else fail BadBytes.not_a_table
  version = after_signature.first() else fail BadBytes.damaged
  if version != format_version { fail BadBytes.other_version(version) }

  (start, end) = (signature.size + 1, bytes.size - 4)
  if end < start or bytes.le32(end) != crc.crc32(0, bytes[..end]) { fail BadBytes.damaged }
  read_table(bytes[start..end]) catch _ { fail BadBytes.damaged }
}

fn read_table(body: [u8]) -> Table {
  var input = cursor.new(body)
  grid = read_grid(edit input)
  order = Order.of(grid)
  var row_starts: List<Size> = [0], all_runs = List<Run>()
  all_runs.reserve(input.remaining() / 4)
  for tile, place in order.places {
    start = all_runs.size
    for _ in 0..input.le32() { all_runs.push(input.le32()) }
    row_starts.push(all_runs.size)

    region_size = if place.region == no_region { 0 } else { order.regions[place.region].size }
    if not is_usable(all_runs[start..], grid, grid.cell_at(tile), region_size) {
      fail BadBytes.damaged
    }
  }

  if not input.is_at_end() { fail BadBytes.damaged }
  Table { grid, places: order.places, row_starts, runs: all_runs }
}

fn read_grid(edit input: cursor.Cursor) -> Grid {
  direction_count = input.u8()
  movement = Movement.all.first_where(kind => kind.direction_count == direction_count)
    else fail BadBytes.damaged
  width = Int(input.le32())
  height = Int(input.le32())
  tile_count = width.checked_mul(height) else fail BadBytes.damaged
  Grid.new(width, height, input.bytes(tile_count), movement)
}

// Whether a row has exactly one move for each tile of its region, and all of them are allowed.
fn is_usable(row: [Run], grid: Grid, cell: Cell, region_size: Size) -> Bool {
  if region_size <= 1 { return row.is_empty() }
  is_allowed = Direction.all.map(direction => grid.step_cost(cell, direction) is not none)
  var previous = -1
  for run in row {
    start = runs.start_of(run)
    if not (previous < start < region_size and is_allowed[Int(runs.direction_of(run))]) {
      return false
    }

    previous = start
  }

  row.first() is some(first) and runs.start_of(first) == 0
}
