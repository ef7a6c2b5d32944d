// A table as bytes, so that a server can load what was built ahead of time. Numbers are
// little-endian.
//
//   4 bytes   "1STP"
//   1 byte    the format's version
//   1 byte    the number of directions, 4 or 8
//   8 bytes   the width and the height
//   the map   one byte for each tile's cost
//   the rows  for each tile, the number of its runs and then the runs, in 4 bytes each
//   4 bytes   the CRC-32 of all that comes before
//
// The order of destinations is worked out again from the map, so a change to that order or to the
// rules for a step needs a new version.

part of firststep

const signature = "1STP"
const format_version: u8 = 1

// Cores take the rows of this many tiles at a time.
const tiles_per_job = 1024

pub type BadBytes = not_a_table | other_version(u8) | damaged

BadBytes is Shown {
  fn text(self) -> Text {
    match self {
      :not_a_table => "these bytes aren't a first step table"
      :other_version(version) => "the table has format {version}, and not {format_version}"
      :damaged => "the table is damaged or incomplete"
    }
  }
}

// The same map gives the same bytes on every machine.
pub fn Table.to_bytes(self) -> List<u8> {
  var header = copy signature.bytes
  header.extend([format_version, u8(@grid.movement.direction_count)])
  header.put_le32(u32(@grid.width))
  header.put_le32(u32(@grid.height))

  tile_count = @grid.costs.size
  var bounds: List<Int> = [header.size + tile_count]
  for first in 0..tile_count by tiles_per_job {
    var end = bounds[bounds.size - 1]
    for tile in first..min(first + tiles_per_job, tile_count) { end += 4 + 4 * @row_size(tile) }
    bounds.push(end)
  }

  end = bounds[bounds.size - 1]
  var out = List.filled(end + 4, u8(0))
  out[..header.size].copy_from(header)
  out[header.size..bounds[0]].copy_from(@grid.costs)
  parallel.parts(edit out, bounds, (job, edit part) => {
    var at: Size = 0, buffer = List<Run>()
    for tile in job * tiles_per_job..min((job + 1) * tiles_per_job, tile_count) {
      size = @row_size(tile)
      part.store_le32(at, u32(size))
      buffer.grow_to(size, 0)
      if size > 0 { @shelf.read(@seats[tile].row, edit buffer[..size]) }
      write_runs(buffer[..size], edit part[at + 4..][..4 * size])
      at += 4 + 4 * size
    }
  })

  out.store_le32(end, crc.crc32(0, out[..end]))
  out
}

// Reads what `to_bytes` wrote. It checks that each stored move is allowed, but only the checksum
// vouches that the moves are the best ones, so don't load a table that a player could have made.
pub fn Table.from_bytes(bytes: [u8]) -> Table fails BadBytes {
  after_signature = bytes.strip_prefix(signature) else fail BadBytes.not_a_table
  version = after_signature.first() else fail BadBytes.damaged
  if version != format_version { fail BadBytes.other_version(version) }

  (start, end) = (signature.size + 1, bytes.size - 4)
  if end < start { fail BadBytes.damaged }
  read_table(bytes[..end], start, bytes.load_le32(end)) catch _ { fail BadBytes.damaged }
}

// The table begins at `start`, and `checksum` has to be that of all the bytes.
fn read_table(bytes: [u8], start: Size, checksum: u32) -> Table {
  var input = cursor.new(bytes[start..])
  grid = read_grid(edit input)
  rest = input.bytes(input.remaining())
  (bounds, order) = parallel.both_complete(
    () => row_bounds(rest, grid.costs.size),
    () => {
      if crc.crc32(0, bytes) != checksum { fail BadBytes.damaged }
      Order.of(grid)
    },
  )

  for tile, cost in grid.costs {
    if cost == grids.wall and bounds[tile + 1] != bounds[tile] + 4 { fail BadBytes.damaged }
  }

  Table.of(
    grid,
    order,
    Network.of(grid, order),
    [],
    tile => (bounds[tile + 1] - bounds[tile]) / 4 - 1,
    (tile, edit row) => read_runs(rest[bounds[tile] + 4..bounds[tile + 1]], edit row),
  ) else fail BadBytes.damaged
}

// Returns where each tile's row begins, and then where the last one ends, which has to be the end.
fn row_bounds(saved: [u8], tile_count: Size) -> List<Size> fails BadBytes {
  var bounds = List<Size>(), at: Size = 0
  for _ in 0..tile_count {
    bounds.push(at)
    size = 4 + 4 * Int(saved.le32(at) else fail BadBytes.damaged)
    if size > saved.size - at { fail BadBytes.damaged }

    at += size
  }

  if at != saved.size { fail BadBytes.damaged }
  bounds.push(at)
  bounds
}

simd fn write_runs(row: [Run], edit saved: [u8]) {
  require saved.size == 4 * row.size

  for i, run in row { saved.store_le32(4 * i, run) }
}

simd fn read_runs(saved: [u8], edit out: [Run]) {
  require saved.size == 4 * out.size

  for i, edit run in out { run = saved.load_le32(4 * i) }
}

fn read_grid(edit input: cursor.Cursor) -> Grid {
  direction_count = input.u8()
  movement = Movement.all.first_where(kind => kind.direction_count == direction_count)
    else fail BadBytes.damaged
  width = Int(input.le32())
  height = Int(input.le32())
  tile_count = width.checked_mul(height) else fail BadBytes.damaged
  Grid.new(width, height, input.bytes(tile_count), movement)
}
