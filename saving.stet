// A table as bytes, so that a server can load what was built ahead of time. Numbers are
// little-endian.
//
//   4 bytes   "1STP"
//   1 byte    the format's version, which is 2 if the map has links, and otherwise 1
//   1 byte    the number of directions, 4 or 8
//   8 bytes   the width and the height
//   the map   one byte for each tile's cost
//   the links in version 2, their number, and then each one's start tile, end tile and cost, in 4 bytes each
//   the rows  for each tile, the number of its runs and then the runs, in 4 bytes each
//   4 bytes   the CRC-32 of all that comes before
//
// The runs of a link's start are packed as in link_rows.stet, and all others as in runs.stet.
//
// The order of destinations is worked out again from the map, so a change to that order or to the
// rules for a step needs a new version.

part of firststep

const signature = "1STP"
const version_without_links: u8 = 1
const version_with_links: u8 = 2

// Cores take the rows of this many tiles at a time.
const tiles_per_job = 1024

pub type BadBytes = not_a_table | other_version(u8) | damaged

BadBytes is Shown {
  fn text(self) -> Text {
    match self {
      :not_a_table => "these bytes aren't a first step table"
      :other_version(version) => {
        "the table has format {version}, and not {version_without_links} or {version_with_links}"
      }
      :damaged => "the table is damaged or incomplete"
    }
  }
}

// The same map gives the same bytes on every machine.
pub fn Table.to_bytes(self) -> List<u8> {
  var header = copy signature.bytes
  version = if @grid.links.is_empty() { version_without_links } else { version_with_links }
  header.extend([version, u8(@grid.movement.direction_count)])
  header.put_le32(u32(@grid.width))
  header.put_le32(u32(@grid.height))

  tile_count = @grid.costs.size
  (links_start, links) = (header.size + tile_count, link_bytes(@grid))
  var bounds: List<Int> = [links_start + links.size]
  for first in 0..tile_count by tiles_per_job {
    var end = bounds[bounds.size - 1]
    for tile in first..min(first + tiles_per_job, tile_count) { end += 4 + 4 * @row_size(tile) }
    bounds.push(end)
  }

  end = bounds[bounds.size - 1]
  var out = List.filled(end + 4, u8(0))
  out[..header.size].copy_from(header)
  out[header.size..links_start].copy_from(@grid.costs)
  out[links_start..bounds[0]].copy_from(links)
  parallel.parts(edit out, bounds, (job, edit part) => {
    var at: Size = 0, buffer = List<u32>()
    for tile in job * tiles_per_job..min((job + 1) * tiles_per_job, tile_count) {
      size = @row_size(tile)
      part.store_le32(at, u32(size))
      buffer.grow_to(size, 0)
      if @slot_of(tile) is some(slot) { @store.read(slot, edit buffer[..size]) }
      write_runs(buffer[..size], edit part[at + 4..][..4 * size])
      at += 4 + 4 * size
    }
  })

  out.store_le32(end, crc.crc32(0, out[..end]))
  out
}

fn link_bytes(grid: Grid) -> List<u8> {
  var out = List<u8>()
  if grid.links.is_empty() { return out }
  out.put_le32(u32(grid.links.size))
  for link in grid.links {
    for cell in [link.start, link.end] { out.put_le32(u32(grid.tile_of(cell))) }
    out.put_le32(u32(link.cost))
  }

  out
}

// Reads what `to_bytes` wrote. It checks that each stored move is allowed, but only the checksum
// vouches that the moves are the best ones, so don't load a table that a player could have made.
pub fn Table.from_bytes(bytes: [u8]) -> Table fails BadBytes {
  after_signature = bytes.strip_prefix(signature) else fail BadBytes.not_a_table
  version = after_signature.first() else fail BadBytes.damaged
  if version != version_without_links and version != version_with_links {
    fail BadBytes.other_version(version)
  }

  (start, end) = (signature.size + 1, bytes.size - 4)
  if end < start { fail BadBytes.damaged }
  read_table(bytes[..end], start, version, bytes.load_le32(end)) catch _ { fail BadBytes.damaged }
}

// The table begins at `start`, and `checksum` has to be that of all the bytes.
fn read_table(bytes: [u8], start: Size, version: u8, checksum: u32) -> Table {
  var input = cursor.new(bytes[start..])
  grid = read_grid(edit input, version)
  rest = input.bytes(input.remaining())
  (bounds, order) = parallel.both_complete(
    () => row_bounds(rest, grid.costs.size),
    () => {
      if crc.crc32(0, bytes) != checksum { fail BadBytes.damaged }
      Order.of(grid)
    },
  )

  for tile, cost in grid.costs {
    if cost == grids.wall and bounds[tile + 1] != bounds[tile] + 4 { fail BadBytes.damaged }
  }

  Table.of(
    grid,
    order,
    Network.of(grid, order),
    tile => (bounds[tile + 1] - bounds[tile]) / 4 - 1,
    (tile, edit row) => read_runs(rest[bounds[tile] + 4..bounds[tile + 1]], edit row),
  ) else fail BadBytes.damaged
}

// Returns where each tile's row begins, and then where the last one ends, which has to be the end.
fn row_bounds(saved: [u8], tile_count: Size) -> List<Size> fails BadBytes {
  var bounds = List<Size>(), at: Size = 0
  for _ in 0..tile_count {
    bounds.push(at)
    size = 4 + 4 * Int(saved.le32(at) else fail BadBytes.damaged)
    if size > saved.size - at { fail BadBytes.damaged }

    at += size
  }

  if at != saved.size { fail BadBytes.damaged }
  bounds.push(at)
  bounds
}

simd fn write_runs(row: [u32], edit saved: [u8]) {
  require saved.size == 4 * row.size

  for i, run in row { saved.store_le32(4 * i, run) }
}

simd fn read_runs(saved: [u8], edit out: [u32]) {
  require saved.size == 4 * out.size

  for i, edit run in out { run = saved.load_le32(4 * i) }
}

fn read_grid(edit input: cursor.Cursor, version: u8) -> Grid {
  direction_count = input.u8()
  movement = Movement.all.first_where(kind => kind.direction_count == direction_count)
    else fail BadBytes.damaged
  width = Int(input.le32())
  height = Int(input.le32())
  tile_count = width.checked_mul(height) else fail BadBytes.damaged
  costs = input.bytes(tile_count)
  var links = List<Link>()
  if version == version_with_links {
    if width == 0 { fail BadBytes.damaged }
    for _ in 0..input.le32() {
      start = read_cell(edit input, width)
      end = read_cell(edit input, width)
      links.push(Link { start, end, cost: input.le32() })
    }
  }

  Grid.new(width, height, costs, movement, links)
}

fn read_cell(edit input: cursor.Cursor, width: Int) -> Cell {
  tile = Int(input.le32())
  Cell { x: tile % width, y: tile / width }
}
