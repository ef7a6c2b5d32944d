// All of a table's rows, in whichever of two layouts is smaller. A step mostly waits for memory, so
// that one is faster too.
//
// The plain layout has each run in 32 bits. The paged one has only its low 16, and divides each row
// into pages by the rest. A search then starts from the page that has its destination.

import parallel
import ./grid { Direction }
import ./runs { Rank, Run }

// A page has the runs that start within this many ranks, which is what 16 bits leave room for.
const page_bits = 13
pub const page_size = 1 << page_bits

// Nearly every page has fewer runs than this.
const window_bits = 6
const window_size = 1 << window_bits

// Row i is runs[starts[i]..starts[i + 1]].
pub data Plain { starts: List<Size>, runs: List<Run> }

// Page p of row i begins at runs[starts[i * page_count + p]], and ends where the next one begins.
// `runs` has one item of padding before the first row, and `window_size` after the last.
pub data Paged { page_count: Size, starts: List<u32>, runs: List<u16> }

pub type Shelf = plain(Plain) | paged(Paged)

// Cores take this many rows at a time.
const rows_per_job = 1024

// Row i is to have the runs from number `starts[i]` up to `starts[i + 1]`, which `read` copies out
// when it's given i. They have to ascend, and start below `rank_count`.
pub inline fn Shelf.of(
  take starts: List<Size>,
  rank_count: Size,
  read: pure fn(Size, edit [Run]),
) -> Shelf {
  (row_count, run_count) = (starts.size - 1, starts[starts.size - 1])
  page_count = rank_count.ceil_div(page_size)
  bounds = List.filled_by(
    row_count.ceil_div(rows_per_job) + 1,
    job => starts[min(job * rows_per_job, row_count)],
  )
  if run_count >= u32.max_value()
      or 4 * page_count * row_count + 2 * run_count > 8 * row_count + 4 * run_count {
    var all = List.filled(run_count, u32(0))
    parallel.parts(edit all, bounds, (job, edit part) => {
      for row in job * rows_per_job..min((job + 1) * rows_per_job, row_count) {
        read(row, edit part[starts[row] - bounds[job]..starts[row + 1] - bounds[job]])
      }
    })

    return :plain(Plain { starts, runs: all })
  }

  var lows = List.filled(1 + run_count + window_size, u16(0))
  page_starts = parallel.map_parts(edit lows[1..], bounds, (job, edit part) => {
    (first, end) = (job * rows_per_job, min((job + 1) * rows_per_job, row_count))
    var found = List.filled((end - first) * page_count, u32(0)), whole = List<Run>()
    for row in first..end {
      size = starts[row + 1] - starts[row]
      whole.grow_to(size, 0)
      read(row, edit whole[..size])
      divide(
        whole[..size],
        u32(1 + starts[row]),
        edit part[starts[row] - bounds[job]..][..size],
        edit found.chunk(row - first, page_count),
      )
    }

    found
  })

  var all_starts = List<u32>()
  all_starts.reserve_exact(row_count * page_count + 1)
  for found in take page_starts { all_starts.extend(found) }
  all_starts.push(u32(1 + run_count))
  :paged(Paged { page_count, starts: all_starts, runs: lows })
}

// Keeps the low half of each run of a row that begins at `start`, and notes where each page begins.
simd fn divide(row: [Run], start: u32, edit lows: [u16], edit page_starts: [u32]) {
  require lows.size == row.size

  for i, run in row { lows[i] = u16.wrap(run) }
  page_starts.fill(start + u32(row.size))
  for i, run in reverse row { page_starts[run >> 16] = start + u32(i) }
  for page in reverse 1..page_starts.size {
    page_starts[page - 1] = min(page_starts[page - 1], page_starts[page])
  }
}

pub fn Shelf.run_count(self) -> Size {
  match self {
    :plain(plain) => plain.runs.size
    :paged(paged) => paged.runs.size - 1 - window_size
  }
}

pub fn Shelf.size_of(self, row: Size) -> Size {
  match self {
    :plain(plain) => plain.starts[row + 1] - plain.starts[row]
    :paged(paged) =>
      paged.starts[(row + 1) * paged.page_count] - paged.starts[row * paged.page_count]
  }
}

// Writes a row's runs, in four little-endian bytes each.
pub simd fn Shelf.write(self, row: Size, edit out: [u8]) {
  match self {
    :plain(plain) => {
      for i, run in plain.runs[plain.starts[row]..plain.starts[row + 1]] {
        out.store_le32(4 * i, run)
      }
    }
    :paged(paged) => {
      starts = paged.starts[row * paged.page_count..][..paged.page_count + 1]
      for page in 0..paged.page_count {
        edit to = out[4 * (starts[page] - starts[0])..]
        for i, low in paged.runs[starts[page]..starts[page + 1]] {
          to.store_le32(4 * i, (u32(page) << 16) | low)
        }
      }
    }
  }
}

// Returns the move that a row has for the destination with this rank.
pub inline fn Shelf.look_up(self, row: Size, rank: Rank) -> Direction {
  match self {
    :paged(paged) => paged.look_up(row, rank)
    :plain(plain) => runs.look_up(plain.runs[plain.starts[row]..plain.starts[row + 1]], rank)
  }
}

// A binary search that begins at the run just before the destination's page, since that one covers
// the destination if no run of the page starts in time.
inline fn Paged.look_up(self, row: Size, rank: Rank) -> Direction {
  page = row * @page_count + (rank >> page_bits)
  (start, end) = (Int(@starts[page]), Int(@starts[page + 1]))
  key = u16((rank & (page_size - 1)) * 8 + 7)
  @runs.prefetch(start - 1)
  @runs.prefetch(end - 1)

  // The answer is the run at `first`, or one of the `rest` after it.
  var first = start - 1, rest: Size = end - start
  while rest >= window_size {
    half = (rest + 1) >> 1
    first = if @runs[first + half] <= key { first + half } else { first }
    rest -= half
  }

  // The last halvings are always all done, even if they have nothing left to halve. With no branch
  // to guess wrong, the processor can start on the next character while this one waits for memory.
  window = @runs[first..first + window_size]
  var at = 0
  for level in 0..window_bits {
    middle = at + ((rest + (1 << level)) >> (level + 1))
    at = if window[middle] <= key { middle } else { at }
  }

  Direction.all[window[at] & 7]
}
