// All of a table's rows, in whichever of two layouts is smaller. A step mostly waits for memory, so
// that one is faster too.
//
// The plain layout has each run in 32 bits. The paged one has only its low 16, and divides each row
// into pages by the rest. A search then starts from the page that has its destination.

import parallel
import ./grid { Direction }
import ./runs { Rank, Run }

// A page has the runs that start within this many ranks, which is what 16 bits leave room for.
const page_bits = 13
pub const page_size = 1 << page_bits

// A search ends with this many halvings, which are enough for nearly every page.
const last_halvings = 6
const last_choices = 1 << last_halvings

type Half = u8 where it <= last_choices / 2

// For each number of runs beyond the first, how far ahead each of those halvings looks. Reading
// these is faster than working them out.
const halves: [[Half; last_halvings]; last_choices] = all_halves()

fn all_halves() -> [[Half; last_halvings]; last_choices] {
  var all: [[Half; last_halvings]; last_choices] = [[0; last_halvings]; last_choices]
  for rest in 0..last_choices {
    for level in 0..last_halvings { all[rest][level] = u8((rest + (1 << level)) >> (level + 1)) }
  }

  all
}

// By Half's range alone they stay within this many items, so one check of that covers them all.
const window_size = last_halvings * last_choices / 2 + 1

// Row i is runs[starts[i]..starts[i + 1]], and i is its handle.
pub data Plain { starts: List<Size>, runs: List<Run> }

// A row's handle is its position in `items`. It begins with a header, which says how far from there
// each page begins, and then where the row ends. The last row is followed by a window of padding.
pub data Paged { items: List<u16>, run_count: Size }

pub type Shelf = plain(Plain) | paged(Paged)

// The number of runs in a row, and of the destinations that it covers.
pub data Shape { run_count: u32, rank_count: u32 }

fn Shape.header_size(self) -> Size { Int(@rank_count).ceil_div(page_size) + 1 }

fn Shape.paged_size(self) -> Size { @header_size() + @run_count }

// Cores take this many rows at a time.
const rows_per_job = 1024

// Returns a shelf, and each row's handle on it. `read` copies out the row whose number it's given.
// Its runs have to ascend from rank 0, and to fit its shape.
pub fn Shelf.of<E>(shapes: [Shape], read: pure fn(Size, edit [Run]) fails E) -> (Shelf, List<u32>)
    fails E {
  var run_count: Size = 0, paged_size: Size = 0, longest: Size = 0
  for shape in shapes {
    run_count += shape.run_count
    paged_size += shape.paged_size()
    longest = max(longest, shape.paged_size())
  }

  can_page = paged_size <= u32.max_value() and longest <= u16.max_value()
  if can_page and 2 * paged_size <= 8 * shapes.size + 4 * run_count {
    starts = running_totals(shapes, shape => shape.paged_size())
    var items = List.filled(paged_size + window_size, u16(0))
    parallel.parts(edit items, job_bounds(starts), (job, edit part) => {
      first = job * rows_per_job
      var buffer = List.filled(longest, u32(0))
      for row in first..min(first + rows_per_job, shapes.size) {
        edit whole = buffer[..shapes[row].run_count]
        read(row, edit whole)
        divide(whole, edit part[starts[row] - starts[first]..starts[row + 1] - starts[first]])
      }
    })

    return (:paged(Paged { items, run_count }), starts[..shapes.size].map(start => u32(start)))
  }

  starts = running_totals(shapes, shape => shape.run_count)
  var all = List.filled(run_count, u32(0))
  parallel.parts(edit all, job_bounds(starts), (job, edit part) => {
    first = job * rows_per_job
    for row in first..min(first + rows_per_job, shapes.size) {
      read(row, edit part[starts[row] - starts[first]..starts[row + 1] - starts[first]])
    }
  })

  (:plain(Plain { starts, runs: all }), List.filled_by(shapes.size, row => u32(row)))
}

// Returns where each row starts, and then where the last one ends.
fn running_totals(shapes: [Shape], size_of: fn(Shape) -> Int) -> List<Size> {
  var starts = List<Size>.filled(shapes.size + 1, 0)
  for i, shape in shapes { starts[i + 1] = starts[i] + size_of(shape) }
  starts
}

fn job_bounds(starts: [Size]) -> List<Int> {
  row_count = starts.size - 1
  List.filled_by(
    row_count.ceil_div(rows_per_job) + 1,
    job => starts[min(job * rows_per_job, row_count)],
  )
}

// Writes a row's header, and then the low half of each of its runs.
simd fn divide(row: [Run], edit paged: [u16]) {
  (size, header_size) = (u16(paged.size), paged.size - row.size)
  paged.edit_split(header_size, (edit header, edit lows) => {
    for i, edit low in lows[..row.size] { low = u16.wrap(row[i]) }
    header.fill(size)
    for i, run in reverse row { header[run >> 16] = u16(header_size + i) }

    // A page with no runs begins where the next one does.
    for page in reverse 1..header.size { header[page - 1] = min(header[page - 1], header[page]) }
  })
}

pub fn Shelf.run_count(self) -> Size {
  match self {
    :plain(plain) => plain.runs.size
    :paged(paged) => paged.run_count
  }
}

// Returns the number of runs in a row.
pub inline fn Shelf.size_of(self, handle: Size) -> Size {
  match self {
    :plain(plain) => plain.starts[handle + 1] - plain.starts[handle]
    :paged(paged) => {
      header_size = Int(paged.items[handle])
      paged.items[handle + header_size - 1] - header_size
    }
  }
}

// Copies out a row's runs.
pub simd fn Shelf.read(self, handle: Size, edit out: [Run]) {
  match self {
    :plain(plain) => out.copy_from(plain.runs[plain.starts[handle]..plain.starts[handle + 1]])
    :paged(paged) => {
      row = paged.items[handle..]
      header = row[..row[0]]
      lows = row[header.size..header[header.size - 1]]

      // Each page's number is noted where it begins, and carried on from there.
      out.fill(0)
      for page in 1..header.size - 1 {
        if edit out.get(header[page] - header.size) is some(run) { run = u32(page) << 16 }
      }

      var high = u32(0)
      for i, low in lows {
        high = max(high, out[i])
        out[i] = high | low
      }
    }
  }
}

// Returns the move that a row has for the destination with this rank.
pub inline fn Shelf.look_up(self, handle: Size, rank: Rank) -> Direction {
  match self {
    :paged(paged) => paged.look_up(handle, rank)
    :plain(plain) => runs.look_up(plain.runs[plain.starts[handle]..plain.starts[handle + 1]], rank)
  }
}

// A binary search that begins at the run just before the destination's page, since that one covers
// the destination if no run of the page starts in time.
inline fn Paged.look_up(self, handle: Size, rank: Rank) -> Direction {
  // A row is seldom in the cache. This fetches all of a usual one, while the header is on its way.
  for line in 1..=6 { @items.prefetch(handle + 32 * line) }

  page = handle + (rank >> page_bits)
  (start, end) = (Int(@items[page]), Int(@items[page + 1]))
  key = u16((rank & (page_size - 1)) * 8 + 7)

  // The answer is the run at `first`, or one of the `rest` after it.
  var first = handle + start - 1, rest: Size = end - start
  while rest >= last_choices {
    half = (rest + 1) >> 1
    first = if @items[first + half] <= key { first + half } else { first }
    rest -= half
  }

  // The last halvings are always all done, even if they have nothing left to halve. With no branch
  // to guess wrong, the processor can start on the next character while this one waits for memory.
  window = @items[first..first + window_size]
  var at = 0
  for half in halves[rest] {
    at = if window[at + half] <= key { at + half } else { at }
  }

  Direction.all[window[at] & 7]
}
