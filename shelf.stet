// The rows of a table or a batch, apart from those of links' starts, in whichever of two layouts is
// smaller. A step mostly waits for memory, so that one is faster too.
//
// The plain layout has each run in 32 bits. The paged one has only its low 16, and divides each row
// into pages by the rest. A search then starts from the page that has its destination.

part proofs/shelf

import parallel
import ./grid { Direction, max_tiles }
import ./runs { MoveSet, Rank, Run, any_move, gives, is_ascending, is_row, keeps_to }
import ./search { last_at_most, window_size }

// A page has the runs that start within this many ranks, which is what 16 bits leave room for.
const page_bits = 13
pub const page_size = 1 << page_bits

// Row i is runs[starts[i]..starts[i + 1]], and i is its handle.
pub data Plain { starts: List<Size>, runs: List<Run> }

// A row's handle is its position in `items`. It begins with a header, which says how far from there
// each page begins, and then where the row ends. The last row is followed by a window of padding.
pub data Paged { items: List<u16>, run_count: Size }

pub type Shelf = plain(Plain) | paged(Paged)

// Whether `paged` is a header, and then the low half of each of the row's runs. The header's last
// entry is for a page that no run reaches.
spec fn is_paging(paged: [u16], row: [Run]) -> Bool {
  header_size = paged.size - row.size
  header_size >= 1
    and paged[0] == header_size
    and paged[header_size - 1] == paged.size
    and (every i in 0..row.size { paged[header_size + i] == row[i] % 0x1_0000 })
    and every page in 0..header_size { is_page_start(row, page, paged[page] - header_size) }
}

// Whether exactly `count` runs come before this page.
spec fn is_page_start(row: [Run], page: Int, count: Int) -> Bool {
  0 <= count <= row.size and every i in 0..row.size { (i < count) == (row[i] / 0x1_0000 < page) }
}

// The row that a header and its low halves stand for.
spec fn unpaged(paged: [u16]) -> [Run] {
  header_size = Int(paged.first() else 0)
  if header_size > paged.size { return [] }
  range_list(header_size, paged.size).map(at => {
    page = (paged[..header_size].find_where(start => start > at) else 0) - 1
    u32.wrap(page * 0x1_0000 + paged[at])
  })
}

// A row's header and low halves.
spec fn Paged.items_of(self, handle: Int) -> [u16] {
  header_size = @items.get(handle) else return []
  size = @items.get(handle + header_size - 1) else return []
  if handle + size <= @items.size { @items[handle..handle + size] } else { [] }
}

// Whether a row is laid out at this handle.
pub spec fn Shelf.has_row(self, handle: Int) -> Bool {
  match self {
    :plain(plain) => 0 <= handle < plain.starts.size - 1
      and plain.starts[handle] <= plain.starts[handle + 1] <= plain.runs.size
    :paged(paged) => {
      items = paged.items_of(handle)
      is_paging(items, unpaged(items)) and handle + items.size + window_size <= paged.items.size
    }
  }
}

// The runs of the row that has this handle.
pub spec fn Shelf.row(self, handle: Int) -> [Run] {
  if not @has_row(handle) { return [] }
  match self {
    :plain(plain) => plain.runs[plain.starts[handle]..plain.starts[handle + 1]]
    :paged(paged) => unpaged(paged.items_of(handle))
  }
}

// Whether a row ascends from rank 0, and has a page for this rank if it's paged.
pub spec fn Shelf.can_look_up(self, handle: Int, rank: Int) -> Bool {
  @has_row(handle)
    and 0 <= rank < max_tiles
    and is_row(@row(handle), max_tiles)
    and if self is :paged(paged) { rank / page_size + 1 < paged.items[handle] }
}

// The number of runs in a row and of the destinations that it covers, and the moves that it may
// have.
pub data Shape { run_count: u32, rank_count: u32, allowed: MoveSet = any_move }

pub spec fn Shape.suits(self, row: [Run]) -> Bool {
  opaque
  row.size == @run_count and (row.size == 0 or is_row(row, @rank_count) and keeps_to(row, @allowed))
}

inline fn Shape.accepts(self, row: [Run]) -> Bool {
  claim if row.size == @run_count { result == @suits(row) }

  row.is_empty() or runs.is_usable(row, @allowed, @rank_count)
}

// Whether the row at this handle has this shape, and can be searched for each of its destinations.
pub spec fn Shelf.holds(self, handle: Int, shape: Shape) -> Bool {
  @has_row(handle)
    and shape.suits(@row(handle))
    and if self is :paged(paged) { paged.items[handle] == shape.header_size() }
}

fn Shape.header_size(self) -> Size { Int(@rank_count).ceil_div(page_size) + 1 }

fn Shape.paged_size(self) -> Size { @header_size() + @run_count }

// Cores take this many rows at a time.
const rows_per_job = 1024

// Returns a shelf, and each row's handle on it, or none if some row doesn't suit its shape. `read`
// copies out the row whose number it's given.
pub fn Shelf.of(shapes: [Shape], read: pure fn(Size, edit [Run])) -> (Shelf, List<u32>)? {
  claim if result is some((shelf, handles)) {
    handles.size == shapes.size and every i, shape in shapes { shelf.holds(handles[i], shape) }
  }

  var run_count: Size = 0, paged_size: Size = 0, longest: Size = 0
  for shape in shapes {
    run_count += shape.run_count
    paged_size += shape.paged_size()
    longest = max(longest, shape.paged_size())
  }

  can_page = paged_size <= u32.max_value() and longest <= u16.max_value()
  if can_page and 2 * paged_size <= 8 * shapes.size + 4 * run_count {
    starts = running_totals(shapes, shape => shape.paged_size())
    bounds = job_bounds(starts)
    paged = Paged { items: try page_all(shapes, starts, bounds, longest, read), run_count }
    prove every i, shape in shapes { Shelf.paged(paged).holds(starts[i], shape) } by {
      job_has_row(paged.items, starts, bounds, i)
      prove starts[i] <= starts[i + 1] <= starts[shapes.size]
      paged_row_is_held(paged, starts[i], starts[i + 1], shape)
    }

    return (:paged(paged), starts[..shapes.size].map(start => u32(start)))
  }

  starts = running_totals(shapes, shape => shape.run_count)
  bounds = job_bounds(starts)
  all = try copy_all(shapes, starts, bounds, read)
  prove every i, shape in shapes { shape.suits(all[starts[i]..starts[i + 1]]) } by {
    job_has_row(all, starts, bounds, i)
  }

  (:plain(Plain { starts, runs: all }), List.filled_by(shapes.size, row => u32(row)))
}

fn page_all(
  shapes: [Shape],
  starts: [Size],
  bounds: [Int],
  longest: Size,
  read: pure fn(Size, edit [Run]),
) -> List<u16>? {
  proved require starts.size == shapes.size + 1 and starts.is_sorted()
  proved require every i, shape in shapes { starts[i + 1] == starts[i] + shape.paged_size() }
  claim if result is some(items) {
    items.size == starts[shapes.size] + window_size and every job in 0..bounds.size - 1 {
      is_paged_job(items[bounds[job]..bounds[job + 1]], shapes, starts, job)
    }
  }

  var items = List.filled(starts[shapes.size] + window_size, u16(0))
  passed = parallel.map_parts(edit items, bounds, (job, edit part) => {
    page_rows(edit part, shapes, starts, job, longest, read)
  })

  if not passed.all(it => it) { return none }
  items
}

spec fn is_paged_row(paged: [u16], shape: Shape) -> Bool {
  opaque
  paged.size == shape.paged_size()
    and is_paging(paged, unpaged(paged))
    and shape.suits(unpaged(paged))
}

// Fills in one job's rows, and returns whether they all suit their shapes.
fn page_rows(
  edit part: [u16],
  shapes: [Shape],
  starts: [Size],
  job: Size,
  longest: Size,
  read: pure fn(Size, edit [Run]),
) -> Bool {
  proved require starts.size == shapes.size + 1 and starts.is_sorted()
  proved require every i, shape in shapes { starts[i + 1] == starts[i] + shape.paged_size() }
  claim if result { is_paged_job(part, shapes, starts, job) }

  first = job * rows_per_job
  var buffer = List.filled(longest, u32(0))
  for row in first..min(first + rows_per_job, shapes.size) {
    invariant every i in first..row { is_paged_row(piece(part, starts, job, i), shapes[i]) }

    edit whole = buffer[..shapes[row].run_count]
    read(row, edit whole)
    if not shapes[row].accepts(whole) { return false }
    spec before = part
    edit paged = part[starts[row] - starts[first]..starts[row + 1] - starts[first]]
    divide(whole, edit paged)
    proof unpaging_undoes_paging(paged, whole)
    proof earlier_pieces_stay(before, part, starts, job, row)
  }

  true
}

fn copy_all(
  shapes: [Shape],
  starts: [Size],
  bounds: [Int],
  read: pure fn(Size, edit [Run]),
) -> List<Run>? {
  proved require starts.size == shapes.size + 1 and starts.is_sorted()
  proved require every i, shape in shapes { starts[i + 1] == starts[i] + shape.run_count }
  claim if result is some(all) {
    all.size == starts[shapes.size] and every job in 0..bounds.size - 1 {
      is_plain_job(all[bounds[job]..bounds[job + 1]], shapes, starts, job)
    }
  }

  var all = List.filled(starts[shapes.size], u32(0))
  passed = parallel.map_parts(edit all, bounds, (job, edit part) => {
    copy_rows(edit part, shapes, starts, job, read)
  })

  if not passed.all(it => it) { return none }
  all
}

// The same as `page_rows`, for the plain layout.
fn copy_rows(
  edit part: [Run],
  shapes: [Shape],
  starts: [Size],
  job: Size,
  read: pure fn(Size, edit [Run]),
) -> Bool {
  proved require starts.size == shapes.size + 1 and starts.is_sorted()
  proved require every i, shape in shapes { starts[i + 1] == starts[i] + shape.run_count }
  claim if result { is_plain_job(part, shapes, starts, job) }

  first = job * rows_per_job
  for row in first..min(first + rows_per_job, shapes.size) {
    spec before = part
    edit whole = part[starts[row] - starts[first]..starts[row + 1] - starts[first]]
    read(row, edit whole)
    if not shapes[row].accepts(whole) { return false }
    proof earlier_pieces_stay(before, part, starts, job, row)
  }

  true
}

// Returns where each row starts, and then where the last one ends.
fn running_totals(shapes: [Shape], size_of: pure fn(Shape) -> Size) -> List<Size> {
  claim result.size == shapes.size + 1 and result.is_sorted()
  claim every i, shape in shapes { result[i + 1] == result[i] + size_of(shape) }

  var starts = List<Size>.filled(shapes.size + 1, 0)
  for i, shape in shapes { starts[i + 1] = starts[i] + size_of(shape) }

  starts
}

fn job_bounds(starts: [Size]) -> List<Int> {
  require starts.size > 0
  claim are_job_bounds(result, starts)

  row_count = starts.size - 1
  List.filled_by(
    row_count.ceil_div(rows_per_job) + 1,
    job => starts[min(job * rows_per_job, row_count)],
  )
}

// Writes a row's header, and then the low half of each of its runs.
simd fn divide(row: [Run], edit paged: [u16]) {
  proved require paged.size > row.size and is_ascending(row)
  proved require every run in row { run / 0x1_0000 < paged.size - row.size - 1 }
  claim is_paging(paged, row)

  (size, header_size) = (u16(paged.size), paged.size - row.size)
  paged.edit_split(header_size, (edit header, edit lows) => {
    for i, edit low in lows[..row.size] { low = u16.wrap(row[i]) }
    header.fill(size)
    for i, run in reverse row {
      invariant every page in 0..header_size {
        first = header[page] - header_size
        i <= first <= row.size
          and (first == row.size or row[first] / 0x1_0000 == page)
          and every j in i..first { row[j] / 0x1_0000 != page }
      }

      header[run >> 16] = u16(header_size + i)
    }

    // A page with no runs begins where the next one does.
    spec firsts = header
    for page in reverse 1..header.size {
      invariant every earlier in 0..page - 1 { header[earlier] == firsts[earlier] }

      header[page - 1] = min(header[page - 1], header[page])
    }
  })
}

pub fn Shelf.run_count(self) -> Size {
  match self {
    :plain(plain) => plain.runs.size
    :paged(paged) => paged.run_count
  }
}

// Returns the number of runs in a row.
pub inline fn Shelf.size_of(self, handle: Size) -> Size {
  claim if @has_row(handle) { result == @row(handle).size }

  match self {
    :plain(plain) => plain.starts[handle + 1] - plain.starts[handle]
    :paged(paged) => {
      header_size = Int(paged.items[handle])
      paged.items[handle + header_size - 1] - header_size
    }
  }
}

// Copies out a row's runs.
pub simd fn Shelf.read(self, handle: Size, edit out: [Run]) {
  spec wanted = @row(handle)
  spec is_asked_well = @has_row(handle) and (old out).size == wanted.size

  claim if is_asked_well { out == wanted }

  match self {
    :plain(plain) => out.copy_from(plain.runs[plain.starts[handle]..plain.starts[handle + 1]])
    :paged(paged) => {
      row = paged.items[handle..]
      header = row[..row[0]]
      lows = row[header.size..header[header.size - 1]]

      prove if is_asked_well {
        header.size + lows.size == paged.items_of(handle).size
          and is_paging(row[..header.size + lows.size], wanted)
      }

      prove if is_asked_well {
        (every i in 0..wanted.size {
          lows[i] == wanted[i] % 0x1_0000 and wanted[i] / 0x1_0000 < header.size - 1
        })
          and every page in 0..header.size {
            is_page_start(wanted, page, header[page] - header.size)
          }
      }

      // Each page's number is noted where it begins, and carried on from there.
      out.fill(0)
      for page in 1..header.size - 1 {
        invariant if is_asked_well {
          every i, run in wanted {
            own = run / 0x1_0000
            out[i] % 0x1_0000 == 0
              and out[i] <= run
              and if own < page and header[own] - header.size == i { out[i] == own * 0x1_0000 }
          }
        }

        if edit out.get(header[page] - header.size) is some(run) { run = u32(page) << 16 }
      }

      var high = u32(0)
      spec marks = out
      for i, low in lows {
        invariant if is_asked_well {
          (every j in 0..i { out[j] == wanted[j] })
            and (every j in i..out.size { out[j] == marks[j] })
            and high == if i == 0 { 0 } else { wanted[i - 1] / 0x1_0000 * 0x1_0000 }
        }

        high = max(high, out[i])
        prove if is_asked_well { high == wanted[i] / 0x1_0000 * 0x1_0000 } by {
          own = wanted[i] / 0x1_0000
          prove is_page_start(wanted, own, header[own] - header.size)
          prove is_page_start(wanted, own + 1, header[own + 1] - header.size)
        }

        proof if is_asked_well { halves_make_run(wanted[i], high, low) }
        out[i] = high | low
      }
    }
  }
}

// Returns the move that a row has for the destination with this rank.
pub inline fn Shelf.look_up(self, handle: Size, rank: Rank) -> Direction {
  proved require @can_look_up(handle, rank)
  claim gives(@row(handle), rank, result)
  claim never panics

  match self {
    :paged(paged) => paged.look_up(handle, rank)
    :plain(plain) => plain.look_up(handle, rank)
  }
}

fn Plain.look_up(self, handle: Size, rank: Rank) -> Direction {
  proved require Shelf.plain(self).can_look_up(handle, rank)
  claim gives(Shelf.plain(self).row(handle), rank, result)

  runs.look_up(@runs[@starts[handle]..@starts[handle + 1]], rank)
}

// A binary search that begins at the run just before the destination's page, since that one covers
// the destination if no run of the page starts in time.
inline fn Paged.look_up(self, handle: Size, rank: Rank) -> Direction {
  spec items = @items_of(handle)
  spec row = unpaged(items)

  proved require is_paging(items, row) and is_row(row, max_tiles)
  proved require handle + items.size + window_size <= @items.size
  proved require rank / page_size + 1 < items[0]
  claim gives(row, rank, result)

  // A row is seldom in the cache. This fetches all of a usual one, while the header is on its way.
  for line in 1..=6 { @items.prefetch(handle + 32 * line) }

  page = rank >> page_bits
  spec (start, end) = (items[page], items[page + 1])
  spec first_run = handle + items[0]
  prove is_page_start(row, page, start - items[0]) and is_page_start(row, page + 1, end - items[0])
  prove end == items.size or row[end - items[0]] / 0x1_0000 > page
  prove start <= end
  prove every at in handle + start..handle + end {
    row[at - first_run] == page * 0x1_0000 + @items[at]
  }

  found = last_at_most(@items, handle, page, u16((rank & (page_size - 1)) * 8 + 7))
  prove runs.covers(row, found - first_run, rank)
  prove @items[found] == row[found - first_run] % 0x1_0000
  Direction.all[@items[found] & 7]
}
