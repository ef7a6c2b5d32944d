// Why rows can be read back from a shelf, even though several jobs have filled it.

part of shelf

proof fn unpaging_undoes_paging(paged: [u16], row: [Run]) {
  require is_paging(paged, row)
  claim unpaged(paged) == row
}

proof fn halves_make_run(run: Run, high: u32, low: u16) {
  require high == run / 0x1_0000 * 0x1_0000 and low == run % 0x1_0000
  claim high | u32(low) == run
}

proof fn paged_row_is_held(paged: Paged, start: Size, end: Size, shape: Shape) {
  require start <= end and end + window_size <= paged.items.size
  require is_paged_row(paged.items[start..end], shape)
  claim Shelf.paged(paged).holds(start, shape)
}

spec fn is_paged_job(part: [u16], shapes: [Shape], starts: [Size], job: Size) -> Bool {
  opaque
  every i in job * rows_per_job..min((job + 1) * rows_per_job, shapes.size) {
    is_paged_row(piece(part, starts, job, i), shapes[i])
  }
}

spec fn is_plain_job(part: [Run], shapes: [Shape], starts: [Size], job: Size) -> Bool {
  opaque
  every i in job * rows_per_job..min((job + 1) * rows_per_job, shapes.size) {
    shapes[i].suits(piece(part, starts, job, i))
  }
}

spec fn are_job_bounds(bounds: [Int], starts: [Size]) -> Bool {
  starts.size > 0
    and bounds.size == (starts.size + rows_per_job - 2) / rows_per_job + 1
    and every job, bound in bounds { bound == starts[min(job * rows_per_job, starts.size - 1)] }
}

// One row's items, in its job's part of the shelf.
spec fn piece<T: Exact>(part: [T], starts: [Size], job: Int, row: Int) -> [T] {
  first = job * rows_per_job
  if not (0 <= first <= row < starts.size - 1) { return [] }
  (start, end) = (starts[row] - starts[first], starts[row + 1] - starts[first])
  if 0 <= start <= end <= part.size { part[start..end] } else { [] }
}

proof fn earlier_pieces_stay<T: Exact>(
  before: [T],
  after: [T],
  starts: [Size],
  job: Int,
  row: Int,
) {
  spec first = job * rows_per_job

  require starts.is_sorted() and 0 <= first <= row < starts.size
  require before.size == after.size and starts[row] - starts[first] <= after.size
  require every at in 0..starts[row] - starts[first] { identical(before[at], after[at]) }

  claim every i in first..row {
    identical(piece(after, starts, job, i), piece(before, starts, job, i))
  }
}

proof fn job_has_row<T: Exact>(items: [T], starts: [Size], bounds: [Int], row: Int) {
  spec job = row / rows_per_job

  require starts.is_sorted() and are_job_bounds(bounds, starts)
  require 0 <= row < starts.size - 1 and starts[starts.size - 1] <= items.size

  claim job + 1 < bounds.size and 0 <= bounds[job] <= bounds[job + 1] <= items.size
  claim identical(
    piece(items[bounds[job]..bounds[job + 1]], starts, job, row),
    items[starts[row]..starts[row + 1]],
  )
}
