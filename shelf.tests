import random
import ./runs { pack, start_of }

// Rows with starts that crowd around the pages' edges, or leave whole pages empty.
fn random_rows(rank_count: Size, most_runs: Size, edit rng: random.Rng) -> List<List<Run>> {
  List.filled_by(rng.between(1, 4), _ => {
    var starts: List<Int> = [0]
    for _ in 0..rng.below(most_runs) {
      near_edge = rng.below(rank_count).round_down(page_size) + rng.between(-2, 2)
      starts.push(
        if rng.chance(0.5) { rng.below(rank_count) } else { near_edge.clamp(0, rank_count - 1) }
      )
    }

    starts.sort()
    starts.dedup()
    starts.map(start => pack(start, Direction.all[rng.below(8)]))
  })
}

fn shelf_of(rows: [List<Run>], rank_count: Size) -> (Shelf, List<u32>) {
  shapes = rows.map(row => Shape { run_count: u32(row.size), rank_count: u32(rank_count) })
  Shelf.of(shapes, (row, edit out) => out.copy_from(rows[row]))
    else panic("these rows suit their shapes")
}

test "a shelf gives back its rows, and the move that a plain scan finds" (seed: Int) {
  var rng = random.new(seed)
  rank_count = rng.between(1, 1 << rng.between(0, 20))
  rows = random_rows(rank_count, 1 << rng.between(0, 8), edit rng)
  (shelf, handles) = shelf_of(rows, rank_count)
  expect shelf.run_count() == rows.sum(row => row.size)
  for i, row in rows {
    var copied = List.filled(shelf.size_of(handles[i]), u32(0))
    shelf.read(handles[i], edit copied)
    expect copied == row
    for run in row {
      for rank in [start_of(run) - 1, start_of(run), rng.below(rank_count), rank_count - 1] {
        covering = row.last_where(it => start_of(it) <= rank) else continue
        expect shelf.look_up(handles[i], rank) == runs.direction_of(covering)
      }
    }
  }
}

test "a shelf is paged only if that makes it smaller" {
  row = List.filled_by(40, i => pack(3 * i, :east))
  expect shelf_of([row], 8 * page_size).0 is :paged(_)
  expect shelf_of([row], 100 * page_size).0 is :plain(_)
}

// The first size is the longest row that a header can describe.
test "a row may have a run for every rank" {
  row = List.filled_by(each(0xffff - 9, 0xffff - 8), rank => pack(rank, Direction.all[rank % 7]))
  (shelf, handles) = shelf_of([[], row], row.size)
  for rank in 0..row.size {
    expect shelf.look_up(handles[1], rank) == Direction.all[rank % 7]
  }
}

test "a row that doesn't suit its shape is refused, in any job and in either layout" {
  (rank_count, odd_one) = (each(page_size, 100 * page_size), each(0, 1023, 1024, 2499))
  good = [pack(0, :east), pack(5, :south)]
  bad = each(
    [pack(1, :east), pack(5, :south)],
    [pack(0, :east), pack(0, :south)],
    [pack(0, :east), pack(rank_count, :south)],
    [pack(0, :east), pack(5, :west)],
  )

  shapes = List.filled(2500, Shape { run_count: 2, rank_count: u32(rank_count), allowed: 0b110 })
  (shelf, _) = Shelf.of(shapes, (_, edit out) => out.copy_from(good)) else panic("they're all good")
  expect (shelf is :paged(_)) == (rank_count == page_size)
  expect Shelf.of(shapes, (row, edit out) => out.copy_from(if row == odd_one { bad } else { good }))
    is none
}
