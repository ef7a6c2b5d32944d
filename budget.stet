// Shares a limit on runs among pieces of work that go on at the same time.
//
// Cores can't share a count, so the work goes in rounds. Each piece gets a share of the room that's
// left, and stops if it outgrows that. Between rounds, the counts are added up, and the pieces that
// stopped get a share of what the others didn't need.
//
// A build does this at two levels. It shares its limit among the map's graphs, and each graph
// shares its own among its jobs.

// Work stops once it has counted more than `limit` runs, and never holds more than `room`.
pub data Budget { limit: Int, room: Int } where 0 <= limit <= room

// With room for just the limit, about half of the pieces would have to stop if the table only just
// fitted. A table that fits is held twice at the end of its build anyway.
pub fn Budget.of(limit: Int) -> Budget {
  require limit >= 0

  Budget { limit, room: limit.saturating_mul(2) }
}

// Returns the budget of a piece that has `own` of the `counted` runs, and `size` of the `all`
// sources in a round.
fn Budget.share(self, own: Int, counted: Int, size: Int, all: Int) -> Budget {
  require 0 <= own <= counted <= @limit and 0 < size <= all

  // A piece can keep what it has, and the shares of a round come to no more than the room that's
  // left.
  claim own <= result.limit and (result.room - own) * all <= (@room - counted) * size

  room = own + ((@room - counted).mul_div(size, all, :floor) else never)
  Budget { limit: min(room, own + (@limit - counted)), room }
}

// One piece of work, which is to find the rows of `size` sources. `rows` has those that it has
// found so far. In all they'll have at least `run_count` runs, and exactly that many if it's done.
pub type Budgeted<T> { size: Size, pub rows: T, run_count: Int = 0, is_done: Bool = false }

pub fn Budgeted.new(size: Size, take rows: T) -> Budgeted<T> { Budgeted { size, rows } }

// Works on the pieces until they're all done, or have more runs than the limit between them, and
// returns the runs that it has counted. `work` has to do the same for one piece, given its number,
// its rows so far and its own budget.
pub fn Budget.spend<T>(
  self,
  edit pieces: [Budgeted<T>],
  work: pure fn(Size, edit T, Budget) -> Int,
) -> Int {
  claim result == pieces.sum(piece => piece.run_count)
  claim result > @limit or every piece in pieces { piece.is_done }

  // One round will do if the limit allows a run from each source to each other one.
  is_ample = pieces.sum(piece => piece.size).pow(2) <= @limit
  var counted = pieces.sum(piece => piece.run_count), end: Size = 0
  while counted <= @limit and pieces.any(piece => not piece.is_done) {
    end = if is_ample { pieces.size } else { round_end(pieces, end) }
    edit started = pieces[..end]
    all = started.sum(piece => if piece.is_done { 0 } else { piece.size })
    started.parallel_each((number, edit piece) => {
      if piece.is_done { return }
      share = @share(piece.run_count, counted, piece.size, all)
      piece.run_count = work(number, edit piece.rows, share)
      piece.is_done = piece.run_count <= share.limit
    })

    counted = pieces.sum(piece => piece.run_count)
  }

  counted
}

// Each round after the first starts about twice as many pieces as the one before. So a refusal
// needn't start them all, and yet cores seldom wait for a round to end.
const first_round_size = 32

// Two pieces this large keep the cores busy. More would each get less room, and they're slow to
// start again.
const large_size = 1 << 15

// Returns the end of the new pieces in a round, given the first of them.
fn round_end<T>(pieces: [Budgeted<T>], start: Size) -> Size {
  end = min(2 * start + first_round_size, pieces.size)
  var large_count = 0
  for number in start..end {
    large_count += Int(pieces[number].size >= large_size)
    if large_count == 2 { return number + 1 }
  }

  end
}
