// Finds all the best first moves from each node of a small part, for each row of its outlook.

import ./atlas { Atlas }
import ./graph { Node }
import ./link_rows { Choices, any_choice, by_link }
import ./matrix { Cost, Matrix, block_size, cheaper, load_block, offer_all, store_block }
import ./outlook { Outlook, chunk_size }
import ./rings { Exit, exit_costs }
import ./runs { MoveSet, any_move }

// Moves are compressed this many sources at a time.
pub const lane_count = 2 * block_size

// The best moves from a link's start, for each row of an outlook. The link is `lane` of its ring.
pub data LinkMoves { node: u32, lane: Size, choices: List<Choices> }

// `walking` has a row for each of the outlook's, and a lane for each node of the part. Its stride
// is a multiple of `lane_count`. Any move will do in its padding, and in the lane of a link's
// start.
pub data BestMoves { walking: Matrix<MoveSet>, link_moves: List<LinkMoves> }

// The cheapest ways from each of a part's `size` nodes that stay in it. They lead to each node
// `inside` it and to each of its `exits`, and `first` has their first moves.
data Ways<T> { size: Size, inside: Matrix<T>, exits: Matrix<T>, first: Matrix<u16> }

pub simd fn best_moves<T: Cost>(view: Outlook<T>, part: Atlas<T>, nodes: [Node]) -> BestMoves {
  ways = Ways.of(part, view.ring, nodes)
  stride = ways.size.round_up(lane_count)
  var walking = Matrix { stride, items: List.filled(view.row_count * stride, any_move) }
  var link_moves = List<LinkMoves>()
  for lane, exit in view.ring {
    :link_from(node) = exit else continue
    link_moves.push(LinkMoves { node, lane, choices: List.filled(view.row_count, any_choice) })
  }

  var lowest = Matrix<T>.new(chunk_size, ways.size)
  for start in 0..view.row_count by chunk_size {
    end = min(start + chunk_size, view.row_count)
    ways.find_lowest(view, start, end, edit lowest)
    ways.find_moves(view, start, end, lowest, edit walking)
    for edit link in link_moves { link.choose(view, part, start, end, lowest, edit walking) }
  }

  BestMoves { walking, link_moves }
}

fn Ways.of<T: Cost>(part: Atlas<T>, ring: [Exit], nodes: [Node]) -> Ways<T> {
  size = part.end - part.start
  inside = part.costs_from(List.filled_by(size, i => u32(part.start + i)))
  exits = exit_costs(part, inside, ring, nodes)
  first = first_moves(part, inside, exits, ring, nodes)
  Ways { size, inside, exits, first }
}

// Finds the lowest cost from each node, for the outlook's rows from `start` up to `end`.
inline fn Ways.find_lowest<T: Cost>(
  self,
  view: Outlook<T>,
  start: Size,
  end: Size,
  edit lowest: Matrix<T>,
) {
  edit costs = lowest.rows(0, end - start)
  costs.fill(T.no_route())
  if start < @size {
    own = @inside.rows(start, min(end, @size))
    costs[..own.size].copy_from(own)
  }

  offer_all(edit costs, @exits.items, @exits.stride, view.costs.legs(start, 0))
}

// Finds the best walking moves for the same rows. A move is best if it begins a best way to an exit
// that's on a best route, or to the destination itself.
inline fn Ways.find_moves<T: Cost>(
  self,
  view: Outlook<T>,
  start: Size,
  end: Size,
  lowest: Matrix<T>,
  edit walking: Matrix<MoveSet>,
) {
  exit_moves = @first.rows(@size, @size + view.ring.size)
  for row in start..end {
    legs = view.costs.row(row)[..view.ring.size]
    for lane in 0..@size by block_size {
      best = load_block(lowest.items, (row - start) * lowest.stride + lane)
      var found = [u16(0); block_size]
      if row < @size {
        direct = load_block(@inside.items, row * @inside.stride + lane)
        direct_moves = load_block(@first.items, row * @inside.stride + lane)
        for k in 0..block_size {
          found[k] = if direct[k] == best[k] { direct_moves[k] } else { 0 }
        }
      }

      var at = lane
      for leg in legs {
        (via, via_moves) = (load_block(@exits.items, at), load_block(exit_moves, at))
        for k in 0..block_size {
          found[k] |= if via[k].plus(leg) == best[k] { via_moves[k] } else { 0 }
        }

        at += @exits.stride
      }

      var bytes = [u8(0); block_size]
      for k in 0..block_size { bytes[k] = u8.wrap(found[k]) }
      store_block(edit walking.items, row * walking.stride + lane, bytes)
    }
  }
}

// Takes a link's start's moves out of `walking` for those rows, and adds the link wherever it's as
// cheap.
fn LinkMoves.choose<T: Cost>(
  edit self,
  view: Outlook<T>,
  part: Atlas<T>,
  start: Size,
  end: Size,
  lowest: Matrix<T>,
  edit walking: Matrix<MoveSet>,
) {
  own = @node - part.start
  for row in start..end {
    if row == own { continue }
    on_foot = replace(edit walking.at(row, own), any_move)
    is_best = view.costs.at(row, @lane) == lowest.at(row - start, own)
    @choices[row] = u16(on_foot) | (u16(Int(is_best)) << by_link)
  }
}

// Returns the first moves of the routes whose costs are `inside`, and then those of `exits`.
// They're as wide as the narrowest costs, to line up with them in a vector.
simd fn first_moves<T: Cost>(
  part: Atlas<T>,
  inside: Matrix<T>,
  exits: Matrix<T>,
  ring: [Exit],
  nodes: [Node],
) -> Matrix<u16> {
  size = part.end - part.start
  end_count = size + ring.size

  // This is turned on its side, with a row for each start, so that a node can be compared with its
  // neighbors for many ends at once. A route that has reached the ring goes no further.
  var onward = Matrix<T>.new(end_count, end_count)
  for from in 0..size {
    edit row = onward.row(from)
    for to in 0..size { row[to] = inside.at(to, from) }
    for to in 0..ring.size { row[size + to] = exits.at(to, from) }
  }

  for exit in size..end_count { onward.at(exit, exit) = T.of_int(0) }

  var first = Matrix {
    stride: inside.stride,
    items: List.filled(end_count * inside.stride, u16(any_move)),
  }

  var found = List.filled(onward.stride, u16(0))
  for from in 0..size {
    found.fill(0)
    node = nodes[part.start + from]
    for direction, next in node.neighbors {
      if next == part.start + from { continue }
      next_row = if part.has(next) {
        next - part.start
      } else {
        size + (ring.find(:step_to(next)) else panic("it's on the ring"))
      }

      (step, move) = (T.of_int(node.costs[direction]), u16(1) << direction)
      for at in 0..onward.stride by block_size {
        (best, rest) = (load_block(onward.row(from), at), load_block(onward.row(next_row), at))
        var moves = load_block(found, at)
        for k in 0..block_size {
          moves[k] |= if rest[k].plus(step) == best[k] { move } else { 0 }
        }

        store_block(edit found, at, moves)
      }
    }

    found[from] = any_move
    for to in 0..end_count { first.at(to, from) = found[to] }
  }

  first
}
