// What the sources in one part need to know about all the destinations that they can reach.
//
// Any route out of the part takes an exit of its ring. So the best moves to a destination outside
// depend only on the costs to it from those exits, and only on the differences between them.
// Destinations with the same differences share one pattern. The smaller the part, the fewer
// patterns there are, and each half's can be worked out from the whole's.

import ./atlas { Atlas }
import ./graph { Node }
import ./matrix { Cost, Matrix, block_size, load_block, offer, offer_all, store_block }
import ./parts
import ./patterns { Patterns }
import ./rings { Exit, exit_costs, nodes_around, ring_of }
import ./survey { Survey }

// The destinations from rank `start` up to the next stretch's all have this row of an outlook.
pub data Stretch { start: u32, row: u32 }

// `costs` has a lane for each exit of the ring. Its first rows are for the part's own nodes, in
// turn, and the others are patterns.
pub data Outlook<T> {
  ring: List<Exit>,
  costs: Matrix<T>,
  row_count: Size,
  stretches: List<Stretch>,
}

// This many rows are worked on at a time, so that they stay in the cache.
pub const chunk_size = 64

// Stands for the row of a destination that can't be reached.
const no_row = u32.max_value()

// A guess at how many destinations share each pattern of a job's part. It only says how much room
// to reserve at first, since the set of patterns grows if it needs more.
const ranks_per_pattern = 8

// Works out the outlook of a part of the `home` region from scratch.
pub fn Outlook.of<T: Cost>(part: Atlas<T>, home: Size, survey: Survey<T>) -> Outlook<T> {
  (regions, rank_count) = (survey.graph.regions, survey.graph.tiles.size)
  ring = ring_of(part, regions[home].nodes, survey.graph.jumps_from(home))
  size = part.end - part.start
  var patterns = Patterns<T>.new(size, ring.size, rank_count / ranks_per_pattern)
  var rows = List.filled(rank_count, no_row)
  for i, rank in regions[home].ranks[part.start..part.end] {
    rows[regions[home].first + rank] = u32(i)
  }

  if not ring.is_empty() {
    var numbers = [u32(0); parts.max_leaf_size]
    survey.spread(home, ring, (at, leaf, costs) => {
      if at == home and part.has(leaf[0]) {
        for i, node in leaf {
          patterns.costs.row(node - part.start).copy_from(costs.row(i))
        }
      } else {
        patterns.add_all(costs.items, costs.stride, edit numbers[..leaf.size])
        region = regions[at]
        for i, node in leaf { rows[region.first + region.ranks[node]] = numbers[i] }
      }
    })
  }

  // What can't be reached joins a stretch that's next to it, so that it never adds a run.
  var stretches = joined_up(rows.size, rank => Stretch { start: u32(rank), row: rows[rank] })
  stretches.retain(stretch => stretch.row != no_row)
  stretches[0].start = 0
  Outlook { ring, row_count: patterns.row_count, costs: take patterns.costs, stretches }
}

// Lists the stretches that `stretch_at` gives, apart from each that has the row of the one before.
inline fn joined_up(count: Size, stretch_at: fn(Size) -> Stretch) -> List<Stretch> {
  var stretches = List.filled(count, Stretch { start: 0, row: 0 })
  var kept: Size = 0
  var previous = u32.max_value()
  for i in 0..count {
    stretch = stretch_at(i)
    stretches[kept] = stretch
    kept += Int(stretch.row != previous)
    previous = stretch.row
  }

  stretches.truncate(kept)
  stretches
}

// Some lanes that are next to each other both in the row that they're from and in the one they go
// to.
data LaneSpan { from: Size, to: Size, size: Size }

// One half's outlook, while it's being made. Its ring is the `kept` spans of the whole's ring, and
// then the `added` span of the seam. `rows` says what each of the whole's rows has become.
data Half<T> {
  first_row: Size,
  size: Size,
  ring: List<Exit>,
  kept: List<LaneSpan>,
  added: LaneSpan,
  patterns: Patterns<T>,
  rows: List<u32>,
}

// Returns the outlook of each of a part's halves.
pub fn Outlook.split<T: Cost>(take self, part: Atlas<T>, nodes: [Node]) -> List<Outlook<T>> {
  var seam = List<u32>(), halves = List<Half<T>>()
  for half in part.halves { halves.push(@begin_half(part, half, nodes, edit seam)) }

  // Spans are copied in whole blocks, which may reach past the last row.
  @costs.items.grow_by(block_size, T.no_route())
  @fill_halves(edit halves, part, seam, nodes)

  var outlooks = List<Outlook<T>>()
  for half in take halves { outlooks.push(half.into_outlook(@stretches)) }
  outlooks
}

// Returns a half that has its ring, but no costs yet. The nodes that it steps to in the other half
// are added to `seam`.
fn Outlook.begin_half<T: Cost>(
  self,
  part: Atlas<T>,
  half: Atlas<T>,
  nodes: [Node],
  edit seam: List<u32>,
) -> Half<T> {
  var ring = List<Exit>(), kept = List<LaneSpan>()
  for lane, exit in @ring {
    if not exit.leaves(half, nodes) { continue }
    if edit kept.last() is some(span) and span.from + span.size == lane {
      span.size += 1
    } else {
      kept.push(LaneSpan { from: lane, to: ring.size, size: 1 })
    }

    ring.push(exit)
  }

  across = nodes_around(half, nodes).filter(node => part.has(node))
  added = LaneSpan { from: seam.size, to: ring.size, size: across.size }
  seam.extend(across)
  for node in across { ring.push(:step_to(node)) }

  size = half.end - half.start
  patterns = Patterns<T>.new(size, ring.size, @row_count - size)
  rows = List.filled(@row_count, u32(0))
  Half { first_row: half.start - part.start, size, ring, kept, added, patterns, rows }
}

// Gives each half the costs from its own ring, for each of the whole's rows.
fn Outlook.fill_halves<T: Cost>(
  self,
  edit halves: [Half<T>],
  part: Atlas<T>,
  seam: [u32],
  nodes: [Node],
) {
  inside = part.costs_from(seam)
  exits = exit_costs(part, inside, @ring, nodes)
  var from_seam = Matrix<T>.new(chunk_size + 1, seam.size)
  var gathered =
    Matrix<T>.new(chunk_size, max(halves[0].ring.size, halves[1].ring.size) + block_size)

  // A chunk has only the first half's nodes, only the second's, or only patterns.
  (middle, size) = (halves[1].first_row, part.end - part.start)
  for (first, last) in [(0, middle), (middle, size), (size, @row_count)] {
    for start in first..last by chunk_size {
      end = min(start + chunk_size, last)

      // A route from the seam either stays in the part, or leaves by way of its ring.
      edit costs = from_seam.rows(0, end - start)
      if start < size { costs.copy_from(inside.rows(start, end)) } else { costs.fill(T.no_route()) }
      offer_all(edit costs, exits.items, exits.stride, @costs.legs(start, 0))

      for edit half in halves {
        for span in half.kept {
          copy_lanes(edit gathered, @costs.legs(start, 0), span, end - start)
        }

        copy_lanes(edit gathered, from_seam.legs(0, 0), half.added, end - start)
        half.add_rows(start, end, gathered)
      }
    }
  }
}

// Takes the costs for the whole's rows from `start` up to `end`. They become patterns, unless
// they're for the half's own nodes.
inline fn Half.add_rows<T: Cost>(edit self, start: Size, end: Size, costs: Matrix<T>) {
  if not (@first_row <= start < @first_row + @size) {
    return @patterns.add_all(costs.items, costs.stride, edit @rows[start..end])
  }

  for row in start..end {
    @rows[row] = u32(row - @first_row)
    edit own = @patterns.costs.row(row - @first_row)
    own.copy_from(costs.row(row - start)[..own.size])
  }
}

// `whole` has the stretches of the outlook that was split.
fn Half.into_outlook<T: Cost>(take self, whole: [Stretch]) -> Outlook<T> {
  stretches =
    joined_up(whole.size, i => Stretch { start: whole[i].start, row: @rows[whole[i].row] })
  Outlook {
    ring: take @ring,
    row_count: @patterns.row_count,
    costs: take @patterns.costs,
    stretches,
  }
}

// Copies a span of each of some rows. This may also overwrite up to a block of lanes after it.
simd fn copy_lanes<T: Cost>(
  edit to: Matrix<T>,
  from: matrix.Legs<T>,
  span: LaneSpan,
  row_count: Size,
) {
  for lane in 0..span.size by block_size {
    for row in 0..row_count {
      store_block(
        edit to.items,
        row * to.stride + span.to + lane,
        load_block(from.items, row * from.stride + span.from + lane),
      )
    }
  }
}
