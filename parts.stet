// Cuts a region in two again and again, along seams that few steps cross.
//
// A build's work grows with the length of the seams, so they go through walls and doors where they
// can. Any cuts at all would give the same rows.

import parallel

// A part this small isn't cut again.
pub const max_leaf_size = 32

// A part this large is worth sharing among cores.
pub const min_shared_size = 1024

// A tile's column and line, and its rank in the region.
pub data Site { xy: [u32; 2], rank: u32 }

// The sites from `start` up to `end`. A leaf has no halves, and any other part has two.
pub data Part { start: Size, end: Size, halves: List<Part> }

// Rearranges the sites so that each part's are together. The first of them is number `start`.
// allow(may-not-terminate): each half is smaller, and most have at most two thirds of the sites
pub fn cut_up(edit sites: [Site], start: Size = 0) -> Part {
  end = start + sites.size
  if sites.size <= max_leaf_size { return Part { start, end, halves: [] } }

  middle = split(edit sites)
  halves = if sites.size >= min_shared_size {
    parallel.map_parts(edit sites, [0, middle, sites.size], (half, edit some_sites) => {
      cut_up(edit some_sites, start + half * middle)
    })
  } else {
    [cut_up(edit sites[..middle], start), cut_up(edit sites[middle..], start + middle)]
  }

  Part { start, end, halves }
}

// The least and greatest of each coordinate.
data Bounds { low: [u32; 2], high: [u32; 2] }

// A seam runs across the lines of its other axis, and crosses line `first_line + i` just before
// `positions[i]` on its own.
data Seam { axis: Size, first_line: Size, positions: List<Int>, crossings: Int }

// Moves the sites on one side of the best seam to the front, and returns how many those are.
fn split(edit sites: [Site]) -> Size {
  var bounds = Bounds { low: sites[0].xy, high: sites[0].xy }
  for site in sites {
    for axis in 0..2 {
      bounds.low[axis] = min(bounds.low[axis], site.xy[axis])
      bounds.high[axis] = max(bounds.high[axis], site.xy[axis])
    }
  }

  seams = [0, 1].filter_map(axis => best_seam(sites, bounds, axis))
  seam =
    seams.min_by(it => (it.crossings, it.positions.size)) else panic("no two sites are the same")
  var count: Size = 0
  for i in 0..sites.size {
    site = sites[i]
    sites.swap(i, count)
    count += Int(site.xy[seam.axis] < seam.positions[site.xy[1 - seam.axis] - seam.first_line])
  }

  count
}

// Returns the seam with the fewest crossings that stays in the middle third of the sites, or none
// if they're all at one position on the axis.
fn best_seam(sites: [Site], bounds: Bounds, axis: Size) -> Seam? {
  (low, high) = (Int(bounds.low[axis]), Int(bounds.high[axis]))
  if low == high { return none }

  // counts_before[i] is the number of sites before position low + i.
  var counts_before = List.filled(high - low + 2, 0)
  for site in sites { counts_before[site.xy[axis] - low + 1] += 1 }
  for i in 1..counts_before.size { counts_before[i] += counts_before[i - 1] }

  // Each of these leaves at least one site on each side.
  [first, middle, last] = [2, 3, 4].map(sixths => {
    min(low + counts_before.partition_point(count => count * 6 < sites.size * sixths), high)
  }) else panic("there are three")

  // The band that the seam may cross has the position before `first` too, and an empty line on top.
  first_line = Int(bounds.low[1 - axis])
  (width, line_count) = (last - first + 2, bounds.high[1 - axis] - first_line + 1)
  var band = List.filled((line_count + 1) * width, u8(0))
  for site in sites {
    column = site.xy[axis] - first + 1
    if 0 <= column < width {
      band[(site.xy[1 - axis] - first_line + 1) * width + column] = 1
    }
  }

  (columns, crossings) = carve(band, width, middle - first)
  Seam { axis, first_line, positions: columns.map(column => first + column), crossings }
}

// A seam pays in each line for how far it is from the middle, which keeps the halves even. One
// crossing costs more than being as far off as it can for this many lines, so a seam goes well out
// of its way to follow a wall. The exact number isn't important.
const lines_per_crossing = 32

// Finds the cheapest way down a band of ones and zeros, which pays a toll for each pair of ones
// that it separates, and a little for straying from just after column `middle`. Returns the column
// that it passes just after in each line but the first, and its cost in whole tolls.
fn carve(band: [u8], width: Size, middle: Int) -> (List<Int>, Int) {
  (gaps, line_count) = (width - 1, band.size / width - 1)
  unit = 1 << gaps.bit_width()
  toll = lines_per_crossing * gaps * unit

  // `ways` holds the cheapest way to each gap in the latest line, as its cost in `unit`s plus the
  // gap that it took in the line above. `came_from` keeps those gaps.
  var ways = List.filled(gaps, 0), came_from = List.filled(line_count * gaps, u32(0))
  for line in 0..line_count {
    above = band[line * width..][..width]
    here = band[(line + 1) * width..][..width]
    var way = ways[0]
    for gap in 1..gaps {
      way = min(ways[gap] + gap, way + toll * Int(above[gap] & here[gap]))
      ways[gap] = way
    }

    for gap in reverse 0..gaps {
      way = min(ways[gap], way + toll * Int(above[gap + 1] & here[gap + 1]))
      from = way & (unit - 1)
      came_from[line * gaps + gap] = u32(from)
      ways[gap] = way - from + toll * Int(here[gap] & here[gap + 1]) + unit * (gap - middle).abs()
    }
  }

  var gap = ways.find_min_by(way => way) else panic("there's a gap")
  crossings = ways[gap] / toll
  var columns = List.filled(line_count, 0)
  for line in reverse 0..line_count {
    columns[line] = gap
    gap = came_from[line * gaps + gap]
  }

  (columns, crossings)
}
