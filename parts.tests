import ./grid { Grid }

fn sites_of(grid: Grid) -> List<Site> {
  var sites = List<Site>()
  for tile, cost in grid.costs {
    cell = grid.cell_at(tile)
    if cost != 0 {
      sites.push(Site { xy: [u32(cell.x), u32(cell.y)], rank: u32(sites.size) })
    }
  }

  sites
}

test "open ground is cut across its middle" {
  var sites = sites_of(Grid.new(16, 4, List.filled(64, u8(1)), :four_way))
  whole = cut_up(edit sites)
  expect whole.halves.map(half => (half.start, half.end)) == [(0, 32), (32, 64)]
  expect sites[..32].all(site => site.xy[0] < 8)
}

test "a seam follows a crooked wall" {
  picture = """
    ......#.....
    ......#.....
    ....###.....
    ............
    ....#.......
    """
  var sites = sites_of(Grid.parse(picture, :four_way))
  expect cut_up(edit sites).halves[0].end == 6 + 6 + 4 + 5 + 4
}

fn expect_sound(part: Part) {
  if part.halves.is_empty() {
    expect 1 <= part.end - part.start <= max_leaf_size
    return
  }

  [first, second] = part.halves else panic("a part has two halves")
  expect (first.start, first.end, second.end) == (part.start, second.start, part.end)
  for half in part.halves { expect_sound(half) }
}

type Width = Int where 1 <= it <= 40

test "each site is in exactly one leaf" (width: Width, is_open: List<Bool>) {
  height = is_open.size / width + 40 / width + 1
  costs = List.filled_by(width * height, i => u8(Int(i == 0 or is_open.get(i) != false)))
  before = sites_of(Grid.new(width, height, costs, :four_way))
  var sites = copy before
  whole = cut_up(edit sites)
  expect (whole.start, whole.end) == (0, before.size)
  expect_sound(whole)
  expect sites.sorted_by(site => site.rank) == before
}
