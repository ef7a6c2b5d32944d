// Why a map finds each of its links at its start, and nowhere else.

part of grid

// Whether the links are sound, and `numbers` finds each one at its start's tile and nowhere else.
spec fn are_numbered(
  width: Side,
  height: Side,
  costs: [u8],
  links: [Link],
  numbers: [u16],
) -> Bool {
  opaque
  (links.size == 0 or numbers.size == costs.size)
    and links.size <= no_link
    and (every tile, number in numbers {
      number == no_link
        or number < links.size and open_tile(width, height, costs, links[number].start) == tile
    })
    and every number, link in links {
      start = open_tile(width, height, costs, link.start)
      0 <= start < numbers.size
        and numbers[start] == number
        and open_tile(width, height, costs, link.end) >= 0
        and link.start != link.end
        and 1 <= link.cost <= max_link_cost
    }
}

// A cell's tile, or -1 if it isn't open.
spec fn open_tile(width: Side, height: Side, costs: [u8], cell: Cell) -> Int {
  tile = cell.y * width + cell.x
  if 0 <= cell.x < width and 0 <= cell.y < height and tile < costs.size and costs[tile] != wall {
    tile
  } else {
    -1
  }
}

pub proof fn links_are_sound(grid: Grid) {
  claim every link in grid.links {
    walks.is_sound_link(grid, link) and walks.link_from(grid, link.start) == link
  }
}
