// One region as a graph, cut up into parts.

import parallel
import ./grid { Cell, Direction, Grid, wall }
import ./order { Place }
import ./parts { Part, Site }
import ./runs { MoveSet, has_move }
import ./walks

// A node's steps, by direction. One that isn't allowed leads back to the node itself, at no cost.
pub data Node { neighbors: [u32; 8], costs: [u16; 8] }

// The direction that undoes each step. It's allowed whenever the step is.
pub const opposite: [u8; 8] = [2, 3, 0, 1, 6, 7, 4, 5]

expect Direction.all.all(way => {
  back = Direction.all[opposite[Int(way)]]
  (back.dx, back.dy) == (-way.dx, -way.dy)
})

// A Region counts costs in this unit, so that more of them fit in narrow lanes.
pub const cost_unit = 2

expect Direction.all.all(way => way.length % cost_unit == 0)

// The nodes are numbered so that each part's are together, and `ranks` has each one's rank.
pub data Region { nodes: List<Node>, ranks: List<u32>, whole: Part }

// `tiles` lists the region's tiles by rank.
pub fn Region.of(grid: Grid, tiles: [u32], places: [Place]) -> Region {
  var sites = List.filled_by(tiles.size, rank => {
    cell = grid.cell_at(tiles[rank])
    Site { xy: [u32(cell.x), u32(cell.y)], rank: u32(rank) }
  })

  whole = parts.cut_up(edit sites)
  var numbers = List.filled(sites.size, u32(0))
  for number, site in sites { numbers[site.rank] = u32(number) }

  nodes = parallel.filled_by(sites.size, number => {
    cell = Cell { x: sites[number].xy[0], y: sites[number].xy[1] }
    var node = Node { neighbors: [u32(number); 8], costs: [u16(0); 8] }
    for i, direction in Direction.all {
      cost = grid.step_cost(cell, direction) else continue
      tile = grid.tile_at(cell.moved(direction)) else panic("an allowed step stays on the map")
      node.neighbors[i] = numbers[places[tile].rank]
      node.costs[i] = u16(cost / cost_unit)
    }

    node
  })

  Region { nodes, ranks: sites.map(site => site.rank), whole }
}

// Returns the steps that the map allows from a tile. It's `step_cost`'s rule, for all eight at
// once.
pub inline fn allowed_moves(grid: Grid, tile: Size) -> MoveSet {
  require tile < grid.costs.size
  claim every direction: Direction {
    has_move(result, direction) == walks.is_allowed(grid, grid.cell_at(tile), direction)
  }

  (costs, width) = (grid.costs, grid.width)
  if costs[tile] == wall { return 0 }
  x = tile % width
  north = tile >= width and costs[tile - width] != wall
  east = x + 1 < width and costs[tile + 1] != wall
  south = tile + width < costs.size and costs[tile + width] != wall
  west = x > 0 and costs[tile - 1] != wall
  straight = Int(north) | (Int(east) << 1) | (Int(south) << 2) | (Int(west) << 3)
  if grid.movement is :four_way { return u8(straight) }

  north_east = north and east and costs[tile - width + 1] != wall
  south_east = south and east and costs[tile + width + 1] != wall
  south_west = south and west and costs[tile + width - 1] != wall
  north_west = north and west and costs[tile - width - 1] != wall
  u8(
    straight
      | (Int(north_east) << 4)
      | (Int(south_east) << 5)
      | (Int(south_west) << 6)
      | (Int(north_west) << 7)
  )
}
