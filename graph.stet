// Regions as graphs, each cut up into parts, and the links between their nodes.

import parallel
import ./grid { Cell, Direction, Grid, wall }
import ./network { Network }
import ./order { Order, Place }
import ./parts { Part, Site }
import ./runs { MoveSet, has_move }
import ./walks

// A node's steps, by direction. One that isn't allowed leads back to the node itself, at no cost.
pub data Node { neighbors: [u32; 8], costs: [u16; 8] }

// The direction that undoes each step. It's allowed whenever the step is.
pub const opposite: [u8; 8] = [2, 3, 0, 1, 6, 7, 4, 5]

expect Direction.all.all(way => {
  back = Direction.all[opposite[Int(way)]]
  (back.dx, back.dy) == (-way.dx, -way.dy)
})

// A Graph without links counts costs in this unit, so that more of them fit in narrow lanes.
pub const cost_unit = 2

expect Direction.all.all(way => way.length % cost_unit == 0)

// The nodes are numbered so that each part's are together, and `ranks` has each one's rank in
// the region. The regions before it in its graph have `first` nodes between them.
pub data Region { nodes: List<Node>, ranks: List<u32>, whole: Part, first: Size = 0 }

// A node, and its region's position in a graph.
pub data Spot { region: Size, node: u32 }

// A link between two nodes.
pub data Jump { start: Spot, end: Spot, cost: Int }

// The regions that share one order of destinations. `tiles` has the tile of each of their nodes in
// turn, and the jumps are in the order of their starts.
pub data Graph { regions: List<Region>, tiles: List<u32>, jumps: List<Jump> = [] }

// Returns the graph of one region that no link touches. `tiles` lists its tiles by rank.
pub fn Graph.of_region(grid: Grid, tiles: [u32], places: [Place]) -> Graph {
  region = Region.of(grid, tiles, places)
  Graph { tiles: region.ranks.map(rank => tiles[rank]), regions: [region] }
}

pub fn Graph.of_network(grid: Grid, order: Order, network: Network) -> Graph {
  // A link's cost may be odd, so the unit is 1.
  var regions =
    parallel.map(network.regions, it => Region.of(grid, order.regions[it], order.places, 1))
  var tiles = List<u32>()
  for member, number in network.regions {
    regions[member].first = network.first_rank(number)
    for rank in regions[member].ranks { tiles.push(order.regions[number][rank]) }
  }

  var jumps = parallel.map(grid.links, link => {
    spots = [link.start, link.end].map(cell => {
      place = order.places[grid.tile_of(cell)]
      region = network.member(place.region) else panic("a link's regions are members")
      node = regions[region].ranks.find(place.rank) else panic("each rank has a node")
      Spot { region, node: u32(node) }
    })

    Jump { start: spots[0], end: spots[1], cost: link.cost }
  })

  jumps.sort_by(jump => (jump.start.region, jump.start.node))
  Graph { regions, tiles, jumps }
}

// Returns the number of jumps that start in earlier regions.
pub fn Graph.first_jump(self, region: Size) -> Size {
  @jumps.partition_point(jump => jump.start.region < region)
}

pub fn Graph.jumps_from(self, region: Size) -> [Jump] {
  @jumps[@first_jump(region)..@first_jump(region + 1)]
}

// `tiles` lists the region's tiles by rank.
pub fn Region.of(grid: Grid, tiles: [u32], places: [Place], unit: Int = cost_unit) -> Region {
  var sites = List.filled_by(tiles.size, rank => {
    cell = grid.cell_at(tiles[rank])
    Site { xy: [u32(cell.x), u32(cell.y)], rank: u32(rank) }
  })

  whole = parts.cut_up(edit sites)
  var numbers = List.filled(sites.size, u32(0))
  for number, site in sites { numbers[site.rank] = u32(number) }

  nodes = parallel.filled_by(sites.size, number => {
    cell = Cell { x: sites[number].xy[0], y: sites[number].xy[1] }
    var node = Node { neighbors: [u32(number); 8], costs: [u16(0); 8] }
    for i, direction in Direction.all {
      cost = grid.step_cost(cell, direction) else continue
      tile = grid.tile_of(cell.moved(direction))
      node.neighbors[i] = numbers[places[tile].rank]
      node.costs[i] = u16(cost / unit)
    }

    node
  })

  Region { nodes, ranks: sites.map(site => site.rank), whole }
}

// Returns the steps that the map allows from a tile. It's `step_cost`'s rule, for all eight at
// once.
pub inline fn allowed_moves(grid: Grid, tile: Size) -> MoveSet {
  require tile < grid.costs.size
  claim every direction: Direction {
    has_move(result, direction) == walks.is_allowed(grid, grid.cell_at(tile), direction)
  }

  (costs, width) = (grid.costs, grid.width)
  if costs[tile] == wall { return 0 }
  x = tile % width
  north = tile >= width and costs[tile - width] != wall
  east = x + 1 < width and costs[tile + 1] != wall
  south = tile + width < costs.size and costs[tile + width] != wall
  west = x > 0 and costs[tile - 1] != wall
  straight = Int(north) | (Int(east) << 1) | (Int(south) << 2) | (Int(west) << 3)
  if grid.movement is :four_way { return u8(straight) }

  north_east = north and east and costs[tile - width + 1] != wall
  south_east = south and east and costs[tile + width + 1] != wall
  south_west = south and west and costs[tile + width - 1] != wall
  north_west = north and west and costs[tile - width - 1] != wall
  u8(
    straight
      | (Int(north_east) << 4)
      | (Int(south_east) << 5)
      | (Int(south_west) << 6)
      | (Int(north_west) << 7)
  )
}
