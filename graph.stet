// One region as a graph whose nodes are numbered by rank, so that neighbors are close in memory
// too.

import ./grid { Direction, Grid }
import ./order { Place }

// A node's steps, by direction. One that isn't allowed leads back to the node itself at the highest
// cost. That never improves a route, so a search doesn't have to test for it.
pub data Node { neighbors: [u32; 8], costs: [u16; 8] }

pub const min_step_cost = 10
pub const max_step_cost = 14 * 255

expect Direction.all.all(way => min_step_cost <= way.length and way.length * 255 <= max_step_cost)

// `tiles` lists the region's tiles by rank.
pub fn nodes_of(grid: Grid, tiles: [u32], places: [Place]) -> List<Node> {
  List.filled_by(tiles.size, rank => {
    cell = grid.cell_at(tiles[rank])
    var node = Node { neighbors: [u32(rank); 8], costs: [u16(max_step_cost); 8] }
    for i, direction in Direction.all {
      cost = grid.step_cost(cell, direction) else continue
      tile = grid.tile_at(cell.moved(direction)) else panic("an allowed step stays on the map")
      node.neighbors[i] = places[tile].rank
      node.costs[i] = u16(cost)
    }

    node
  })
}
