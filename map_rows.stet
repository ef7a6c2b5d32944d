// Works out all of a map's rows, by sharing a limit on their runs among its graphs.

import ./budget { Budget, Budgeted }
import ./graph { Graph }
import ./grid { Grid }
import ./network { Network }
import ./order { Order }
import ./rows { Batch, GraphRows }

// All of a map's rows, still in the batches that they were found in. `locations` is indexed by
// tile, and has none for a tile with no way out.
pub type MapRows { batches: List<Batch>, locations: List<Location?> }

data Location { batch: u32, entry: u32 }

// Returns none if the rows have more runs than the limit.
pub fn MapRows.find(grid: Grid, order: Order, network: Network, run_limit: Int) -> MapRows? {
  if run_limit < 0 { return none }

  regions = first_regions(order, network)
  var graphs =
    regions.map(region => Budgeted.new(network.rank_count(order, region), GraphRows.new()))
  run_count = Budget.of(run_limit).spend(edit graphs, (number, edit rows, share) => {
    region = regions[number]
    graph = if network.member(region) is none {
      Graph.of_region(grid, order.regions[region], order.places)
    } else {
      Graph.of_network(grid, order, network)
    }

    rows.fill(graph, share)
  })

  if run_count > run_limit { return none }

  var batches = List<Batch>()
  for graph in take graphs { batches.append(graph.rows.into_batches()) }
  MapRows { locations: locate(batches, grid.costs.size), batches }
}

// Lists the first region of each graph. The network is one graph, and so is each other region,
// unless it's a lone tile.
fn first_regions(order: Order, network: Network) -> List<u32> {
  var regions = copy network.regions.first_items(1)
  for number, tiles in order.regions {
    region = u32(number)
    if tiles.size > 1 and network.member(region) is none { regions.push(region) }
  }

  regions
}

fn locate(batches: [Batch], tile_count: Size) -> List<Location?> {
  var locations = List<Location?>.filled(tile_count, none)
  for number, batch in batches {
    for i, entry in batch.entries {
      locations[entry.tile] = Location { batch: u32(number), entry: u32(i) }
    }
  }

  locations
}

// Returns the number of runs in a tile's row.
pub fn MapRows.size_of(self, tile: Size) -> Size {
  at = @locations[tile] else return 0
  @batches[at.batch].entries[at.entry].run_count
}

// Copies out the runs of a tile's row.
pub fn MapRows.read(self, tile: Size, edit out: [u32]) {
  at = @locations[tile] else return
  batch = @batches[at.batch]
  batch.store.read(batch.entries[at.entry].slot, edit out)
}
