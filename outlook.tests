import random
import ./graph { Graph, Region }
import ./grid { Movement }
import ./model
import ./order { Order }

// Each destination's row has to be its costs from the ring, exactly if it's in the part, and
// otherwise apart from one amount.
fn expect_true_to_costs(
  outlook: Outlook<u32>,
  part: Atlas<u32>,
  whole: Atlas<u32>,
  region: Region,
) {
  around = outlook.ring.map(exit => {
    :step_to(node) = exit else panic("this map has no links")
    node
  })

  expect around.sorted() == nodes_around(part, region.nodes).sorted()
  lowest = whole.costs_from(around)
  for node, rank in region.ranks {
    row = outlook.stretches[outlook.stretches.partition_point(it => it.start <= rank) - 1].row
    errors = Set.of(
      List.filled_by(
        outlook.ring.size,
        lane => Int(outlook.costs.at(row, lane)) - Int(lowest.at(node, lane)),
      )
    )
    if part.has(node) {
      expect row == node - part.start and errors.all(error => error == 0)
    } else {
      expect row >= part.end - part.start and errors.size == 1
    }
  }
}

test "an outlook is right whether it's made from scratch or by splitting" (
  movement: Movement,
  seed: Int,
) {
  var rng = random.new(seed)
  grid = model.random_grid(rng.between(6, 14), rng.between(6, 14), movement, edit rng)
  order = Order.of(grid)
  tiles = order.regions.max_by(region => region.size) else return
  alone = Graph.of_region(grid, tiles, order.places)
  costs = Survey<u32>.of(alone)
  (region, whole) = (alone.regions[0], costs.atlases[0])

  var part = copy whole, outlook = Outlook.of(whole, 0, costs)
  while not part.halves.is_empty() {
    side = rng.below(2)
    outlook = outlook.split(part, region.nodes)[side]
    part = part.halves[side]
    expect_true_to_costs(outlook, part, whole, region)
    expect_true_to_costs(Outlook.of(part, 0, costs), part, whole, region)
  }
}
