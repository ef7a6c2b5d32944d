import random
import ./grid { Link, Movement }
import ./model

test "the regions that links touch share one order, and the others keep their own" {
  drop = Link { start: Cell { x: 7, y: 0 }, end: Cell { x: 1, y: 0 }, cost: 10 }
  grid = Grid.parse("..#.#...", :four_way, [drop])
  order = Order.of(grid)
  network = Network.of(grid, order)
  expect network.regions == [0, 2]
  expect List.filled_by(3, region => network.first_rank(u32(region))) == [0, 0, 2]
  expect List.filled_by(3, region => network.rank_count(order, u32(region))) == [5, 1, 5]
  expect network.leads(2, 0) and not network.leads(0, 2)
}

test "a map without links keeps nothing for each region" {
  grid = Grid.parse("..#.#...", :four_way)
  network = Network.of(grid, Order.of(grid))
  expect network.members.is_empty() and network.reach.is_empty()
}

test "one region leads to another exactly when the model has a route" (
  movement: Movement,
  seed: Int,
) {
  var rng = random.new(seed)
  grid = model.random_linked_floors(
    rng.between(1, 12),
    rng.between(1, 3),
    movement,
    rng.below(12),
    edit rng,
  )
  order = Order.of(grid)
  (network, lowest) = (Network.of(grid, order), model.lowest_costs(grid))
  for from, here in order.places {
    for goal, there in order.places {
      expect network.leads(here.region, there.region) == (lowest[from][goal] != model.no_route)
    }
  }
}
