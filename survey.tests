import random
import ./graph
import ./grid { Grid, Movement }
import ./model
import ./order { Order }

test "a survey finds the lowest costs, and lists each node once" (movement: Movement, seed: Int) {
  var rng = random.new(seed)
  highest = 1 << rng.between(0, 7)
  grid = Grid.new(5, 5, List.filled_by(25, _ => u8(rng.between(1, 2 * highest - 1))), movement)
  order = Order.of(grid)
  tiles = order.regions[0]
  nodes = graph.nodes_of(grid, tiles, order.places)
  lowest = model.lowest_costs(grid)

  var survey = Survey.new(nodes.size)
  for origin, from in tiles {
    survey.run(nodes, u32(origin))
    expect survey.distances == tiles.map(to => lowest[from][to])
    expect survey.nearest_first.sorted() == List.filled_by(nodes.size, rank => u32(rank))
    expect survey.nearest_first.map(rank => survey.distances[rank] / bucket_width).is_sorted()
  }
}
