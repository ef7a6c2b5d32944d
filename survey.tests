import random
import ./grid { Movement }
import ./helpers { linked_graph }
import ./model

test "a survey finds the model's lowest costs, and visits only what can be reached" (
  movement: Movement,
  seed: Int,
) {
  var rng = random.new(seed)
  grid = model.random_linked_floors(
    rng.between(2, 14),
    rng.between(1, 7),
    movement,
    rng.between(1, 12),
    edit rng,
  )
  if grid.links.is_empty() { return }
  linked = linked_graph(grid)
  (survey, lowest) = (Survey<u32>.of(linked), model.lowest_costs(grid))

  home = rng.below(linked.regions.size)
  (region, whole) = (linked.regions[home], survey.atlases[home])
  part = if whole.halves.is_empty() { whole } else { whole.halves[rng.below(2)] }
  starts = linked.jumps_from(home).map(jump => jump.start.node).filter(node => part.has(node))
  var ring = starts.map(start => Exit.link_from(start))
  for node in 0..whole.end {
    if not part.has(node) { ring.push(:step_to(u32(node))) }
  }

  if ring.is_empty() { return }
  var visited = List<u32>()
  survey.spread(home, ring, (at, leaf, costs) => {
    for i, node in leaf {
      goal = linked.tiles[linked.regions[at].first + node]
      visited.push(goal)
      for lane, exit in ring {
        source = match exit {
          :step_to(it) | :link_from(it) => it
        }

        from = linked.tiles[region.first + source]
        var expected = lowest[from][goal]
        if exit is :link_from(_) {
          link = model.try_move(grid, from, model.by_link) else panic("it's a link's start")
          expected = min(expected + turn_back_cost, link.cost + lowest[link.to][goal])
        }

        expect costs.at(i, lane) == expected
      }
    }
  })

  from_home = lowest[linked.tiles[region.first]]
  expect visited.sorted() == linked.tiles.filter(goal => from_home[goal] != model.no_route).sorted()
}
