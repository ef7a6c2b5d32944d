# Notes

## Open questions
SPEC.md leaves these open. Each has the answer that the package gives today.

- **How do characters move?** A map is four-way or eight-way. A straight step costs 10 times the cost
  of the tile that it enters, and a diagonal one 14 times. Whole numbers keep ties exact.
- **May a diagonal step cut a corner?** No. Both tiles that it passes between have to be open.
- **May a run wrap around from a row's end to its start?** No. A run is one unbroken stretch of the
  order, and "fewest" is among such rows. Wrapping could save at most one run in a row. That's
  at least 18% of the runs in the benchmark's 256 × 256 maze, and at least 0.6% in its caves.
- **May a table come from someone who isn't trusted?** No. A load checks that each move is allowed, but
  not that it's the best, so a forged table can give dearer routes or lead in circles. To refuse those,
  a load would have to build the table again and compare, which saving is there to avoid.

## Rules that must always hold
1. A character that follows the stored moves reaches its goal, at the lowest possible cost.
2. No move leads into a wall, across a wall's corner or off the map.
3. An unreachable goal is reported before any step is taken, and a reachable one never is.
4. Each row has the fewest runs possible for the chosen order of destinations.
5. A step at play time is one binary search in one row. It searches no map and allocates nothing.

## Other rules
- A start or a goal that's in a wall or off the map is unreachable, even if the two are the same cell.
- A row only covers its own region. The row of a wall, or of a tile with no way out, has no runs.
- Where several moves are equally good, the table gives whichever makes its row shortest, so a route
  needn't be the straightest of the cheapest ones. The same map always gives the same moves.
- A map has from 1 to 2^29 tiles, since a packed run has 29 bits for its start.
- A table that was saved in another version of the format is refused, and has to be built again.
