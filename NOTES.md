# Notes

## Open questions
None.

## Rules that must always hold
1. A character that follows the stored moves reaches its goal, at the lowest cost over all mixes of
   walking and links.
2. No walking move leads into a wall, across a wall's corner or off the map. A diagonal step needs both
   of the tiles that it passes between to be open.
3. A character is only told to take a link while it's on the link's start, and is never sent through
   one backwards.
4. A goal is reported unreachable, before any step is taken, exactly when no mix of walking and links
   leads to it. Asking takes constant time.
5. Each row has the fewest runs possible for the chosen order of destinations. Taking a link is a move
   like any other, and a destination that can't be reached from a tile never adds a run to its row.
6. A step at play time is one binary search in one row. It searches no map and allocates nothing.
7. The order in which links are listed changes no move and no saved byte.
8. Waypoints are cells of the route, in its order and ending at its goal, and their cost is the route's.
   Rules 2 and 3 hold for a character that follows them.
9. Both ends of each link that a route takes are waypoints, in line or not, and over open ground too. But
   the route's own start is never one.
10. A build with a limit is refused exactly when its table would have more runs than that, on any number
    of cores.
11. A table that fits its limit has the same moves and saved bytes as one that's built with none.
12. A refusal comes early. Beyond the working space that the map needs anyway, its memory grows with the
    limit, and not with the table that would have been built.

## Other rules
- A straight step costs 10 times the cost of the tile that it enters, and a diagonal one 14 times. A
  link costs just its own cost, with nothing added for the tile that it lands on.
- A run is one unbroken stretch of the order. It never wraps around from a row's end to its start, and
  "fewest" is among such rows.
- Only trusted tables may be loaded. A load checks that each move is allowed, but not that it's the best.
- A start or a goal that's in a wall or off the map is unreachable, even if the two are the same cell.
- The row of a wall, or of a tile with no way out by foot or by link, has no runs.
- Where several moves are equally good, the table gives whichever makes its row shortest, so a route
  needn't be the straightest of the cheapest ones, or the one with the fewest links. The same map always
  gives the same moves.
- Asking for waypoints takes about as long as asking for the route.
- A limit that the table fits adds little to a build's time.
- A map has from 1 to 2^29 tiles, or at most 2^28 if it has links, since a packed run has only that many
  bits for its start.
- Links are checked in the order of their list, so a bad one among the first 1,000 is reported before
  there being too many. A link with several faults gets the first of these: its start, its end, ending
  where it starts, its cost, and sharing a start.
- A table without links is saved in format 1, and one with links in format 2. A table in any other
  format is refused, and has to be built again.
