# Notes

## Rules that must always hold
1. A character that follows the stored moves reaches its goal, at the lowest cost over all mixes of
   walking and links.
2. No walking move leads into a wall, across a wall's corner or off the map. A diagonal step needs both
   of the tiles that it passes between to be open.
3. A character is only told to take a link while it's on the link's start, and is never sent through
   one backwards.
4. A goal is reported unreachable, before any step is taken, exactly when no mix of walking and links
   leads to it. Asking takes constant time.
5. Each row has the fewest runs possible for the chosen order of destinations, where a run never wraps
   around from the row's end to its start. Taking a link is a move like any other, and a destination that
   can't be reached never adds a run. So a wall, or a tile with no way out, has none.
6. A step at play time is one binary search in one row. It searches no map and allocates nothing.
7. The same map always gives the same moves and saved bytes, in whatever order its links are listed, and
   with any limit that it fits.
8. Waypoints are cells of the route, in its order and ending at its goal, and their cost is the route's.
   They include both ends of each link that it takes, in line or not, but never the route's own start.
   Rules 2 and 3 hold for a character that follows them.
9. A build with a limit is refused exactly when its table would have more runs than that, on any number
   of cores.
10. A refusal comes early. Beyond the working space that the map needs anyway, its memory grows with the
    limit, and not with the table that would have been built.

## Other rules
- A start or a goal that's in a wall or off the map is unreachable, even if the two are the same cell.
- A character that's already on its goal gets a route and waypoints with no cells, at a cost of 0.
- Where several moves are equally good, the table gives whichever makes its row shortest, so a route
  needn't be the straightest of the cheapest ones, or the one with the fewest links.
- Asking for waypoints takes about as long as asking for the route.
- A limit that the table fits adds little to a build's time.
- A map has from 1 to 2^29 tiles, or at most 2^28 if it has links, since a packed run has only that many
  bits for its start.
- A link is refused for the first of these faults that it has: its start is off the map or in a wall, its
  end is, it ends where it starts, its cost is out of range, or it starts where an earlier link does.
- Links are checked in the order of their list, and a failure gives the first bad one, its index and its
  fault. So a bad one among the first 1,000 is reported before there being too many.
- A table without links is saved in format 1, and one with links in format 2. A table in any other
  format is refused, and has to be built again.
