# firststep
A Stet package that stores the best first move between every pair of cells on a fixed tile map, so
that a game server can steer characters without searching. Build a table once for a map. After that,
each step is one binary search in a short packed row.

## Using it
Add this folder to your project with `stet add DIR games/firststep`. That proves again the claims
that a step relies on, which can take a minute or two the first time.

```stet
import games/firststep { Cell, Grid, Table }

// '#' is a wall, '.' costs 1, and a digit costs that much.
const level = """
  .9..#.
  .#..#.
  ....#.
  """

fn main() {
  paths = Table.build(Grid.parse(level, :eight_way))

  var monster = Cell { x: 0, y: 0 }
  player = Cell { x: 3, y: 0 }
  loop {
    match paths.next_step(monster, player) {
      :move(direction) => monster = monster.moved(direction)
      :link(end) => monster = end
      :arrived => return Console.print("caught")
      :unreachable => return Console.print("there's no way through")
    }

    Console.print("{monster}")
  }
}
```

demo/main.stet has a longer example. Build it with `stet build demo/main.stet -o tmp/demo`.

| Call | What it does |
|-|-|
| `Grid.new(width, height, costs, movement)` | Makes a map from a cost of 1 to 255 for each tile, line by line from the top. 0 is a wall. |
| `Grid.parse(picture, movement)` | Makes a map from text, as above. |
| `Grid.new(…, links)`, `Grid.parse(…, links)` | Make a map with links, such as stairs. See below. |
| `grid.link_at(cell)` | Returns the link that starts at a cell, or none. `grid.links` has them all. |
| `grid.is_open(cell)`, `grid.step_cost(cell, direction)` | Say where a character can stand and step. A table's map is `paths.grid`. |
| `Table.build(grid)` | Works out all the rows, on all cores. Some maps take more memory than a machine has. |
| `Table.build_within(grid, run_limit)` | The same, but fails early if the table would have too many runs. See below. |
| `paths.next_step(from, goal)` | Returns `:move(direction)`, `:link(end)`, `:arrived` or `:unreachable`. The goal may change at every step. |
| `paths.can_reach(from, goal)` | Says whether there's a route, in constant time. With links, there may be none back. |
| `paths.route(from, goal)` | Returns a whole route's cells, its cost and which steps are links, or none. |
| `paths.waypoints(from, goal)` | Returns that route with just its turns, or none. See below. |
| `paths.run_count()` | Counts the runs, which take four bytes each when saved, and usually two in memory. |
| `paths.to_bytes()`, `Table.from_bytes(bytes)` | Save and load a table with its map and links, so that you can build it ahead of time. |

Movement is `:four_way` or `:eight_way`. A straight step costs 10 times the tile that it enters, and
a diagonal one 14 times. A diagonal step can't cut a wall's corner. A table never changes, so any
number of threads can read it.

Only load tables that you built. A checksum catches damage, but a forged table could give dearer routes
with no warning, lead in circles, or go down a drop that has no way on to the goal. In those last two cases `route`
panics, and a loop like the one above never ends, or is told `:unreachable` midway.

### Limiting a build
A map's size doesn't say how large its table will be, and a build that runs out of memory ends the program.
These make a build dearer:
- **Dear tiles as barriers.** Two interlocking combs on a four-way map of 256 × 256 have 2,570 MB of saved runs
  if the tiles between them cost 255, and 0.6 MB if those are walls.
- **Smooth changes of cost.** An eight-way hill of 256 × 256, whose costs fall from 255 in the middle to 1 at a
  corner, has 213 MB. Open ground has 10 MB, and builds ten times as fast.
- **A very dear link.** One at 1,000,000 took 512 × 512 of eight-way open ground from 2 s to 6 s, though it added
  no run.

So give a server's builds a limit, which is the most runs that a table may have.

```stet
import games/firststep { Grid, Table, TooManyRuns }

fn main() {
  grid = Grid.parse("...", :four_way)
  paths = Table.build_within(grid, run_limit: 50_000_000) catch TooManyRuns(refusal) {
    return Console.print("this map needs more than {refusal.limit} runs")
  }

  Console.print("it has {paths.run_count()} runs")
}
```

The build fails exactly when `run_count()` would be above the limit, so a negative one refuses every map. A
table that fits is the same as one with no limit. The limit isn't saved.

**To choose a limit,** take the memory that one build may use, set aside the working space below, and allow
8 bytes for each run. That holds whether the map is built or refused. With 3 GB, of which 2.6 GB is set aside, the
limit is 50,000,000.

**A limit doesn't cover:**
- **Working space,** which grows with the map and with the number of cores, and which dear tiles add to. On four
  cores, combs with barriers of 255 take about 0.3 GB at 256 × 256, 1.2 GB at 32 × 24,000, and 2.5 GB at
  1024 × 1024. Open ground of 2048 × 2048 takes 5 GB, and each small region about 1 KB. So limit your maps'
  size too, and measure your largest.
- **Time.** With the limit above, those three combs are refused in 0.5, 2 and 8 s. A map with a very dear link
  may fit, and be as slow as ever.
- **Other memory,** such as that of other builds and tables, of `to_bytes`, or of loading a table.

On four cores, a limit that the table only just fits usually adds less than 10% to the time. Where a small part of
the map had nearly all of the runs, it added up to 40%, which was less than a second.

### Stairs, drops and teleporters
Draw the floors side by side, with walls between them, and join them with links. A link goes one way, so
stairs are two.

```stet
import games/firststep { Cell, Grid, Link, Table }

fn main() {
  (bottom, top) = (Cell { x: 1, y: 0 }, Cell { x: 3, y: 0 })
  stairs = [Link { start: bottom, end: top, cost: 40 }, Link { start: top, end: bottom, cost: 25 }]
  paths = Table.build(Grid.parse("..#..", :four_way, stairs))

  route = paths.route(Cell { x: 0, y: 0 }, Cell { x: 4, y: 0 }) else return
  for i, cell in route.cells {
    Console.print(if route.link_steps.has(i) { "climb to {cell}" } else { "walk to {cell}" })
  }

  Console.print("that cost {route.cost}")  // It's 10, 40 and 10.
}
```

Taking a link is one step, wherever its ends are. It costs from 1 to 1,000,000, and nothing is added for
the tile that it lands on. Nobody has to take it, so a character can walk across its start or stop there.
A map can have 1,000 links, if it has at most 2^28 tiles, and their order makes no difference.

A link is refused if it has an end in a wall or off the map, ends where it starts, has a cost out of
range, or starts where an earlier one does. The failure is `:bad_link`, with the first such link, its
index and its fault.

### Waypoints
To send a route to players, ask for its waypoints, which leave out the cells that only say "keep going".

```stet
import games/firststep { Cell, Grid, Link, Table }

fn main() {
  stairs = Link { start: Cell { x: 0, y: 2 }, end: Cell { x: 2, y: 2 }, cost: 25 }
  paths = Table.build(Grid.parse(".#.\n.#.\n.#.", :four_way, [stairs]))

  waypoints = paths.waypoints(Cell { x: 0, y: 0 }, Cell { x: 2, y: 0 }) else return
  for i, cell in waypoints.cells {
    // This walks to (0, 2), climbs to (2, 2) and walks to (2, 0).
    Console.print(if waypoints.link_steps.has(i) { "climb to {cell}" } else { "walk to {cell}" })
  }

  Console.print("that cost {waypoints.cost}")  // It's 20, 25 and 20.
}
```

The waypoints are the route's turns, both ends of each link that it takes, and its goal, but never its
start. A link's ends are kept even if they're in line with the cells around them. `link_steps` has the
positions of the waypoints that are reached by a link, and the character walks in a straight line to any
other. One that's already on its goal gets no cells at a cost of 0, and none means that there's no route.

## How it works
- **order.stet** splits the map into connected regions, and orders each along a Hilbert curve that
  goes around walls. Without links, comparing two regions' numbers tells whether a goal is unreachable.
- **network.stet** gives the regions that links touch one shared order, and a table of which lead to which.
- **parts.stet** cuts a region in two again and again, along seams that few steps cross.
- **atlas.stet** keeps the costs across each part. From those, the costs from many tiles to all the
  others take a few matrix products (**matrix.stet**), and no search.
- **survey.stet** carries those costs through links, with a matrix of the costs from link to link.
- **outlook.stet** groups the destinations whose costs from the tiles around a part differ by just one
  amount (**patterns.stet**). A group has the same best moves from every tile in the part, so it's
  only worked out once. A part of 100 tiles has a thousand groups or so. A link that starts
  in a part counts as one more tile around it.
- **moves.stet** finds every best first move to each group, from all the tiles of a small part at once.
- **compressor.stet** extends each run for as long as some move is best for all of its destinations.
  **rows.stet** shares all of that work among the cores.
- **budget.stet** shares a limit among the regions and their jobs, in rounds. A job that outgrows its share
  stops, and carries on in the next round if the others have left room.
- **runs.stet** packs a run into 32 bits. **shelf.stet** keeps only the low 16, and divides each row into
  pages by the rest, unless the rows are too short for that to save memory. A step's binary search
  (**search.stet**) starts from its destination's page.
- **link_rows.stet** has the rows of links' starts, which need a fourth bit for their ninth move.

## Speed and size
These are eight-way maps, on four cores of an AMD EPYC with AVX-512. The steps are those of 10,000
characters with goals all over the map, on one core. They mostly wait for memory, so they vary with
whatever else the machine is doing.

| Map | Open tiles | Build | Runs in a row | Saved runs | A step |
|-|-:|-:|-:|-:|-:|
| 256 × 256 maze | 32,767 | 0.04 s | 4 | 0.6 MB | 13 ns |
| 256 × 256 open | 65,536 | 0.2 s | 36 | 10 MB | 20 ns |
| 256 × 256 rooms | 56,709 | 0.04 s | 82 | 19 MB | 20 ns |
| 256 × 256 caves | 43,289 | 0.05 s | 94 | 16 MB | 20 ns |
| 256 × 256 swamp, with costs of 1 and 3 | 65,536 | 0.3 s | 210 | 55 MB | 30 ns |
| 512 × 512 caves | 173,726 | 0.3 s | 185 | 129 MB | 45 ns |
| 512 × 512 swamp | 262,144 | 2.3 s | 424 | 444 MB | 90 ns |
| 1024 × 1024 caves | 700,550 | 3.2 s | 386 | 1,080 MB | 115 ns |

In memory, long rows take a little over half of what they do when saved, and a table also takes 13
bytes for each tile. A build's time grows a little more slowly than the square of a region's tiles, and
walls make it faster. The last three above peaked at 0.2, 0.7 and 1.5 GB. Costs that differ from each tile
to the next make it about four times slower than on open ground. Use `stet build` for real maps, since
`stet run` doesn't optimize, and can take 70 times as long.

These were measured on four cores of a slower machine, an Intel Xeon with AVX-512, so the first line
repeats a map from above. The floors are four of 256 × 256 caves, joined by stairs, drops and teleporters.

| Map | Open tiles | Build | Runs in a row | Saved runs | A step |
|-|-:|-:|-:|-:|-:|
| 512 × 512 caves, with no links | 173,726 | 1.0 s | 185 | 129 MB | 120 ns |
| Four floors, with 50 links | 170,990 | 1.4 s | 349 | 238 MB | 170 ns |

That build peaked at 0.3 GB. All the regions that links touch count as one for a build's time, and a map
with links takes 2 more bytes for each tile. Each shortcut splits up the destinations, so many cheap ones
make long rows: with 1,000 teleporters between random tiles, the same floors took 12 s and saved 1.7 GB.

On the 256 × 256 maps, asking for waypoints takes 5 to 20% longer than asking for the route. A route across
the four floors has 154 cells on average, and 28 waypoints.

To measure your own machine, build the benchmark with `stet build bench/main.stet -o tmp/bench`, and
run `tmp/bench 256 eight_way`, which ends with the floors. bench/zones.stet is a whole server's load: it
builds, saves and loads nine tables, and takes 180 million steps and 180,000 routes in them. On the faster
machine, that takes about 6 s and 240 MB.

## What's proved
Which goals can be reached is proved, and so is that each move is allowed. That the moves get to the goal,
and at the lowest cost, is only tested.

The claims are in terms of walks.stet, which says what a step and a walk are and what they cost. A walk
may mix steps on foot with links. You can import it for claims of your own. The longer proofs are in proofs/.

These hold for every table, whether it was built or loaded, even from forged bytes. They're about the table's
own map, `paths.grid`. That this is the map that you gave or saved is only tested.
- **Reach.** `can_reach` is true exactly when some walk leads from the start to the goal. When it's false,
  and only then, `next_step` says `:unreachable`, and `route` and `waypoints` return none. `next_step` says
  `:arrived` exactly when the start and the goal are the same open tile.
- **Links.** `next_step` only says `:link(end)` on the start of one of the map's links, and `end` is where
  that link ends. No link of a map has an end in a wall or off the map.
- **Moves.** No move leads into a wall, across a wall's corner or off the map. Every build and load checks
  all of its moves, and that check is proved to catch any bad one. A build would then panic, and a load
  would fail.
- **Steps.** `next_step` always ends and never panics. The compiler checks that it never allocates, but
  only in this package's own build, and not in yours.
- **Routes.** A route takes `next_step`'s move at each cell from the start on, and its cost is the sum of
  its steps'. `link_steps` lists exactly the steps that are links.
- **Waypoints.** Of the cells that a route enters, they're exactly the turns, the ends of the links that it
  takes and the goal, in order, and their cost is the route's. `link_steps` lists exactly those that it
  enters by a link. A character that follows them is on each link's start when it takes it, and gets to
  each other waypoint by a straight line of allowed steps.

`route` and `waypoints` never run forever. That a route gets to its goal is checked on every call of either,
and they panic if it doesn't. A loop of your own over `next_step` has no such check.

These are about parts of the package:
- `step_cost` allows exactly the steps that the rules do, at their costs, and `link_at` finds exactly the
  map's links.
- The check of a list of links accepts exactly those that the rules do, and keeps them all. That `Grid.new`
  and `Grid.parse` hand it the list, and which fault is named, are only tested.
- Packing a row to save memory loses nothing, and a row is read back as it's stored.
- The search of a row finds the move that's stored for the destination that it's given. That `next_step`
  searches the right row for the right goal, and returns that move, is only tested.
- Given each destination's best moves, the compressor gives it one of them, in the fewest runs possible for
  that order of destinations. The same goes for the row of a link's start. Finding the best moves, and leaving
  out the destinations that can't be reached, are only tested.
- A build adds up costs in numbers that can hold twice its estimate of the dearest route. That the estimate
  is never too low is only tested.
- Of a build's limit, only two details are proved. A job's or a region's share of the room is at most in
  proportion to its tiles, and the rounds only end early if the counts that they're given add up to more than
  the limit.
- If a table passes checks/audit.stet for a goal, its moves lead there at the lowest cost from every cell
  that can reach it. Only tests run that audit.

## What's only tested
**That the stored moves reach the goal, at the lowest cost,** isn't proved, since the code that finds the
best moves isn't (graph.stet's nodes, parts, atlas, matrix, survey, outlook, patterns and moves.stet). Nor is
it proved that each row then gets to its own tile, so "fewest runs" is only tested for a whole table.
- An independent model checks the cost and the number of runs for every pair of cells, on all 3 × 3 maps
  of walls and floors, and on random maps of up to 400 tiles. It checks sampled rows in full on maps of
  100 × 100, which take several jobs and pages, and in a corridor of 45,000 tiles, whose rows aren't paged.
- The model does the same with links: for every two links on three small maps, on random floors with up to
  64 links, and for sampled rows and each link's row on two floors of 11,000 tiles in all.
- On 25 maps of up to 263,000 tiles, 24 goals each pass the audit, and sampled routes cost what a plain
  search says, with several threads building and reading. Three of them are floors with 50 links, and three
  have 1,000 links. The 19 without links save bytes with the first version's checksum.
- A build gives the same rows as a plain search, on random maps of 16 × 16, and on corridors whose costs
  are near the limits of 16-bit lanes. Rows are also right where 16 or 32 bits are just too few. The order
  of destinations matches a plain version too.
- A build doesn't panic, and nor does `route` on a table that was built, even for 10,000 winding steps.
- `waypoints` doesn't panic either, and filling in the lines between them gives the whole route back, on
  random maps with and without links.
- `Grid.parse` reads a picture rightly, a saved table loads unchanged, and a damaged one is refused.
  A table from before links still loads, and the order of a map's links changes no saved byte.
- A build is refused exactly when it has more runs than its limit, and otherwise saves the same bytes as with
  none. That's checked against the model on small random maps, and on larger combs with one core and with four.
- A refusal takes no more than a fixed working space and 8 bytes for each run of its limit, on 16 random maps of
  floors with hedges. The 32 × 24,000 combs are refused within 1 GB. Those tests use one core, and the memory
  on four was measured by hand.
- A program that imports the package isn't warned that `next_step` could panic (slow/importer.sh).

No claim or test limits the time of a build, of a step, of `can_reach` or of `waypoints`. The benchmarks measure it.

Outside `next_step` and `can_reach`, indexes and sums that aren't proved safe are checked at run time.
