# firststep
This Stet package lets a game server steer characters across a fixed tile map without searching for
routes. You build a table once for each map, and it holds the best first move between every pair of
cells. After that, a step takes well under a microsecond.

Each tile has a **row** in the table, with its moves to all the tiles that it can reach. Destinations
that lie close together usually need the same move, so a row stores each stretch of them as one **run**.
A step is one binary search in one row, and a table's size depends on how many runs it has.

## Steering a character
Add this folder to your project with `stet add DIR games/firststep`. The first time can take a minute
or two, since it proves the package's claims again.

```stet
import games/firststep { Cell, Grid, Table }

// '#' is a wall, '.' costs 1, and a digit costs that much.
const level = """
  .9..
  .#..
  ....
  """

fn main() {
  paths = Table.build(Grid.parse(level, :eight_way))

  var monster = Cell { x: 0, y: 0 }
  player = Cell { x: 3, y: 1 }
  loop {
    match paths.next_step(monster, player) {
      :move(direction) => monster = monster.moved(direction)
      :link(end) => monster = end
      :arrived => return Console.print("caught")
      :unreachable => return Console.print("there's no way through")
    }

    Console.print("{monster}")
  }
}
```

The monster starts at the top left, and goes the long way around to avoid the dear tile. This prints:

```text
(0, 1)
(0, 2)
(1, 2)
(2, 2)
(3, 1)
caught
```

Movement is `:four_way` or `:eight_way`. A straight step costs 10 times the tile that it enters, and a
diagonal one 14 times. A diagonal step can't cut a wall's corner. The goal may change at every step, and any
number of threads can read one table. demo/main.stet has a longer example.

| Call | What it does |
|-|-|
| `Grid.new(width, height, costs, movement)` | Makes a map from each tile's cost of 1 to 255, line by line. 0 is a wall. |
| `Table.build_within(grid, run_limit)` | Builds a table, unless it would have too many runs. |
| `paths.can_reach(from, goal)` | Says whether there's a route, in constant time. |
| `paths.route(from, goal)` | Returns the `cells` that a route enters and its `cost`, or none if there's no route. |
| `paths.waypoints(from, goal)` | Does the same, but keeps only the turns, the ends of links and the goal. |
| `paths.run_count()` | Counts the table's runs. |
| `paths.to_bytes()`, `Table.from_bytes(bytes)` | Save and load a table with its map, which is `paths.grid`. |

**Stairs, drops and teleporters are links.** Draw the floors side by side, with walls between them, and pass
a list of `Link { start, end, cost }` as the last argument of `Grid.parse` or `Grid.new`. A link goes one way,
so stairs take two. Taking it is one step, which costs from 1 to 1,000,000 with nothing added for the tile
that it lands on. A character may also walk across its start, or stop there. A map can have 1,000 links. Each
has to join two different open tiles, and no two may share a start, or the map fails with `:bad_link`. In a route
or its waypoints, `link_steps` has the positions of the cells that are reached by a link.

**Only load tables that you built.** A checksum catches damage, and a load checks that each move is allowed,
but not that it's the best. A forged table could give dearer routes with no warning, lead in circles, or go
down a drop with no way on. In those last two cases `route` and `waypoints` panic, and a loop like the one above
never ends, or is told `:unreachable` midway.

## Speed and size
These are eight-way maps, built on four cores of one Intel Xeon with AVX-512. The steps are those of
10,000 characters with goals all over the map, on one core.

| Map | Open tiles | Build | Saved runs | A step |
|-|-:|-:|-:|-:|
| 256 × 256 maze | 32,767 | 0.06 s | 0.6 MB | 15 ns |
| 256 × 256 open ground | 65,536 | 0.4 s | 10 MB | 30 ns |
| 256 × 256 caves | 43,289 | 0.08 s | 16 MB | 30 ns |
| 256 × 256 swamp, with costs of 1 and 3 | 65,536 | 0.5 s | 55 MB | 45 ns |
| 512 × 512 caves | 173,726 | 0.5 s | 129 MB | 60 ns |
| Four floors of 256 × 256 caves, with 50 links | 170,990 | 0.7 s | 238 MB | 90 ns |
| 1024 × 1024 caves | 700,550 | 4.6 s | 1,080 MB | 130 ns |

A run takes four bytes when it's saved, and usually two in memory. Use `stet build` for real maps, since
`stet run` doesn't optimize. To measure your own machine, run `stet build bench/main.stet -o tmp/bench`, and
then `tmp/bench 256 eight_way`.

## Limiting a build
A map's size doesn't say how large its table will be, and a build that runs out of memory ends the program.
- **Dear tiles make costly barriers.** Two interlocking combs on a map of 256 × 256 take 2,570 MB if the tiles
  between them cost 255, and 0.6 MB if those are walls.
- **Smooth changes of cost add runs.** A hill of 256 × 256 takes 213 MB, where open ground takes 10 MB.
- **Links can be costly too.** With 1,000 teleporters, the four floors above take 1.7 GB. One link that costs
  1,000,000 can triple a build's time without adding a run.

So have a server call `Table.build_within`. It fails early with `TooManyRuns` exactly when `run_count()` would
be above the limit, and otherwise gives the same table as `Table.build`.

**To choose a limit,** take the memory that one build may use, set aside its working space, and allow 8 bytes
for each run. With 3 GB, of which 2.6 GB is set aside, the limit is 50,000,000.

Working space grows with the map, its dear tiles and the number of cores. On four cores, those combs need about
0.4 GB at 256 × 256 and 2.5 GB at 1024 × 1024. Open ground of 2048 × 2048 needs 5.6 GB, and each small sealed room
about 1 KB. A limit doesn't cover the memory for saving and loading either, or a build's time: that open ground
took seven minutes to be refused. So limit your maps' size too, and measure your largest.

## What's proved
These hold for every table, even a forged one, on the map that it holds. The claims are in the terms of
walks.stet, which you can import for claims of your own.
- A goal is called unreachable exactly when no mix of walking and links leads to it. A character is told that
  it has arrived exactly when it's on its goal, and that's an open tile.
- A character is only told to take a link while it's on the link's start, and is sent to that link's end.
- `next_step` always ends and never panics. It allocates nothing, though that's only checked in this package's
  own build.
- A route follows `next_step` at each cell, has the cost of its steps, and says rightly which are links.
- Waypoints are exactly a route's turns, the ends of its links and its goal, without its start. A character
  gets to each by a link or by a straight line of allowed steps.

Two more rules are checked on every call, by checks that are proved to miss nothing.
- No move leads into a wall, across a wall's corner or off the map. Otherwise a build would panic, and a load
  would fail.
- A route gets to its goal. Otherwise `route` and `waypoints` panic, and don't run forever.

## What's only tested
- **The moves reach the goal, at the lowest cost.** Tests compare them with an independent model for every pair
  of cells on small maps, and check samples on maps of up to 263,000 tiles, with links and without.
- **Each row has the fewest runs possible** for the order of its destinations. Given the best moves, that's
  proved. Finding those moves, and getting each row to its own tile, are only tested.
- A build doesn't panic, and its table holds the map that you gave. Its routes and waypoints don't panic either.
- A bad map is refused with the right reason.
- A saved table loads unchanged, a damaged one is refused, and the order of a map's links changes no byte.
- A limit refuses exactly the tables that are above it, changes no other, and bounds a refusal's memory. That
  memory is tested on one core, and was measured by hand on four.

No claim or test limits how long a call takes. The benchmarks only measure that.
