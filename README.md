# firststep
A Stet package that stores the best first move between every pair of cells on a fixed tile map, so
that a game server can steer characters without searching. Build a table once for a map. After that,
each step is one binary search in a short packed row.

## Using it
Add this folder to your project with `stet add DIR games/firststep`.

```stet
import games/firststep { Cell, Grid, Table }

// '#' is a wall, '.' costs 1, and a digit costs that much.
const level = """
  .9..#.
  .#..#.
  ....#.
  """

fn main() {
  paths = Table.build(Grid.parse(level, :eight_way))

  var monster = Cell { x: 0, y: 0 }
  player = Cell { x: 3, y: 0 }
  loop {
    match paths.next_step(monster, player) {
      :move(direction) => monster = monster.moved(direction)
      :arrived => return Console.print("caught")
      :unreachable => return Console.print("there's no way through")
    }

    Console.print("{monster}")
  }
}
```

demo/main.stet has a longer example. Build it with `stet build demo/main.stet -o tmp/demo`.

| Call | What it does |
|-|-|
| `Grid.new(width, height, costs, movement)` | Makes a map from a cost of 1 to 255 for each tile, line by line from the top. 0 is a wall. |
| `Grid.parse(picture, movement)` | Makes a map from text, as above. |
| `grid.is_open(cell)`, `grid.step_cost(cell, direction)` | Say where a character can stand and step. A table's map is `paths.grid`. |
| `Table.build(grid)` | Works out all the rows, on all cores. |
| `paths.next_step(from, goal)` | Returns `:move(direction)`, `:arrived` or `:unreachable`. The goal may change at every step. |
| `paths.can_reach(from, goal)` | Says whether there's a route, in constant time. |
| `paths.route(from, goal)` | Returns a whole route's cells and cost, or none. |
| `paths.run_count()` | Counts the runs, which take four bytes each when saved, and usually two in memory. |
| `paths.to_bytes()`, `Table.from_bytes(bytes)` | Save and load a table with its map, so that you can build it ahead of time. |

Movement is `:four_way` or `:eight_way`. A straight step costs 10 times the tile that it enters, and
a diagonal one 14 times. A diagonal step can't cut a wall's corner. A table never changes, so any
number of threads can read it. Only load tables that you built: a checksum catches damage, but a
forged table could lead in circles, which makes `route` panic.

## How it works
- **order.stet** splits the map into connected regions, and orders each along a Hilbert curve that
  goes around walls. Comparing two regions' numbers tells whether a goal is unreachable.
- **parts.stet** cuts a region in two again and again, along seams that few steps cross.
- **atlas.stet** keeps the costs across each part. From those, the costs from many tiles to all the
  others take a few matrix products (**matrix.stet**), and no search.
- **outlook.stet** groups the destinations whose costs from the tiles around a part differ by just one
  amount (**patterns.stet**). A group has the same best moves from every tile in the part, so it's
  only worked out once. A part of 100 tiles has a thousand groups or so.
- **moves.stet** finds every best first move to each group, from all the tiles of a small part at once.
- **compressor.stet** extends each run for as long as some move is best for all of its destinations.
  **rows.stet** shares all of that work among the cores.
- **runs.stet** packs a run into 32 bits. **shelf.stet** keeps only the low 16, and divides each row into
  pages by the rest, unless the rows are too short for that to save memory. A step's binary search
  starts from its destination's page.

## Speed and size
These are eight-way maps, on four cores of an AMD EPYC with AVX-512. The steps are those of 10,000
characters with goals all over the map, on one core. They mostly wait for memory, so they vary with
whatever else the machine is doing.

| Map | Open tiles | Build | Runs in a row | Saved runs | A step |
|-|-:|-:|-:|-:|-:|
| 256 × 256 maze | 32,767 | 0.04 s | 4 | 0.6 MB | 13 ns |
| 256 × 256 open | 65,536 | 0.2 s | 36 | 10 MB | 20 ns |
| 256 × 256 rooms | 56,709 | 0.04 s | 82 | 19 MB | 20 ns |
| 256 × 256 caves | 43,289 | 0.05 s | 94 | 16 MB | 20 ns |
| 256 × 256 swamp, with costs of 1 and 3 | 65,536 | 0.3 s | 210 | 55 MB | 30 ns |
| 512 × 512 caves | 173,726 | 0.3 s | 185 | 129 MB | 45 ns |
| 512 × 512 swamp | 262,144 | 2.3 s | 424 | 444 MB | 90 ns |
| 1024 × 1024 caves | 700,550 | 3.2 s | 386 | 1,080 MB | 115 ns |

In memory, long rows take a little over half of what they do when saved, and a table also takes 13
bytes for each tile. A build's time grows a little more slowly than the square of a region's tiles, and
walls make it faster. The last three above peaked at 0.2, 0.7 and 1.5 GB.

To measure your own machine, build the benchmark with `stet build bench/main.stet -o tmp/bench`, and
run `tmp/bench 256 eight_way`. bench/zones.stet is a whole server's load: it builds, saves and loads
nine tables, and takes 180 million steps and 180,000 routes in them. That takes about 6 s and 240 MB.

## What's proved
- A step that the map allows touches no wall, even at a corner, stays on the map and is never free.
  That the stored moves are such steps is only tested, and checked when a table is loaded.
- `next_step` says `:unreachable` exactly when `can_reach` is false, and `:arrived` exactly when a
  character is on a goal that it can reach. That `can_reach` is right is only tested.
- A run that's packed into 32 bits keeps its start and its move, and the search of an ascending row of
  those returns the move of the run that covers the destination. Most tables have paged rows
  instead, whose packing and search are only tested.
- `next_step` always ends, and never allocates.

## What's only tested
- Following the stored moves reaches the goal at the lowest cost, a goal is called unreachable exactly
  when it is, and each row has the fewest runs possible. An independent model checks all of that for
  every pair of cells, on all 3 × 3 maps of walls and floors, and on random maps of up to 10 × 10.
- A build gives the same rows as a plain search, on random maps of 16 × 16, and on corridors whose costs
  are near the limits of 16-bit lanes. The order of destinations and `route` match plain versions too.
- A paged row gives back its runs, and its search finds the move that a scan does.
- On maps of up to 512 × 512, sampled routes cost what a plain search says, with several threads
  building and reading, and the saved bytes have the checksum that the first version's did.
- A saved table loads unchanged, and a damaged one is refused.

Indexes and sums that aren't proved safe are checked at run time.
