# firststep
A Stet package that stores the best first move between every pair of cells on a fixed tile map, so
that a game server can steer characters without searching. Build a table once for a map. After that,
each step is one binary search in a short packed row.

## Using it
Add this folder to your project with `stet add DIR games/firststep`.

```stet
import games/firststep { Cell, Grid, Table }

// '#' is a wall, '.' costs 1, and a digit costs that much.
const level = """
  .9..#.
  .#..#.
  ....#.
  """

fn main() {
  paths = Table.build(Grid.parse(level, :eight_way))

  var monster = Cell { x: 0, y: 0 }
  player = Cell { x: 3, y: 0 }
  loop {
    match paths.next_step(monster, player) {
      :move(direction) => monster = monster.moved(direction)
      :arrived => return Console.print("caught")
      :unreachable => return Console.print("there's no way through")
    }

    Console.print("{monster}")
  }
}
```

demo/main.stet has a longer example. Build it with `stet build demo/main.stet -o tmp/demo`.

| Call | What it does |
|-|-|
| `Grid.new(width, height, costs, movement)` | Makes a map from a cost of 1 to 255 for each tile, line by line from the top. 0 is a wall. |
| `Grid.parse(picture, movement)` | Makes a map from text, as above. |
| `grid.is_open(cell)`, `grid.step_cost(cell, direction)` | Say where a character can stand and step. A table's map is `paths.grid`. |
| `Table.build(grid)` | Works out all the rows, on all cores. |
| `paths.next_step(from, goal)` | Returns `:move(direction)`, `:arrived` or `:unreachable`. The goal may change at every step. |
| `paths.can_reach(from, goal)` | Says whether there's a route, in constant time. |
| `paths.route(from, goal)` | Returns a whole route's cells and cost, or none. |
| `paths.run_count()` | Counts the runs, which take four bytes each. |
| `paths.to_bytes()`, `Table.from_bytes(bytes)` | Save and load a table with its map, so that you can build it ahead of time. |

Movement is `:four_way` or `:eight_way`. A straight step costs 10 times the tile that it enters, and
a diagonal one 14 times. A diagonal step can't cut a wall's corner. A table never changes, so any
number of threads can read it. Only load tables that you built: a checksum catches damage, but a
forged table could lead in circles, which makes `route` panic.

## How it works
- **order.stet** splits the map into connected regions, and orders each along a Hilbert curve that
  goes around walls. Comparing two regions' numbers tells whether a goal is unreachable.
- **sweep.stet** finds every best first move from 64 nearby cells at once, one in each vector lane.
- **rows.stet** extends each run for as long as some move is best for all of its destinations.
- **runs.stet** packs a run into 32 bits, and searches a row.

## Speed and size
These are eight-way maps, on four cores of a Xeon with AVX-512. The steps are those of 10,000
characters with goals all over the map, on one core.

| Map | Open tiles | Build | Runs in a row | All runs | A step |
|-|-:|-:|-:|-:|-:|
| 256 × 256 maze | 32,767 | 0.8 s | 4 | 0.6 MB | 35 ns |
| 256 × 256 open | 65,536 | 5 s | 36 | 10 MB | 80 ns |
| 256 × 256 rooms | 56,709 | 4 s | 82 | 19 MB | 85 ns |
| 256 × 256 caves | 43,289 | 2.5 s | 94 | 16 MB | 80 ns |
| 256 × 256 swamp, with costs of 1 and 3 | 65,536 | 6 s | 210 | 55 MB | 150 ns |
| 512 × 512 caves | 173,726 | 43 s | 185 | 129 MB | 215 ns |
| 512 × 512 swamp | 262,144 | 110 s | 424 | 444 MB | 275 ns |

A build's time grows with the square of a region's tiles, and the last one above peaked at 1 GB. A
table also takes 17 bytes for each tile. To measure your own machine, build the benchmark with
`stet build bench/main.stet -o tmp/bench`, and run `tmp/bench 256 eight_way`.

## What's proved
- A step that the map allows touches no wall, even at a corner, stays on the map and is never free.
  That the stored moves are such steps is only tested, and checked when a table is loaded.
- `next_step` says `:unreachable` exactly when `can_reach` is false, and `:arrived` exactly when a
  character is on a goal that it can reach. That `can_reach` is right is only tested.
- A packed run keeps its start and its move, and the search of an ascending row returns the move of
  the run that covers the destination.
- `next_step` always ends, and never allocates.

## What's only tested
- Following the stored moves reaches the goal at the lowest cost, a goal is called unreachable exactly
  when it is, and each row has the fewest runs possible. An independent model checks all of that for
  every pair of cells, on all 3 × 3 maps of walls and floors, and on random maps of up to 10 × 10.
- The vector code gives the same rows as a plain search, on random maps of 16 × 16.
- On maps of up to 256 × 256, sampled routes cost what a plain search says, with several threads
  building and reading.
- A saved table loads unchanged, and a damaged one is refused.

Indexes and sums that aren't proved safe are checked at run time.
