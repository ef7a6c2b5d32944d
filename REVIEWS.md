# Reviews

## 2027-01-07, at 0064e0e
**No bug found.**

### What I tried
- **Every pair of cells on 8,700 generated maps** of up to 70 × 70 tiles, against a search of my own. Each
  step was a best one, `:unreachable` was exact, and each table had the fewest runs for its order. Sampled
  routes had the lowest cost, and their waypoints gave them back. Saving, loading and reversing the list of
  links changed nothing. The maps were mazes, rooms, islands, rings, strips and open ground, with many ties.
  They had up to 1,000 links: scattered, in clusters, in chains, or all to one tile.
- **Some goals from every cell on larger maps:** 400 more of up to 90,000 tiles, and about 40 made by hand.
  Those included a map that wraps around by 992 links, 2,000 linked rooms, a town with 500 doors, and lines
  of up to 1.7 million tiles whose costs are near the limits of 32-bit lanes. The slowest build took 12 s.
- **Odd input:** empty, uneven, CR LF and non-ASCII pictures, and the largest and smallest Ints as sizes,
  cells and links' ends. Each was read rightly, refused or called unreachable.
- **A saved table** cut at each byte, with each byte changed to each other value, and written twice. All were
  refused. Of 500,000 random edits with a correct checksum, none made a load, a step or a save panic.
- **README.md's three examples,** in a project that adds the package. They do what it says.

Smooth changes of cost are dearer than README.md's figures suggest. A 256 × 256 hill with costs from 255 down
to 3 took 2.3 s and has 219 MB of saved runs, where open ground took 0.2 s and has 10 MB.

### For the owner to decide
Both of these are deliberate, and README.md describes them.
1. **Will a server ever load a table that a player could have made?** A forged one with a correct checksum
   loads with no warning. On these four-way maps, I changed one byte (counted from 0) and the checksum:
   - On `...`, with the move in byte 33 set to west, a character bound for (2, 0) goes back and forth between
     (0, 0) and (1, 0), and `waypoints` panics in `route`.
   - On `..#.` with a link from (0, 0) to (3, 0), and byte 38 set to 8, a character bound for (1, 0) is sent
     down the link, and then told `:unreachable`.
   - On `.../...`, with byte 15 set to 9, the route from (0, 0) to (2, 0) costs 100, where 40 would do.
2. **Should a link's ends be waypoints when they're in line?** This is the open question in NOTES.md. On
   `..#..` and on `.....`, with a link from (1, 0) to (3, 0) at 5, the waypoints from (0, 0) to (4, 0) are
   (1, 0), (3, 0) and (4, 0). The ticket's first rule would leave just (4, 0), and show a walk through the
   wall, so I'd keep what the program does.
