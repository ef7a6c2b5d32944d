# Reviews

## 2027-01-07, at 0064e0e
**No bug found.**

### What I tried
- **Every pair of cells on 8,700 generated maps** of up to 70 × 70 tiles, against a search of my own. Each
  step was a best one, `:unreachable` was exact, and each table had the fewest runs for its order. Sampled
  routes had the lowest cost, and their waypoints gave them back. Saving, loading and reversing the list of
  links changed nothing. The maps were mazes, rooms, islands, rings, strips and open ground, with many ties.
  They had up to 1,000 links: scattered, in clusters, in chains, or all to one tile.
- **Some goals from every cell on larger maps:** 400 more of up to 90,000 tiles, and about 40 made by hand.
  Those included a map that wraps around by 992 links, 2,000 linked rooms, a town with 500 doors, and lines
  of up to 1.7 million tiles whose costs are near the limits of 32-bit lanes. The slowest build took 12 s.
- **Odd input:** empty, uneven, CR LF and non-ASCII pictures, and the largest and smallest Ints as sizes,
  cells and links' ends. Each was read rightly, refused or called unreachable.
- **A saved table** cut at each byte, with each byte changed to each other value, and written twice. All were
  refused. Of 500,000 random edits with a correct checksum, none made a load, a step or a save panic.
- **README.md's three examples,** in a project that adds the package. They do what it says.

Smooth changes of cost are dearer than README.md's figures suggest. A 256 × 256 hill with costs from 255 down
to 3 took 2.3 s and has 219 MB of saved runs, where open ground took 0.2 s and has 10 MB.

### For the owner to decide
Both of these are deliberate, and README.md describes them.
1. **Will a server ever load a table that a player could have made?** A forged one with a correct checksum
   loads with no warning. On these four-way maps, I changed one byte (counted from 0) and the checksum:
   - On `...`, with the move in byte 33 set to west, a character bound for (2, 0) goes back and forth between
     (0, 0) and (1, 0), and `waypoints` panics in `route`.
   - On `..#.` with a link from (0, 0) to (3, 0), and byte 38 set to 8, a character bound for (1, 0) is sent
     down the link, and then told `:unreachable`.
   - On `.../...`, with byte 15 set to 9, the route from (0, 0) to (2, 0) costs 100, where 40 would do.
2. **Should a link's ends be waypoints when they're in line?** This is the open question in NOTES.md. On
   `..#..` and on `.....`, with a link from (1, 0) to (3, 0) at 5, the waypoints from (0, 0) to (4, 0) are
   (1, 0), (3, 0) and (4, 0). The ticket's first rule would leave just (4, 0), and show a walk through the
   wall, so I'd keep what the program does.

## 2027-01-07, at cdd6daf
**No bug found.** This one looked where the review above didn't: at other kinds of build, importers, and size.

### What I tried
Unless a line says otherwise, I checked the step from every cell to two or three goals against a search of my
own, and the cost of some waypoints.
- **Other kinds of build.** 150 random maps of up to 130 × 130, with up to 300 links, saved bytes of the same
  size and checksum on four cores, on one, without AVX-512, with `--dev`, and by the code from before waypoints
  (5f41bef). Eight of them did as JavaScript too. Each table was checked again after loading.
- **The size limits.** Mostly empty maps of 2^28 tiles, square, four tiles high and one tile wide, with links
  between their far corners, were built, saved and loaded. So was a table of 5.5 GB. I didn't try 2^29 tiles.
- **Shapes that are hard to cut up:** combs, ladders, pillars, nested rings and diagonal stripes, of 512 × 512,
  and 4096 × 4096 maps with up to 2.8 million regions. On 512 × 512 of open ground, 1,000 links that all start
  in one plaza, all end in one, lead to dead ends or are too dear to take. The slowest build took 25 s.
- **A program that adds the package** passed `stet release`, with two claims of its own in walks.stet's terms.
  Eight builds at once, in threads or in tasks, saved the same bytes as one at a time. Parallel readers of a
  table that had since been replaced got its answers. The demo and slow/importer.sh work too.
- **Times alone,** on a long line, a zigzag, a chain of 1,000 links, open and rough ground, and routes of three
  steps. Waypoints took 5 to 30% longer than routes. Steps and routes are as fast as at 5f41bef, as far as this
  noisy machine can tell.

Two builds are slower than README.md would suggest, though they take only seconds. One link that costs 1,000,000
takes 512 × 512 of open ground from 4 s to 13 s. Nested rings or diagonal stripes take six to eight times as long
when the map's side doubles, which is 25 s at 4096 × 4096, where straight stripes take 2.4 s.

### For the owner to decide
The two questions above are still open. This one is new.
1. **Will a map use very dear tiles as barriers, such as hedges or walls that can be broken?** The answers stay
   right, but the table can be thousands of times larger than with walls. README.md doesn't warn of it, and a
   build has no limit on its memory. The spec only asks for the fewest runs in the chosen order, so I don't
   count it as a bug. These maps are 256 × 256, with floors that cost 1:

   | Map | Saved, with walls | With tiles that cost 9 in their place | That cost 255 |
   |-|-:|-:|-:|
   | An eight-way maze | 0.6 MB | 81 MB | 119 MB |
   | One four-way corridor that winds to and fro | 0.4 MB | 39 MB | 540 MB |
   | Two four-way combs whose teeth interlock | 0.6 MB | 133 MB | 2,570 MB |

   The sizes are those of the runs. The combs' floors are the first and last columns, each line with
   `y % 4 == 0` where `x < width - 2`, and each with `y % 4 == 2` where `x > 1`. At 32 × 24,000, with barriers of
   255 and a small lobby linked to each comb, the build used all of the machine's 24 GB in 18 s, and was killed.
   That map has about as many open tiles as README.md's largest caves, which peak at 1.5 GB.
