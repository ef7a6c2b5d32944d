#!/bin/sh
# A program that imports the package isn't told that a step could panic, and can prove it won't.
set -e
package=$PWD
game=$(mktemp -d)
trap 'rm -rf "$game"' EXIT
cd "$game"
stet new . tool empty >/dev/null
stet add "$package" games/firststep >/dev/null

cat >src/main.stet <<'END'
import games/firststep { Cell, Grid, Link, Step, Table }

fn steer(paths: Table, from: Cell, goal: Cell) -> Step {
  claim never panics

  paths.next_step(from, goal)
}

fn main() {
  drop = Link { start: Cell { x: 0, y: 0 }, end: Cell { x: 2, y: 0 }, cost: 5 }
  paths = Table.build(Grid.parse(".#.", :eight_way, [drop]))
  Console.print("{steer(paths, Cell { x: 0, y: 0 }, Cell { x: 2, y: 0 })}")
}
END

stet check >report 2>&1 || { cat report; exit 1; }
if grep 'could panic' report; then exit 1; fi
stet prove --thorough
