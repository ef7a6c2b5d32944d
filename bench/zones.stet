// Times a game server's zones. Each table is built, saved and loaded, and then steers a crowd.
//
// The checksums go to standard output and the times to standard error, so that `stet profile` can
// see that two builds give the same answers.

import firststep { Cell, Grid, Movement, Table }
import random { Rng }
import ../checks/maps { Kind }

const player_count = 100
const monster_count = 10_000
const tick_count = 2000
const routes_per_tick = 10

// A chaser appears at most this many tiles from its player.
const chase_range = 12

data Walker { cell: Cell, goal: Cell }

// A monster chases a player if it has one, and otherwise walks to its goal.
data Monster { cell: Cell, goal: Cell, player: Size? }

type Zone { paths: Table, open_cells: List<Cell>, rng: Rng }

fn Zone.any_open_cell(edit self) -> Cell { @open_cells[@rng.below(@open_cells.size)] }

// One goal in 50 is off the map. Others may be in a region that's cut off.
fn Zone.any_goal(edit self) -> Cell {
  if @rng.below(50) == 0 { Cell { x: -1, y: 0 } } else { @any_open_cell() }
}

fn Zone.cell_near(edit self, center: Cell) -> Cell {
  loop {
    cell = Cell {
      x: center.x + @rng.between(-chase_range, chase_range),
      y: center.y + @rng.between(-chase_range, chase_range),
    }

    if @paths.can_reach(cell, center) { return cell }
  }
}

fn Zone.move_players(edit self, edit players: [Walker]) {
  for edit player in players {
    match @paths.next_step(player.cell, player.goal) {
      :move(direction) => player.cell = player.cell.moved(direction)
      :link(end) => player.cell = end
      :arrived | :unreachable => player.goal = @any_open_cell()
    }
  }
}

fn Zone.move_monsters(edit self, edit monsters: [Monster], players: [Walker]) {
  for edit monster in monsters {
    goal = if monster.player is some(player) { players[player].cell } else { monster.goal }
    match @paths.next_step(monster.cell, goal) {
      :move(direction) => monster.cell = monster.cell.moved(direction)
      :link(end) => monster.cell = end
      :arrived | :unreachable => {
        if monster.player is none {
          monster.goal = @any_goal()
        } else {
          monster.cell = @cell_near(goal)
        }
      }
    }
  }
}

data Times {
  build: Duration = 0s,
  save: Duration = 0s,
  load: Duration = 0s,
  steps: Duration = 0s,
  routes: Duration = 0s,
}

Times is Shown {
  fn text(self) -> LogLine {
    "build {@build.ms()}, save {@save.ms()}, load {@load.ms()}, steps {@steps.ms()}, routes {@routes.ms()} ms"
  }
}

// Returns a checksum of the routes, and of where the monsters end.
fn Zone.play(edit self, edit times: Times) -> Int {
  var players =
    List.filled_by(player_count, _ => Walker { cell: @any_open_cell(), goal: @any_open_cell() })
  var monsters = List.filled_by(monster_count, i => {
    if i % 2 == 0 {
      return Monster { cell: @any_open_cell(), goal: @any_goal(), player: none }
    }

    player = @rng.below(player_count)
    Monster { cell: @cell_near(players[player].cell), goal: players[player].cell, player }
  })

  var checksum = 0
  for _ in 0..tick_count {
    start = Clock.monotonic()
    @move_players(edit players)
    @move_monsters(edit monsters, players)
    moved = Clock.monotonic()
    for _ in 0..routes_per_tick {
      (from, goal) = (@any_open_cell(), @any_goal())
      route = @paths.route(from, goal) else continue
      checksum += route.cost + (route.cells.get(route.cells.size / 2)?.x else 0)
    }

    times.steps += moved - start
    times.routes += Clock.monotonic() - moved
  }

  checksum + monsters.sum(monster => 1000 * monster.cell.y + monster.cell.x)
}

fn build_and_save(grid: Grid, edit times: Times) -> List<u8> {
  start = Clock.monotonic()
  paths = Table.build(grid)
  built = Clock.monotonic()
  bytes = paths.to_bytes()
  times.build += built - start
  times.save += Clock.monotonic() - built
  bytes
}

// Returns the loaded table, and the checksum that ends its bytes.
fn prepare(grid: Grid, edit times: Times) -> (Table, u32) {
  bytes = build_and_save(grid, edit times)
  start = Clock.monotonic()
  paths = Table.from_bytes(bytes)
  times.load += Clock.monotonic() - start
  (paths, bytes.load_le32(bytes.size - 4))
}

fn run(kind: Kind, side: Size, movement: Movement) -> Times {
  grid = maps.generate(kind, side, movement)
  open_cells =
    List.filled_by(grid.costs.size, tile => grid.cell_at(tile)).filter(cell => grid.is_open(cell))

  var times = Times {}
  (paths, saved) = prepare(grid, edit times)
  var zone = Zone { paths, open_cells, rng: random.new(2) }
  played = zone.play(edit times)
  name = "{kind.name} {side} {movement.name}"
  Console.print("{name}: {zone.paths.run_count()} runs, saved {saved.hex(8)}, played {played}")
  Log.line("{kind} {side} {movement}: {times}")
  times
}

fn main() {
  var all = List<Times>()
  for kind in [Kind.rooms, :caves, :forest, :patches] {
    for movement in Movement.all { all.push(run(kind, 256, movement)) }
  }

  all.push(run(:caves, 512, :eight_way))
  var total = Times {}
  for times in all {
    total.build += times.build
    total.save += times.save
    total.load += times.load
    total.steps += times.steps
    total.routes += times.routes
  }

  Log.line("in all: {total}")
}
