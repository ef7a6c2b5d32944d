// Times building, steering and asking for routes and waypoints, on generated maps.

import firststep { Cell, Movement, Route, Table }
import random
import ../checks/maps { Kind }

const monster_count = 10_000
const tick_count = 200
const trip_count = 20_000

data Monster { cell: Cell, goal: Cell }

// Returns the nanoseconds for each step, while a crowd of monsters walks to goals all over the map.
fn time_steps(paths: Table, open_cells: [Cell]) -> F64 {
  var rng = random.new(2)
  var monsters = List.filled_by(monster_count, _ => Monster {
    cell: open_cells[rng.below(open_cells.size)],
    goal: open_cells[rng.below(open_cells.size)],
  })

  start = Clock.monotonic()
  for _ in 0..tick_count {
    for edit monster in monsters {
      match paths.next_step(monster.cell, monster.goal) {
        :move(direction) => monster.cell = monster.cell.moved(direction)
        :link(end) => monster.cell = end
        :arrived | :unreachable => monster.goal = open_cells[rng.below(open_cells.size)]
      }
    }
  }

  (Clock.monotonic() - start).float_seconds() * 1e9 / F64(monster_count * tick_count)
}

// Describes the average answer's size and time, between cells all over the map.
fn time_trips(open_cells: [Cell], ask: fn(Cell, Cell) -> Route?) -> Text {
  var rng = random.new(3), cell_count = 0
  start = Clock.monotonic()
  for _ in 0..trip_count {
    (from, goal) = (open_cells[rng.below(open_cells.size)], open_cells[rng.below(open_cells.size)])
    if ask(from, goal) is some(route) { cell_count += route.cells.size }
  }

  micros = (Clock.monotonic() - start).float_seconds() * 1e6 / F64(trip_count)
  "{cell_count / trip_count} cells in {micros.to_fixed(1)} us"
}

fn measure(kind: Kind, side: Size, movement: Movement) {
  grid = maps.generate(kind, side, movement)
  open_cells =
    List.filled_by(grid.costs.size, tile => grid.cell_at(tile)).filter(cell => grid.is_open(cell))

  start = Clock.monotonic()
  paths = Table.build(grid)
  seconds = (Clock.monotonic() - start).float_seconds()

  runs_per_row = F64(paths.run_count()) / F64(open_cells.size)
  megabytes = F64(4 * paths.run_count()) / 1e6
  columns = [
    "{open_cells.size} open tiles",
    "built in {seconds.to_fixed(2)} s",
    "{runs_per_row.to_fixed(1)} runs a row",
    "{megabytes.to_fixed(1)} MB",
    "{time_steps(paths, open_cells).to_fixed(0)} ns a step",
    "a route has {time_trips(open_cells, (from, goal) => paths.route(from, goal))}",
    "its waypoints {time_trips(open_cells, (from, goal) => paths.waypoints(from, goal))}",
  ]

  Console.print("{kind.name}: {columns.join(", ")}")
}

fn usage() -> u8 {
  kinds = Kind.all.map(kind => kind.name).join("|")
  Log.line("usage: bench SIDE four_way|eight_way [{kinds}]..., with a side from 16 to 4096")
  2
}

fn main() -> u8 {
  args = Env.args().map(arg => arg.utf8_lossy())
  [side_text, movement_name, ..] = args else return usage()
  side = side_text.to_int() else return usage()
  movement = Movement.from_name(movement_name) else return usage()
  kinds = args[2..].filter_map(name => Kind.from_name(name))
  if not (16 <= side <= 4096) or kinds.size != args.size - 2 { return usage() }

  for kind in Kind.all {
    if kinds.is_empty() or kinds.has(kind) { measure(kind, side, movement) }
  }

  0
}
