// Three monsters chase a player through a dungeon. Each asks the table for one step in each tick.

import firststep { Cell, Grid, Table }

// '#' is a wall, '.' is a floor, and '9' is deep water, which costs nine times as much.
const dungeon = """
  ############################
  #........#..........#......#
  #........#..9999....#......#
  #...........9999....########
  #........#..9999...........#
  #####.####..9999....#......#
  #...................#......#
  ############################
  """

data Monster { name: Text, cell: Cell, steps: Int = 0 }

// Moves a monster by one step, and returns whether it's still chasing.
fn chase(edit monster: Monster, player: Cell, paths: Table) -> Bool {
  match paths.next_step(monster.cell, player) {
    :move(direction) => monster.cell = monster.cell.moved(direction)
    :link(end) => monster.cell = end
    :arrived => {
      Console.print("The {monster.name} catches the player in {monster.steps} steps.")
      return false
    }
    :unreachable => {
      Console.print("The {monster.name} is walled in, and stays where it is.")
      return false
    }
  }

  monster.steps += 1
  true
}

fn main() {
  // This is the slow part, so do it once for each map.
  paths = Table.build(Grid.parse(dungeon, :eight_way))

  player = Cell { x: 25, y: 6 }
  var monsters: List<Monster> = [
    Monster { name: "goblin", cell: Cell { x: 1, y: 1 } },
    Monster { name: "rat", cell: Cell { x: 2, y: 6 } },
    Monster { name: "troll", cell: Cell { x: 23, y: 1 } },
  ]

  var picture = dungeon.lines().map(line => copy line.bytes)
  for monster in monsters { picture[monster.cell.y][monster.cell.x] = monster.name[0] }
  while not monsters.is_empty() {
    var still_chasing = List<Monster>()
    for edit monster in monsters {
      if chase(edit monster, player, paths) {
        picture[monster.cell.y][monster.cell.x] = '*'
        still_chasing.push(monster)
      }
    }

    monsters = still_chasing
  }

  picture[player.y][player.x] = '@'
  for line in picture { Console.print(line.utf8_lossy()) }
}
