// Makes maps of the kinds that games have. The same arguments always give the same map.

import firststep { Cell, Grid, Link, Movement }
import random { Rng }

pub type Kind = open | forest | rooms | caves | maze | swamp | patches | noise | floors

pub fn generate(kind: Kind, side: Size, movement: Movement) -> Grid {
  var rng = random.new(1)
  costs = match kind {
    :open => List.filled(side * side, u8(1))
    :forest => List.filled_by(side * side, _ => u8(Int(rng.chance(0.85))))
    :rooms => rooms(side, edit rng)
    :caves => blobs(side, 0.54, edit rng).map(is_inside => u8(Int(is_inside)))
    :maze => maze(side, edit rng)
    :swamp => blobs(side, 0.5, edit rng).map(is_inside => if is_inside { u8(1) } else { 3 })
    :patches => patches(side, edit rng)
    :noise => List.filled_by(side * side, _ => u8(rng.between(1, 255)))
    :floors => return floors(side, movement, edit rng)
  }

  Grid.new(side, side, costs, movement)
}

const floor_count = 4
const link_count = 50

// Square floors of caves, side by side. Of each five links, two are a flight of stairs, one is a
// drop to the floor below, and two are teleporters to anywhere.
fn floors(side: Size, movement: Movement, edit rng: Rng) -> Grid {
  width = floor_count * (side + 1) - 1
  var costs = List.filled(width * side, u8(0)), open_cells = List.filled(floor_count, List<Cell>())
  for floor in 0..floor_count {
    for i, is_inside in blobs(side, 0.54, edit rng) {
      if not is_inside { continue }
      cell = Cell { x: floor * (side + 1) + i % side, y: i / side }
      costs[cell.y * width + cell.x] = 1
      open_cells[floor].push(cell)
    }
  }

  // No cell is used twice, so no two links share a start.
  for edit cells in open_cells { rng.shuffle(edit cells) }
  var links = List<Link>()
  for group in 0..link_count / 5 {
    lower = group % (floor_count - 1)
    var on_floors: List<Size> = [lower, lower + 1, lower + 1, lower]
    for _ in 0..4 { on_floors.push(rng.below(floor_count)) }
    cells = on_floors.map(floor => open_cells[floor].pop() else panic("a floor has too few tiles"))
    for (start, end, cost) in [(0, 1, 40), (1, 0, 25), (2, 3, 5), (4, 5, 100), (6, 7, 100)] {
      links.push(Link { start: cells[start], end: cells[end], cost })
    }
  }

  Grid.new(width, side, costs, movement, links)
}

// A room and its wall are this many tiles across.
const pitch = 13

// Square rooms, most of whose walls have a door.
fn rooms(side: Size, edit rng: Rng) -> List<u8> {
  var costs = List.filled_by(side * side, i => {
    if i % side % pitch == pitch - 1 or i / side % pitch == pitch - 1 { u8(0) } else { 1 }
  })

  for y in 0..=side - pitch by pitch {
    for x in 0..=side - pitch by pitch {
      if rng.chance(0.75) { costs[(y + rng.below(pitch - 1)) * side + x + pitch - 1] = 1 }
      if rng.chance(0.75) { costs[(y + pitch - 1) * side + x + rng.below(pitch - 1)] = 1 }
    }
  }

  costs
}

// Random noise, smoothed by letting each tile follow the majority around it.
fn blobs(side: Size, density: F64, edit rng: Rng) -> List<Bool> {
  var tiles = List.filled_by(side * side, _ => rng.chance(density))
  for _ in 0..5 {
    tiles = List.filled_by(side * side, i => {
      var votes = 0
      for y in max(i / side - 1, 0)..min(i / side + 2, side) {
        for x in max(i % side - 1, 0)..min(i % side + 2, side) { votes += Int(tiles[y * side + x]) }
      }

      votes >= 5
    })
  }

  tiles
}

// Grass, with round patches of ground that costs 2, 3 or 5 times as much.
fn patches(side: Size, edit rng: Rng) -> List<u8> {
  var costs = List.filled(side * side, u8(1))
  for _ in 0..side * side / 250 {
    (center_x, center_y, radius) = (rng.below(side), rng.below(side), rng.between(3, 12))
    cost = [u8(2), 3, 5][rng.below(3)]
    for y in max(center_y - radius, 0)..min(center_y + radius + 1, side) {
      for x in max(center_x - radius, 0)..min(center_x + radius + 1, side) {
        if (x - center_x).pow(2) + (y - center_y).pow(2) <= radius.pow(2) {
          costs[y * side + x] = cost
        }
      }
    }
  }

  costs
}

// Corridors of one tile's width, with exactly one way between any two places.
fn maze(side: Size, edit rng: Rng) -> List<u8> {
  var costs = List.filled(side * side, u8(0)), trail: List<(Int, Int)> = [(0, 0)]
  costs[0] = 1
  while trail.last() is some((x, y)) {
    unvisited = [(x + 2, y), (x - 2, y), (x, y + 2), (x, y - 2)].filter(((a, b)) => {
      0 <= a < side and 0 <= b < side and costs[b * side + a] == 0
    })

    if rng.choice(unvisited) is some((next_x, next_y)) {
      costs[(y + next_y) / 2 * side + (x + next_x) / 2] = 1
      costs[next_y * side + next_x] = 1
      trail.push((next_x, next_y))
    } else {
      _ = trail.pop()
    }
  }

  costs
}

// Two combs of plain floor whose teeth interlock. The tiles between them cost `barrier`.
pub fn combs(width: Size, height: Size, barrier: u8) -> Grid {
  costs = List.filled_by(width * height, tile => {
    (x, y) = (tile % width, tile / width)
    is_tooth = y % 4 == 0 and x < width - 2 or y % 4 == 2 and x > 1
    if x == 0 or x == width - 1 or is_tooth { 1 } else { barrier }
  })

  Grid.new(width, height, costs, :four_way)
}
