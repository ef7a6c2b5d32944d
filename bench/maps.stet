// Makes square maps of the kinds that games have. The same arguments always give the same map.

import firststep { Grid, Movement }
import random { Rng }

pub type Kind = open | forest | rooms | caves | maze | swamp | patches | noise

pub fn generate(kind: Kind, side: Size, movement: Movement) -> Grid {
  var rng = random.new(1)
  costs = match kind {
    :open => List.filled(side * side, u8(1))
    :forest => List.filled_by(side * side, _ => u8(Int(rng.chance(0.85))))
    :rooms => rooms(side, edit rng)
    :caves => blobs(side, 0.54, edit rng).map(is_inside => u8(Int(is_inside)))
    :maze => maze(side, edit rng)
    :swamp => blobs(side, 0.5, edit rng).map(is_inside => if is_inside { u8(1) } else { 3 })
    :patches => patches(side, edit rng)
    :noise => List.filled_by(side * side, _ => u8(rng.between(1, 255)))
  }

  Grid.new(side, side, costs, movement)
}

// A room and its wall are this many tiles across.
const pitch = 13

// Square rooms, most of whose walls have a door.
fn rooms(side: Size, edit rng: Rng) -> List<u8> {
  var costs = List.filled_by(side * side, i => {
    if i % side % pitch == pitch - 1 or i / side % pitch == pitch - 1 { u8(0) } else { 1 }
  })

  for y in 0..=side - pitch by pitch {
    for x in 0..=side - pitch by pitch {
      if rng.chance(0.75) { costs[(y + rng.below(pitch - 1)) * side + x + pitch - 1] = 1 }
      if rng.chance(0.75) { costs[(y + pitch - 1) * side + x + rng.below(pitch - 1)] = 1 }
    }
  }

  costs
}

// Random noise, smoothed by letting each tile follow the majority around it.
fn blobs(side: Size, density: F64, edit rng: Rng) -> List<Bool> {
  var tiles = List.filled_by(side * side, _ => rng.chance(density))
  for _ in 0..5 {
    tiles = List.filled_by(side * side, i => {
      var votes = 0
      for y in max(i / side - 1, 0)..min(i / side + 2, side) {
        for x in max(i % side - 1, 0)..min(i % side + 2, side) { votes += Int(tiles[y * side + x]) }
      }

      votes >= 5
    })
  }

  tiles
}

// Grass, with round patches of ground that costs 2, 3 or 5 times as much.
fn patches(side: Size, edit rng: Rng) -> List<u8> {
  var costs = List.filled(side * side, u8(1))
  for _ in 0..side * side / 250 {
    (center_x, center_y, radius) = (rng.below(side), rng.below(side), rng.between(3, 12))
    cost = [u8(2), 3, 5][rng.below(3)]
    for y in max(center_y - radius, 0)..min(center_y + radius + 1, side) {
      for x in max(center_x - radius, 0)..min(center_x + radius + 1, side) {
        if (x - center_x).pow(2) + (y - center_y).pow(2) <= radius.pow(2) {
          costs[y * side + x] = cost
        }
      }
    }
  }

  costs
}

// Corridors of one tile's width, with exactly one way between any two places.
fn maze(side: Size, edit rng: Rng) -> List<u8> {
  var costs = List.filled(side * side, u8(0)), trail: List<(Int, Int)> = [(0, 0)]
  costs[0] = 1
  while trail.last() is some((x, y)) {
    unvisited = [(x + 2, y), (x - 2, y), (x, y + 2), (x, y - 2)].filter(((a, b)) => {
      0 <= a < side and 0 <= b < side and costs[b * side + a] == 0
    })

    if rng.choice(unvisited) is some((next_x, next_y)) {
      costs[(y + next_y) / 2 * side + (x + next_x) / 2] = 1
      costs[next_y * side + next_x] = 1
      trail.push((next_x, next_y))
    } else {
      _ = trail.pop()
    }
  }

  costs
}
