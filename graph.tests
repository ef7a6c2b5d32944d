import random
import ./grid { Movement }
import ./model

test "the allowed moves are the model's" (movement: Movement, seed: Int) {
  var rng = random.new(seed)
  grid = model.random_grid(rng.between(1, 6), rng.between(1, 6), movement, edit rng)
  for tile in 0..grid.costs.size {
    for direction in 0..8 {
      expect ((allowed_moves(grid, tile) >> direction) & 1 == 1)
        == (model.try_move(grid, tile, direction) is not none)
    }
  }
}
