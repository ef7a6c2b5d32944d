// Tables of the best first move between every pair of cells on a fixed tile map.

pub module

import ./grid

pub type BadGrid = grid.BadGrid
pub type Cell = grid.Cell
pub type Direction = grid.Direction
pub type Grid = grid.Grid
pub type Movement = grid.Movement
