// Grows a small loop of track into an elaborate circuit, from a limited box of pieces.

pub module

import ./src/grid

pub type Turns = grid.Turns

pub type Cell = grid.Cell
pub type Heading = grid.Heading
pub type Pose = grid.Pose
