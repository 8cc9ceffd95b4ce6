// Grows a small loop of track into an elaborate circuit, from a limited box of pieces.

pub module

import ./src/grid
import ./src/kit
import ./src/piece
import ./src/refusal
import ./src/site
import ./src/track

pub type Cell = grid.Cell
pub type Heading = grid.Heading
pub type Pose = grid.Pose

pub type Connector = piece.Connector
pub type Piece = piece.Piece
pub type Placement = piece.Placement
pub type Step = piece.Step

pub type Kit = kit.Kit
pub type KitError = kit.KitError

pub type Clearance = site.Clearance
pub type Site = site.Site
pub type Span = site.Span

pub type Refusal = refusal.Refusal
pub type Track = track.Track
