// Why a loop can't be laid, or a swap can't be made.

import ./grid { Cell, Pose }
import ./piece { Step }

pub type Refusal =
  | no_pieces
  // The kit doesn't list this piece, or it can't be laid exit first.
  | bad_step(Step)
  // The track has no such run to swap.
  | no_such_run
  // The run ends here, and not where it had to.
  | does_not_close(Pose)
  // There aren't enough of the piece with this name.
  | out_of_stock(Text)
  | out_of_bounds
  // Two pieces would share this cell without the clearance.
  | overlap(Cell)
  // More pieces than the span would hang in a row, and one of them is on this cell.
  | span_too_long(Cell)
  | too_few_blocks

pub Refusal is Shown {
  fn text(self) -> Text {
    match self {
      :no_pieces => "a run needs at least one piece"
      :bad_step(step) => "the kit has no piece {step.piece} that can be laid that way"
      :no_such_run => "the track has no such run"
      :does_not_close(end) => {
        "the track doesn't close: it ends at ({end.cell.x}, {end.cell.y}), "
          + "heading {end.heading.name} at height {end.height}"
      }
      :out_of_stock(name) => "there aren't enough of {name}"
      :out_of_bounds => "the track would leave the site"
      :overlap(cell) => "track would overlap without clearance at ({cell.x}, {cell.y})"
      :span_too_long(cell) => "too many pieces would hang in a row at ({cell.x}, {cell.y})"
      :too_few_blocks => "there aren't enough blocks for the pillars"
    }
  }
}
