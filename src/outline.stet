// The room that a run takes up, and where a site has that much.

import ./grid { Cell, Heading, Pose, origin }
import ./piece { Placement }
import ./site { Site, Span }

// The smallest box around a run that starts at the origin.
pub data Outline { x: Span = only_zero, y: Span = only_zero, height: Span = only_zero }

const only_zero = Span { low: 0, high: 0 }

// Returns the outline once these pieces have been added to the run.
pub fn Outline.around(self, run: [Placement]) -> Outline {
  var outline = self
  for placement in run {
    outline.height = widened(outline.height, placement.exit.height)
    for cell in placement.cells {
      outline.x = widened(outline.x, cell.x)
      outline.y = widened(outline.y, cell.y)
    }
  }

  outline
}

fn widened(span: Span, number: Int) -> Span {
  Span { low: min(span.low, number), high: max(span.high, number) }
}

// A loop is put this many cells from the site's edges where there's room. In a corner, it would
// have few ways to grow, and with bends alone it would have none.
const edge_margin = 16

// Returns a start that fits in 32 bits and puts the whole run on the site, if there is one. The
// run's lowest point is then as near to height 0 as it can be.
pub fn Outline.start_on(self, site: Site) -> Pose? {
  heights = try starts_within(site.height, @height.low, @height.high)
  height = (-@height.low).clamp(heights.low, heights.high)
  for heading in Heading.all {
    turns = origin.heading.turns_to(heading)
    corner = Cell { x: @x.low, y: @y.low }.carried(origin.cell, origin.cell, turns)
    opposite = Cell { x: @x.high, y: @y.high }.carried(origin.cell, origin.cell, turns)
    xs = starts_within(site.x, corner.x, opposite.x) else continue
    ys = starts_within(site.y, corner.y, opposite.y) else continue
    return Pose { cell: Cell { x: clear_of_edges(xs), y: clear_of_edges(ys) }, heading, height }
  }

  none
}

// Returns the 32-bit numbers that stay within `bounds` when either `a` or `b` is added to them.
fn starts_within(bounds: Span, a: Int, b: Int) -> Span? {
  low = max(i128(bounds.low) - min(a, b), i128(i32.min_value()))
  high = min(i128(bounds.high) - max(a, b), i128(i32.max_value()))
  if low <= high { Span { low: Int(low), high: Int(high) } } else { none }
}

// Returns the number nearest to 0 that keeps the margin from both ends, or else the middle one.
fn clear_of_edges(span: Span) -> Int {
  margin = min(edge_margin, (span.high - span.low) / 2)
  0.clamp(span.low + margin, span.high - margin)
}
