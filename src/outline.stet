// The room that a run takes up, and where a site has that much.

import ./grid { Cell, Heading, Pose, origin }
import ./piece { Placement }
import ./rules { is_high_enough }
import ./site { Site, Span, is_in_range }

// The smallest box around a run that starts at the origin.
pub type Outline { x: Span, y: Span, height: Span }
  claim @x.low <= @x.high and @y.low <= @y.high and @height.low <= @height.high

// If the origin is moved to `start`, this cell lands on the site.
pub spec fn lands_on(site: Site, start: Pose, x: Int, y: Int) -> Bool {
  (east, north) = match start.heading {
    :east => (x, y)
    :north => (-y, x)
    :west => (-x, -y)
    :south => (y, -x)
  }

  site.x.low <= start.cell.x + east <= site.x.high
    and site.y.low <= start.cell.y + north <= site.y.high
}

// So do this piece's cells, and both of its ends.
pub spec fn piece_lands_on(site: Site, start: Pose, placement: Placement) -> Bool {
  is_high_enough(start.height + min(placement.entry.height, placement.exit.height), site)
    and start.height + max(placement.entry.height, placement.exit.height) <= site.height.high
    and every cell in placement.cells { lands_on(site, start, cell.x, cell.y) }
}

// So does all of this box.
pub spec fn Outline.fits(self, site: Site, start: Pose) -> Bool {
  opaque
  is_high_enough(start.height + @height.low, site)
    and start.height + @height.high <= site.height.high
    and lands_on(site, start, @x.low, @y.low)
    and lands_on(site, start, @x.high, @y.high)
}

// Returns the outline of a run that has no pieces yet.
pub fn Outline.new() -> Outline {
  zero = Span { low: 0, high: 0 }
  Outline { x: zero, y: zero, height: zero }
}

// Returns the outline once these pieces have been added to the run.
pub fn Outline.around(self, run: [Placement]) -> Outline {
  claim every site: Site {
    every start: Pose {
      result.fits(site, start)
        == (@fits(site, start)
          and every placement in run { piece_lands_on(site, start, placement) })
    }
  }

  var outline = self
  for placement in run { outline = outline.including(placement) }

  outline
}

pub fn Outline.including(self, placement: Placement) -> Outline {
  claim every site: Site {
    every start: Pose {
      result.fits(site, start) == (@fits(site, start) and piece_lands_on(site, start, placement))
    }
  }

  var x = @x, y = @y
  for at, cell in placement.cells {
    invariant x.low <= x.high and y.low <= y.high
    invariant every site: Site {
      every start: Pose {
        (lands_on(site, start, x.low, y.low) and lands_on(site, start, x.high, y.high))
          == (lands_on(site, start, @x.low, @y.low)
            and lands_on(site, start, @x.high, @y.high)
            and every done in placement.cells[..at] { lands_on(site, start, done.x, done.y) })
      }
    }

    (x, y) = (widened(x, cell.x), widened(y, cell.y))
  }

  Outline { x, y, height: widened(widened(@height, placement.entry.height), placement.exit.height) }
}

fn widened(span: Span, number: Int) -> Span {
  Span { low: min(span.low, number), high: max(span.high, number) }
}

// Says whether this start puts the whole run on the site.
pub fn Outline.can_start_at(self, site: Site, start: Pose) -> Bool {
  claim result == @fits(site, start)

  turns = origin.heading.turns_to(start.heading)
  corner = Cell { x: @x.low, y: @y.low }.carried(origin.cell, start.cell, turns)
  opposite = Cell { x: @x.high, y: @y.high }.carried(origin.cell, start.cell, turns)
  site.levels().low <= start.height + @height.low
    and start.height + @height.high <= site.height.high
    and site.x.has(corner.x)
    and site.x.has(opposite.x)
    and site.y.has(corner.y)
    and site.y.has(opposite.y)
}

// A loop is put this many cells from the site's edges where there's room. In a corner, it would
// have few ways to grow, and with bends alone it would have none.
const edge_margin = 16

// Returns a start that fits in 32 bits and puts the whole run on the site, if there is one. The
// run's lowest point is then as near to height 0 as it can be.
pub fn Outline.start_on(self, site: Site) -> Pose? {
  claim if result is some(start) { is_in_range(start) and @fits(site, start) }
  claim every start: Pose {
    if is_in_range(start) and @fits(site, start) { result is not none }
  }

  // Above a floor, that's as low as it can be.
  claim every start: Pose {
    if site.supports is not none and is_in_range(start) and @fits(site, start) {
      result is some(lowest) and lowest.height <= start.height
    }
  }

  heights = try starts_within(site.levels(), @height.low, @height.high)
  height = (-@height.low).clamp(heights.low, heights.high)
  for heading in Heading.all {
    turns = origin.heading.turns_to(heading)
    corner = Cell { x: @x.low, y: @y.low }.carried(origin.cell, origin.cell, turns)
    opposite = Cell { x: @x.high, y: @y.high }.carried(origin.cell, origin.cell, turns)
    xs = starts_within(site.x, corner.x, opposite.x) else continue
    ys = starts_within(site.y, corner.y, opposite.y) else continue
    return Pose { cell: Cell { x: clear_of_edges(xs), y: clear_of_edges(ys) }, heading, height }
  }

  none
}

// Returns the 32-bit numbers that stay within `bounds` when either `a` or `b` is added to them.
fn starts_within(bounds: Span, a: Int, b: Int) -> Span? {
  low = max(i128(bounds.low) - min(a, b), i128(i32.min_value()))
  high = min(i128(bounds.high) - max(a, b), i128(i32.max_value()))
  if low <= high { Span { low: Int(low), high: Int(high) } } else { none }
}

// Returns the number nearest to 0 that keeps the margin from both ends, or else the middle one.
fn clear_of_edges(span: Span) -> Int {
  margin = min(edge_margin, (span.high - span.low) / 2)
  0.clamp(span.low + margin, span.high - margin)
}
