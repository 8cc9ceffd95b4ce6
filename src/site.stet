// Where track may go, and how close it may come to other track.

import ./grid { Pose }
import ./piece { Piece, Placement }
import ./rules { fits_32_bits, is_on_site }
import ./shape { has_cells_of, has_exit_of }

// The whole numbers from `low` to `high`, including both. An end that's left out is open.
pub data Span { low: Int = Int.min_value(), high: Int = Int.max_value() }

pub fn Span.has(self, number: Int) -> Bool { @low <= number <= @high }

// With no clearance at all, two pieces could be in the same place.
pub type Clearance = Int where it >= 1

pub type Count = Int where it >= 0

// What holds raised track up. Pillars are built on a floor at height 0.
pub data Supports {
  // A pillar takes one of these for each unit of its height.
  blocks: Count,
  // The most pieces in a row that may hang from their neighbors, with no pillar of their own.
  span: Count = 1,
}

pub data Site {
  // How far one piece has to be above another that it shares a cell with, in the units of a rise.
  clearance: Clearance = 1,
  x: Span = Span {},
  y: Span = Span {},
  height: Span = Span {},
  // With none, track needs nothing to hold it up.
  supports: Supports? = none,
}

// Returns the heights that track may have. With supports, none of them is below the floor.
internal fn Site.levels(self) -> Span {
  if @supports is none { @height } else { Span { low: max(@height.low, 0), high: @height.high } }
}

// Says whether it's bounded in any direction but up and down.
internal fn Site.has_edges(self) -> Bool { @x != Span {} or @y != Span {} }

// Returns the heights of the piece's lower and upper end. It's taken to fill all that's between
// them on each of its cells, since nothing says where along the piece it climbs.
pub fn heights(placement: Placement) -> Span {
  (entry, exit) = (placement.entry.height, placement.exit.height)
  Span { low: min(entry, exit), high: max(entry, exit) }
}

internal fn Site.contains(self, placement: Placement) -> Bool {
  claim result == is_on_site(placement, self)

  @levels().has(placement.entry.height)
    and @levels().has(placement.exit.height)
    and placement.cells.all(cell => @x.has(cell.x) and @y.has(cell.y))
}

// Says whether the piece would fit somewhere on the empty site, facing one way or another.
internal fn Site.has_room_for(self, piece: Piece) -> Bool {
  // No piece that could be laid is ruled out.
  claim every laid: Placement {
    if has_cells_of(laid, piece) and has_exit_of(laid, piece) and is_on_site(laid, self) { result }
  }

  length = extent(piece.footprint.map(cell => cell.x))
  breadth = extent(piece.footprint.map(cell => cell.y))
  fits_as_drawn = @x.can_hold(length) and @y.can_hold(breadth)
  fits_turned = @x.can_hold(breadth) and @y.can_hold(length)
  (fits_as_drawn or fits_turned) and @levels().can_hold(piece.rise.abs())
}

// Says whether it has two numbers that are this far apart.
fn Span.can_hold(self, distance: Int) -> Bool { i128(@high) - i128(@low) >= distance }

// Returns how far apart the lowest and the highest are.
fn extent(coordinates: [Int]) -> Int {
  (some(low), some(high)) = (coordinates.min(), coordinates.max()) else panic("a piece has cells")
  high - low
}

// Starting beyond 32 bits could make a coordinate overflow, even on a site with no bounds.
internal fn is_in_range(start: Pose) -> Bool {
  claim result
    == every number in [start.cell.x, start.cell.y, start.height] { fits_32_bits(number) }

  [start.cell.x, start.cell.y, start.height].all(number => i32.of(number) is not none)
}
