// Holds a track up. It keeps count of the blocks in its pillars, and refuses a change that wouldn't
// stand. It only looks at the pieces around a change, so that takes no longer as the track grows.

import ./grid { Cell }
import ./piece { Placement }
import ./refusal { Refusal }
import ./site { Count, Supports, heights }
import ./stacks { Stacks }

// It stands on the floor at `cell`, and holds up the piece at `position` in the track's placements.
pub data Pillar { position: Int, cell: Cell, blocks: Int }

pub type Scaffold { span: Count, pub readonly blocks_left: Count, stacks: Stacks }

// Holds up a loop that's on or above the floor, and doesn't overlap itself.
pub fn Scaffold.new(supports: Supports, placements: [Placement]) -> Scaffold fails Refusal {
  var scaffold = Scaffold { span: supports.span, blocks_left: supports.blocks, stacks: Stacks() }
  scaffold.replace([], placements)
  scaffold
}

// Holds up `incoming` in place of `outgoing`, which has to leave another such loop. If that
// wouldn't stand, it changes nothing.
pub fn Scaffold.replace(edit self, outgoing: [Placement], incoming: [Placement]) fails Refusal {
  // Of the pieces that stay, only these can gain or lose a pillar.
  var overhead = List<Placement>()
  @stacks.find_overhead(outgoing, outgoing, edit overhead)
  @stacks.find_overhead(incoming, outgoing, edit overhead)
  had_pillars = overhead.filter(placement => not @hangs(placement))
  at_hand = @blocks_left + blocks_under(@stacks, outgoing) + blocks_under(@stacks, overhead)

  // A swap within a row that adds no piece to it needn't measure it. Where rows are thousands of
  // pieces long, that's nearly every swap.
  keeps_its_row = incoming.size <= outgoing.size and outgoing.all(placement => @hangs(placement))

  @stacks.remove(outgoing)
  @stacks.add(incoming)
  needed = blocks_under(@stacks, incoming) + blocks_under(@stacks, overhead)
  too_long = find_long_row(@stacks, had_pillars, @span)
    else if keeps_its_row { none } else { find_long_row(@stacks, incoming, @span) }
  if too_long is none and needed <= at_hand {
    @blocks_left = Int(at_hand - needed)
    return
  }

  @stacks.remove(incoming)
  @stacks.add(outgoing)
  if too_long is some(cell) { fail :span_too_long(cell) }
  fail :too_few_blocks
}

// Returns how many blocks these pieces' pillars take, which can be more than an Int holds.
fn blocks_under(stacks: Stacks, run: [Placement]) -> i128 {
  run.sum(placement => i128(if stacks.hangs(placement) { 0 } else { heights(placement).low }))
}

// Returns a cell of one of these pieces that hangs in a row of more than the span.
fn find_long_row(stacks: Stacks, run: [Placement], span: Count) -> Cell? {
  for at, placement in run {
    if not stacks.hangs(placement) { continue }

    // Its row has just been measured.
    if at > 0 and run[at - 1].exit == placement.entry and stacks.hangs(run[at - 1]) { continue }

    before = stacks.hanging_before(placement.entry, span)
    after = stacks.hanging_after(placement.exit, span - before)
    if before + after == span { return placement.entry.cell }
  }

  none
}

pub fn Scaffold.hangs(self, placement: Placement) -> Bool { @stacks.hangs(placement) }

pub fn Scaffold.has_overpass(self) -> Bool { @stacks.has_overpass() }

// Returns the pillar of the piece at this position, unless it's on the floor or hangs.
pub fn Scaffold.pillar_of(self, placement: Placement, position: Int) -> Pillar? {
  blocks = heights(placement).low
  if blocks == 0 { return none }
  Pillar { position, cell: try @stacks.free_cell(placement), blocks }
}
