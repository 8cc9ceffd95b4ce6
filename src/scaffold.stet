// Holds a track up. It keeps count of the blocks in its pillars, and refuses a change that wouldn't
// stand. It only looks at the pieces over a change and in its rows, and never at the whole track.

part locality

import ./grid { Cell, Pose }
import ./piece { Piece, Placement }
import ./refusal { Refusal }
import ./rules { has_no_overlap, is_closed, is_joined, is_on_site, is_well_formed }
import ./shape { is_as_drawn }
import ./site { Count, Site, Supports, heights }
import ./stacks { Stacks, are_some_staying, is_just_over, staying }
import ./standing {
  Row, blocks_for, blocks_in, blocks_used, hangs, has_track_beneath, is_first_free,
  is_clear_and_above_floor, keeps_span, lower_end, stands, stands_on,
}

// It stands on the floor at `cell`, and holds up the piece at `position` in the track's placements.
pub data Pillar { position: Int, cell: Cell, blocks: Int }

// Its piece is raised, and it reaches that piece's lower end from the first cell that's free.
pub spec fn Pillar.is_true_of(self, placements: [Placement]) -> Bool {
  placements.get(@position) is some(placement)
    and @blocks == lower_end(placement)
    and @blocks > 0
    and is_first_free(placements, placement, @cell)
}

pub type Scaffold {
  pub readonly supports: Supports,
  pub readonly blocks_left: Count,
  stacks: Stacks,
}
  claim is_clear_and_above_floor(@stacks.pieces)
  claim keeps_span(@stacks.pieces, @supports.span)
  claim blocks_used(@stacks.pieces) + @blocks_left == @supports.blocks

// The pieces that it holds up, in no particular order.
pub spec fn Scaffold.pieces(self) -> [Placement] { @stacks.pieces }

// Holds up a loop that's on or above the floor, and doesn't overlap itself.
pub fn Scaffold.new(supports: Supports, placements: [Placement]) -> Scaffold fails Refusal {
  proved require is_clear_and_above_floor(placements) and is_joined(placements)
  claim succeeds == stands_on(placements, supports)
  claim if succeeds {
    result.supports == supports and result.pieces() == placements
  }

  var scaffold = Scaffold { supports, blocks_left: supports.blocks, stacks: Stacks() }
  scaffold.swap([], placements)
  scaffold
}

// Holds up `incoming` in place of `outgoing`, which has to leave another such loop. If that
// wouldn't stand, it changes nothing.
pub fn Scaffold.swap(edit self, outgoing: [Placement], incoming: [Placement]) fails Refusal {
  proved require can_swap(@pieces(), outgoing, incoming)

  spec before = (old self).pieces()
  spec after = swapped(before, outgoing, incoming)
  claim succeeds == stands_on(after, @supports)
  claim @supports == old @supports
  claim if succeeds { @pieces() == after } else { is_permutation(@pieces(), before) }
  claim never panics except [grid.Cell.neighbor]

  // Of the pieces that stay, only these can gain or lose a pillar.
  var overhead = List<Placement>()
  @stacks.find_overhead(outgoing, outgoing, edit overhead)
  @stacks.find_overhead(incoming, outgoing, edit overhead)
  proof only_overhead_changes(overhead, before, outgoing, incoming)
  proof blocks_add_up(overhead, before, outgoing, incoming)
  had_pillars = overhead.filter(placement => not @hangs(placement))
  prove every placement in had_pillars { after.has(placement) }
  at_hand = @blocks_left + blocks_under(@stacks, outgoing) + blocks_under(@stacks, overhead)

  // A swap within a row that adds no piece to it needn't measure it. Where rows are thousands of
  // pieces long, that's nearly every swap.
  keeps_its_row = incoming.size <= outgoing.size and outgoing.all(placement => @hangs(placement))

  @stacks.remove(outgoing)
  @stacks.add(incoming)
  needed = blocks_under(@stacks, incoming) + blocks_under(@stacks, overhead)
  too_long = find_long_row(@stacks, had_pillars, @supports.span)
    else if keeps_its_row { none } else { find_long_row(@stacks, incoming, @supports.span) }
  prove if too_long is none { keeps_span(after, @supports.span) } by {
    span_is_kept(overhead, before, outgoing, incoming, @supports.span)
  }

  if too_long is none and needed <= at_hand {
    @blocks_left = Int(at_hand - needed)
    return
  }

  @stacks.remove(incoming)
  @stacks.add(outgoing)
  proof undoing_restores(before, outgoing, incoming)
  proof standing.order_is_ignored(@stacks.pieces, before)
  if too_long is some(cell) { fail :span_too_long(cell) }
  fail :too_few_blocks
}

// Returns how many blocks these pieces' pillars take, which can be more than an Int holds.
fn blocks_under(stacks: Stacks, run: [Placement]) -> i128 {
  claim result == blocks_in(stacks.pieces, run)
  claim never panics

  // So a few of these can be added up without overflow.
  claim -(1 << 120) < result < (1 << 120)

  var total: i128 = 0
  for at, placement in run {
    invariant total == blocks_in(stacks.pieces, run[..at]) and total.abs() <= at * (1 << 63)

    if not stacks.hangs(placement) { total += heights(placement).low }
  }

  total
}

// Returns a cell of one of these pieces that hangs in a row of more than the span.
fn find_long_row(stacks: Stacks, run: [Placement], span: Count) -> Cell? {
  proved require is_clear_and_above_floor(stacks.pieces)
    and every placement in run { stacks.pieces.has(placement) }
  claim if result is none {
    every placement in run { is_within_span(stacks.pieces, placement, span) }
  } else {
    not keeps_span(stacks.pieces, span)
  }

  for at, placement in run {
    if not stacks.hangs(placement) { continue }

    // Its row has just been measured.
    if at > 0 and run[at - 1].exit == placement.entry and stacks.hangs(run[at - 1]) {
      proof shares_its_row(stacks.pieces, run[at - 1], placement, span)
      continue
    }

    before = stacks.hanging_before(placement.entry, span)
    after = stacks.hanging_after(placement.exit, span - before)
    if before + after == span {
      proof row_is_too_long(stacks.pieces, placement, span, before, after)
      return placement.entry.cell
    }

    proof row_fits(stacks.pieces, placement, span, before, after)
  }

  none
}

pub fn Scaffold.hangs(self, placement: Placement) -> Bool {
  claim result == hangs(@pieces(), placement)

  @stacks.hangs(placement)
}

pub fn Scaffold.has_overpass(self) -> Bool { @stacks.has_overpass() }

// Returns the pillar of the piece at this position, unless it's on the floor or hangs.
pub fn Scaffold.pillar_of(self, placement: Placement, position: Int) -> Pillar? {
  claim (result is none) == (lower_end(placement) == 0 or hangs(@pieces(), placement))
  claim if result is some(pillar) {
    pillar.position == position
      and pillar.blocks == lower_end(placement)
      and is_first_free(@pieces(), placement, pillar.cell)
  }

  blocks = heights(placement).low
  if blocks == 0 { return none }
  Pillar { position, cell: try @stacks.free_cell(placement), blocks }
}
