// Why it's enough to look at the pieces around a change. None of this runs.

part of scaffold

// The pieces that there are after a swap, in no particular order.
pub spec fn swapped(
  before: [Placement],
  outgoing: [Placement],
  incoming: [Placement],
) -> [Placement] {
  staying(before, outgoing) + incoming
}

// One run takes the place of another, or of nothing, and leaves a track that's clear and above the
// floor.
pub spec fn can_swap(before: [Placement], outgoing: [Placement], incoming: [Placement]) -> Bool {
  opaque
  is_clear_and_above_floor(swapped(before, outgoing, incoming))
    and every placement in outgoing { before.has(placement) and outgoing.count_of(placement) == 1 }
    and is_joined(outgoing)
    and is_joined(incoming)
    and (outgoing.is_empty()
      or (not incoming.is_empty()
        and incoming[0].entry == outgoing[0].entry
        and incoming[incoming.size - 1].exit == outgoing[outgoing.size - 1].exit))
}

proof fn undoing_restores(before: [Placement], outgoing: [Placement], incoming: [Placement]) {
  require is_clear_and_above_floor(before), can_swap(before, outgoing, incoming)
  claim is_permutation(staying(swapped(before, outgoing, incoming), incoming) + outgoing, before)
  claim is_permutation(staying(before, outgoing) + outgoing, before)

  after = swapped(before, outgoing, incoming)
  staying_counts(before, outgoing)
  staying_counts(after, incoming)
  prove every placement: Placement {
    before.count_of(placement) <= 1
      and after.count_of(placement) <= 1
      and outgoing.count_of(placement) <= before.count_of(placement)
  }
}

pub proof fn staying_counts(run: [Placement], leaving: [Placement]) {
  claim every placement: Placement {
    staying(run, leaving).count_of(placement)
      == if leaving.has(placement) { 0 } else { run.count_of(placement) }
  }
}

// Of the pieces that stay, none but those in `overhead` starts or stops hanging.
spec fn has_all_changes(
  overhead: [Placement],
  before: [Placement],
  outgoing: [Placement],
  incoming: [Placement],
) -> Bool {
  opaque
  are_some_staying(overhead, before, outgoing) and every placement in before {
    outgoing.has(placement)
      or overhead.has(placement)
      or hangs(before, placement) == hangs(swapped(before, outgoing, incoming), placement)
  }
}

proof fn only_overhead_changes(
  overhead: [Placement],
  before: [Placement],
  outgoing: [Placement],
  incoming: [Placement],
) {
  require can_swap(before, outgoing, incoming), are_some_staying(overhead, before, outgoing)
  require every upper in before {
    every lower in outgoing {
      not is_just_over(before, outgoing, upper, lower) or overhead.has(upper)
    }
  }

  require every upper in before {
    every lower in incoming {
      not is_just_over(before, outgoing, upper, lower) or overhead.has(upper)
    }
  }

  claim has_all_changes(overhead, before, outgoing, incoming)

  after = swapped(before, outgoing, incoming)
  prove every other: Placement {
    after.has(other) == ((before.has(other) and not outgoing.has(other)) or incoming.has(other))
  }

  prove every upper in before {
    if not outgoing.has(upper) and not overhead.has(upper) {
      every cell in upper.cells {
        has_track_beneath(before, upper, cell) == has_track_beneath(after, upper, cell)
      }
    }
  }
}

// So the count of blocks only changes by theirs, and by those of the two runs.
proof fn blocks_add_up(
  overhead: [Placement],
  before: [Placement],
  outgoing: [Placement],
  incoming: [Placement],
) {
  require is_clear_and_above_floor(before), can_swap(before, outgoing, incoming)
  require has_all_changes(overhead, before, outgoing, incoming)

  spec after = swapped(before, outgoing, incoming)
  claim blocks_used(after) - blocks_in(after, incoming) - blocks_in(after, overhead)
    == blocks_used(before) - blocks_in(before, outgoing) - blocks_in(before, overhead)
  claim blocks_used(after) >= 0

  kept = staying(before, outgoing)
  undoing_restores(before, outgoing, incoming)
  prove every placement in kept { kept.count_of(placement) == 1 }
  same_but_for_some(kept, overhead, before, after)
  prove every placement in after { blocks_for(after, placement) >= 0 }
}

proof fn same_but_for_some(
  kept: [Placement],
  changed: [Placement],
  before: [Placement],
  after: [Placement],
) {
  require every placement in kept { kept.count_of(placement) == 1 }
  require every placement in changed { changed.count_of(placement) == 1 and kept.has(placement) }
  require every placement in kept {
    changed.has(placement) or blocks_for(before, placement) == blocks_for(after, placement)
  }

  claim blocks_in(after, kept) - blocks_in(after, changed)
    == blocks_in(before, kept) - blocks_in(before, changed)

  others = staying(kept, changed)
  prove is_permutation(others + changed, kept)
  sum_same(
    others,
    placement => blocks_for(before, placement),
    placement => blocks_for(after, placement),
  )
}

// No row that this piece is in is longer than the span.
spec fn is_within_span(run: [Placement], placement: Placement, span: Int) -> Bool {
  opaque
  every row: Row {
    not (row.hangs_in(run) and row.pieces.has(placement)) or row.pieces.size <= span
  }
}

// That's so if the longest row before it and the longest after it leave room for it.
proof fn row_fits(run: [Placement], placement: Placement, span: Int, before: Int, after: Int) {
  require before + after < span
  require every row: Row {
    if row.hangs_in(run) and row.ends_at(placement.entry) { row.pieces.size <= before }
  }

  require every row: Row {
    if row.hangs_in(run) and row.starts_at(placement.exit) { row.pieces.size <= after }
  }

  claim is_within_span(run, placement, span)

  prove every row: Row {
    if row.hangs_in(run) and row.pieces.has(placement) { row.pieces.size <= span }
  } by {
    if row.pieces.find(placement) is some(at) {
      (head, tail) = (Row { pieces: row.pieces[..at] }, Row { pieces: row.pieces[at + 1..] })
      prove head.hangs_in(run) and head.ends_at(placement.entry)
      prove tail.hangs_in(run) and tail.starts_at(placement.exit)
    }
  }
}

proof fn row_is_too_long(
  run: [Placement],
  placement: Placement,
  span: Int,
  before: Int,
  after: Int,
) {
  require before + after >= span, run.has(placement), hangs(run, placement)
  require any row: Row {
    row.hangs_in(run) and row.ends_at(placement.entry) and row.pieces.size == before
  }

  require any row: Row {
    row.hangs_in(run) and row.starts_at(placement.exit) and row.pieces.size == after
  }

  claim not keeps_span(run, span)

  prove every head: Row {
    every tail: Row {
      if head.hangs_in(run)
          and head.ends_at(placement.entry)
          and tail.hangs_in(run)
          and tail.starts_at(placement.exit)
          and keeps_span(run, span) {
        head.pieces.size + tail.pieces.size < span
      }
    }
  } by {
    prove Row { pieces: head.pieces + [placement] + tail.pieces }.hangs_in(run)
  }
}

// Two hanging pieces that are joined are in the same row.
proof fn shares_its_row(run: [Placement], previous: Placement, placement: Placement, span: Int) {
  require is_clear_and_above_floor(run),
    run.has(previous),
    hangs(run, previous),
    previous.exit == placement.entry
  require is_within_span(run, previous, span)
  claim is_within_span(run, placement, span)

  prove every row: Row {
    if row.hangs_in(run) and row.pieces.has(placement) { row.pieces.size <= span }
  } by {
    if row.pieces.find(placement) is some(at) {
      if at == 0 {
        longer = Row { pieces: [previous] + row.pieces }
        prove longer.hangs_in(run) and longer.pieces.has(previous)
      }
    }
  }
}

// This many more pieces could hang just before the joint, and the span would be kept.
spec fn has_slack(run: [Placement], span: Int, joint: Pose, count: Int) -> Bool {
  opaque
  every row: Row {
    if row.hangs_in(run) and row.starts_at(joint) { count + row.pieces.size <= span }
  }
}

proof fn slack_goes_on(run: [Placement], span: Int, passed: Row, from: Pose, to: Pose, count: Int) {
  require passed.hangs_in(run),
    not passed.pieces.is_empty(),
    passed.starts_at(from),
    passed.ends_at(to)
  require has_slack(run, span, from, count)
  claim has_slack(run, span, to, count + passed.pieces.size)

  prove every row: Row {
    if row.hangs_in(run) and row.starts_at(to) {
      count + passed.pieces.size + row.pieces.size <= span
    }
  } by {
    longer = Row { pieces: passed.pieces + row.pieces }
    prove longer.hangs_in(run) and longer.starts_at(from)
  }
}

// If a hanging run is swapped for one that's no longer, then a row of that and of pieces that hung
// already has the slack that it would have had with the old run.
proof fn swap_keeps_slack(
  before: [Placement],
  outgoing: [Placement],
  incoming: [Placement],
  span: Int,
  row: [Placement],
) {
  require can_swap(before, outgoing, incoming), keeps_span(before, span)
  require 0 < incoming.size <= outgoing.size,
    every placement in outgoing { hangs(before, placement) }
  require not row.is_empty(), is_joined(row)
  require every placement in row {
    incoming.has(placement)
      or (before.has(placement) and not outgoing.has(placement) and hangs(before, placement))
  }

  spec (last, end) = (row[row.size - 1], incoming[incoming.size - 1].exit)
  claim incoming.has(last) or has_slack(before, span, last.exit, row.size)
  claim every at, added in incoming {
    added != last or has_slack(before, span, end, row.size + incoming.size - 1 - at)
  }

  decreases row.size

  after = swapped(before, outgoing, incoming)
  standing.joints_are_unique(after)
  prove every added in incoming { after.has(added) }
  prove after.has(last)
  prove every joint: Pose { has_slack(before, span, joint, 0) }
  prove Row { pieces: outgoing }.hangs_in(before)
  if row.size > 1 {
    swap_keeps_slack(before, outgoing, incoming, span, row[..row.size - 1])
    prove after.has(row[row.size - 2]) and row[row.size - 2].exit == last.entry
  }

  prove if not incoming[1..].has(last) { has_slack(before, span, last.entry, row.size - 1) } by {
    if row.size > 1 and incoming.find(row[row.size - 2]) is some(at) {
      if at + 1 < incoming.size { prove incoming[at + 1] == last and incoming[1..][at] == last }
    }
  }

  if not incoming.has(last) {
    slack_goes_on(before, span, Row { pieces: [last] }, last.entry, last.exit, row.size - 1)
  }

  prove every at, added in incoming {
    if added == last {
      has_slack(before, span, end, row.size + incoming.size - 1 - at)
    }
  } by {
    if row.size == 1 {
      slack_goes_on(before, span, Row { pieces: outgoing }, incoming[0].entry, end, 0)
    } else if at == 0 {
      prove after.count_of(last) == 1
      prove incoming == [last] + incoming[1..]
      slack_goes_on(before, span, Row { pieces: outgoing }, last.entry, end, row.size - 1)
    } else {
      prove incoming[at - 1] == row[row.size - 2]
    }
  }
}

// So a row that's too long would have one of the pieces that were measured.
proof fn span_is_kept(
  overhead: [Placement],
  before: [Placement],
  outgoing: [Placement],
  incoming: [Placement],
  span: Int,
) {
  require can_swap(before, outgoing, incoming), keeps_span(before, span)
  require has_all_changes(overhead, before, outgoing, incoming)

  spec after = swapped(before, outgoing, incoming)

  require every placement in overhead {
    hangs(before, placement) or is_within_span(after, placement, span)
  }

  require (every added in incoming { is_within_span(after, added, span) })
    or (incoming.size <= outgoing.size and every placement in outgoing { hangs(before, placement) })

  claim keeps_span(after, span)

  prove Row { pieces: [] }.hangs_in(before)
  prove every row: Row {
    if row.hangs_in(after) and row.pieces.size > span { false }
  } by {
    prove every placement in row.pieces {
      incoming.has(placement)
        or (before.has(placement) and not outgoing.has(placement) and hangs(before, placement))
    }

    if any added in incoming { not is_within_span(after, added, span) } {
      swap_keeps_slack(before, outgoing, incoming, span, row.pieces)
    }
  }
}

// There's a scaffold just if the site has supports, and it holds up these very pieces on them.
pub spec fn is_scaffold_of(scaffold: Scaffold?, run: [Placement], bounds: Site) -> Bool {
  opaque
  held = scaffold else return bounds.supports is none
  bounds.supports == held.supports and is_permutation(held.pieces(), run)
}

// What a scaffold knows of its pieces is true of the track.
pub proof fn scaffold_holds_up(scaffold: Scaffold?, run: [Placement], bounds: Site) {
  require is_scaffold_of(scaffold, run, bounds)
  claim stands(run, bounds)
  claim (scaffold is none) == (bounds.supports is none)
  claim if scaffold is some(held) {
    bounds.supports == held.supports
      and blocks_used(run) + held.blocks_left == held.supports.blocks
      and every placement in run { hangs(held.pieces(), placement) == hangs(run, placement) }
      and every placement in run {
        every cell: Cell {
          is_first_free(held.pieces(), placement, cell) == is_first_free(run, placement, cell)
        }
      }
  }

  if scaffold is some(held) { standing.order_is_ignored(held.pieces(), run) }
}

// A track's placements before and after a swap, and those that are in both.
pub spec data Change {
  before: List<Placement>,
  kept: List<Placement>,
  after: List<Placement>,
  site: Site,
}

// With supports, it's a swap of the one run for the other, apart from the order of the pieces.
pub spec fn Change.is_swap_of(self, outgoing: [Placement], incoming: [Placement]) -> Bool {
  opaque
  @site.supports is none
    or (can_swap(@before, outgoing, incoming)
      and is_permutation(swapped(@before, outgoing, incoming), @after))
}

pub proof fn change_is_a_swap(
  run: [Placement],
  first: Int,
  gap_start: Int,
  gap_end: Int,
  incoming: [Placement],
  pieces: [Piece],
  bounds: Site,
) {
  require 0 <= first <= gap_start < gap_end <= run.size, first == 0 or gap_end == run.size

  spec outgoing = run[gap_start..gap_end] + run[..first]
  spec whole = run[first..gap_start] + incoming + run[gap_end..]

  require is_closed(run), every kind in pieces { is_well_formed(kind) }
  require has_no_overlap(run, bounds.clearance), has_no_overlap(whole, bounds.clearance)
  require every kept in run { is_as_drawn(kept, pieces) and is_on_site(kept, bounds) }
  require every added in incoming { is_as_drawn(added, pieces) and is_on_site(added, bounds) }
  require not incoming.is_empty(), is_joined(incoming), incoming[0].entry == outgoing[0].entry
  require incoming[incoming.size - 1].exit == outgoing[outgoing.size - 1].exit

  spec rest = run[first..gap_start] + run[gap_end..]
  claim Change { before: run, kept: rest, after: whole, site: bounds }.is_swap_of(
    outgoing, incoming,
  )

  if bounds.supports is none { return }
  standing.track_is_clear_and_above_floor(run, pieces, bounds.clearance)
  standing.track_is_clear_and_above_floor(whole, pieces, bounds.clearance)
  swap_counts(run, first, gap_start, gap_end, incoming)
  standing.order_is_ignored(swapped(run, outgoing, incoming), whole)
}

proof fn swap_counts(
  run: [Placement],
  first: Int,
  gap_start: Int,
  gap_end: Int,
  incoming: [Placement],
) {
  require 0 <= first <= gap_start < gap_end <= run.size, is_clear_and_above_floor(run)

  spec outgoing = run[gap_start..gap_end] + run[..first]
  claim is_permutation(
    swapped(run, outgoing, incoming),
    run[first..gap_start] + incoming + run[gap_end..],
  )
  claim every placement in outgoing { run.has(placement) and outgoing.count_of(placement) == 1 }

  staying_counts(run, outgoing)
  prove run == run[..first] + run[first..gap_start] + run[gap_start..gap_end] + run[gap_end..]
  prove every placement: Placement { run.count_of(placement) <= 1 }
  prove every placement: Placement {
    run.count_of(placement)
      == outgoing.count_of(placement)
        + run[first..gap_start].count_of(placement)
        + run[gap_end..].count_of(placement)
  }
}

// So the track's scaffold can make it, and is then the scaffold of the new track.
pub proof fn scaffold_can_swap(
  held: Scaffold,
  change: Change,
  outgoing: [Placement],
  incoming: [Placement],
) {
  require is_scaffold_of(held, change.before, change.site), change.is_swap_of(outgoing, incoming)

  spec after = swapped(held.pieces(), outgoing, incoming)
  claim can_swap(held.pieces(), outgoing, incoming) and is_permutation(after, change.after)
  claim stands_on(after, held.supports) == stands(change.after, change.site)

  standing.order_is_ignored(after, swapped(change.before, outgoing, incoming))
  standing.order_is_ignored(after, change.after)
}
