// Why a swap that only checks what comes in is made exactly when the whole loop would keep the
// rules. None of this runs.

import ./piece { Piece, Placement }
import ./rules {
  clears_all, count_used, has_no_overlap, is_allowed, is_closed, is_joined, is_legal, is_on_site,
  is_well_formed, loop_after_swap,
}
import ./scaffold { Change }
import ./shape { is_as_drawn }
import ./site { Site }

// What it does to a loop to put `incoming` in place of the `count` pieces from `at` on.
pub spec fn change_of(
  run: [Placement],
  at: Int,
  count: Int,
  incoming: [Placement],
  bounds: Site,
) -> Change {
  require 0 <= at < run.size, 1 <= count <= run.size

  Change {
    before: run,
    kept: loop_after_swap(run, at, count, []),
    after: loop_after_swap(run, at, count, incoming),
    site: bounds,
  }
}

// All that a track's indexes need to know of a swap. They take no account of the pieces' order.
pub spec fn is_ready_to_index(
  change: Change,
  outgoing: [Placement],
  incoming: [Placement],
) -> Bool {
  clearance = change.site.clearance
  is_clear = has_no_overlap(incoming, clearance)
    and every other in change.kept { clears_all(other, incoming, clearance) }
  every placement: Placement {
    change.before.has(placement) == (change.kept.has(placement) or outgoing.has(placement))
      and change.after.has(placement) == (change.kept.has(placement) or incoming.has(placement))
  }
    and every other in change.kept { clears_all(other, outgoing, clearance) }
    and has_no_overlap(change.after, clearance) == is_clear
    and (not is_clear or change.is_swap_of(outgoing, incoming))
}

// That's so of any run that's laid on the site, between the same two joints as the one that comes
// out.
pub proof fn swap_is_sound(
  run: [Placement],
  at: Int,
  count: Int,
  incoming: [Placement],
  pieces: [Piece],
  bounds: Site,
) {
  require 0 <= at < run.size, 1 <= count <= run.size

  spec (first, gap_end) = (max(at + count - run.size, 0), min(at + count, run.size))
  spec outgoing = run[at..gap_end] + run[..first]
  spec change = change_of(run, at, count, incoming, bounds)

  require is_closed(run),
    has_no_overlap(run, bounds.clearance),
    every kind in pieces { is_well_formed(kind) }
  require every kept in run { is_as_drawn(kept, pieces) and is_on_site(kept, bounds) }
  require every added in incoming { is_as_drawn(added, pieces) and is_on_site(added, bounds) }
  require not incoming.is_empty(), is_joined(incoming), incoming[0].entry == outgoing[0].entry
  require incoming[incoming.size - 1].exit == outgoing[count - 1].exit

  claim is_ready_to_index(change, outgoing, incoming)
  claim is_closed(change.after)
  claim every piece: Int {
    count_used(change.after, piece)
      == count_used(run, piece) + count_used(incoming, piece) - count_used(outgoing, piece)
  }

  swap_keeps_count(run, first, at, gap_end, incoming)
  prove run == run[..first] + run[first..at] + run[at..gap_end] + run[gap_end..]
  prove every kept in run[first..at] { clears_all(kept, outgoing, bounds.clearance) }
  prove every kept in run[gap_end..] { clears_all(kept, outgoing, bounds.clearance) }
  if has_no_overlap(incoming, bounds.clearance)
      and every other in change.kept { clears_all(other, incoming, bounds.clearance) } {
    swap_keeps_clear(run, first, at, gap_end, incoming, bounds.clearance)
    scaffold.change_is_a_swap(run, first, at, gap_end, incoming, pieces, bounds)
  }
}

// When all but `run[first..gap_start]` and `run[gap_end..]` is swapped for `incoming`, the count of
// each piece changes by what comes in, less what goes out.
proof fn swap_keeps_count(
  run: [Placement],
  first: Int,
  gap_start: Int,
  gap_end: Int,
  incoming: [Placement],
) {
  require 0 <= first <= gap_start <= gap_end <= run.size
  claim every piece: Int {
    outgoing = run[gap_start..gap_end] + run[..first]
    count_used(run[first..gap_start] + incoming + run[gap_end..], piece)
      == count_used(run, piece) + count_used(incoming, piece) - count_used(outgoing, piece)
  }

  prove run == run[..first] + run[first..gap_start] + run[gap_start..gap_end] + run[gap_end..]
}

// The same swap brings in no overlap, if what comes in clears itself and what stays.
proof fn swap_keeps_clear(
  run: [Placement],
  first: Int,
  gap_start: Int,
  gap_end: Int,
  incoming: [Placement],
  clearance: Int,
) {
  require 0 <= first <= gap_start <= gap_end <= run.size
  require has_no_overlap(run, clearance), has_no_overlap(incoming, clearance)
  require every kept in run[first..gap_start] { clears_all(kept, incoming, clearance) }
  require every kept in run[gap_end..] { clears_all(kept, incoming, clearance) }
  claim has_no_overlap(run[first..gap_start] + incoming + run[gap_end..], clearance)
}

// A swap only checks what comes in, and that passes if the whole loop would be legal.
pub proof fn legal_swap_passes_each_check(
  run: [Placement],
  at: Int,
  count: Int,
  pieces: [Piece],
  bounds: Site,
) {
  require 0 <= at < run.size, 1 <= count <= run.size, is_closed(run)

  spec (first, gap_end) = (max(at + count - run.size, 0), min(at + count, run.size))
  spec (kept, outgoing) = (run[first..at] + run[gap_end..], run[at..gap_end] + run[..first])
  claim every incoming: List<Placement> {
    if incoming.first()?.entry == run[at].entry
        and is_legal(loop_after_swap(run, at, count, incoming), pieces, bounds) {
      incoming[incoming.size - 1].exit == outgoing[count - 1].exit
        and every added in incoming { is_allowed(added.step, pieces) and is_on_site(added, bounds) }
        and every kind in 0..pieces.size {
          count_used(run, kind) + count_used(incoming, kind) - count_used(outgoing, kind)
            <= pieces[kind].quantity
        }
        and has_no_overlap(incoming, bounds.clearance)
        and every other in kept { clears_all(other, incoming, bounds.clearance) }
    }
  } by {
    part_of_legal_loop(run[first..at], incoming, run[gap_end..], pieces, bounds)
    swap_keeps_count(run, first, at, gap_end, incoming)
  }
}

// What a run needs if the loop that it's part of is to be legal.
proof fn part_of_legal_loop(
  before: [Placement],
  run: [Placement],
  after: [Placement],
  pieces: [Piece],
  bounds: Site,
) {
  require is_legal(before + run + after, pieces, bounds), not run.is_empty()
  claim run[run.size - 1].exit == (after + before + run)[0].entry
  claim every placement in run {
    is_allowed(placement.step, pieces) and is_on_site(placement, bounds)
  }

  claim has_no_overlap(run, bounds.clearance)
  claim every other in before + after { clears_all(other, run, bounds.clearance) }
}
