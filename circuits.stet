// Grows a small loop of track into an elaborate circuit, from a limited box of pieces.

pub module

import ./src/grid { origin }
import ./src/growth
import ./src/kit
import ./src/mix
import ./src/options
import ./src/overpass
import ./src/piece
import ./src/refusal
import ./src/rules { connects, is_allowed, is_ground_level, is_laid_from, is_loop, touches }
import ./src/scaffold
import ./src/search
import ./src/site
import ./src/track

pub type Cell = grid.Cell
pub type Heading = grid.Heading
pub type Pose = grid.Pose

pub type Connector = piece.Connector
pub type Piece = piece.Piece
pub type Placement = piece.Placement
pub type Step = piece.Step

pub type Kit = kit.Kit
pub type KitError = kit.KitError

pub type Clearance = site.Clearance
pub type Count = site.Count
pub type Site = site.Site
pub type Span = site.Span
pub type Supports = site.Supports

pub type Overpass = overpass.Overpass
pub type Pillar = scaffold.Pillar
pub type Refusal = refusal.Refusal
pub type Track = track.Track

pub type Options = options.Options
pub type Percent = mix.Percent
pub type RunLength = options.RunLength

// Returns a loop with as few pieces as possible, or none if the kit can't make one of up to
// `longest` pieces on this site. If the site has supports, only loops that stand on them count, and
// if `start` is given, only those that begin there.
//
// Otherwise the loop begins at the origin if one that small can. If not, it's put wherever it fits,
// with its lowest point as near to height 0 as the site allows.
pub fn smallest_loop(
  kit: Kit,
  site: Site = Site {},
  start: Pose? = none,
  longest: Size = 8,
) -> Track? {
  claim if result is some(found) { found.kit.pieces == kit.pieces and found.site == site }
  claim if result is some(found) {
    (start is none or found.placements[0].entry == start) and found.placements.size <= longest
  }

  // No loop that could be built is missed, and none is smaller.
  claim every other: List<Placement> {
    if is_loop(other, kit.pieces, site)
        and other.size <= longest
        and (start is none or other[0].entry == start) {
      result is some(found) and found.placements.size <= other.size
    }
  }

  search.smallest_loop(kit, site, start, longest)
}

// Returns every other run of up to `longest` pieces that has the same endpoints as `run`, shortest
// first. Each can be built from the kit, and keeps the clearance from itself. A piece that's the
// same in both directions is only given entry first. The list grows exponentially with `longest`.
pub fn interchangeable(
  kit: Kit,
  run: [Step],
  longest: Size,
  clearance: Clearance = 1,
) -> List<List<Step>> fails Refusal {
  claim succeeds == (not run.is_empty() and every step in run { is_allowed(step, kit.pieces) })
  claim every laid: List<Placement> {
    if succeeds and is_laid_from(laid, run, origin, kit.pieces) {
      exit = laid[laid.size - 1].exit
      every other in result {
        other.size <= longest and connects(other, origin, exit, kit.pieces, Site { clearance })
      }
    }
  }

  search.interchangeable(kit, run, longest, clearance)
}

// Swaps runs of `start` for others, in a random search for the size and the mix that `options` asks
// for, which may miss either. A size that's given comes before the mix. The result has at least as
// many pieces as `start`, touches the lowest height that `start` does, and stands on its supports.
pub fn grow(take start: Track, options: Options = Options {}) -> Track {
  claim result.kit.pieces == old start.kit.pieces and result.site == old start.site
  claim result.placements.size >= old start.placements.size
  claim if options.size is some(most) {
    result.placements.size <= max(most, old start.placements.size)
  }

  claim every height: Int {
    if is_ground_level(old start.placements, height) { touches(result.placements, height) }
  }

  growth.grow(start, options)
}
