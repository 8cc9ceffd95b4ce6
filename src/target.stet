// What a search aims for: a number of pieces, which kinds they should be, and a ground to stand on.

import ./mix { Hundredths, Mix, Percent, one_piece }
import ./tally { Tally, usable, used }
import ./track { Track }

// Which pieces a search wants.
type Aim =
  // As many as it can lay, of either kind.
  | any_mix
  // As many as it can lay, and as near to the mix as they can be.
  | favored(Mix)
  // As many as the mix has room for. Any others are better left in the box.
  | strict(Mix)
  // Just this many bends. Straights are only a means to that.
  | bends_first(Int)

pub type Target {
  pub readonly size: Int,
  // Up to this many, one more piece matters more than any mix. It's all of `size` if that was asked
  // for, and otherwise the starting loop's.
  pub readonly firm_size: Int,
  aim: Aim,
  // The height at which some piece always has to begin or end.
  pub readonly ground_level: Int,
  // No swap may leave the track with fewer bends than this.
  pub readonly fewest_bends: Int = 0,
}

// Works out how far to grow `start`. That's never below its own size, nor beyond the inventory.
pub fn Target.new(start: Track, size: Size?, bend_percent: Percent?) -> Target {
  stock = usable(start)
  aim: Aim = if bend_percent is some(percent) { :favored(Mix(percent, stock)) } else { :any_mix }
  wanted = if size is some(pieces) {
    min(pieces, stock.total())
  } else if aim is :favored(mix) {
    mix.size_from(stock, used(start))
  } else {
    stock.total()
  }

  most = max(wanted, start.placements.size)
  firm_size = if size is none { start.placements.size } else { most }
  Target { size: most, firm_size, aim, ground_level: start.ground_level() }
}

pub fn Target.mix(self) -> Mix? {
  match @aim {
    :favored(mix) | :strict(mix) => mix
    :any_mix | :bends_first(_) => none
  }
}

pub fn Target.without_mix(self) -> Target { Target { ..self, aim: :any_mix } }

// Returns the same target, but strict about its mix, for after a search that has `grown` this.
pub fn Target.made_strict(self, grown: Track) -> Target {
  percent = @mix()?.bend_percent else return self
  mix = Mix(percent, usable(grown), can_lay_straights: used(grown).straights > 0)
  Target { ..self, aim: :strict(mix) }
}

// Returns the target for laying this many bends in a loop of `loop_size` pieces, before the rest.
pub fn Target.with_bends_first(self, bends: Int, loop_size: Int) -> Target {
  Target { ..self, firm_size: loop_size, aim: :bends_first(bends) }
}

// Returns the same target for a track that has this many bends, and mustn't lose any.
pub fn Target.keeping_bends(self, bends: Int) -> Target { Target { ..self, fewest_bends: bends } }

// Returns the same target for growing `start` from a box that can only supply `stock`. A firm size
// stays as it is.
pub fn Target.limited_to(self, stock: Tally, start: Track) -> Target {
  mix = @mix() else return self
  size = max(mix.size_from(stock, used(start)), max(@firm_size, start.placements.size))
  Target { ..self, size: min(size, @size) }
}

// Returns how many of the bends in `stock` a track should have, when a search has `laid` these. If
// any mix will do, that's half of the size, or all of it that straights didn't fill.
pub fn Target.bends_wanted(self, laid: Tally, stock: Tally) -> Int {
  mix = @mix() else return min(stock.bends, max(@size / 2, @size - laid.straights))
  min(stock.bends, mix.bends_in(@size))
}

// Returns how many pieces a track of this size lacks of the firm size.
pub fn Target.shortfall(self, size: Int) -> Int { max(@firm_size - size, 0) }

// Of two tracks, the one with the lower rank is the better result. Supports make crossings scarce,
// so with them a crossing breaks a tie.
pub fn Target.rank(self, track: Track) -> (Int, Hundredths, Bool) {
  (@shortfall(track.placements.size), @distance(used(track)), track.lacks_bridge())
}

// Returns the track with the lower rank, or the first if they tie.
pub fn Target.better_of(self, take first: Track, take second: Track) -> Track {
  if @rank(first) <= @rank(second) { first } else { second }
}

// Says whether a track that grew from `start` has too many pieces beyond the mix.
pub fn Target.has_surplus(self, tally: Tally, start: Track) -> Bool {
  @mix() is some(mix) and mix.has_surplus(tally, used(start))
}

// Returns how far a track is from the target. Where the kind of piece matters, the shortfall is
// charged as much as a piece of the wrong kind, or the search would drift below the firm size and
// stay there.
pub fn Target.distance(self, tally: Tally) -> Hundredths {
  (missing, shortfall) = (@size - tally.total(), @shortfall(tally.total()))
  match @aim {
    :any_mix => one_piece * missing

    // One more piece never counts against a track, whichever kind it is.
    :favored(mix) => one_piece * (missing + shortfall) + mix.mismatch(tally)

    // A piece beyond the mix costs as much as one within it gains.
    :strict(mix) => {
      beyond = tally.total() - mix.most_from(tally).total()
      one_piece * (missing + 2 * (beyond + shortfall))
    }

    // A straight costs little enough to be laid now and then, since some bends need a few.
    :bends_first(bends) => {
      one_piece * ((bends - tally.bends).abs() + shortfall) + one_piece / 4 * tally.straights
    }
  }
}

// Says whether a track is less than one piece from the target.
pub fn Target.is_met_by(self, tally: Tally) -> Bool { @distance(tally) < one_piece }

// Returns how readily to pick a bend, and a straight. Neither is ever zero, since a run of the
// wanted kind may need some of the other.
pub fn Target.appetites(self) -> (F64, F64) {
  (for_bends, for_straights) = match @aim {
    :any_mix => (50, 50)
    :favored(mix) | :strict(mix) => (mix.bend_percent, mix.straight_percent())
    :bends_first(_) => (75, 25)
  }

  (F64(5 + for_bends), F64(5 + for_straights))
}
