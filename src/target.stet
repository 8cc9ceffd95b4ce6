// What growth aims for: a number of pieces, a mix of straights and bends, and a ground to stand on.

import ./track { Track }

pub type Percent = Int where 0 <= it <= 100

pub data Tally { straights: Int, bends: Int }

pub fn Tally.total(self) -> Int { @straights + @bends }

pub fn Tally.add(edit self, is_bend: Bool, count: Int) {
  if is_bend { @bends += count } else { @straights += count }
}

// Counts the pieces that are on a track.
pub fn used(track: Track) -> Tally {
  tally_by(track, at => track.kit.pieces[at].quantity - track.leftover[at])
}

// Counts the kit's pieces, apart from those that are too large for the site.
pub fn usable(track: Track) -> Tally {
  pieces = track.kit.pieces
  tally_by(track, at => if track.site.has_room_for(pieces[at]) { pieces[at].quantity } else { 0 })
}

fn tally_by(track: Track, count_of: fn(Int) -> Int) -> Tally {
  var tally = Tally { straights: 0, bends: 0 }
  for at, piece in track.kit.pieces { tally.add(piece.is_bend(), count_of(at)) }

  tally
}

pub data Target {
  size: Int,
  // Up to this many, one more piece matters more than any mix. It's all of `size` if that was asked
  // for, and otherwise the starting loop's.
  firm_size: Int,
  bend_percent: Percent?,
  // The height at which some piece always has to begin or end.
  ground_level: Int,
  // Whether a piece that the mix has no room for is better left in the box.
  is_strict: Bool = false,
}

// Works out how far to grow `start`. That's never below its own size, nor beyond the inventory.
pub fn Target.new(start: Track, size: Size?, bend_percent: Percent?) -> Target {
  (laid, stock) = (used(start), usable(start))
  wanted = if size is some(pieces) {
    min(pieces, stock.total())
  } else if bend_percent is some(percent) {
    // The starting loop's pieces are allowed even where the mix has no room for them, or a request
    // for no bends would pay for the four that a loop needs with four of its straights.
    mixed = most_in_mix(stock, percent)
    max(mixed.straights, laid.straights) + max(mixed.bends, laid.bends)
  } else {
    stock.total()
  }

  most = max(wanted, start.placements.size)
  firm_size = if size is none { start.placements.size } else { most }
  Target { size: most, firm_size, bend_percent, ground_level: start.ground_level() }
}

// Returns the most that can be drawn from `stock` in this mix, which uses up one of the two kinds.
fn most_in_mix(stock: Tally, percent: Percent) -> Tally {
  rest = 100 - percent
  Tally {
    straights: if percent == 0 {
      stock.straights
    } else {
      min(stock.straights, stock.bends * rest / percent)
    },
    bends: if rest == 0 { stock.bends } else { min(stock.bends, stock.straights * percent / rest) },
  }
}

// Returns how many pieces a track of this size lacks of the firm size.
pub fn Target.shortfall(self, size: Int) -> Int { max(@firm_size - size, 0) }

// Of two tracks, the one with the lower rank is the better result. Supports make crossings scarce,
// so with them a crossing breaks a tie.
pub fn Target.rank(self, track: Track) -> (Int, Int, Bool) {
  (@shortfall(track.placements.size), @distance(used(track)), track.lacks_bridge())
}

// Returns how many bends a track has too many or too few of, in hundredths of a piece.
pub fn Target.mismatch(self, tally: Tally) -> Int {
  percent = @bend_percent else return 0
  (100 * tally.bends - percent * tally.total()).abs()
}

// Returns how far a track is from the target, in hundredths of a piece. That's the pieces that are
// missing, plus a charge for being off the mix. The shortfall is charged at the same rate, or the
// search would drift below the firm size and stay there.
pub fn Target.distance(self, tally: Tally) -> Int {
  missing = 100 * (@size - tally.total())
  percent = @bend_percent else return missing
  if @is_strict {
    // A piece beyond the mix costs as much as one within it gains.
    surplus = tally.total() - most_in_mix(tally, percent).total()
    return missing + 200 * (surplus + @shortfall(tally.total()))
  }

  // One more piece never counts against a track, whichever kind it is.
  missing + @mismatch(tally) + 100 * @shortfall(tally.total())
}

// Says whether a track is less than one piece from the target.
pub fn Target.is_met_by(self, tally: Tally) -> Bool { @distance(tally) < 100 }

// Returns how readily to pick a bend, or a straight. It's never zero, since a run of the wanted
// kind may need some of the other.
pub fn Target.appetite(self, is_bend: Bool) -> F64 {
  percent = @bend_percent else 50
  F64(5 + if is_bend { percent } else { 100 - percent })
}
