// What growth aims for: a number of pieces, a mix of straights and bends, and a ground to stand on.

import ./track { Track }

pub type Percent = Int where 0 <= it <= 100

pub data Tally { straights: Int, bends: Int }

pub fn Tally.total(self) -> Int { @straights + @bends }

pub fn Tally.add(edit self, is_bend: Bool, count: Int) {
  if is_bend { @bends += count } else { @straights += count }
}

// Counts the pieces that are on a track.
pub fn used(track: Track) -> Tally {
  tally_by(track, at => track.kit.pieces[at].quantity - track.leftover[at])
}

// Counts the kit's pieces, apart from those that are too large for the site.
pub fn usable(track: Track) -> Tally {
  pieces = track.kit.pieces
  tally_by(track, at => if track.site.has_room_for(pieces[at]) { pieces[at].quantity } else { 0 })
}

// Returns the positions in the kit of the kinds that `usable` counts some of.
pub fn usable_kinds(track: Track) -> List<Int> {
  pieces = track.kit.pieces
  List.filled_by(pieces.size, at => at).filter(at => {
    pieces[at].quantity > 0 and track.site.has_room_for(pieces[at])
  })
}

fn tally_by(track: Track, count_of: fn(Int) -> Int) -> Tally {
  var tally = Tally { straights: 0, bends: 0 }
  for at, piece in track.kit.pieces { tally.add(piece.is_bend(), count_of(at)) }

  tally
}

pub data Target {
  size: Int,
  // Up to this many, one more piece matters more than any mix. It's all of `size` if that was asked
  // for, and otherwise the starting loop's.
  firm_size: Int,
  bend_percent: Percent?,
  // The height at which some piece always has to begin or end.
  ground_level: Int,
  // Whether a piece that the mix has no room for is better left in the box.
  is_strict: Bool = false,
  // Whether bends count as within the mix until they're a whole piece beyond it. That matters where
  // straights are scarce, since each then stands for many bends, and none would allow no bends.
  rounds_bends_up: Bool = false,
  // With this, the aim is just to lay so many bends, and straights are only a means to that.
  bends_first: Int? = none,
  // No swap may leave the track with fewer bends than this.
  fewest_bends: Int = 0,
}

// Works out how far to grow `start`. That's never below its own size, nor beyond the inventory.
pub fn Target.new(start: Track, size: Size?, bend_percent: Percent?) -> Target {
  (laid, stock) = (used(start), usable(start))
  rounds_bends_up = stock.bends > 2 * stock.straights
  wanted = if size is some(pieces) {
    min(pieces, stock.total())
  } else if bend_percent is some(percent) {
    size_in_mix(stock, laid, percent, rounds_bends_up)
  } else {
    stock.total()
  }

  most = max(wanted, start.placements.size)
  firm_size = if size is none { start.placements.size } else { most }
  Target {
    size: most,
    firm_size,
    bend_percent,
    ground_level: start.ground_level(),
    rounds_bends_up,
  }
}

// Returns the same target, but strict, for after a search that has `laid` these.
pub fn Target.made_strict(self, laid: Tally) -> Target {
  Target { ..self, is_strict: true, rounds_bends_up: @rounds_bends_up or laid.straights == 0 }
}

// Returns the same target for growing `start` from a box that can only supply `stock`. A firm size
// stays as it is.
pub fn Target.limited_to(self, stock: Tally, start: Track) -> Target {
  percent = @bend_percent else return self
  mixed = size_in_mix(stock, used(start), percent, @rounds_bends_up)
  size = max(mixed, max(@firm_size, start.placements.size))
  Target { ..self, size: min(size, @size) }
}

// The starting loop's pieces are allowed even where the mix has no room for them, or a request for
// no bends would pay for the four that a loop needs with four of its straights.
fn size_in_mix(stock: Tally, in_loop: Tally, percent: Percent, rounds_bends_up: Bool) -> Int {
  mixed = most_in_mix(stock, percent, rounds_bends_up)
  max(mixed.straights, in_loop.straights) + max(mixed.bends, in_loop.bends)
}

// Returns the most that can be drawn from `stock` in this mix, which uses up one of the two kinds.
fn most_in_mix(stock: Tally, percent: Percent, rounds_bends_up: Bool) -> Tally {
  rest = 100 - percent
  room_for_bends = stock.straights * percent + if rounds_bends_up { 99 } else { 0 }
  Tally {
    straights: if percent == 0 {
      stock.straights
    } else {
      min(stock.straights, stock.bends * rest / percent)
    },
    bends: if rest == 0 { stock.bends } else { min(stock.bends, room_for_bends / rest) },
  }
}

// Returns how many of the bends in `stock` a track should have, when a search has `laid` these. If
// any mix will do, that's half of the size, or all of it that straights didn't fill.
pub fn Target.bends_wanted(self, laid: Tally, stock: Tally) -> Int {
  percent = @bend_percent else return min(stock.bends, max(@size / 2, @size - laid.straights))
  min(stock.bends, (@size * percent + 50) / 100)
}

// Returns the target for laying this many bends in a loop of `loop_size` pieces, before the rest.
// Its mix only sets how readily each kind is picked.
pub fn Target.with_bends_first(self, bends: Int, loop_size: Int) -> Target {
  Target { ..self, firm_size: loop_size, bend_percent: 75, bends_first: bends }
}

// Returns how many pieces a track of this size lacks of the firm size.
pub fn Target.shortfall(self, size: Int) -> Int { max(@firm_size - size, 0) }

// Of two tracks, the one with the lower rank is the better result. Supports make crossings scarce,
// so with them a crossing breaks a tie.
pub fn Target.rank(self, track: Track) -> (Int, Int, Bool) {
  (@shortfall(track.placements.size), @distance(used(track)), track.lacks_bridge())
}

// Returns the track with the lower rank, or the first if they tie.
pub fn Target.better_of(self, take first: Track, take second: Track) -> Track {
  if @rank(first) <= @rank(second) { first } else { second }
}

// Returns how many bends a track has too many or too few of, in hundredths of a piece.
pub fn Target.mismatch(self, tally: Tally) -> Int {
  percent = @bend_percent else return 0
  (100 * tally.bends - percent * tally.total()).abs()
}

// Says whether the mix has over four pieces of one kind for each of the other.
pub fn Target.has_extreme_mix(self) -> Bool {
  @bend_percent is some(percent) and percent is not 20..=80
}

// Says whether a track that grew from `start` is off the mix by a piece and by one piece in a
// hundred, and has more than a pair that the mix has no room for.
pub fn Target.has_surplus(self, tally: Tally, start: Track) -> Bool {
  percent = @bend_percent else return false
  room = size_in_mix(tally, used(start), percent, rounds_bends_up: false)
  @mismatch(tally) >= max(100, tally.total()) and tally.total() > room + 2
}

// Returns how far a track is from the target, in hundredths of a piece. That's the pieces that are
// missing, plus a charge for being off the mix. The shortfall is charged at the same rate, or the
// search would drift below the firm size and stay there.
pub fn Target.distance(self, tally: Tally) -> Int {
  if @bends_first is some(bends) {
    // A straight costs little enough to be laid now and then, since some bends need a few.
    return 100 * ((bends - tally.bends).abs() + @shortfall(tally.total())) + 25 * tally.straights
  }

  missing = 100 * (@size - tally.total())
  percent = @bend_percent else return missing
  if @is_strict {
    // A piece beyond the mix costs as much as one within it gains.
    surplus = tally.total() - most_in_mix(tally, percent, @rounds_bends_up).total()
    return missing + 200 * (surplus + @shortfall(tally.total()))
  }

  // One more piece never counts against a track, whichever kind it is.
  missing + @mismatch(tally) + 100 * @shortfall(tally.total())
}

// Says whether a track is less than one piece from the target.
pub fn Target.is_met_by(self, tally: Tally) -> Bool { @distance(tally) < 100 }

// Returns how readily to pick a bend, or a straight. It's never zero, since a run of the wanted
// kind may need some of the other.
pub fn Target.appetite(self, is_bend: Bool) -> F64 {
  percent = @bend_percent else 50
  F64(5 + if is_bend { percent } else { 100 - percent })
}
