// A mix of straights and bends, and how many pieces it has room for.

import ./tally { Tally }

pub type Percent = Int where 0 <= it <= 100

const hundred_percent: Percent = 100

// An amount of track, in hundredths of a piece. So n percent of one piece is n of these.
pub type Hundredths = Int

pub const one_piece: Hundredths = 100

pub type Mix {
  pub readonly bend_percent: Percent,
  // Whether bends count as within the mix until they're a whole piece beyond it.
  rounds_bends_up: Bool,
}

// Returns the mix for a box that has `stock`. Bends are rounded up where straights are scarce,
// since each then stands for many bends, and none would allow no bends. Other boxes round them
// down, so that the README's box keeps each seed's circuit.
pub fn Mix.new(bend_percent: Percent, stock: Tally, can_lay_straights: Bool = true) -> Mix {
  Mix { bend_percent, rounds_bends_up: stock.bends > 2 * stock.straights or not can_lay_straights }
}

pub fn Mix.straight_percent(self) -> Percent { hundred_percent - @bend_percent }

// Says whether it has over four pieces of one kind for each of the other.
pub fn Mix.is_extreme(self) -> Bool { @bend_percent is not 20..=80 }

// Returns its share of bends in a track of this size, to the nearest piece.
pub fn Mix.bends_in(self, size: Int) -> Int { (size * @bend_percent + one_piece / 2) / one_piece }

// Returns how many bends a track has too many or too few of.
pub fn Mix.mismatch(self, tally: Tally) -> Hundredths {
  (one_piece * tally.bends - @bend_percent * tally.total()).abs()
}

// Returns the most that can be drawn from `stock` in this mix, which uses up one of the two kinds.
pub fn Mix.most_from(self, stock: Tally) -> Tally {
  share = @share_of(stock)
  if not @rounds_bends_up or @straight_percent() == 0 { return share }
  room = stock.straights * @bend_percent + one_piece - 1
  Tally { ..share, bends: min(stock.bends, room / @straight_percent()) }
}

// Returns as much of each kind in `stock` as the other kind has room for, in whole pieces.
fn Mix.share_of(self, stock: Tally) -> Tally {
  if @bend_percent == 0 { return Tally { ..stock, bends: 0 } }
  if @straight_percent() == 0 { return Tally { ..stock, straights: 0 } }
  Tally {
    straights: min(stock.straights, stock.bends * @straight_percent() / @bend_percent),
    bends: min(stock.bends, stock.straights * @bend_percent / @straight_percent()),
  }
}

// Returns how far `stock` can grow a loop in this mix.
pub fn Mix.size_from(self, stock: Tally, in_loop: Tally) -> Int {
  size_with_loop(@most_from(stock), in_loop)
}

// Says whether a track is off the mix by a piece and by one piece in a hundred, and has more than a
// pair beyond its exact share and its starting loop. Rounding bends up would hide part of that
// pair.
pub fn Mix.has_surplus(self, tally: Tally, in_loop: Tally) -> Bool {
  @mismatch(tally) >= max(one_piece, tally.total())
    and tally.total() > size_with_loop(@share_of(tally), in_loop) + 2
}

// The starting loop's pieces are allowed even where the mix has no room for them, or a request for
// no bends would pay for the four that a loop needs with four of its straights.
fn size_with_loop(mixed: Tally, in_loop: Tally) -> Int {
  max(mixed.straights, in_loop.straights) + max(mixed.bends, in_loop.bends)
}
