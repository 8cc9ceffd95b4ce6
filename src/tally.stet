// Counts of straights and bends.

import ./track { Track }

pub data Tally { straights: Int, bends: Int }

pub fn Tally.total(self) -> Int { @straights + @bends }

pub fn Tally.add(edit self, is_bend: Bool, count: Int) {
  if is_bend { @bends += count } else { @straights += count }
}

// Counts the pieces that are on a track.
pub fn used(track: Track) -> Tally {
  tally_by(track, at => track.kit.pieces[at].quantity - track.leftover[at])
}

// Counts the kit's pieces, apart from those that are too large for the site.
pub fn usable(track: Track) -> Tally {
  pieces = track.kit.pieces
  tally_by(track, at => if track.site.has_room_for(pieces[at]) { pieces[at].quantity } else { 0 })
}

// Returns the positions in the kit of the kinds that `usable` counts some of.
pub fn usable_kinds(track: Track) -> List<Int> {
  pieces = track.kit.pieces
  List.filled_by(pieces.size, at => at).filter(at => {
    pieces[at].quantity > 0 and track.site.has_room_for(pieces[at])
  })
}

fn tally_by(track: Track, count_of: fn(Int) -> Int) -> Tally {
  var tally = Tally { straights: 0, bends: 0 }
  for at, piece in track.kit.pieces { tally.add(piece.is_bend(), count_of(at)) }

  tally
}
