// The pieces, boxes and sites that several tests and scripts share.

import circuits { Cell, Connector, Count, Kit, Options, Piece, Site, Span, Supports }

// Straights and bends of one cell, and then the others.
pub fn plain_box(straights: Int, bends: Int, others: [Piece] = []) -> Kit {
  plain: List<Piece> = [
    Piece { name: "straight", quantity: straights },
    Piece { name: "bend", quantity: bends, exit: Connector { heading: :north } },
  ]

  Kit(plain + others)
}

pub fn readme_box(copies: Int = 1) -> Kit {
  plain_box(24 * copies, 30 * copies, [Piece { name: "ramp", quantity: 6 * copies, rise: 1 }])
}

pub fn readme_box_with(extras: [Piece]) -> Kit { Kit(readme_box().pieces + extras) }

pub fn straight(quantity: Int, length: Int = 1, rise: Int = 0) -> Piece {
  Piece {
    name: "straight of {length} that rises {rise}",
    quantity,
    footprint: List.filled_by(length, x => Cell { x }),
    exit: Connector { cell: Cell { x: length - 1 } },
    rise,
  }
}

// Its two arms are this many cells long, and share their corner.
pub fn bend(quantity: Int, arm: Int = 1) -> Piece {
  corner = arm - 1
  Piece {
    name: "bend of {arm}",
    quantity,
    footprint: List.filled_by(2 * arm - 1, n => Cell { x: min(n, corner), y: max(n - corner, 0) }),
    exit: Connector { cell: Cell { x: corner, y: corner }, heading: :north },
  }
}

// Two straights for each length and each rise.
pub fn straights(lengths: [Int], rises: [Int]) -> List<Piece> {
  lengths.flat_map(length => rises.map(rise => straight(2, length, rise)))
}

// 80 straights and 100 wide bends.
pub fn box_of_41_kinds() -> List<Piece> {
  straights(List.filled_by(10, n => 4 * (n + 1)), [0, 1, 2, 4]) + [bend(100, arm: 4)]
}

// 160 straights and 100 small bends.
pub fn box_of_81_kinds() -> List<Piece> {
  straights(List.filled_by(20, n => n + 5), [0, 1, 2, 3]) + [bend(100)]
}

// Grows the smallest loop, and returns how many pieces the circuit has and how many are bends.
pub fn grown(pieces: [Piece], options: Options, site: Site = Site {}) -> (Int, Int) {
  start = circuits.smallest_loop(Kit(pieces), site) else panic("four bends make a circle")
  track = circuits.grow(start, options)
  (track.placements.size, track.steps().count(step => pieces[step.piece].is_bend()))
}

// Says whether such a circuit is within two pieces of this mix.
pub fn is_near_mix(counts: (Int, Int), bend_percent: Int) -> Bool {
  (size, bends) = counts
  (100 * bends - bend_percent * size).abs() <= 200
}

// The README's box, with each piece a square tile that has this odd number of cells on a side.
pub fn box_of_tiles(side: Int) -> List<Piece> {
  half = side / 2
  footprint = List.filled_by(side * side, n => Cell { x: n / side, y: n % side - half })
  ahead = Connector { cell: Cell { x: side - 1 } }
  left = Connector { cell: Cell { x: half, y: half }, heading: :north }
  readme_box().pieces.map(piece => {
    Piece { ..piece, footprint, exit: if piece.is_bend() { left } else { ahead } }
  })
}

// The site in the README's example.
pub const floor = Site { height: Span { low: 0 } }

pub fn held_up(blocks: Count, span: Count = 1) -> Site {
  Site { supports: Supports { blocks, span } }
}

// A site of so many cells each way, with its corner at the origin.
pub fn table_of(length: Int, width: Int) -> Site {
  Site { x: Span { low: 0, high: length - 1 }, y: Span { low: 0, high: width - 1 } }
}
