// Plans a toy railway for a table, and prints its map and the order to build it in.

import circuits { Cell, Connector, Kit, Options, Percent, Piece, Site, Span, Track }
import cli
import ./drawing

// Plans a toy railway.
data Arguments {
  seed: Int = 4,           // another seed gives another layout
  bend_percent: Percent?,  // how many pieces in a hundred should be bends
}

Arguments is cli.Cli

// Each footprint is listed from its entry to its exit, which the drawing relies on.
const pieces: List<Piece> = [
  Piece { name: "short straight", quantity: 16 },
  Piece {
    name: "long straight",
    quantity: 12,
    footprint: [Cell {}, Cell { x: 1 }],
    exit: Connector { cell: Cell { x: 1 } },
  },
  Piece {
    name: "ramp",
    quantity: 4,
    footprint: [Cell {}, Cell { x: 1 }],
    exit: Connector { cell: Cell { x: 1 } },
    rise: 1,
  },
  Piece { name: "tight bend", quantity: 13, exit: Connector { heading: :north } },
  Piece {
    name: "wide bend",
    quantity: 12,
    footprint: [Cell {}, Cell { x: 1 }, Cell { x: 1, y: 1 }],
    exit: Connector { cell: Cell { x: 1, y: 1 }, heading: :north },
  },
]

const tabletop = Site {
  clearance: 1,
  x: Span { low: -12, high: 12 },
  y: Span { low: -5, high: 5 },
  height: Span { low: 0, high: 1 },
}

fn main() -> u8 {
  arguments = cli.read<Arguments>("demo") catch e { return cli.report(e) }
  start = circuits.smallest_loop(Kit(pieces), tabletop) else panic("four bends make a circle")
  track =
    circuits.grow(start, Options { seed: arguments.seed, bend_percent: arguments.bend_percent })
  Console.print(drawing.draw(track))
  print_plan(track)
  0
}

fn print_plan(track: Track) {
  for at, placement in track.placements {
    (step, entry) = (placement.step, placement.entry)
    name = track.kit.pieces[step.piece].name + if step.is_reversed { ", reversed," } else { "" }
    place = "({entry.cell.x}, {entry.cell.y}), height {entry.height}, heading {entry.heading.name}"
    Console.print("{at}: {name} at {place}")
  }

  for overpass in track.overpasses() {
    Console.print("{overpass.upper} passes over {overpass.lower}")
  }

  for at, piece in track.kit.pieces {
    Console.print("{piece.name}: {track.leftover[at]} of {piece.quantity} left in the box")
  }
}
