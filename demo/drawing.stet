// Draws a track from above in box-drawing characters, with raised track in heavy lines. It suits
// pieces that are one cell wide, and whose footprints are listed from the entry to the exit.

import circuits { Cell, Track }

data Point { cell: Cell, height: Int }

pub fn draw(track: Track) -> Text {
  path = trace_path(track)
  var glyphs = Map<Cell, Text>()

  // Higher track is drawn later, so that it hides what's under it.
  for at in List.filled_by(path.size, at => at).sorted_by(at => path[at].height) {
    point = path[at]
    neighbors = [path[(at - 1).floor_mod(path.size)].cell, path[(at + 1) % path.size].cell]
    glyphs[point.cell] = glyph(
      neighbors.any(cell => cell.x < point.cell.x),
      neighbors.any(cell => cell.x > point.cell.x),
      neighbors.any(cell => cell.y > point.cell.y),
      point.height > 0,
    )
  }

  xs = path.map(point => point.cell.x).sorted()
  ys = path.map(point => point.cell.y).sorted()
  var picture = ""
  for y in reverse ys[0]..=ys[ys.size - 1] {
    var row = ""
    for x in xs[0]..=xs[xs.size - 1] { row.add(glyphs.get(Cell { x, y }) else "  ") }
    picture.add("{row.trim_end()}\n")
  }

  picture
}

// Returns the track's cells in the order that they're driven over.
fn trace_path(track: Track) -> List<Point> {
  track.placements.flat_map(placement => {
    height = min(placement.entry.height, placement.exit.height)
    points = placement.cells.map(cell => Point { cell, height })
    if placement.step.is_reversed { points.reversed() } else { points }
  })
}

// A cell is two characters wide, which makes it about square.
table glyph(joins_west: Bool, joins_east: Bool, joins_north: Bool, is_raised: Bool) -> Str {
  true  | true  | _     | false => "──"
  true  | true  | _     | true  => "━━"
  false | false | _     | false => "│ "
  false | false | _     | true  => "┃ "
  true  | false | true  | false => "╯ "
  true  | false | true  | true  => "┛ "
  true  | false | false | false => "╮ "
  true  | false | false | true  => "┓ "
  false | true  | true  | false => "╰─"
  false | true  | true  | true  => "┗━"
  false | true  | false | false => "╭─"
  false | true  | false | true  => "┏━"
}
