// A slow, plain account of the rules, which calls none of the package's functions. It turns a piece
// a quarter at a time until it fits, and fills space with unit cubes.

import ./grid { Cell, Heading, Pose }
import ./piece { Piece, Step }
import ./site { Site }
import ./track { Track }

pub data Laid { step: Step, entry: Pose, exit: Pose, cells: List<Cell> }

table direction(heading: Heading) -> Cell {
  :east  => Cell { x: 1 }
  :north => Cell { y: 1 }
  :west  => Cell { x: -1 }
  :south => Cell { y: -1 }
}

fn heading_of(way: Cell) -> Heading {
  Heading.all.first_where(heading => direction(heading) == way) else panic("no heading")
}

fn plus(a: Cell, b: Cell) -> Cell { Cell { x: a.x + b.x, y: a.y + b.y } }
fn negated(a: Cell) -> Cell { Cell { x: -a.x, y: -a.y } }
fn spun(a: Cell) -> Cell { Cell { x: -a.y, y: a.x } }

fn lay_one(piece: Piece, step: Step, entry: Pose) -> Laid {
  var first = piece.entry.cell, last = piece.exit.cell, cells = copy piece.footprint
  var way_in = direction(piece.entry.heading), way_out = direction(piece.exit.heading)
  if step.is_reversed {
    (first, last, way_in, way_out) = (last, first, negated(way_out), negated(way_in))
  }

  while way_in != direction(entry.heading) {
    (first, last, way_in, way_out) = (spun(first), spun(last), spun(way_in), spun(way_out))
    cells = cells.map(spun)
  }

  shift = plus(entry.cell, negated(first))
  exit = Pose {
    cell: plus(plus(last, way_out), shift),
    heading: heading_of(way_out),
    height: entry.height + if step.is_reversed { -piece.rise } else { piece.rise },
  }

  Laid { step, entry, exit, cells: cells.map(cell => plus(cell, shift)) }
}

pub fn lay(pieces: [Piece], steps: [Step], start: Pose) -> List<Laid> {
  var laid = List<Laid>()
  for step in steps {
    laid.push(lay_one(pieces[step.piece], step, laid.last()?.exit else start))
  }

  laid
}

// Says whether a run could be built from the box, on the site. Each piece takes up its own cubes,
// and those that have to be left free above it.
pub fn can_build(pieces: [Piece], site: Site, run: [Laid]) -> Bool {
  var owners = Map<(Cell, Int), Int>(), used = Map<Int, Int>()
  for at, laid in run {
    piece = pieces[laid.step.piece]
    used.increment(laid.step.piece)
    if used[laid.step.piece] > piece.quantity { return false }
    if laid.step.is_reversed and not piece.is_reversible { return false }

    (low, high) =
      (min(laid.entry.height, laid.exit.height), max(laid.entry.height, laid.exit.height))
    if low < site.height.low or high > site.height.high { return false }
    if low < 0 and site.supports is not none { return false }
    for cell in laid.cells {
      if cell.x < site.x.low or cell.x > site.x.high { return false }
      if cell.y < site.y.low or cell.y > site.y.high { return false }
      for level in low..high + site.clearance {
        if owners.get_or_insert((cell, level), at) != at { return false }
      }
    }
  }

  true
}

// Returns the upper piece, the lower piece, their common cells and the headroom of each overpass.
fn overpasses(run: [Laid]) -> List<(Int, Int, Set<Cell>, Int)> {
  var found = List<(Int, Int, Set<Cell>, Int)>()
  for upper, above in run {
    for lower, below in run {
      if upper == lower or above.entry.height < below.entry.height { continue }
      common = above.cells.filter(cell => below.cells.has(cell))
      if common.is_empty() { continue }
      underside = min(above.entry.height, above.exit.height)
      found.push(
        (upper, lower, Set.of(common), underside - max(below.entry.height, below.exit.height))
      )
    }
  }

  found
}

// Returns the position, the cell and the blocks of each pillar, and the positions of the pieces
// that hang. A pillar is built up from the floor, on each cell in turn until it meets no other
// track.
pub fn props(run: [Laid]) -> (List<(Int, Cell, Int)>, List<Int>) {
  var filled = Set<(Cell, Int)>()
  for laid in run {
    for level in min(laid.entry.height, laid.exit.height)..=max(
      laid.entry.height, laid.exit.height,
    ) {
      filled.extend(laid.cells.map(cell => (cell, level)))
    }
  }

  var pillars = List<(Int, Cell, Int)>(), hanging = List<Int>()
  for at, laid in run {
    blocks = min(laid.entry.height, laid.exit.height)
    if blocks <= 0 { continue }
    levels = List.filled_by(blocks, level => level)
    match laid.cells.first_where(cell => levels.all(level => not filled.has((cell, level)))) {
      some(cell) => pillars.push((at, cell, blocks))
      none => hanging.push(at)
    }
  }

  (pillars, hanging)
}

// Returns the cells of the pieces that hang in a row of more than `span`, driving around twice.
pub fn sagging_cells(run: [Laid], span: Int) -> Set<Cell> {
  hanging = Set.of(props(run).1)
  var cells = Set<Cell>(), row = List<Int>()
  for at in 0..2 * run.size {
    if hanging.has(at % run.size) { row.push(at % run.size) } else { row.clear() }
    if row.size > span { cells.extend(row.flat_map(member => run[member].cells)) }
  }

  cells
}

pub fn blocks_used(run: [Laid]) -> Int { props(run).0.sum(pillar => pillar.2) }

// Says whether a loop that could be built would also stand.
pub fn stands(site: Site, run: [Laid]) -> Bool {
  supports = site.supports else return true
  sagging_cells(run, supports.span).is_empty() and blocks_used(run) <= supports.blocks
}

// Expects a track to keep every rule.
pub fn expect_sound(track: Track) {
  (pieces, placements) = (track.kit.pieces, track.placements)
  laid = lay(pieces, placements.map(placement => placement.step), placements[0].entry)
  expect laid
    == placements.map(p => Laid { step: p.step, entry: p.entry, exit: p.exit, cells: p.cells })
  expect laid.last()?.exit == placements[0].entry
  expect can_build(pieces, track.site, laid)
  expect overpasses(laid)
    == track.overpasses().map(o => (o.upper, o.lower, Set.of(o.cells), o.headroom))
  for at, piece in pieces {
    expect laid.count(one => one.step.piece == at) + track.leftover[at] == piece.quantity
  }

  expect stands(track.site, laid)
  expect track.blocks_left() == track.site.supports.map(given => given.blocks - blocks_used(laid))
  expect (track.pillars().map(p => (p.position, p.cell, p.blocks)), track.hanging())
    == if track.site.supports is none { ([], []) } else { props(laid) }
}

// Expects `turned` to be `track` driven the other way. It lays the first piece and then the others
// from the last one back, each the other way around, from the end at which the first was left.
pub fn expect_turned_round(track: Track, turned: Track) {
  before = lay(track.kit.pieces, track.steps(), track.placements[0].entry)
  order = before[..1] + before[1..].reversed()
  steps = order.map(one => Step { ..one.step, is_reversed: not one.step.is_reversed })
  (exit, back) = (before[0].exit, negated(direction(before[0].exit.heading)))
  start = Pose { cell: plus(exit.cell, back), heading: heading_of(back), height: exit.height }

  expect_sound(turned)
  expect turned.steps() == steps and turned.placements[0].entry == start
  expect turned.placements.map(p => (p.cells, p.entry.height, p.exit.height))
    == order.map(one => (one.cells, one.exit.height, one.entry.height))
  expect Set.of(turned.pillars().map(p => (p.cell, p.blocks)))
    == Set.of(track.pillars().map(p => (p.cell, p.blocks)))
  expect turned.leftover == track.leftover and turned.blocks_left() == track.blocks_left()
}
