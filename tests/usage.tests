// Uses the package as an importer sees it.

import circuits { Cell, Connector, Kit, Options, Piece, Pose, Site, Span, Track }
import ./boxes { floor, plain_box, readme_box, readme_box_with, table_of }
import ./spelling { spelled }

const flat = Site { height: Span { low: 0, high: 0 } }

// An oval of 24 pieces, which leaves two bends in its box.
fn oval() -> Track {
  kit = plain_box(20, 6)
  half = List.filled(10, kit.step("straight")) + List.filled(2, kit.step("bend"))
  Track(kit, half + half)
}

test "the README's example stands on the floor, and uses all that its mix allows" {
  start = try circuits.smallest_loop(readme_box(), floor)
  track = circuits.grow(start, Options { seed: each(0..20), bend_percent: 40 })
  expect track.placements.map(placement => placement.entry.height).min() == 0
  expect track.leftover == [0, 10, 0]
}

test "most circuits from the README's box cross themselves" {
  start = try circuits.smallest_loop(readme_box(), floor)
  tracks = List.filled_by(20, seed => circuits.grow(start, Options { seed, patience: 2 }))
  expect tracks.count(track => not track.overpasses().is_empty()) > 10
}

test "a loop that starts above height 0, with no floor, keeps its own ground level" {
  start = try circuits.smallest_loop(readme_box(), start: Pose { height: 5 })
  track = circuits.grow(start, Options { seed: each(0..10), bend_percent: 40 })
  expect track.placements.any(placement => placement.entry.height == 5)
}

test "a circuit of over a thousand pieces uses them all" {
  start = try circuits.smallest_loop(readme_box(20))
  expect circuits.grow(start, Options { patience: 2 }).leftover == [0, 0, 0]
}

test "a loop of one's own can be grown by hand, and a refusal can be shown" {
  kit = readme_box()
  (straight, bend) = (kit.step("straight"), kit.step("bend"))
  var track = Track(kit, [bend; 4])
  runs = circuits.interchangeable(kit, [bend, bend], 4)
  track.substitute(0, 2, runs[0])
  expect track.steps() == [straight, bend, bend, straight, bend, bend]

  var message = ""
  track.substitute(0, 1, [kit.step("ramp")]) catch refusal { message = "{refusal}" }
  expect message == "the track doesn't close: it ends at (1, 0), heading east at height 1"
}

test "a loop doesn't lose pieces to a mix that the box can't supply" {
  options = Options { seed: each(0..10), bend_percent: each(80, 100) }
  expect circuits.grow(oval(), options).placements.size >= 24
}

test "a size that's no more than the loop's own only rearranges it" {
  options = Options { seed: each(0..10), size: each(0, 24), bend_percent: 100 }
  track = circuits.grow(oval(), options)
  expect track.placements.size == 24
  expect track.leftover == [2, 0]
}

test "a size that needs the whole box empties it, whatever the mix" {
  options = Options { seed: each(0..10), size: 26, bend_percent: each(80, 100) }
  track = circuits.grow(oval(), options)
  expect track.placements.size == 26
  expect track.leftover == [0, 0]
}

test "a size is reached first, and then the nearest mix that the box has for it" {
  (bend_percent, bends) = each((0, 20), (100, 30))
  start = try circuits.smallest_loop(readme_box(), floor)
  track = circuits.grow(start, Options { seed: each(0..10), size: 50, bend_percent })
  expect track.placements.size == 50
  expect track.steps().count(step => step.piece == 1) == bends
}

test "a substitution by hand may shorten a track" {
  var track = oval()
  track.substitute(9, 4, [track.kit.step("bend"); 2])
  expect track.placements.size == 22
}

test "substitutions by hand may lift a track off the ground" {
  kit = readme_box()
  (on, bend, up) = (kit.step("straight"), kit.step("bend"), kit.step("ramp"))
  var track = Track(kit, [up, bend, bend, on, on, bend, bend, up.reversed()], floor)
  track.substitute(7, 2, [on, on])
  expect track.placements.all(placement => placement.entry.height == 1)
}

test "track may run through a jump's gap at the same height, and that's no overpass" {
  exit = Connector { cell: Cell { x: 2 } }
  jump = Piece { name: "jump", quantity: 1, footprint: [Cell {}, exit.cell], exit }
  track = Track(readme_box_with([jump]), spelled("X L L S L S R S R R"))
  expect track.placements[5].cells == [Cell { x: 1 }] and track.placements[5].entry.height == 0
  expect track.overpasses().is_empty()
}

// Three tight bends and a wide one, whose only loop takes `2 * width` straights.
fn lopsided(width: Int) -> Kit {
  exit = Connector { cell: Cell { x: width, y: width }, heading: :north }
  wide = Piece { name: "wide bend", quantity: 1, footprint: [Cell {}, exit.cell], exit }
  plain_box(2 * width, 3, [wide])
}

test "a starting loop has up to eight pieces, unless more are asked for" {
  expect circuits.smallest_loop(lopsided(2))?.placements.size == 8
  expect circuits.smallest_loop(lopsided(3)) is none
  expect circuits.smallest_loop(lopsided(3), longest: 10)?.placements.size == 10
}

test "ramps that a flat site can't take don't keep the other pieces in the box" {
  ramps = List.filled_by(3, n => Piece { name: "ramp {n}", quantity: 6, rise: n + 1 })
  kit = Kit(
    ramps + [
      Piece { name: "straight", quantity: 200 },
      Piece { name: "bend", quantity: 20, exit: Connector { heading: :north } },
    ]
  )

  start = try circuits.smallest_loop(kit, flat)
  expect circuits.grow(start, Options { seed: each(0..5) }).leftover == [6, 6, 6, 0, 0]
}

test "with no size, straights that can't be laid aren't made up for with bends" {
  // No loop can have a ramp that only climbs, nor any ramp on a flat site.
  climb = Piece { name: "ramp", quantity: 6, rise: 1, is_reversible: false }
  (kit, site) = each((plain_box(24, 30, [climb]), floor), (readme_box(), flat))
  start = try circuits.smallest_loop(kit, site)
  track = circuits.grow(start, Options { seed: each(0..5), bend_percent: 40 })
  expect track.leftover == [0, 14, 6]
}

test "with no size, bends that can't be laid aren't made up for with straights" {
  shelf = Site { ..flat, y: Span { low: 0, high: 1 } }
  start = try circuits.smallest_loop(readme_box(), shelf)
  track = circuits.grow(start, Options { seed: each(0..5), bend_percent: 25 })
  expect track.leftover == [12, 26, 6]
}

test "a limit that's far beyond a small box costs nothing" {
  (kit, plenty) = (lopsided(1), 1_000_000)
  expect circuits.smallest_loop(Kit(kit.pieces[..2]), longest: plenty) is none

  (straight, bend) = (kit.step("straight"), kit.step("bend"))
  expect circuits.interchangeable(kit, [kit.step("wide bend")], plenty)[0]
    == [straight, bend, straight]

  start = try circuits.smallest_loop(kit)
  expect circuits.grow(start, Options { longest_run: plenty }).leftover == [0, 0, 0]
}

fn span(low: Int, high: Int) -> Span { Span { low, high } }

fn heights(track: Track) -> List<Int> { track.placements.map(placement => placement.entry.height) }

const tabletop = Site { x: span(0, 19), y: span(0, 9), height: span(0, 2) }

test "a table whose corner is the origin has a starting loop, which grows" {
  start = circuits.smallest_loop(readme_box(), tabletop) else panic("four bends fit")
  expect start.leftover == [24, 26, 6] and heights(start) == [0; 4]
  expect circuits.grow(start, Options { seed: each(0..10), bend_percent: 40 }).placements.size == 50
}

test "a start that's given is kept, even if no loop passes through it" {
  expect circuits.smallest_loop(readme_box(), tabletop, Pose {}) is none

  start = Pose { cell: Cell { x: 1 } }
  track = try circuits.smallest_loop(readme_box(), tabletop, start)
  expect track.placements.size == 4 and track.placements[0].entry == start
}

test "a starting loop is found far from the origin, if there's room for it" {
  ledge = Site { x: span(100, 101), y: span(-8, -7), height: span(3, 5) }
  track = circuits.smallest_loop(readme_box(), ledge) else panic("four bends fit")
  expect track.leftover == [24, 26, 6] and heights(track) == [3; 4]

  plank = Site { x: span(0, 19), y: span(0, 0), height: span(0, 5) }
  expect circuits.smallest_loop(readme_box(), plank) is none
}

test "a starting loop is turned to fit the site" {
  exit = Connector { cell: Cell { y: 2 }, heading: :west }
  footprint = List.filled_by(3, y => Cell { y })
  kit = Kit([Piece { name: "hairpin", quantity: 2, footprint, exit }])
  (x, y, size) = each((2, 1, some(2)), (1, 2, some(2)), (1, 1, none))
  site = Site { ..flat, x: span(0, x), y: span(0, y) }
  expect circuits.smallest_loop(kit, site)?.placements.size == size
}

test "a starting loop begins at the origin if it can" {
  track = try circuits.smallest_loop(readme_box(), floor)
  expect track.steps() == [track.kit.step("bend"); 4] and track.placements[0].entry == Pose {}
}

test "a starting loop is put clear of the edges, where even bends alone can grow it" {
  site = each(tabletop, Site { x: Span { low: 0 }, y: Span { low: 0 } })
  start = try circuits.smallest_loop(plain_box(0, 28), site)
  expect circuits.grow(start).placements.size == 28
}

test "a starting loop is 16 cells clear of the edges, or else in the middle of the site" {
  (site, cell) =
    each((table_of(100, 100), Cell { x: 17, y: 16 }), (table_of(20, 10), Cell { x: 10, y: 4 }))
  track = try circuits.smallest_loop(readme_box(), site)
  expect track.steps() == spelled("L L L L") and track.placements[0].entry == Pose { cell }
}

test "a smaller loop elsewhere comes before a larger one through the origin" {
  exit = Connector { cell: Cell { y: 2 }, heading: :west }
  hairpin = Piece { name: "hairpin", quantity: 2, footprint: [Cell {}, exit.cell], exit }
  (kit, shelf) = (plain_box(0, 4, [hairpin]), Site { y: span(0, 1) })
  expect circuits.smallest_loop(kit, shelf, Pose {})?.placements.size == 4
  expect circuits.smallest_loop(kit, shelf)?.placements.size == 2
}

fn ramps_of(rises: [Int], quantity: Int) -> List<Piece> {
  rises.map(rise => Piece { name: "ramp {rise}", quantity, rise })
}

// Straights of length 1, 2 and 3 that are two cells wide, with their track along one side.
fn stations() -> List<Piece> {
  [1, 2, 3].map(length => Piece {
    name: "station {length}",
    quantity: 1,
    footprint: List.filled_by(2 * length, n => Cell { x: n / 2, y: n % 2 }),
    exit: Connector { cell: Cell { x: length - 1 } },
  })
}

test "three odd ramps stay in the box, and nothing else does" {
  start = try circuits.smallest_loop(plain_box(200, 20, ramps_of([1, 2, 4], 1)), floor)
  options = Options { seed: each(0..10), size: each(none, some(220)) }
  expect circuits.grow(start, options).leftover == [0, 0, 1, 1, 1]
}

test "a ramp with no partner stays in the box, and nothing else does" {
  start = try circuits.smallest_loop(plain_box(200, 20, ramps_of([1], each(1, 3))), floor)
  expect circuits.grow(start, Options { seed: each(0..10) }).leftover == [0, 0, 1]
}

test "stations that are as wide as the shelf stay in the box, and nothing else does" {
  shelf = Site { ..flat, y: Span { low: 0, high: 1 } }
  start = try circuits.smallest_loop(plain_box(40, 4, stations()), shelf)
  expect circuits.grow(start, Options { seed: each(0..10) }).leftover == [0, 0, 1, 1, 1]
}

test "stations and ramps that can be laid are used" {
  (others, size) = each((stations(), 51), (ramps_of([1, 2, 4], 2), 54))
  start = try circuits.smallest_loop(plain_box(40, 8, others), floor)
  expect circuits.grow(start, Options { seed: each(0..10) }).placements.size == size
}

test "odd ramps don't keep a box of bends from growing" {
  start = try circuits.smallest_loop(plain_box(0, 28, ramps_of([1, 2, 4], 1)), floor)
  expect circuits.grow(start, Options { seed: each(0..10) }).placements.size == 28
}
