// Turns circuits round, as an importer sees it.

import circuits { Cell, Connector, Options, Overpass, Piece, Pose, Site, Step, Track }
import ./boxes { held_up, readme_box, readme_box_with }
import ./spelling { pillar, spelled, step_of }

fn expect_same(a: Track, b: Track) {
  expect a.kit.pieces == b.kit.pieces and a.site == b.site
  expect a.placements == b.placements and a.leftover == b.leftover
  expect a.overpasses() == b.overpasses() and a.pillars() == b.pillars()
  expect a.hanging() == b.hanging() and a.blocks_left() == b.blocks_left()
}

test "left bends go right, and the track that was asked is left as it was" {
  track = Track(readme_box(), spelled("L L L L"))
  turned = track.turned_round()
  expect turned.steps() == spelled("R R R R")
  expect turned.placements[0].entry == Pose { heading: :south }
  expect track.steps() == spelled("L L L L") and track.placements[0].entry == Pose {}
}

test "a wide bend is entered at its far end, and keeps the order of its cells" {
  footprint: List<Cell> = [Cell {}, Cell { x: 1 }, Cell { x: 1, y: 1 }]
  exit = Connector { cell: Cell { x: 1, y: 1 }, heading: :north }
  kit = readme_box_with([Piece { name: "wide bend", quantity: 4, footprint, exit }])
  turned = Track(kit, spelled("X X X X")).turned_round()
  expect turned.steps() == spelled("x x x x")
  expect turned.placements[0].entry == Pose { cell: Cell { x: 1, y: 1 }, heading: :south }
  expect turned.placements[0].cells == footprint
}

test "ramps up go down, and the pillars are listed in the new driving order" {
  turned = Track(readme_box(), spelled("U U S D D L L S S S S S L L"), held_up(5)).turned_round()
  expect turned.steps() == spelled("D R R s s s s s R R U U s D")
  expect turned.placements[0].entry == Pose { heading: :west, height: 1 }
  expect turned.pillars() == [pillar(11, 3), pillar(12, 2, 2), pillar(13, 1)]
  expect turned.blocks_left() == 1
}

test "an overpass and a hanging piece are reported by their new positions" {
  turned = Track(readme_box(), spelled("U S D L L S L S R S R R"), held_up(0)).turned_round()
  expect turned.steps() == spelled("D L L s L s R s R R U s")
  expect turned.hanging() == [11]
  expect turned.overpasses()
    == [Overpass { upper: 11, lower: 5, cells: [Cell { x: 1 }], headroom: 1 }]
}

test "a long piece's pillar stays on its cell" {
  (footprint, exit) = (List.filled_by(3, x => Cell { x }), Connector { cell: Cell { x: 2 } })
  kit = readme_box_with([Piece { name: "long", quantity: 1, footprint, exit }])
  turned = Track(kit, spelled("U X D L L S S S S S L L"), held_up(1, span: 0)).turned_round()
  expect turned.steps()[11] == step_of('x')
  expect turned.pillars() == [pillar(11, 1)]
}

test "a swap on the turned track frees its pillars, and not those of the first" {
  track = Track(readme_box(), spelled("U S S D L L S S S S L L"), held_up(2, span: 2))
  var turned = track.turned_round()
  expect turned.steps() == spelled("D R R s s s s R R U s s")
  turned.substitute(4, 2, spelled("R L L R"))
  expect turned.hanging() == [12, 13] and turned.blocks_left() == 2
  expect track.pillars() == [pillar(1, 1), pillar(2, 2)] and track.blocks_left() == 0
}

test "a swap on the turned track is still refused if its row would be too long" {
  var turned = Track(readme_box(), spelled("U S S D L L S S S S L L"), held_up(2)).turned_round()
  expect turned.substitute(4, 2, spelled("R L L R")) fails :span_too_long(Cell { x: 1 | 2, y: 0 })
}

test "a grown circuit turns round and back again" {
  start = try circuits.smallest_loop(readme_box(), each(held_up(8), Site {}))
  track = circuits.grow(start, Options { seed: each(0..20) })
  expect_same(track.turned_round().turned_round(), track)
}

test "so does one of 12,000 pieces" {
  set_time_limit(120s)
  start = try circuits.smallest_loop(readme_box(200), each(held_up(8), Site {}))
  track = circuits.grow(start)
  expect track.placements.size == 12_000
  expect_same(track.turned_round().turned_round(), track)
}

test "a turned track grows just as the same loop does if it's laid by hand" {
  (site, options) = (each(held_up(8), Site {}), Options { seed: each(0..3) })
  turned = Track(readme_box(), spelled("U S D L L S L S R S R R"), site).turned_round()
  by_hand = Track(readme_box(), turned.steps(), site, turned.placements[0].entry)
  grown = circuits.grow(turned, options)
  expect grown.placements.size == 60
  expect_same(grown, circuits.grow(by_hand, options))
}

test "a one-way piece keeps a circuit from turning round, unless it's in the box" {
  kit = readme_box_with([Piece { name: "booster", quantity: 1, is_reversible: false }])
  one_way = Track(kit, spelled(each("X L L S L L", "S L L X L L")))
  expect one_way.turned_round() fails :bad_step(Step { piece: 3, is_reversed: true })
  expect Track(kit, spelled("S L L S L L")).turned_round().steps() == spelled("s R R s R R")
}

test "the refusal names the first one-way piece in the new order" {
  kit = readme_box_with(["x", "y"].map(name => Piece { name, quantity: 1, is_reversible: false }))
  (letters, first) = each(("S X L L S Y L L", step_of('y')), ("X S L L S Y L L", step_of('x')))
  expect Track(kit, spelled(letters)).turned_round() fails :bad_step(first)
}

test "a circuit turns round even if its new start is beyond 32 bits" {
  highest = Int(i32.max_value())
  track = Track(readme_box(), spelled("U L L D L L"), start: Pose { height: highest })
  turned = track.turned_round()
  expect turned.placements[0].entry == Pose { heading: :west, height: highest + 1 }
  expect_same(turned.turned_round(), track)
}
