// Uses supports as an importer sees them.

import circuits { Cell, Connector, Options, Piece, Pose, Site, Span, Supports, Track }
import ./boxes { held_up, plain_box, readme_box, readme_box_with }
import ./spelling { pillar, spelled }

test "with supports, track below the floor leaves the site, whatever its bounds" {
  (dip, height) = (spelled("D U L L S S L L"), each(Span {}, Span { low: -5 }))
  expect Track(readme_box(), dip, Site { ..held_up(5), height }) fails :out_of_bounds
  expect Track(readme_box(), dip, Site { height }) succeeds
}

test "with supports, a site that's all below the floor has no starting loop" {
  expect circuits.smallest_loop(readme_box(), Site { ..held_up(5), height: Span { high: -1 } })
    is none
}

test "each raised piece has a pillar as tall as its lower end, if there are blocks enough" {
  (hill, blocks) = (spelled("U U S D D L L S S S S S L L"), each(4, 5, Int.max_value()))
  track = Track(readme_box(), hill, held_up(blocks))
  expect track.pillars() == [pillar(1, 1), pillar(2, 2, 2), pillar(3, 3)]
  expect track.hanging().is_empty() and track.blocks_left() == blocks - 4
  expect Track(readme_box(), hill, held_up(3)) fails :too_few_blocks
}

test "a piece that crosses track hangs, if the span allows" {
  eight = spelled("U S D L L S L S R S R R")
  track = Track(readme_box(), eight, Site { supports: Supports { blocks: 0 } })
  expect track.overpasses().size == 1 and track.pillars().is_empty() and track.hanging() == [1]
  expect Track(readme_box(), eight, held_up(0, span: 0)) fails :span_too_long(Cell { x: 1, y: 0 })
}

test "with no supports, a track reports no pillars, no hanging pieces and no blocks" {
  track = Track(readme_box(), spelled(each("U S D L L S L S R S R R", "U S S D L L S S S S L L")))
  expect track.pillars().is_empty() and track.hanging().is_empty() and track.blocks_left() is none
}

test "a swap that runs track under pillars frees them, if the span allows" {
  bridge = spelled("U S S D L L S S S S L L")
  var track = Track(readme_box(), bridge, held_up(2, span: 2))
  expect track.pillars() == [pillar(1, 1), pillar(2, 2)] and track.blocks_left() == 0
  track.substitute(7, 2, spelled("L R R L"))
  expect track.hanging() == [1, 2] and track.overpasses().size == 2
  expect track.pillars().is_empty() and track.blocks_left() == 2

  track = Track(readme_box(), bridge, held_up(2))
  expect track.substitute(7, 2, spelled("L R R L")) fails :span_too_long(Cell { x: 1 | 2, y: 0 })
  expect track.steps() == bridge
  expect track.pillars() == [pillar(1, 1), pillar(2, 2)] and track.blocks_left() == 0
}

test "a swap that takes track from under hanging pieces needs blocks for them" {
  bridge = spelled("U S S D L L S L R R L S L L")
  var track = Track(readme_box(), bridge, held_up(1, span: 2))
  expect track.blocks_left() == 1
  expect track.substitute(7, 4, spelled("S S")) fails :too_few_blocks
  expect track.steps() == bridge and track.hanging() == [1, 2] and track.blocks_left() == 1

  track = Track(readme_box(), bridge, held_up(2, span: 2))
  track.substitute(7, 4, spelled("S S"))
  expect track.pillars() == [pillar(1, 1), pillar(2, 2)] and track.blocks_left() == 0
}

test "a row goes on from the last piece to the first" {
  (bridge, start) =
    (spelled("S D L L S L R R L S L L U S"), Pose { cell: Cell { x: 2 }, height: 1 })
  expect Track(readme_box(), bridge, held_up(1, span: 2), start).hanging() == [0, 13]
  expect Track(readme_box(), bridge, held_up(1), start) fails :span_too_long(Cell {
    x: 1 | 2,
    y: 0,
  })
}

test "a pillar is on the first free cell of the footprint as it's listed" {
  footprint = List.filled_by(3, x => Cell { x })
  long = Piece { name: "long", quantity: 1, footprint, exit: Connector { cell: Cell { x: 2 } } }
  (is_reversed, before) = each((false, 1), (true, 3))
  var bridge = spelled("U X D L L S S S S S L L")
  bridge[1].is_reversed = is_reversed

  var track = Track(readme_box_with([long]), bridge, held_up(1, span: 0))
  expect track.pillars() == [pillar(1, before)]
  track.substitute(7, 2, spelled("L R R L"))
  expect track.pillars() == [pillar(1, 3)]
}

test "blocks that a swap frees can be used in the same swap" {
  var track = Track(readme_box(), spelled("U S D S L L S S S S L L"), held_up(1))
  track.substitute(0, 4, spelled("S U S D"))
  expect track.pillars() == [pillar(2, 2)] and track.blocks_left() == 0
}

test "the other reasons for a refusal come first, and then the span" {
  (tall_eight, site) = (spelled("U U S D D L L S S L S R S S R R"), held_up(0, span: 0))
  expect Track(readme_box(), tall_eight, site) fails :span_too_long(Cell { x: 2, y: 0 })
  expect Track(readme_box(), tall_eight, held_up(0)) fails :too_few_blocks
  expect Track(readme_box(), tall_eight, Site { ..site, clearance: 3 }) fails :overlap(Cell {
    x: 2,
    y: 0,
  })

  expect Track(readme_box(0), tall_eight, site) fails :out_of_stock("straight")
}

test "the starting loop is a smallest one that stands" {
  (blocks, size) = each((4, 4), (3, 6), (2, 6), (1, 8), (0, 8))
  track = try circuits.smallest_loop(readme_box(), held_up(blocks), Pose { height: 1 })
  expect track.placements.size == size and track.placements[0].entry == Pose { height: 1 }
}

test "a starting loop on a ledge is as low as it can be, and needs blocks for all of that height" {
  height = Span { low: 3, high: 5 }
  track = try circuits.smallest_loop(readme_box(), Site { ..held_up(12), height })
  expect track.steps() == spelled("L L L L") and track.placements[0].entry.height == 3
  expect circuits.smallest_loop(readme_box(), Site { ..held_up(11), height }) is none
}

test "the list of interchangeable runs takes no account of the floor" {
  expect circuits.interchangeable(readme_box(), spelled("S S"), 2)
    == [spelled("U D"), spelled("D U")]
}

test "with 8 blocks, the README's box is emptied, or all that its mix allows" {
  start = try circuits.smallest_loop(readme_box(), held_up(8))
  (bend_percent, size) = each((none, 60), (some(40), 50))
  expect circuits.grow(start, Options { seed: each(0..20), bend_percent }).placements.size == size
}

test "with no blocks and no span, the box is emptied onto the floor" {
  start = try circuits.smallest_loop(readme_box(), held_up(0, span: 0))
  track = circuits.grow(start, Options { seed: each(0..20) })
  expect track.placements.size == 60
  expect track.placements.all(placement => min(placement.entry.height, placement.exit.height) == 0)
}

test "a hundred blocks are enough for a circuit of over a thousand pieces" {
  start = try circuits.smallest_loop(readme_box(20), held_up(100))
  expect circuits.grow(start, Options { seed: each(0..3) }).placements.size == 1_200
}

test "with 8 blocks, most circuits from the README's box still cross themselves" {
  start = try circuits.smallest_loop(readme_box(), held_up(8))
  bend_percent = each(none, some(40))
  tracks = List.filled_by(20, seed => circuits.grow(start, Options { seed, bend_percent }))
  expect tracks.count(track => not track.overpasses().is_empty()) >= 15
}

test "ramps that would take more blocks than there are stay in the box, and nothing else does" {
  // These three only close a loop if one begins where another ends, on a pillar of two or more.
  ramps = [2, 3, 5].map(rise => Piece { name: "ramp {rise}", quantity: 1, rise })
  kit = plain_box(24, 30, ramps)
  start = try circuits.smallest_loop(kit, held_up(1, span: 0))
  expect circuits.grow(start, Options { seed: each(0..5) }).leftover == [0, 0, 1, 1, 1]
}

test "the README's example has a bridge, and uses all that its mix allows" {
  start =
    try circuits.smallest_loop(readme_box(), Site { supports: Supports { blocks: 8, span: 1 } })
  track = circuits.grow(start, Options { seed: 1, bend_percent: 40 })
  expect track.leftover == [0, 10, 0] and not track.hanging().is_empty()
  expect track.blocks_left() == 8 - track.pillars().sum(pillar => pillar.blocks)
}
