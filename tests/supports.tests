// Uses supports as an importer sees them.

import circuits { Cell, Connector, Count, Kit, Options, Piece, Site, Span, Step, Supports, Track }

// Returns this many copies of the README's box.
fn boxes(count: Int = 1) -> Kit {
  Kit([
    Piece { name: "straight", quantity: 24 * count },
    Piece { name: "bend", quantity: 30 * count, exit: Connector { heading: :north } },
    Piece { name: "ramp", quantity: 6 * count, rise: 1 },
  ])
}

// A straight, a bend to the left or the right, and a ramp up or down.
table step_of(letter: Char) -> Step {
  'S'  => Step { piece: 0 }
  'L'  => Step { piece: 1 }
  'R'  => Step { piece: 1, is_reversed: true }
  'U'  => Step { piece: 2 }
  'D'  => Step { piece: 2, is_reversed: true }
  else => panic("no piece has that letter")
}

fn spelled(letters: Str) -> List<Step> { letters.replace(" ", "").char_list().map(step_of) }

fn held_up(blocks: Count, span: Count = 1) -> Site { Site { supports: Supports { blocks, span } } }

test "with no supports, a seed gives the circuit that it gave before there were any" {
  start = try circuits.smallest_loop(boxes())
  expect circuits.grow(start).steps()
    == spelled("SSSRSURLLSSRRLRSRLDLLSSDDLRSUSLSSSRSLLSRLSSSSSRLLRRSLSLRLSLU")

  on_the_floor = try circuits.smallest_loop(boxes(), Site { height: Span { low: 0 } })
  expect circuits.grow(on_the_floor, Options { seed: 1, bend_percent: 40 }).steps()
    == spelled("LUSSSLSLDURLRLSSSLURSSSRSSSLSSSLDDLSLRRSLSSRLSSSSR")
}

test "with supports, track below the floor leaves the site, whatever its bounds" {
  (dip, height) = (spelled("D U L L S S L L"), each(Span {}, Span { low: -5 }))
  expect Track(boxes(), dip, Site { ..held_up(5), height }) fails :out_of_bounds
  expect Track(boxes(), dip, Site { height }) succeeds
}

test "with supports, a site that's all below the floor has no starting loop" {
  expect circuits.smallest_loop(boxes(), Site { ..held_up(5), height: Span { high: -1 } }) is none
}
