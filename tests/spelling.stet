// Shorthand for loops that are laid by hand from the README's box.

import circuits { Cell, Pillar, Step }

// A straight, a bend, a ramp and two pieces that are added to the box, entry first and exit first.
pub table step_of(letter: Char) -> Step {
  'S'  => Step { piece: 0 }
  's'  => Step { piece: 0, is_reversed: true }
  'L'  => Step { piece: 1 }
  'R'  => Step { piece: 1, is_reversed: true }
  'U'  => Step { piece: 2 }
  'D'  => Step { piece: 2, is_reversed: true }
  'X'  => Step { piece: 3 }
  'x'  => Step { piece: 3, is_reversed: true }
  'Y'  => Step { piece: 4 }
  'y'  => Step { piece: 4, is_reversed: true }
  else => panic("no piece has that letter")
}

pub fn spelled(letters: Str) -> List<Step> { letters.replace(" ", "").char_list().map(step_of) }

// A pillar on the x axis, where these loops have their bridges.
pub fn pillar(position: Int, x: Int, blocks: Int = 1) -> Pillar {
  Pillar { position, cell: Cell { x }, blocks }
}
