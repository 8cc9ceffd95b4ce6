# Reviews

## 2027-01-08, of 6f61007
One bug, which is about time. No wrong answer, lost piece or panic on allowed input was found.

### Bug: on supports, pieces of many cells take six times as long to grow
- **Input.** The README's box of 24 straights, 30 bends and 6 ramps, with each piece a square tile
  of 31 by 31 cells, much as a road baseplate is when it's measured in studs. The footprint is x
  from 0 to 30 and y from -15 to 15, listed column by column, and is entered at (0, 0) heading east.
  A straight or a ramp is left at (30, 0) heading east, and a bend at (15, 15) heading north. Grow
  the smallest loop with seeds 0 to 2, on `Site { supports: Supports { blocks: 8 } }`.
- **Right answer.** The circuit in about 25 s, and 40 s at most, since it takes 12 to 13 s with no
  supports. README.md says "usually up to twice as long", and the ticket for supports asked for "no
  more than about three times". The slower cases that the owner accepted are boxes that are mostly
  ramps and sites that are too small, and this is neither.
- **What it did.** It laid all 60 pieces, in 74 to 82 s. The ratio rises with the footprint:

| Tile | No supports | 8 blocks |
|-|-|-|
| 3 by 3 | 0.2 s | 0.2 s |
| 9 by 9 | 0.8 s | 1.8 s |
| 15 by 15 | 2.3 s | 6.9 s |
| 21 by 21 | 5.9 s | 23 s |
| 31 by 31 | 13 s | 75 s |

### For the owner to decide
README.md or NOTES.md names each of these gaps. They were tried, and could hurt a user. Letters are
as in TICKET.md.
1. **One one-way piece costs the second race.** With a one-way straight and one more plain one added
   to the README's box, `grow` laid it and `turned_round` was refused on 20 of 20 seeds. A box that
   lists left and right bends as two one-way kinds can never turn round. The refusal reads "the kit
   has no piece 1 that can be laid that way", with no name. This is the open question in NOTES.md.
2. **`smallest_loop` can take over a minute to say that no loop stands.** On heights 3 to 5 with 11
   blocks, it took 68 s with the default `longest` for a box of 16 kinds: straights of 1 to 4 cells
   and bends of radius 1 to 4, with 8 of each level and 4 of each rising by 1. The README's box took
   65 s there with a `longest` of 16, and was stopped after 100 s with 18.
3. **Other track can run through a jump's gap, at the same height.** With J, a straight whose
   footprint is (0, 0) and (2, 0), `J L L S L S R S R R` is accepted. Piece 5 is on (1, 0), in the
   jump's path, and no overpass is reported.
4. **A large box with few bends is left mostly unused on some seeds.** With 3,000 straights and 4
   bends on an open site, seeds 0 to 3 laid 916, 2,424, 350 and 2,578 pieces. With 20 bends they
   laid 1,928 to 3,020, though on supports with no blocks each of them laid all 3,020.
5. **A crowded site on supports can be slower than the "about five times" in README.md.** Among
   1,500 random boxes, six took 5 to 8 times as long as without supports, but none of the six took
   over 6 s.

### What was tried
All of it was from a separate program that imports the package.
- 1,500 random boxes and sites, with odd shapes, one-way pieces and supports, were grown, turned
  round and back, and then given 90,000 swaps by hand. Every placement, leftover, overpass, pillar,
  hanging piece and reason for a refusal agreed with a model written in Python.
- 7,000 more were grown with one thing changed: more kinds, pieces that can't be laid, a size, a
  mix or supports. Nothing panicked. Pieces that can't be laid never cost the others a quarter of
  their size.
- Loops of one and two pieces; the largest quantities, rises, coordinates, clearance, blocks and
  span; `longest_run` from 1 to 60; and 12,000 pieces, which turn round faster than they're laid.
  A track that's turned twice grows into the same circuit as the first.
- The README's examples and the demo run, and its figures of 496 in 500 and 9 in 100 are right. An
  importer can't forge a `Kit` or edit a `Track`'s fields.
