# Reviews

## 2027-01-08, of 023927a
Two bugs, both in how `grow` treats a box of many kinds. The review below checked that tracks keep
the rules, so this one looked at whether growth gets as far as it should. Nothing panicked.

A straight of length n has the cells (0, 0) to (n − 1, 0), and is left at the last. A wide bend has
(0, 0) to (3, 0) and then (3, 1) to (3, 3), where it's left heading north. Growth is from
`smallest_loop`, on `Site {}` and with seeds 0 to 19, unless something else is given.

### Bug 1: a box of 41 kinds never grows beyond four bends
- **Input.** Two straights for each length 4, 8, … 40 and each rise 0, 1, 2 and 4, which is 40 kinds,
  and then 100 wide bends. The options are the defaults, or `bend_percent: 40`.
- **Right answer.** About 180 pieces, or about 132 with the mix. The site is open and every piece can
  be laid: `longest_run: 6` gives those sizes on every seed, in about a second. SPEC.md asks for an
  elaborate circuit, and README.md's limit for very many kinds is only that they're slow.
- **What it did.** On every seed it laid just the four bends that it began with, and left 96 in the
  box, with no sign that anything was amiss. Owning more pieces made the circuit far smaller. A
  `size` of 150 didn't help, nor did a `patience` of 200, which was tried on three seeds.

| Box | Any mix | 40% bends | Seeds with an overpass |
|-|-|-|-|
| Without the ten kinds that rise by 4 | 160 pieces, 100 bends | 100 pieces, 40 bends | 20 |
| All 41 kinds | 83 or 84 pieces, 4 bends | 10 pieces, 4 bends | 0 |
| All 41, with `longest_run: 6` | 179 or 180, 100 bends | 132 or 133, 52 or 56 bends | 20 |

Ten of 63 other boxes, each with a straight for every length and rise, stuck in the same way. Those
ten had 51 to 114 kinds. No box of 40 kinds or fewer was seen to do it on an open site.

### Bug 2: asked for 40% bends and no size, it returns 2% on an open site
- **Input.** Two straights for each length 5 to 24 and each rise 0 to 3, which is 80 kinds, and then
  100 of the README's one-cell bends. Grow with `Options { seed: 1, bend_percent: 40 }`.
- **Right answer.** 250 pieces with 100 bends, which `longest_run: 5` gives on every seed. Even with
  the bends stuck as in bug 1, it should be 10 pieces with 4 bends, as 13 of the seeds give. NOTES.md
  says that with no size, pieces that would spoil the mix are left over. README.md excuses a crowded
  site or an extreme mix, and this is neither.
- **What it did.** It returned 161 pieces with 4 bends, which is 151 straights beyond the mix. Seeds
  2, 7, 8, 13, 14 and 16 gave 162 or 164 with 4 bends. `longest_run: 4` does the same.

### For the owner to decide
README.md says that growth is a search that can leave pieces, but its limits name neither of these.
1. **A raised starting loop with few spare blocks may not grow at all.** Take the README's box with 8
   ramps, 16 blocks, and a start at (0, 0), heading east at height 4. Every seed returns 4 pieces,
   though README.md says that `grow` "lays on the floor what it has no blocks to raise". All 62 can
   be laid: `U U U U D D D D L L`, eight straights and `L L`, begun on the floor, reaches height 4
   and grows to 62 on every seed. So does a start at height 3 with 12 blocks.
2. **With wide bends on a table, half of the seeds give a plain oval.** With 24 one-cell straights
   and 30 wide bends, on x from 0 to 47 and y from 0 to 16, 11 of 20 seeds gave 28 pieces and left 26
   bends. The others gave 44 to 52 pieces. README.md only warns of a loop with no spare bends.

### What was tried
All of it was from a separate program that imports the package.
- 500 random boxes of long straights, wide bends, stations, S-bends and ramps, on tables, shelves and
  open sites. Each was grown with no ramps, with ramps, and on supports. The worst of three seeds
  on supports had at least 84% of the pieces of the worst with no ramps.
- 400 random boxes of up to 16 kinds, most with bends that can't all be laid. With no size, each
  kept its mix to within five bends.
- One kind listed as 24 or 30, one-way pairs, hairpins, rings, quantities up to 2^31 − 1, rises and
  blocks scaled by 50, the extreme seeds, a `longest_run` of 200, and growing a circuit five times.
- 17 boxes and sites with 8 blocks, each of which crossed itself on 12 to 20 of 20 seeds.
- Times: 3,000 to 12,000 pieces on shelves, in towers and from a raised start grew in under 8 s. One
  swap of 12,000 pieces took 0.3 s on supports. With a start on the site's edge, `smallest_loop` took
  9 s to find no loop for 21 kinds.

## 2027-01-08, of 6f61007
One bug, which is about time. No wrong answer, lost piece or panic on allowed input was found.

### Bug: on supports, pieces of many cells take six times as long to grow
- **Input.** The README's box of 24 straights, 30 bends and 6 ramps, with each piece a square tile
  of 31 by 31 cells, much as a road baseplate is when it's measured in studs. The footprint is x
  from 0 to 30 and y from -15 to 15, listed column by column, and is entered at (0, 0) heading east.
  A straight or a ramp is left at (30, 0) heading east, and a bend at (15, 15) heading north. Grow
  the smallest loop with seeds 0 to 2, on `Site { supports: Supports { blocks: 8 } }`.
- **Right answer.** The circuit in about 25 s, and 40 s at most, since it takes 12 to 13 s with no
  supports. README.md says "usually up to twice as long", and the ticket for supports asked for "no
  more than about three times". The slower cases that the owner accepted are boxes that are mostly
  ramps and sites that are too small, and this is neither.
- **What it did.** It laid all 60 pieces, in 74 to 82 s. The ratio rises with the footprint:

| Tile | No supports | 8 blocks |
|-|-|-|
| 3 by 3 | 0.2 s | 0.2 s |
| 9 by 9 | 0.8 s | 1.8 s |
| 15 by 15 | 2.3 s | 6.9 s |
| 21 by 21 | 5.9 s | 23 s |
| 31 by 31 | 13 s | 75 s |

### For the owner to decide
README.md or NOTES.md names each of these gaps. They were tried, and could hurt a user. Letters are
as in TICKET.md.
1. **One one-way piece costs the second race.** With a one-way straight and one more plain one added
   to the README's box, `grow` laid it and `turned_round` was refused on 20 of 20 seeds. A box that
   lists left and right bends as two one-way kinds can never turn round. The refusal reads "the kit
   has no piece 1 that can be laid that way", with no name. This is the open question in NOTES.md.
2. **`smallest_loop` can take over a minute to say that no loop stands.** On heights 3 to 5 with 11
   blocks, it took 68 s with the default `longest` for a box of 16 kinds: straights of 1 to 4 cells
   and bends of radius 1 to 4, with 8 of each level and 4 of each rising by 1. The README's box took
   65 s there with a `longest` of 16, and was stopped after 100 s with 18.
3. **Other track can run through a jump's gap, at the same height.** With J, a straight whose
   footprint is (0, 0) and (2, 0), `J L L S L S R S R R` is accepted. Piece 5 is on (1, 0), in the
   jump's path, and no overpass is reported.
4. **A large box with few bends is left mostly unused on some seeds.** With 3,000 straights and 4
   bends on an open site, seeds 0 to 3 laid 916, 2,424, 350 and 2,578 pieces. With 20 bends they
   laid 1,928 to 3,020, though on supports with no blocks each of them laid all 3,020.
5. **A crowded site on supports can be slower than the "about five times" in README.md.** Among
   1,500 random boxes, six took 5 to 8 times as long as without supports, but none of the six took
   over 6 s.

### What was tried
All of it was from a separate program that imports the package.
- 1,500 random boxes and sites, with odd shapes, one-way pieces and supports, were grown, turned
  round and back, and then given 90,000 swaps by hand. Every placement, leftover, overpass, pillar,
  hanging piece and reason for a refusal agreed with a model written in Python.
- 7,000 more were grown with one thing changed: more kinds, pieces that can't be laid, a size, a
  mix or supports. Nothing panicked. Pieces that can't be laid never cost the others a quarter of
  their size.
- Loops of one and two pieces; the largest quantities, rises, coordinates, clearance, blocks and
  span; `longest_run` from 1 to 60; and 12,000 pieces, which turn round faster than they're laid.
  A track that's turned twice grows into the same circuit as the first.
- The README's examples and the demo run, and its figures of 496 in 500 and 9 in 100 are right. An
  importer can't forge a `Kit` or edit a `Track`'s fields.
