# Notes

## Open questions
- Should `smallest_loop` choose its own start when it's given none? It uses the origin, heading
  east, so it finds no loop on a site whose x begins at 0. It could instead put the loop wherever
  that fits.
- With no `size`, how much should a circuit give up for its mix? A piece beyond the mix costs as
  much as one within it gains. So 50% bends on a shelf two cells wide gives 8 pieces, but 10% on 20
  by 20 cells gives some 385, with 19 to 26% bends. A hard limit on the mix would make such a
  circuit much smaller.
- Should growth work harder for the mix? A size of 36 on 6 by 6 cells, at 100% bends, has 14 to 28
  bends by the seed. 2,000 straights and 2,000 bends in the open, at 5%, have about 13%. Starting
  over several times would help the first, and take that many times as long.
- Should growth be able to change two distant parts of a loop at once? It swaps one short run at a
  time, so a square with eight straights to a side and no spare bends doesn't grow at all.
- Should growth learn to avoid pieces that it keeps failing to lay? It only leaves out those that
  are too large for the site. On a shelf two cells wide, three kinds of station that are as wide as
  the shelf keep a circuit to between 8 and 24 pieces, where 204 would fit.

## Rules that always hold
1. The track always comes back to where it began: each piece starts at the very position, heading
   and height at which the one before it ends, and the first follows the last.
2. No piece is lost or made up. For each kind, those on the track and those in the box add up to the
   quantity that I listed, and the track never uses more than I have.
3. No two pieces share a cell unless one clears the other by the headroom that I asked for.
4. A substitution changes only the run that it replaces, and a refused one changes nothing.
5. Every place where track passes over track is reported, and nothing else is.
6. Growing never leaves me with fewer pieces on the track than I started with.
7. A grown circuit always touches the ground level of the loop that it grew from, which is the
   lowest height at which any piece of that loop begins or ends.
8. Every piece on the track has the shape that I drew, stays on the site, and is only reversed if I
   allowed that.
9. A substitution of one or more pieces for a run of the track is never refused if its result would
   keep rules 1, 2, 3 and 8.

## Other rules
- There are four headings, and pieces are laid at quarter turns. Two 45-degree bends have to be
  listed as one piece.
- A piece fills every height between its two ends, on all of its cells.
- A piece is a straight if it leaves along the line that it came in on, whether or not it climbs.
  Anything else is a bend, including an S-bend. The mix counts pieces, and not their lengths.
- Pieces are turned and reversed, but never mirrored. A mirror image is another piece.
- An overpass is any two pieces that share a cell, whether they cross or one runs along above the
  other. Supports for raised track aren't modeled.
- A footprint has to include the cells of both ends, and may have gaps, as a jump does.
- Quantities, footprint coordinates, rises and the starting pose have to fit in 32 bits, so that
  their sums can't overflow.
- `grow` may replace any piece of the starting loop, so the result needn't pass through its start.
  A `size` below the loop's own is taken as the loop's own, which rearranges it.
- A piece that's too large for the site stays in the box, and makes no difference to the circuit.
- With no `size`, the mix outranks emptying the box, so pieces that would spoil it are left over.
  Where a circuit is off the mix by a piece or more, growth looks for the one with the most pieces
  within the mix, less those beyond it. So a piece beyond the mix is only worth laying if it lets
  at least one within the mix be laid too.
- A `size` comes before the mix, which only chooses among circuits that are equally near that size.
  It's an upper limit, and the search may fall short of it where it finds no way on.
