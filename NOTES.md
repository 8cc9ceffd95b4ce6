# Notes

## Open questions
- Should every box lay the bends that leave it less than a piece off the mix? That would change the
  circuits of the README's box, which at 45% has room for two more. Those have to stay as they are,
  so only a box that's short of straights lays them.
- Is rule 16 met if the last two or four bends stay in the box? Growth is a search, and that still
  happens to a few boxes of very many kinds. It's taken to be, and README.md lists it as a limit.

## Rules that always hold
1. The track always comes back to where it began: each piece starts at the very position, heading
   and height at which the one before it ends, and the first follows the last.
2. No piece is lost or made up. For each kind, those on the track and those in the box add up to the
   quantity that I listed, and the track never uses more than I have.
3. No two pieces share a cell unless one clears the other by the headroom that I asked for.
4. A substitution changes only the run that it replaces, and a refused one changes nothing.
5. Every place where track passes over track is reported, and nothing else is.
6. Growing never leaves me with fewer pieces on the track than I started with.
7. A grown circuit always touches the ground level of the loop that it grew from, which is the
   lowest height at which any piece of that loop begins or ends.
8. Every piece on the track has the shape that I drew, stays on the site, and is only reversed if I
   allowed that.
9. A substitution of one or more pieces for a run of the track is never refused if its result would
   keep rules 1, 2, 3, 8, 12 and 13. Nor is a loop.
10. Given no start, I get a starting loop whenever one of up to `longest` pieces fits my box and my
    site, and stands on my supports if I gave any.
11. Given a start, any loop that I get begins there.
12. With supports, my track always stands: none of it is below the floor, every raised piece has its
    pillar or hangs within the span, and no pillar passes through track.
13. The blocks in pillars and those left add up to the number that I gave, and no more are used than
    I have.
14. Turning a circuit round moves no piece and no pillar, and leaves the same pieces and blocks in
    the box. It's only refused if it would break rule 8.
15. Turning the result round again gives exactly the track that I began with.
16. On an open site, owning more kinds of straight or ramp doesn't keep my bends in the box.
17. With no size, on an open site, pieces that would only spoil my mix stay in the box.

## Other rules
- There are four headings, and pieces are laid at quarter turns. Two 45-degree bends have to be
  listed as one piece.
- A piece fills every height between its two ends, on all of its cells.
- A piece is a straight if it leaves along the line that it came in on, whether or not it climbs.
  Anything else is a bend, including an S-bend. The mix counts pieces, and not their lengths.
- The README's box keeps each seed's circuit from one version to the next. Other boxes needn't.
- Pieces are turned and reversed, but never mirrored. A mirror image is another piece.
- An overpass is any two pieces that share a cell, whether they cross or one runs along above the
  other.
- Track is beneath a piece if it's anywhere lower on the same cell. A piece never rests on it, and
  two pillars never share a cell.
- Of the reasons to refuse a track, too long a span comes after all those that apply without
  supports, and too few blocks comes last. The cell that's given for a span is where one of that
  row's pieces is entered.
- With supports, the floor cuts the site's heights short, which can make a ramp too large for it.
- With supports, growth prefers a circuit that crosses itself, but only among those that are equally
  near the size and the mix.
- A footprint has to include the cells of both ends, and may have gaps, as a jump does.
- Quantities, footprint coordinates, rises and the starting pose have to fit in 32 bits, so that
  their sums can't overflow. That's for a start that I give. A circuit still turns round if its new
  start is beyond 32 bits.
- A circuit that can't be turned round names the first one-way piece in the new order, as the step
  that would lay it exit first.
- An overpass's cells come in no set order, and turning a circuit round may change it.
- A starting loop that has no given start and can't begin at the origin faces the first of east,
  north, west and south that fits. It's as near the origin as it can be while 16 cells clear of the
  site's edges, or in the middle of a site that's too narrow for that, so that it has room to grow.
  A start that fits in 32 bits comes before that, and before being near height 0.
- `grow` may replace any piece of the starting loop, so the result needn't pass through its start.
  A `size` below the loop's own is taken as the loop's own, which rearranges it.
- A piece that's too large for the site stays in the box, and makes no difference to the circuit.
- With no `size`, the mix outranks emptying the box, so pieces that would spoil it are left over.
  Where a circuit is off the mix by a piece or more, growth looks for the one with the most pieces
  within the mix, less those beyond it. So a piece beyond the mix is only worth laying if it lets
  at least one within the mix be laid too.
- Bends count as within the mix until they put it off by a whole piece, if the box has more than
  two for each straight or no straight can be laid. Other boxes round their bends down.
- With no `size`, a site with no edges and a mix of 20 to 80%, growth starts over up to three times
  to be rid of a surplus, and returns the new circuit even if it's far smaller. A surplus is over
  two pieces beyond the mix, which put it off by at least a piece and at least one in a hundred.
- If a search leaves bends in the box, growth starts over and lays the bends first. It returns the
  better circuit. A `size` that's reached with no new bend counts too, and then half of it is bends
  if the box has them and that size can still be reached. A box of up to three kinds, all of one
  cell, is never regrown in that way.
- A `size` comes before the mix, which only chooses among circuits that are equally near that size.
  It's an upper limit, and the search may fall short of it where it finds no way on.
