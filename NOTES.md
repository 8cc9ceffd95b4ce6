# Notes

## Rules that always hold
1. The track always comes back to where it began: each piece starts at the very position, heading
   and height at which the one before it ends, and the first follows the last.
2. No piece or block is lost or made up. For each kind of piece, and for the blocks, those in use
   and those left add up to the number that I gave, and no more are used than I have.
3. No two pieces share a cell unless one clears the other by the headroom that I asked for.
4. Every piece on the track has the shape that I drew, stays on the site, and is only reversed if I
   allowed that.
5. With supports, my track always stands: none of it is below the floor, every raised piece has its
   pillar or hangs within the span, and no pillar passes through track.
6. A loop, or a swap of one or more pieces for a run of the track, is never refused if its result
   would keep rules 1 to 5. A swap changes only that run, and a refused one changes nothing.
7. Every place where track passes over track is reported, and nothing else is.
8. I get a starting loop whenever one of up to `longest` pieces fits my box and my site, stands on
   any supports, and begins at my start if I gave one. Any loop that I get begins at that start.
9. Turning a circuit round moves no piece and no pillar, leaves the same pieces and blocks in the
   box, and done twice gives exactly the track that I began with. It's only refused if it would
   break rule 4.
10. A grown circuit has at least as many pieces as the loop that it grew from, and touches that
    loop's ground level, which is the lowest height at which any of its pieces begins or ends.
11. On an open site, owning more kinds of straight or ramp doesn't keep my bends in the box, apart
    from the last two or four.
12. With no size, on an open site, pieces that would only spoil my mix stay in the box.
13. The README's box keeps each seed's circuit from one version to the next. Other boxes needn't.

## Other rules
Pieces and tracks:
- There are four headings, and pieces are laid at quarter turns. Two 45-degree bends have to be
  listed as one piece.
- Track is beneath a piece if it's anywhere lower on the same cell. A piece never rests on it, and
  two pillars never share a cell.
- The cell that's given for too long a span is where one of that row's pieces is entered.
- An overpass's cells come in no set order, and turning a circuit round may change it.
- A circuit that can't be turned round names the first one-way piece in the new order, as the step
  that would lay it exit first.
- A circuit still turns round if its new start doesn't fit in 32 bits.
- A starting loop that has no given start and can't begin at the origin faces the first of east,
  north, west and south that fits. It's as near the origin as it can be while 16 cells clear of the
  site's edges, or in the middle of a site that's too narrow for that, so that it has room to grow.
  A start that fits in 32 bits comes before that, and before being near height 0.

Growth:
- `grow` may replace any piece of the starting loop, so the result needn't pass through its start.
  A `size` below the loop's own is taken as the loop's own, which rearranges it.
- With supports, the floor cuts the site's heights short, which can make a ramp too large for it.
- With no `size`, where a circuit is off the mix by a piece or more, growth looks for the one with
  the most pieces within the mix, less those beyond it. So a piece beyond the mix is only worth
  laying if it lets at least one within the mix be laid too.
- Only a box that's short of straights lays the bends that leave it less than a piece off the mix.
  That's one with more than two bends for each straight, or whose straights can't be laid. Other
  boxes round their bends down.
- With no `size`, a site with no edges and a mix of 20 to 80%, growth starts over up to three times
  to be rid of a surplus, and returns the new circuit even if it's far smaller. A surplus is over
  two pieces beyond the mix, which put it off by at least a piece and at least one in a hundred.
- If a search leaves bends in the box, growth starts over and lays the bends first. It returns the
  better circuit. A `size` that's reached with no new bend counts too, and then half of it is bends
  if the box has them and that size can still be reached. A box of up to three kinds, all of one
  cell, is never regrown in that way.
