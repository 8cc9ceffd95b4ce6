# circuits
This Stet package grows a small loop of track into an elaborate circuit, for racing games and toy
railway planners. You list the pieces in your box. It finds short runs of them that have the same
endpoints, and keeps swapping one for another, so the track is closed at every step. You get the
pieces in driving order, the places where the track passes over itself, and what's left in the box.

```text
╭─────────╮                           ╭───╮
│         │                           │   │
│       ┏━━━━━━━┓                     │   │
│     ┏━┛ │     ┃ ╭───────────────────╯   │
╰─────┛   │     ┃ │                   ╭───╯
          │     ┗━━━━━┓               │
          │       │   ┃               ╰─────━━┓
          │     ╭─╯   ┃                       │
          │     │     ┃                       │
          │     │     ┃                       │
          ╰─────╯     ┗━━━━━━━━━━━────────────╯
```
That's the demo's layout, with raised track in heavy lines. These commands draw another:

    stet build demo/main.stet -o tmp/demo
    tmp/demo --seed 7 --bend-percent 30

## Growing a circuit
Add this folder to your project with `stet add PATH local/circuits`. This program lists a box of
pieces, finds the smallest loop that they make, and grows it.

```stet
import local/circuits { Connector, Kit, Options, Piece, Site, Span }

fn main() {
  kit = Kit([
    Piece { name: "straight", quantity: 24 },
    Piece { name: "bend", quantity: 30, exit: Connector { heading: :north } },
    Piece { name: "ramp", quantity: 6, rise: 1 },
  ])

  floor = Site { clearance: 1, height: Span { low: 0 } }
  start = circuits.smallest_loop(kit, floor) else panic("four bends make a circle")
  track = circuits.grow(start, Options { seed: 1, bend_percent: 40 })

  for placement in track.placements {
    Console.print("{kit.pieces[placement.step.piece].name} on {placement.cells}")
  }

  for overpass in track.overpasses() { Console.print("{overpass.upper} is over {overpass.lower}") }
  for at, piece in kit.pieces { Console.print("{piece.name}: {track.leftover[at]} left") }
}
```

That box gives the same circuit for each seed from one version of the package to the next.

### Pieces
A `Piece` has a `footprint` of cells, an `entry` and an `exit`, a `rise` and a `quantity`. Each end
is a cell of the footprint and the heading of travel there, with x to the east and y to the north.
What you leave out describes a level straight of one cell, heading east. demo/main.stet has larger
pieces. A piece may be laid exit first, which makes a left bend go right and a ramp go down, unless
you say `is_reversible: false`. A piece that turns or steps aside is a bend, and any other is a
straight, even if it climbs.

### The site and the starting loop
A `Site` gives the `clearance`, which is how far the lower end of a piece has to be above the upper
end of any piece under it. It can also bound `x`, `y` and `height`. By default nothing is bounded,
so track may dip below where it starts, and nothing has to hold it up.

With no `start`, `smallest_loop` looks everywhere on the site, facing every way. If a smallest loop
can begin at cell (0, 0) at height 0, heading east, you get that one. Otherwise it chooses a place,
the same one every time, with the loop's lowest point as near to height 0 as the site allows. If you
give a `start`, the loop begins and ends there, so the cell behind it has to be on the site too.

### Calls and options
| Call | What it does |
|-|-|
| `Kit(pieces)` | Checks the inventory. `kit.step("bend")` names a piece for a run, and `.reversed()` turns it around. |
| `smallest_loop(kit, site, start)` | Finds a loop of up to 8 pieces, or of up to `longest`, through `start` if you give one. |
| `Track(kit, steps, site, start)` | Lays a loop of your own from `start`, or fails with a `Refusal`. |
| `grow(track, options)` | Returns the grown track, with its `placements`, `overpasses()` and `leftover`. |
| `interchangeable(kit, run, longest)` | Lists the other runs that have the same endpoints. |
| `track.substitute(at, count, steps)` | Makes one swap by hand, or fails with a `Refusal`. |
| `track.turned_round()` | Returns the same circuit driven the other way, or fails if it has a one-way piece. |

| Option | Default | What it sets |
|-|-|-|
| `seed` | 0 | Which circuit you get. |
| `bend_percent` | Any mix | How many pieces in a hundred should be bends, whatever their lengths. |
| `size` | All that the box can supply in that mix | The most pieces to grow to. If you give one, it comes before the mix. |
| `longest_run` | 10, or down to 4 while a varied kit is all in use | The most pieces in a swap. Time and memory rise steeply with it. |
| `patience` | 20 | How many rounds without progress end a search. |

### What you get
A grown circuit never has fewer pieces than the starting loop, and keeps its ground level, which is
the lowest height at which any of that loop's pieces begins or ends. Track may climb above that
level, and dip below it where the site allows.

Growth is a random search, so it can fall short of your size, or leave pieces that a cleverer layout
would use. If you give a mix and no size, pieces that would spoil the mix stay in the box. So do
pieces that can't be laid, such as a ramp with no partner, and the others grow about as far as they
would without them. A piece that's too large for the site makes no difference to the circuit at all.

## Supports
Give the site `supports`, and every track on it can be built with the blocks that you own.

```stet
import local/circuits { Connector, Kit, Options, Piece, Site, Supports }

fn main() {
  kit = Kit([
    Piece { name: "straight", quantity: 24 },
    Piece { name: "bend", quantity: 30, exit: Connector { heading: :north } },
    Piece { name: "ramp", quantity: 6, rise: 1 },
  ])

  playroom = Site { supports: Supports { blocks: 8, span: 1 } }
  start = circuits.smallest_loop(kit, playroom) else panic("four bends lie on the floor")
  track = circuits.grow(start, Options { seed: 1, bend_percent: 40 })

  for pillar in track.pillars() {
    Console.print("{pillar.blocks} high on {pillar.cell}, under piece {pillar.position}")
  }

  for position in track.hanging() { Console.print("piece {position} hangs") }
  if track.blocks_left() is some(left) { Console.print("{left} blocks left") }
}
```

- The floor is at height 0, and track below it is refused as `out_of_bounds`.
- A piece whose lower end is above the floor is raised. It has one pillar, on the first cell of its
  footprint that has no track beneath it, in the order that you listed them. The pillar takes one
  block for each unit of height up to that lower end.
- A raised piece with track beneath all of its cells hangs from its neighbors. No more than `span`
  may hang in a row, which is 1 unless you give it. So with a span of 0, only a piece of several
  cells can cross track.
- A loop or a swap that keeps the other rules may be refused as `span_too_long`, with a cell of that
  row, or else as `too_few_blocks`. A swap is judged by the whole track that it would leave, so it
  may move, free or need the pillar of a piece overhead.
- `smallest_loop` finds a smallest loop that stands. `interchangeable` takes no account of supports.
- With no supports, `pillars()` and `hanging()` are empty, and `blocks_left()` is none.

`grow` lays on the floor what it has no blocks to raise. Of the circuits that are equally near your
size and mix, it prefers one that crosses itself. With 8 blocks, the box above was emptied on each
of 500 seeds, and crossed itself on 496.

## Racing the other way round
`track.turned_round()` returns the same circuit, driven in the opposite direction.
- Every piece stays on its cells, at its heights, and is laid the other way around, even if it's a
  plain straight. So a left bend goes right, and a ramp up goes down.
- The piece at position 0 is still first, and is entered at the end where it used to be left. Of n
  pieces, each other one goes from position i to n − i.
- The overpasses, the pillars and the hanging pieces are the same ones, at their new positions.
- The result has the same box and site, and you can swap its runs and grow it like any other.
  `track` is left as it was.
- A circuit that has a piece with `is_reversible: false` on it is refused as `bad_step`, even if
  that's a plain straight. Such pieces that are still in the box make no difference.

## Limits
### How far a circuit grows
- The mix is only favored. It can be well off on a crowded site, or when it's under 20% or over 80%.
- The last few bends may stay in the box if only a few of very many kinds of straight can help to
  lay them. A box that has just one of each kind of straight may hardly grow.
- Growth swaps one short run at a time, so a loop with long sides and no spare bends may not grow.
- Thousands of straights with few bends may be left mostly unused. A box of 3,000 straights and 4
  bends gave as few as 350 pieces.
- On supports, a starting loop that's high up and takes nearly all of the blocks may not grow. One
  at height 4 didn't with 16 or 17 blocks, and did with 20.

### How often it crosses itself
- On supports, circuits cross themselves less often if the box has few bends, or is mostly ramps.
- On supports, circuits seldom cross where it takes several ramps to climb the clearance. With a
  clearance of 2 and 8 blocks, the box above crossed itself on 9 of 100 seeds.

### How long it takes
- Growing took about 0.1 s for 60 pieces, 0.7 s for 1,200 and 6 s for 12,000.
- It takes two or three times as long if the first search misses your size or your mix, or leaves
  bends in the box, as it often does on a site that's too small. Pieces that can't be laid can make
  it take several times as long, and a box of very many kinds is slow too.
- Supports usually make it take up to twice as long, whatever the size of the pieces. That's about
  three times for a box that's mostly ramps, and has been up to eight times on a crowded site.
- `smallest_loop` and `interchangeable` try every run, so they're for short ones. Their time rises
  steeply with `longest` and with the kinds of piece. Finding that there's no loop took 12 s for 40
  kinds of straight and three bends. With supports, finding that no loop stands means trying every
  loop that fits.
- Turning a circuit round takes no longer than laying it by hand, which was under 5 ms for 12,000
  pieces.

## What's proved
These hold for every `Track`, so they hold after every substitution, whether it's yours or `grow`'s.
- Each piece has the shape that you drew. It's moved and turned to fit, but never mirrored.
- Each piece starts at the position, heading and height at which the one before it ends, and the
  first starts where the last ends.
- For each kind of piece, those used and those left over add up to your quantity, and no more are
  used than you have.
- Two pieces share a cell only if one is above the other by the clearance. Only the cells that you
  list count, so other track may run through a jump's gap at any height, and that's no overpass.
- All of the track is on the site, and no one-way piece is reversed.
- So a train that leaves a piece always finds another, and if it enters two pieces on the same cell,
  they're at least the clearance apart.
- `overpasses()` lists every two pieces that share a cell, once and in order, and nothing else. Each
  has the right upper piece, shared cells and headroom.

These hold too, if the site has supports.
- No track is below the floor. Every raised piece has a pillar or hangs, and no more than the span
  hang in a row, even around the end of the list. So a train never drives over more than the span of
  pieces without coming to one that's on a pillar, or has its lower end on the floor.
- `pillars()` lists, in driving order, one pillar for each raised piece that doesn't hang, and no
  others. Each is on its piece's first free cell, reaches its lower end, and passes through no
  track.
- `hanging()` lists, in order, just the pieces that have track beneath all of their cells.
- The blocks in `pillars()` and `blocks_left()` add up to yours, and those left are never negative.

With no supports, it's proved that a track reports no pillars, hanging pieces or blocks.

These hold for each call.
- `Kit(pieces)` accepts a list exactly when its names differ, no quantity is negative, its numbers
  fit in 32 bits and each footprint includes its ends. `kit.step` finds the piece that you name, and
  `is_bend` is true of just the pieces that turn or step aside.
- `Track(…)` lays your steps from your start. It succeeds exactly when that loop keeps the rules
  above, has at least one piece, and has a start that fits in 32 bits.
- `substitute` succeeds exactly when the track has that run, you give at least one piece for it, and
  the result keeps the rules above.
- A substitution puts in the pieces that you gave. The others stay on their cells, though their
  positions in the list may change, and a run that goes past the end changes which piece is first.
- A refused substitution changes no piece, leftover, pillar or block, and has no effect on which are
  accepted later.
- Each run from `interchangeable` has your run's endpoints, is no longer than `longest`, can be
  built from the full box, and keeps the clearance from itself. `substitute` may still refuse it,
  since that also looks at the rest of your track, your site and what's left in the box.
- A loop from `smallest_loop` has your kit and site, begins at your start if you give one, and is no
  longer than `longest`.
- `smallest_loop` finds a loop whenever one of up to `longest` pieces fits your box and your site,
  and stands on any supports, and no such loop has fewer pieces. That's among the loops that begin
  at your start, or with no start, among all of them. Either way the start has to fit in 32 bits.
- `step.reversed()` is the same piece the other way around, and `track.run(at, count)` is the
  `count` placements from `at` on, going on from the last to the first. `run` panics unless `at` is
  a position on the track, and `count` is from 0 to the number of pieces.
- If `grow` or `smallest_loop` leaves a piece out as too large for the site, it really fits nowhere.

These hold for `turned_round`, whose result keeps all of the rules for a `Track`.
- It succeeds exactly when no piece on the track is one-way.
- Each piece has the same cells in the same order, and the same two ends at the same heights, with
  its entry and its exit exchanged and its step reversed. The first is still first, and the one at
  position i is at n − i.
- The kit, the site, the leftovers and the blocks left are the same.
- It has the same pillars, on the same cells and of the same heights, the same hanging pieces, and
  the same overpasses, with the same cells and headroom, all at their pieces' new positions.
- The result always turns round again, to the kit, site, placements and leftovers that you began
  with, and so to the same overpasses, pillars, hanging pieces and blocks left.

These hold for whatever `grow` returns, with any options.
- It has the starting loop's kit and site, and at least as many pieces.
- If you give a size, it has no more pieces than that, or than the starting loop if that's larger.
- One of its pieces begins or ends at exactly the starting loop's ground level.

`Track(…)`, `substitute` and `turned_round` can't panic, unless a coordinate or a height overflows
64 bits. That isn't proved of the other calls, whose rules hold whenever they return. Nothing is
proved about how long a call takes, or that it ends.

## What's only tested
For `interchangeable` and `grow`, the proofs say that what they return is right, and not that they
find anything. These are tested on examples or on generated boxes.
- **Which runs and loops you get.** `interchangeable` misses no run, leaves out your own and puts
  the shortest first. With no start, `smallest_loop` puts its loop at the origin if it can, and
  otherwise as near to height 0 as it can. Both are compared with trying every short sequence.
- **How far a circuit grows.** It reaches your size, and a mix never costs it a piece of that size.
  Pieces that can't be laid keep no others in the box, and nor does a lack of blocks. Nearly all of
  the bends are laid beside many kinds of straight, and wide bends find room on a narrow table.
- **How near it is to your mix.** With no size, a mix of 25 to 75% bends is kept to within two
  pieces on an open site, even if one kind runs out early or can't be laid. A box of mostly bends
  lays all that are within a piece of the mix.
- **That circuits cross themselves.** Most from the box above do, with supports or without.
- **That circuits repeat.** A seed gives the same circuit each time, and the box above keeps those
  that it has always given. A piece that's too large for the site changes no circuit, and a track
  that's turned round grows just as the same loop does if it's laid by hand.
- **Which reason a `Refusal` or a `KitError` gives,** and how it reads.
- **That supports don't make large pieces much slower** to lay, swap, turn round or grow.

## Where things are
- circuits.stet is what you import, and the code is in src/. Start with track.stet for a loop and
  its swaps, search.stet for starting loops and interchangeable runs, and growth.stet for `grow`.
- Each claim is beside the code that it's about, and proved.stet has those about the harm that the
  rules prevent. Their terms are defined in src/rules.stet, src/shape.stet and src/standing.stet,
  and at the top of src/overpass.stet, src/scaffold.stet and src/turning.stet. They call none of the
  code that they judge. Files that say "None of this runs" have only terms and proofs, and proofs/
  holds what the prover saved from its longer searches.
- A module's own tests are beside it, and src/model.tests is the slow, plain model that they're
  compared with. tests/ has those that use the package as you would, and the helpers that they
  share. `stet test` runs both kinds.
- test/ has the scripts that time a built program, since that's the folder that
  `stet test --scripts` runs.
- slow/ has a script that tries more seeds than the tests have time for, and is run by hand.
- NOTES.md has the rules that must always hold, and the finer ones that this page leaves out.
