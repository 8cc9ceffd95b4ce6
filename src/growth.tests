import ../tests/ranges { Middling, UpTo12 }
import ./grid { Heading, Pose }
import ./grower { discover }
import ./kit { Kit }
import ./mix { Percent }
import ./model
import ./piece { Connector, Piece }
import ./samples { cell, circle, down, left, sample_kit, straight, up }
import ./site { Site, Span, Supports }

// Grows a circle, with less patience than usual to keep the tests quick.
fn grown(kit: Kit, options: Options = Options {}, site: Site = Site {}) -> Track {
  track = grow(Track(kit, circle, site), Options { ..options, patience: 3 })
  model.expect_sound(track)
  track
}

test "a circle grows until the box is empty, and crosses itself on a small table" {
  site = Site {
    x: Span { low: -4, high: 4 },
    y: Span { low: -3, high: 3 },
    height: Span { low: 0 },
  }

  track = grown(sample_kit(20, 20, 6, 4), Options { seed: each(0..3) }, site)
  expect track.leftover == [0, 0, 0, 0, 0]
  expect not track.overpasses().is_empty()
}

test "bends alone are enough to grow, and so are straights alone" {
  expect grown(sample_kit(0, 28)).placements.size == 28
  expect grown(sample_kit(20, 4)).placements.size == 24
}

test "a piece that can't be part of a closed track is left over" {
  expect grown(sample_kit(7, 8, 1)).leftover == [1, 0, 1, 0, 0]
}

test "the requested mix is met when the box allows it" {
  percent = each(20, 50, 80)
  track = grown(sample_kit(99, 99, 8, 8), Options { size: 40, bend_percent: percent })
  bends = 40 * percent / 100
  expect used(track) == Tally { straights: 40 - bends, bends }
}

test "pieces that would spoil the mix stay in the box, unless the size needs them" {
  kit = sample_kit(24, 24)
  expect grown(kit, Options { bend_percent: 25 }).leftover == [0, 16, 0, 0, 0]
  expect grown(kit, Options { bend_percent: 25, size: 40 }).leftover == [0, 8, 0, 0, 0]
}

test "growth ends when the site is full, however much is in the box" {
  (plenty, span) = (Int(i32.max_value()), Span { low: -1, high: 2 })
  track = grown(sample_kit(plenty, plenty), site: Site { x: span, y: span })
  expect track.placements.size == 16
}

test "a seed repeats its circuit, and another seed gives another" {
  kit = sample_kit(12, 12)
  first = grown(kit, Options { seed: 1 }).placements
  expect grown(kit, Options { seed: 1 }).placements == first
  expect grown(kit, Options { seed: 2 }).placements != first
}

test "a loop keeps its size if it isn't allowed to grow" {
  kit = sample_kit(12, 12)
  options = each(
    Options { size: 0 },
    Options { size: 5 },
    Options { longest_run: 1 },
    Options { longest_run: 3 },
  )
  expect grown(kit, options).placements.size == 4
  expect grow(Track(kit, circle), Options { patience: 0 }).steps() == circle
}

test "a size is reached even if it takes only pieces that the mix doesn't want" {
  expect grown(sample_kit(200, 4), Options { size: 204, bend_percent: 100 }).placements.size == 204

  span = Span { low: -1, high: 1 }
  options = Options { size: 16, bend_percent: 0, longest_run: 5 }
  expect grown(sample_kit(12, 4), options, Site { x: span, y: span }).placements.size == 8
}

test "a size that takes a search without the mix still gets the nearest mix" {
  span = Span { low: -1, high: 4 }
  start = Track(sample_kit(20, 60), circle, Site { x: span, y: span })
  options = Options { seed: 4, size: 36, bend_percent: 0, patience: 1 }

  // With this seed, neither search is enough alone. If the search changes, find another such seed.
  expect grow_or_retry_with_fewer_kinds(start, Target(start, 36, 0), options).placements.size < 36
  expect used(grow_or_retry_with_fewer_kinds(start, Target(start, 36, none), options)).straights
    < 20

  expect used(grow(start, options)) == Tally { straights: 20, bends: 16 }
}

test "a loop that begins up high, and only dips to the ground, grows and stays on it" {
  site = Site { height: each(Span {}, Span { low: -1 }, Span { low: -1, high: 0 }) }
  dip = [straight, straight, left, left, down, up, left, left]
  start = Track(sample_kit(12, 12, 4), dip, site)
  track = grow(start, Options { seed: each(0..3), patience: 3 })
  model.expect_sound(track)
  expect track.leftover == [0, 0, 0, 0, 0]
  expect track.placements.any(placement => placement.entry.height == -1)
}

test "when a size is asked for, a mix never costs a piece" (
  spares: (UpTo12, UpTo12, UpTo12),
  unwanted: UpTo12,
  room: UpTo12,
  bend_percent: Percent,
  seed: Int,
) {
  kit = sample_kit(12 + spares.0, 4 + spares.1, spares.2)
  span = Span { low: -1, high: 1 + room }
  start = Track(kit, circle, Site { x: span, y: span })
  size = kit.pieces.sum(piece => piece.quantity) - unwanted
  options = Options { seed, size, longest_run: 5, patience: 1 }
  mixed = grow(start, Options { ..options, bend_percent })
  model.expect_sound(mixed)
  expect mixed.placements.size >= grow(start, options).placements.size
}

// Why a piece can't be part of any circuit on `tabletop`.
type Misfit = too_high | too_long | too_broad

const tabletop = Site {
  x: Span { low: -20, high: 20 },
  y: Span { low: -10, high: 10 },
  height: Span { low: 0, high: 1 },
}

fn Misfit.piece(self, is_bend: Bool, quantity: Int) -> Piece {
  heading: Heading = if is_bend { :north } else { :east }
  plain = Piece { name: "misfit", quantity, exit: Connector { heading } }
  match self {
    :too_high => Piece { ..plain, rise: -2 }
    :too_long => Piece { ..plain, footprint: [cell(0, 0), cell(41, 0)] }
    :too_broad => Piece { ..plain, footprint: [cell(0, 0), cell(-9, 21), cell(12, 0)] }
  }
}

test "a piece that's too large for the site makes no difference to the circuit" (
  spares: (UpTo12, UpTo12, UpTo12),
  misfit: Misfit,
  is_bend: Bool,
  bend_percent: Percent?,
  seed: Int,
) {
  usable = sample_kit(spares.0, 4 + spares.1, spares.2)
  kit = Kit(usable.pieces + [misfit.piece(is_bend, 9)])
  options = Options { seed, bend_percent, longest_run: 5, patience: 1 }
  expect grow(Track(kit, circle, tabletop), options).placements
    == grow(Track(usable, circle, tabletop), options).placements
}

// Why a circuit can't have as many pieces of one kind as the box has.
type Obstacle = too_large(Misfit) | only_climbs | narrow_shelf

test "with no size, the mix is kept, whichever pieces can't be laid" (
  spares: (UpTo12, UpTo12, UpTo12),
  obstacle: Obstacle,
  is_bend: Bool,
  bend_percent: Middling,
  seed: Int,
) {
  var layable = Tally { straights: 12 + 2 * spares.0, bends: 12 + 2 * spares.1 }
  var pieces = copy sample_kit(layable.straights, layable.bends).pieces, site = tabletop
  match obstacle {
    :too_large(misfit) => pieces.push(misfit.piece(is_bend, 4 * spares.2))
    :only_climbs => {
      level = pieces[if is_bend { left.piece } else { straight.piece }]
      pieces.push(Piece {
        ..level,
        name: "climb",
        quantity: 4 * spares.2,
        rise: 1,
        is_reversible: false,
      })
    }
    :narrow_shelf => {
      site.y = Span { low: 0, high: 1 }
      layable.bends = 4
    }
  }

  laid = used(grown(Kit(pieces), Options { seed, bend_percent }, site))

  // These pieces only close a loop in pairs, so the bends can be a pair off their share.
  expect (100 * laid.bends - bend_percent * laid.total()).abs() <= 200

  // The mix isn't kept by staying small: one kind is down to its last two pairs, or fewer.
  expect layable.straights - laid.straights <= 4 or layable.bends - laid.bends <= 4
}

// Why no circuit can have some more pieces, though the site has room for each.
type Spare = no_partner | odd_one_out | only_climbs | blocks_the_way_back

// Returns kind number `n` of such pieces, and how many of those can be laid. No rise is the sum or
// the difference of others.
fn Spare.piece(self, n: Int, is_bend: Bool) -> (Piece, Int) {
  heading: Heading = if is_bend { :north } else { :east }
  ramp = Piece { name: "spare {n}", quantity: 1, exit: Connector { heading }, rise: 5.pow(n) }
  exit = Connector { cell: cell(n, 0) }
  match self {
    :no_partner => (ramp, 0)
    :odd_one_out => (Piece { ..ramp, quantity: 3 }, 2)
    :only_climbs => (Piece { ..ramp, quantity: 99, is_reversible: false }, 0)
    :blocks_the_way_back => {
      footprint = List.filled_by(n + 1, x => cell(x, 0)) + [cell(0, 1)]
      (Piece { name: ramp.name, quantity: 99, footprint, exit }, 0)
    }
  }
}

test "pieces that can't be laid keep no others in the box" (
  pairs: UpTo12,
  kinds: UpTo12,
  spare: Spare,
  is_bend: Bool,
  has_size: Bool,
  seed: Int,
) {
  var pieces = copy sample_kit(60 + 2 * pairs, 20).pieces, site = Site {}
  if spare is :blocks_the_way_back {
    site = Site { y: Span { low: 0, high: 1 }, height: Span { low: 0, high: 0 } }
    pieces[left.piece].quantity = 4
  }

  var layable = pieces.sum(piece => piece.quantity)
  for n in 0..=kinds / 4 {
    (piece, count) = spare.piece(n, is_bend)
    pieces.push(piece)
    layable += count
  }

  size: Size? = if has_size { layable } else { none }
  expect grown(Kit(pieces), Options { seed, size }, site).placements.size == layable
}

test "pieces that can't be laid don't cost the others the long runs that they need" {
  // Only a run of ten grows a circle of bends, and a kit as varied as this has shorter ones.
  spirals = List.filled_by(6, n => {
    exit = Connector { cell: cell(n % 3, n / 3), heading: :north }
    Piece {
      name: "spiral {n}",
      quantity: 1,
      footprint: [cell(0, 0), exit.cell],
      exit,
      rise: 1 << n,
    }
  })

  // This one has no place on a circle, but it has on a larger track.
  exit = Connector { cell: cell(0, 1) }
  chicane = Piece { name: "chicane", quantity: 1, footprint: [cell(0, 0), exit.cell], exit }
  start = Track(Kit(sample_kit(0, 42).pieces + spirals + [chicane]), circle)
  expect discover(start, none).longest_run() < 9

  track = grow(start, Options { seed: each(0..3) })
  model.expect_sound(track)
  expect track.placements.size == 43
}

test "running short of blocks keeps no ramps in the box, even if it's mostly ramps" {
  site = Site { supports: Supports { blocks: each(0, 8) } }
  track = grow(Track(sample_kit(200, 200, 800), circle, site), Options { seed: each(0..2) })
  model.expect_sound(track)
  expect track.leftover == [0, 0, 0, 0, 0]
}

test "a raised loop that took all of the blocks comes down to the floor, and keeps its own level" {
  height = each(1, 2, 3)
  site = Site { supports: Supports { blocks: 4 * height } }
  start = Track(sample_kit(24, 30, 6), circle, site, Pose { height })
  track = grow(start, Options { seed: each(0..3) })
  model.expect_sound(track)
  expect track.leftover == [0, 0, 0, 0, 0]
  expect track.placements.any(placement => placement.entry.height == height)
}

test "with supports, a mix still costs no piece, and a ramp that needs a cellar changes nothing" (
  spares: (UpTo12, UpTo12, UpTo12),
  blocks: UpTo12,
  bend_percent: Percent,
  seed: Int,
) {
  usable = sample_kit(12 + spares.0, 4 + spares.1, spares.2)
  site = Site { height: Span { low: -1, high: 1 }, supports: Supports { blocks } }
  size = usable.pieces.sum(piece => piece.quantity)
  options = Options { seed, size, bend_percent, longest_run: 5, patience: 1 }
  mixed = grow(Track(usable, circle, site), options)
  model.expect_sound(mixed)
  expect mixed.placements.size
    >= grow(Track(usable, circle, site), Options { ..options, bend_percent: none }).placements.size

  kit = Kit(usable.pieces + [Misfit.too_high.piece(false, 9)])
  expect grow(Track(kit, circle, site), options).placements == mixed.placements
}
