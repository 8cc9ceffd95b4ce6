import ../tests/ranges { UpTo12 }
import ./kit { Kit }
import ./model
import ./piece { Connector, Piece }
import ./samples { Odd, cell, circle, sample_kit }
import ./site { Site, Supports }

test "by default, runs have ten pieces in a plain kit, down to four in a varied one" {
  jumps = List.filled_by(30, n => {
    exit = Connector { cell: cell(n * n, n), heading: :north }
    Piece { name: "jump {n}", quantity: 1, footprint: [cell(0, 0), exit.cell], exit, rise: n }
  })

  (plain, varied) = (sample_kit(9, 9), Kit(sample_kit(9, 9).pieces + jumps))
  expect discover(Track(plain, circle), none).longest_run() == 10
  expect discover(Track(varied, circle), none).longest_run() == 4
  expect discover(Track(plain, circle), 12).longest_run() == 12
}

test "every substitution keeps the rules, whatever the pieces" (
  a: Odd,
  b: Odd,
  is_tall: Bool,
  seed: Int,
) {
  kit = Kit(sample_kit(4, 8, 4).pieces + [a.piece("a"), b.piece("b")])
  start = Track(kit, circle, Site { clearance: if is_tall { 2 } else { 1 } })
  var grower = Grower(start, Target(start, none, none), Options { seed, longest_run: 4 })
  for _ in 0..300 {
    before = grower.track.steps()
    grower.attempt()
    if grower.track.steps() != before { model.expect_sound(grower.track) }
    expect grower.tally == used(grower.track)
  }
}

test "with supports, every substitution keeps the track standing, whatever the pieces" (
  a: Odd,
  b: Odd,
  blocks: UpTo12,
  span: UpTo12,
  seed: Int,
) {
  kit = Kit(sample_kit(8, 12, 6).pieces + [a.piece("a"), b.piece("b")])
  start = Track(kit, circle, Site { supports: Supports { blocks, span: span % 3 } })
  var grower = Grower(start, Target(start, none, none), Options { seed, longest_run: 5 })
  for done in 0..300 {
    grower.is_cramped = done >= 150
    before = grower.track.steps()
    grower.attempt()
    if grower.track.steps() != before { model.expect_sound(grower.track) }
  }
}

test "a track can be turned round between any two substitutions, whatever the pieces" (
  a: Odd,
  b: Odd,
  limits: (UpTo12, UpTo12)?,
  seed: Int,
) {
  kit = Kit(sample_kit(8, 12, 6).pieces + [a.piece("a"), b.piece("b")])
  supports = limits.map(((blocks, span)) => Supports { blocks, span: span % 3 })
  start = Track(kit, circle, Site { supports })
  var grower = Grower(start, Target(start, none, none), Options { seed, longest_run: 5 })
  for _ in 0..15 {
    for _ in 0..20 { grower.attempt() }
    track = grower.track
    model.expect_sound(track)
    if track.steps().any(step => not kit.pieces[step.piece].is_reversible) {
      expect track.turned_round() fails :bad_step(_)
      continue
    }

    grower.track = track.turned_round()
    model.expect_turned_round(track, grower.track)
    expect grower.track.turned_round().placements == track.placements
  }
}
