import ../tests/ranges { UpTo9 }
import ./samples { circle, down, figure_eight, left, sample_kit, straight, up }
import ./site { Site, Supports }

fn size_for(size: Size?, bend_percent: Percent?) -> Int {
  Target(Track(sample_kit(30, 60), circle), size, bend_percent).size
}

// The box has plenty of straights, so this rounds its bends down.
fn mix_of(bend_percent: Percent) -> Mix { Mix(bend_percent, Tally { straights: 99, bends: 99 }) }

test "with no size, a track grows until the box can't keep up the mix" {
  expect size_for(none, none) == 90
  expect size_for(none, 25) == 30 + 10
  expect size_for(none, 50) == 30 + 30
  expect size_for(none, 80) == 15 + 60
  expect size_for(none, 100) == 60
  expect size_for(none, 0) == 30 + 4
}

test "a box that's mostly bends is aimed at all that leave it within a piece of the mix" (
  straights: UpTo9,
  percent: Percent,
) {
  // At 100% the straights stay in the box, and any mix has room for the loop's four bends.
  laid = if percent == 100 { 0 } else { straights }
  var bends = 4
  while bends < 1_000 and 100 * (bends + 1) - percent * (laid + bends + 1) < 100 { bends += 1 }

  size = Target(Track(sample_kit(straights, 1_000), circle), none, percent).size
  expect size == laid + bends
}

test "a size outranks the mix, within what the box and the starting loop allow" {
  percent: Percent? = each(none, some(0), some(100))
  expect size_for(70, percent) == 70
  expect size_for(1000, percent) == 90
  expect size_for(0, percent) == 4
}

test "a size is firm if it was asked for, and otherwise only the starting loop's is" {
  start = Track(sample_kit(30, 60), circle)
  expect Target(start, 70, 25).firm_size == 70
  expect Target(start, 1000, 25).firm_size == 90
  expect Target(start, 0, 25).firm_size == 4
  expect Target(start, none, 25).firm_size == 4
}

test "a track is nearer the target for being longer, or better mixed" {
  target = Target { size: 20, firm_size: 4, aim: :favored(mix_of(25)), ground_level: 0 }
  expect target.distance(Tally { straights: 15, bends: 5 }) == 0
  expect target.distance(Tally { straights: 13, bends: 7 }) == 200
  expect target.distance(Tally { straights: 12, bends: 4 }) == 400
}

test "up to the firm size, even pieces of the wrong kind bring a track nearer" {
  target = Target { size: 20, firm_size: 10, aim: :favored(mix_of(100)), ground_level: 0 }
  expect [2, 4, 6, 8].map(straights => target.distance(Tally { straights, bends: 4 }))
    == [2000, 1800, 1600, 1600]
}

test "a track of the firm size outranks a shorter one, however well that's mixed" {
  kit = sample_kit(10, 12)
  (arm, half) = ([left, left, left.reversed()], List.filled(5, straight) + [left, left])
  (cross, oval) = (Track(kit, circle.flat_map(_ => arm)), Track(kit, half + half))
  target = Target { size: 14, firm_size: 14, aim: :favored(mix_of(100)), ground_level: 0 }
  expect target.distance(used(cross)) < target.distance(used(oval))
  expect target.rank(oval) < target.rank(cross)
}

test "a strict target only wants pieces beyond the mix up to the firm size" {
  target = Target { size: 20, firm_size: 10, aim: :strict(mix_of(50)), ground_level: 0 }
  expect [2, 4, 6, 8].map(straights => target.distance(Tally { straights, bends: 4 }))
    == [2600, 1600, 1400, 1600]
}

test "with no size, a smaller stock makes for a smaller target" {
  (start, stock) = (Track(sample_kit(30, 60), circle), Tally { straights: 30, bends: 8 })
  expect Target(start, none, 25).limited_to(stock, start).size == 24 + 8
  expect Target(start, 40, 25).limited_to(stock, start).size == 40
}

test "with bends first, bends beyond those wanted count against a track, and so do straights" {
  target = Target(Track(sample_kit(30, 60), circle), 40, 25).with_bends_first(10, 4)
  expect [8, 10, 12].map(bends => target.distance(Tally { straights: 0, bends })) == [200, 0, 200]
  expect target.distance(Tally { straights: 2, bends: 10 }) == 50
}

test "the bends that are wanted are those of the mix, or else what straights didn't fill" {
  start = Track(sample_kit(30, 60), circle)
  (laid, stock) = (Tally { straights: 30, bends: 4 }, usable(start))
  expect Target(start, none, 25).bends_wanted(laid, stock) == 10
  expect Target(start, none, none).bends_wanted(laid, stock) == 60
  expect Target(start, 70, none).bends_wanted(laid, stock) == 40
  expect Target(start, 34, none).bends_wanted(laid, stock) == 17
}

test "a crossing only breaks a tie, and only with supports" {
  supports = each(none, some(Supports { blocks: 0 }))
  (kit, site) = (sample_kit(20, 20, 2), Site { supports })
  eight = Track(kit, figure_eight(up, down), site)
  half = List.filled(6, straight) + [left, left]
  as_long = Track(kit, half + half, site)
  longer = Track(kit, [straight] + half + [straight] + half, site)

  target = Target(eight, none, none)
  expect (target.rank(eight) < target.rank(as_long)) == (supports is not none)
  expect target.rank(longer) < target.rank(eight)

  // The oval has four bends in its sixteen pieces, and the figure of eight has six.
  mixed = Target(eight, 16, 25)
  expect mixed.rank(as_long) < mixed.rank(eight)
}
