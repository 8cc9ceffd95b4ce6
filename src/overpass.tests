import ./grid { origin }
import ./model
import ./piece { Step }
import ./samples { booster, cell, circle, down, figure_eight, left, sample_kit, up }
import ./track { Track }

expect Track(sample_kit(0, 4), circle).overpasses().is_empty()

test "a figure of eight has one overpass, whichever strand is on top" {
  kit = sample_kit(8, 6, 2)
  (bridge, tunnel) = (Track(kit, figure_eight(up, down)), Track(kit, figure_eight(down, up)))
  expect bridge.overpasses() == [Overpass { upper: 8, lower: 0, cells: [cell(0, 0)], headroom: 1 }]
  expect tunnel.overpasses() == [Overpass { upper: 0, lower: 8, cells: [cell(0, 0)], headroom: 1 }]
  model.expect_sound(each(bridge, tunnel))
}

test "in a stack of three, each pair is reported once with all of its cells" {
  lap: List<Step> = [booster, left, left, up, up, left, left]
  helix = sample_kit(0, 0).lay(lap + lap + [booster], origin)
  cells: List<Cell> = [cell(0, 0), cell(1, 0)]
  expect find_all(helix).filter(overpass => helix[overpass.upper].step == booster) == [
    Overpass { upper: 7, lower: 0, cells, headroom: 2 },
    Overpass { upper: 14, lower: 0, cells, headroom: 4 },
    Overpass { upper: 14, lower: 7, cells, headroom: 2 },
  ]
}
