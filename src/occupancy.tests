import ./grid { Pose }
import ./samples { cell, circle, sample_kit }

fn circle_at(x: Int) -> List<Placement> { sample_kit(0, 4).lay(circle, Pose { cell: cell(x, 0) }) }

test "the index forgets the cells that track has left, and those of a refused run" {
  var index = Occupancy()
  expect index.add_if_clear(circle_at(0), 1) is none
  for x in 0..100 {
    expect index.swap_if_clear(circle_at(x), circle_at(x + 1), 1) is none
  }

  expect index.columns.size == 4

  expect index.add_if_clear(circle_at(0) + circle_at(100), 1) == cell(100, 0)
  expect index.columns.size == 4
}
