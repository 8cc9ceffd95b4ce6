import ./grid { origin }
import ./samples { cell, down, left, right, sample_kit, straight, up }

// Pieces 1 and 2 are a bridge, and pieces 9 and 8 run along under them.
fn bridged() -> List<Placement> {
  bridge = [up, straight, straight, down, left, left, straight]
  sample_kit(9, 9, 9).lay(bridge + [left, right, right, left, straight, left, left], origin)
}

fn stacks_of(run: [Placement]) -> Stacks {
  var stacks = Stacks()
  stacks.add(run)
  stacks
}

test "a piece has a free cell until there's track beneath it, and again when that's gone" {
  run = bridged()
  var stacks = stacks_of(run)
  expect stacks.free_cell(run[1]) is none
  expect stacks.free_cell(run[9]) == cell(1, 0)

  stacks.remove(run[9..10])
  expect stacks.free_cell(run[1]) == cell(1, 0)
  expect stacks.free_cell(run[2]) is none

  stacks.remove(run[..9] + run[10..])
  expect stacks.by_cell.is_empty()
}

test "a piece overhead is found once, if nothing that stays is beneath it" {
  run = bridged()
  var found = List<Placement>()
  stacks_of(run).find_overhead(run, [], edit found)
  expect found.is_empty()

  stacks_of(run).find_overhead(run, run[8..9], edit found)
  expect found == [run[2]]

  stacks_of(run).find_overhead(run, run[8..10], edit found)
  expect found == [run[2], run[1]]
}

test "a row is counted either way from a joint, up to a limit" {
  run = bridged()
  stacks = stacks_of(run)
  expect run[..5].map(placement => stacks.hanging_before(placement.entry, 9)) == [0, 0, 1, 2, 0]
  expect run[..5].map(placement => stacks.hanging_after(placement.entry, 9)) == [0, 2, 1, 0, 0]
  expect stacks.hanging_before(run[3].entry, 1) == 1 and stacks.hanging_after(run[1].entry, 1) == 1
}
