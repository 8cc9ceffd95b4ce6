// The README's box has to give each seed the circuit that it always has.

import circuits { Options, Site, Span }
import ./boxes { floor, held_up, readme_box, table_of }
import ./spelling { spelled }

test "with no supports, a seed gives the circuit that it gave before there were any" {
  start = try circuits.smallest_loop(readme_box())
  expect circuits.grow(start).steps()
    == spelled("SSSRSURLLSSRRLRSRLDLLSSDDLRSUSLSSSRSLLSRLSSSSSRLLRRSLSLRLSLU")

  on_the_floor = try circuits.smallest_loop(readme_box(), floor)
  expect circuits.grow(on_the_floor, Options { seed: 1, bend_percent: 40 }).steps()
    == spelled("LUSSSLSLDURLRLSSSLURSSSRSSSLSSSLDDLSLRRSLSSRLSSSSR")
}

// The fingerprints below were taken before growth could start over.
fn fingerprint(site: Site, options: Options) -> Int {
  start = circuits.smallest_loop(readme_box(), site) else panic("four bends make a circle")
  var print = 0
  for placement in circuits.grow(start, options).placements {
    (step, cell) = (placement.step, placement.entry.cell)
    way = 2 * step.piece + if step.is_reversed { 1 } else { 0 }
    print = (31 * print + way + 7 * cell.x.abs() + 13 * cell.y.abs()) % 1_000_000_007
  }

  print
}

const at_40_percent = [
  862939896, 362615584, 770557676, 900584196, 543100164, 707156440, 643478110, 294022041, 277898536,
  289798523, 113469682, 474705497, 208687830, 981769589, 337806183, 540034248, 378796623, 848805898,
  824139225, 738206150,
]

test "at 40% bends on its floor, each seed keeps its circuit" {
  seed = each(0..20)
  expect fingerprint(floor, Options { seed, bend_percent: 40 }) == at_40_percent[seed]
}

fn up_to(high: Int) -> Span { Span { low: 0, high } }

test "so it does in other mixes, on crowded sites and on supports" {
  (nook, mat) = (Site { ..table_of(5, 2), height: up_to(2) }, table_of(6, 10))
  expect fingerprint(floor, Options { bend_percent: 95 }) == 6146852
  expect fingerprint(Site { height: up_to(0) }, Options { bend_percent: 52 }) == 923131018
  expect fingerprint(nook, Options { seed: 1042 }) == 501615729
  expect fingerprint(mat, Options { seed: 204, bend_percent: 0 }) == 992098800
  expect fingerprint(held_up(8), Options { size: 50, bend_percent: 100 }) == 692432062
}
