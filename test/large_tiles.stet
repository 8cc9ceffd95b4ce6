// Supports may make large tiles take three times as long to grow, at most.

import circuits { Options, Site }
import ../tests/boxes { box_of_tiles, grown, held_up }
import ../tests/timing { cpu_time }

fn main() -> u8 {
  var has_failed = false
  for side in [15, 21] {
    (loose, supported) = (time_to_grow(side, Site {}), time_to_grow(side, held_up(8)))
    Console.print("tiles of {side}: {loose} with no supports, and {supported} with 8 blocks")
    if supported > loose * 3 { has_failed = true }
  }

  if has_failed { 1 } else { 0 }
}

fn time_to_grow(side: Int, site: Site) -> Duration {
  began = cpu_time()
  if grown(box_of_tiles(side), Options {}, site).0 != 60 { panic("tiles were left in the box") }
  cpu_time() - began
}
