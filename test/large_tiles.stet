// Supports may make large tiles take three times as long to grow, at most.

import circuits { Options, Site, Supports }
import unix
import ../tests/boxes { box_of_tiles, grown }

fn main() -> u8 {
  var has_failed = false
  for side in [15, 21] {
    (loose, held_up) =
      (time_to_grow(side, Site {}), time_to_grow(side, Site { supports: Supports { blocks: 8 } }))
    Console.print("tiles of {side}: {loose} with no supports, and {held_up} with 8 blocks")
    if held_up > loose * 3 { has_failed = true }
  }

  if has_failed { 1 } else { 0 }
}

fn time_to_grow(side: Int, site: Site) -> Duration {
  began = cpu_time()
  if grown(box_of_tiles(side), Options {}, site).0 != 60 { panic("tiles were left in the box") }
  cpu_time() - began
}

// Other tests run beside this one, so the wall clock wouldn't do.
fn cpu_time() -> Duration {
  Duration.from_ms(unix.Process.read_clock(:thread) / 1_000_000)
}
