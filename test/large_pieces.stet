// On supports, nothing that can be done to a track may take a time that grows faster than its
// pieces' footprints do. With footprints this large, that would be hundreds of times as long.

import circuits { Cell, Kit, Piece, Site, Track }
import ../tests/boxes { box_of_tiles, held_up }
import ../tests/spelling { spelled }
import ../tests/timing { cpu_time }

const most_times_as_long = 10

type Job = lay | swap_under_a_bridge | swap_a_bridge | turn_round

fn main() -> u8 {
  var has_failed = false
  for copies in [1, 2] {
    // A footprint may list a cell more than once.
    kit = Kit(box_of_tiles(101)
      .map(tile => Piece { ..tile, footprint: repeated(tile.footprint, copies) }))
    for job in Job.all {
      loose = time_of(job, kit, Site {})
      supported = time_of(job, kit, held_up(2, span: 2))
      Console.print("{job.name}, cells listed {copies} times: {loose}, and {supported} on supports")
      if supported > loose * most_times_as_long + 100ms { has_failed = true }
    }
  }

  if has_failed { 1 } else { 0 }
}

fn repeated(cells: [Cell], copies: Size) -> List<Cell> {
  List.filled_by(copies * cells.size, n => cells[n % cells.size])
}

// Times a job on a loop whose pieces 1 and 2 are a bridge, with pieces 8 and 9 under them.
fn time_of(job: Job, kit: Kit, site: Site) -> Duration {
  steps = spelled("U S S D L L S L R R L S L L")
  var track = Track(kit, steps, site)

  began = cpu_time()
  match job {
    :lay => _ = Track(kit, steps, site)
    :swap_under_a_bridge => {
      track.substitute(7, 4, spelled("S S"))
      track.substitute(7, 2, spelled("L R R L"))
    }
    :swap_a_bridge => track.substitute(0, 4, spelled("U S S D"))
    :turn_round => _ = track.turned_round()
  }

  if track.placements.size != steps.size { panic("each job leaves the same loop") }
  cpu_time() - began
}
