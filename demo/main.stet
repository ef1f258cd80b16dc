// One night of a survey, with a cloud and a power cut.

import asteroid_index { create, open }
import asteroid_index/flash { Flash, Geometry }
import asteroid_index/simulated_flash { Chip }

// The exposure is in the key's top half, so that each exposure is one span of keys.
fn key(exposure: u32, spot: u32) -> u64 { (u64(exposure) << 32) | u64(spot) }

const last_spot = u32.max_value()

fn observe(edit index: asteroid_index.Index, exposure: u32, detections: u32) {
  for spot in 0..detections { index.insert(key(exposure, u32(spot)), u64(index.changes)) }
}

fn print_counts(edit index: asteroid_index.Index, title: Str) {
  var counts = List<Int>()
  for exposure in [u32(1), 2, 3, 4] {
    counts.push(index.scan(key(exposure, 0), key(exposure, last_spot)).size)
  }

  Console.print("{title}: exposures 1 to 4 have {counts} detections")
}

fn main() {
  var chip = Chip.new(Geometry { blocks: 256 })  // 32 MiB
  with Flash = edit chip {
    var index = create()
    for exposure in [u32(1), 2, 3] { observe(edit index, exposure, 20_000) }

    // Cloud spoils exposure 2, and it's taken again.
    index.delete_range(key(2, 0), key(2, last_spot))
    observe(edit index, 2, 5_000)
    index.checkpoint()
    print_counts(edit index, "At the checkpoint")
  }

  chip.cut_power(after_writes: 30)
  with Flash = edit chip {
    var index = open()
    observe(edit index, 4, 20_000)
    print_counts(edit index, "Later")
    index.checkpoint() catch e { Console.print("The next checkpoint failed: {e}") }
  }

  chip.restore_power()
  with Flash = edit chip {
    var index = open()
    print_counts(edit index, "After recovery")
    Console.print("The feed resumes after change {index.changes}")
  }
}
