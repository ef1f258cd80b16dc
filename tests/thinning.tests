// Deletions that are narrower than a leaf free no block by themselves. Their space comes back only
// when the leaves that they thin are merged.

import random
import ../asteroid_index { Index, Options, create }
import ../flash { Flash, Geometry }
import ../simulated_flash { Chip }
import ./helpers/feeds { fill }
import ./helpers/model { everything }

// A leaf here holds up to 479 entries.
const geometry = Geometry { blocks: 120, page_size: 128, pages_per_block: 64 }
const exposure_size = 100

// What NOTES.md tells a user to count on: 40 bytes an entry, in the blocks that a tree of 3 levels
// doesn't hold back.
const promised_entries = (geometry.blocks - 16) * geometry.block_size() / 40

with Flash = Chip.new(geometry)

// Deletes all but some last keys of an exposure.
fn spoil(edit index: Index, exposure: Int, kept: Int) {
  first = exposure * exposure_size
  index.delete_range(u64(first), u64(first + exposure_size - kept - 1))
}

type Order = rising | falling | shuffled

fn Order.of(self, count: Size, edit rng: random.Rng) -> List<Int> {
  var numbers = List.filled_by(count, number => number)
  match self {
    :rising => {}
    :falling => numbers.reverse()
    :shuffled => rng.shuffle(edit numbers)
  }

  numbers
}

// Reclaiming takes a buffer's deletions from the highest down, so each leaf's left neighbor is
// still full when that leaf is thinned.
test "leaves that waiting deletions thin are merged when space is short" {
  var index = create()
  for key in 0..36_000 { index.insert(u64(key), 1) }
  for exposure in 0..360 { spoil(edit index, exposure, kept: 20) }
  fill(edit index, first: 36_000, value: 1)
  expect everything(edit index).size >= promised_entries
}

test "a full flash takes inserts again once most of each exposure is discarded" {
  var index = create()
  end = fill(edit index, value: 1)
  for exposure in 0..end / exposure_size { spoil(edit index, exposure, kept: 35) }
  fill(edit index, first: end, value: 1)
  expect everything(edit index).size >= promised_entries
}

test "however keys arrive and are discarded, a full flash holds what was promised" (seed: u16) {
  set_time_limit(120s)
  var rng = random.new(seed), index = create(Options { cache_nodes: [4, 64][rng.below(2)] })
  exposures = 100 + rng.below(170)
  for key in Order.all[seed % 3].of(exposures * exposure_size, edit rng) {
    index.insert(u64(key), 1)
  }

  // The second round thins leaves that the first has merged, or has left alone.
  for _ in 0..2 {
    kept = rng.below(exposure_size)
    for exposure in Order.all[seed / 3 % 3].of(exposures, edit rng) {
      spoil(edit index, exposure, kept)
    }
  }

  fill(edit index, first: exposures * exposure_size, value: 1)
  expect everything(edit index).size >= promised_entries
}
