// A pour, a flush and reclaiming can each change nodes before they come to a damaged one.

import random
import ../asteroid_index { Index, Options, create }
import ../flash { Flash }
import ../simulated_flash { Chip }
import ./helpers/model { Change, Workload, apply, changes_for, tiny_blocks }

// Tries a change and a checkpoint, and returns whether either met damage.
fn meets_damage(edit index: Index, change: Change) -> Bool {
  var has_met = false
  apply(edit index, change) catch e { has_met = e is :damaged(_) }
  index.checkpoint() catch :damaged(_) { has_met = true }
  has_met
}

// Goes on retrying for as long as nothing becomes durable.
fn expect_no_wear_from_retries(edit index: Index, change: Change) {
  (erased, durable) = (index.stats().blocks_erased, index.durable_changes)
  for _ in 0..5 {
    if not meets_damage(edit index, change) or index.durable_changes > durable { return }
    expect index.stats().blocks_erased == erased
  }
}

test "whatever work a damaged node stops, trying it again erases nothing" (seed: u16) {
  set_time_limit(120s)
  var rng = random.new(seed)

  // These are too full to flush, too full to pour, and roomy.
  for blocks in [45, 90, 300] {
    with Flash = Chip.new(tiny_blocks(blocks)) {
      checkpoint_every = if rng.chance(0.5) { some(100) } else { none }
      var index = create(Options { cache_nodes: [1, 3, 12][rng.below(3)], checkpoint_every })
      for step, change in changes_for(Workload.all[rng.below(Workload.all.size)], 400, seed) {
        if step == 250 {
          for block in rng.below(8)..blocks by 8 { Flash.flip_bit(block, 0) }
        }

        apply(edit index, change) catch _ {
          if meets_damage(edit index, change) { expect_no_wear_from_retries(edit index, change) }
        }
      }
    }
  }
}
