// Queries of nodes that are packed in chunks. Most other tests' nodes are too small for that.

import random
import ../asteroid_index { Index, Options, create, open }
import ../flash { Flash }
import ../simulated_flash { Chip }
import ./helpers/model { everything }
import ./helpers/slots { Slots, Spread, change_both, slot_count, packing_blocks, written_slots }

with Flash = Chip.new(packing_blocks)

fn compare_queries(edit index: Index, slots: Slots, edit rng: random.Rng) {
  slot = rng.below(slot_count)
  expect index.get(slots.spread.key(slot)) == slots.values[slot]
  if rng.chance(0.1) {
    (last, limit) = (min(slot + rng.below(1500), slot_count - 1), rng.below(400))
    (first_key, last_key) = (slots.spread.key(slot), slots.spread.key(last))
    expected = slots.scan(slot, last)
    expect index.scan(first_key, last_key) == expected
    expect index.scan(first_key, last_key, limit) == expected.first_items(limit)
  }
}

type Seed = Int where 0 <= it < 24

test "queries of packed nodes agree with a sorted map" (seed: Seed) {
  set_time_limit(120s)
  var rng = random.new(seed), slots = Slots { spread: Spread.all[seed % 3] }
  options = Options { cache_nodes: [1, 4, 12, 40][seed / 3 % 4], checkpoint_every: 7000 }
  var index = create(options)
  for step in 1..=24_000 {
    change_both(edit index, edit slots, edit rng)
    if step % 20 == 0 { compare_queries(edit index, slots, edit rng) }
    if step % 11_000 == 0 {
      index.checkpoint()
      index = open(options)
    }

    expect index.stats().cached_nodes <= options.cache_nodes
  }

  stats = index.stats()
  expect everything(edit index) == slots.everything() and stats.levels >= 3
  expect stats.peak_cached_nodes <= options.cache_nodes + stats.levels.pow(2)
}

test "a lookup reads little of a node, until that node is busy enough to cache" {
  entry = written_slots(4000).everything()[1000]
  var index = open()
  calls_before = Flash.read.calls.size
  expect index.get(entry.key) == entry.value and index.stats().cached_nodes == 1
  expect Flash.read.calls.size - calls_before == 2

  for _ in 0..10 { expect index.get(entry.key) == entry.value }
  reads = index.stats().nodes_read
  expect index.get(entry.key) == entry.value and index.stats().nodes_read == reads
}
