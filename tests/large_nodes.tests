// The other tests' nodes are too small to be packed. These hold up to 479 messages, in 4 chunks.

import random
import splitmix
import ../asteroid_index { Entry, Index, Options, create, open }
import ../flash { Flash, Geometry }
import ../simulated_flash { Chip }
import ./helpers/faulty_chip { faulty_chip }
import ./helpers/model { everything }

const geometry = Geometry { blocks: 500, page_size: 128, pages_per_block: 64 }
const slot_count = 1 << 14

with Flash = Chip.new(geometry)

// How the model's slots are spread over the keys. Each keeps their order.
type Spread = even | dense | clumped

fn Spread.key(self, slot: Int) -> u64 {
  match self {
    :even => (u64(slot) << 50) | (splitmix.mix(u64(slot)) >> 14)
    :dense => u64.max_value() - u64(slot_count - 1 - slot)
    :clumped => (u64(slot / 1000) << 59) | u64(slot % 1000 * 3)
  }
}

// A sorted map with a slot for every key that it may be given.
data Slots { spread: Spread, values: List<u64?> = List.filled(slot_count, none) }

fn Slots.scan(self, first: Int, last: Int) -> List<Entry> {
  var found = List<Entry>()
  for slot in first..=last {
    if @values[slot] is some(value) { found.push(Entry { key: @spread.key(slot), value }) }
  }

  found
}

fn Slots.everything(self) -> List<Entry> { @scan(0, slot_count - 1) }

fn change_both(edit index: Index, edit slots: Slots, edit rng: random.Rng) {
  slot = rng.below(slot_count)
  if rng.chance(0.002) {
    last = min(slot + rng.below(1 << rng.below(11)), slot_count - 1)
    index.delete_range(slots.spread.key(slot), slots.spread.key(last))
    slots.values[slot..last + 1].fill(none)
  } else {
    value = rng.next() >> (slot % 7 + slot / 300)
    index.insert(slots.spread.key(slot), value)
    slots.values[slot] = value
  }
}

fn compare_queries(edit index: Index, slots: Slots, edit rng: random.Rng) {
  slot = rng.below(slot_count)
  expect index.get(slots.spread.key(slot)) == slots.values[slot]
  if rng.chance(0.1) {
    (last, limit) = (min(slot + rng.below(1500), slot_count - 1), rng.below(400))
    (first_key, last_key) = (slots.spread.key(slot), slots.spread.key(last))
    expected = slots.scan(slot, last)
    expect index.scan(first_key, last_key) == expected
    expect index.scan(first_key, last_key, limit) == expected.first_items(limit)
  }
}

type Seed = Int where 0 <= it < 24

test "queries of packed nodes agree with a sorted map" (seed: Seed) {
  set_time_limit(120s)
  var rng = random.new(seed), slots = Slots { spread: Spread.all[seed % 3] }
  options = Options { cache_nodes: [1, 4, 12, 40][seed / 3 % 4], checkpoint_every: 7000 }
  var index = create(options)
  for step in 1..=24_000 {
    change_both(edit index, edit slots, edit rng)
    if step % 20 == 0 { compare_queries(edit index, slots, edit rng) }
    if step % 11_000 == 0 {
      index.checkpoint()
      index = open(options)
    }

    expect index.stats().cached_nodes <= options.cache_nodes
  }

  stats = index.stats()
  expect everything(edit index) == slots.everything() and stats.levels >= 3
  expect stats.peak_cached_nodes <= options.cache_nodes + stats.levels.pow(2)
}

fn written_slots(count: Int) -> Slots {
  var rng = random.new(1), slots = Slots { spread: :even }, index = create()
  for _ in 0..count { change_both(edit index, edit slots, edit rng) }
  index.checkpoint()
  slots
}

test "a lookup reads little of a node, until that node is busy enough to cache" {
  entry = written_slots(4000).everything()[1000]
  var index = open()
  calls_before = Flash.read.calls.size
  expect index.get(entry.key) == entry.value and index.stats().cached_nodes == 1
  expect Flash.read.calls.size - calls_before == 2

  for _ in 0..10 { expect index.get(entry.key) == entry.value }
  reads = index.stats().nodes_read
  expect index.get(entry.key) == entry.value and index.stats().nodes_read == reads
}

test "a flipped bit in a packed node is either harmless or reported" {
  set_time_limit(120s)
  expected = written_slots(2000).everything()
  var reports = 0
  for block in 0..Flash.erase_counts().count(erases => erases > 0) {
    for bit in block..8 * geometry.block_size() by 1999 {
      Flash.flip_bit(block, bit)
      {
        var index = open()
        for at in 0..expected.size by 100 {
          value = index.get(expected[at].key)
          expect value == expected[at].value
        }

        found = everything(edit index)
        expect found == expected
      } catch e {
        expect e == :damaged(block)
        reports += 1
      }

      Flash.flip_bit(block, bit)
    }
  }

  expect reports > 50
}

test "a failed read of a chunk is reported, and the index carries on" {
  with Flash = faulty_chip(geometry) {
    expected = written_slots(4000).everything()
    var index = open()
    Flash.hides_chunks = true
    expect index.get(expected[1000].key) fails :flash_fault
    expect everything(edit index) fails :flash_fault

    Flash.hides_chunks = false
    expect everything(edit index) == expected
  }
}
