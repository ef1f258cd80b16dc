// A second plain model, for trees whose nodes are large enough to be packed.

import random
import splitmix
import ../../asteroid_index { Entry, Index, create }
import ../../flash { Geometry }

// A node here holds up to 479 messages, and is packed if it has over 128 entries.
pub const packing_blocks = Geometry { blocks: 500, page_size: 128, pages_per_block: 64 }

pub const slot_count = 1 << 14

// How the model's slots are spread over the keys. Each keeps their order.
pub type Spread = even | dense | clumped

pub fn Spread.key(self, slot: Int) -> u64 {
  match self {
    :even => (u64(slot) << 50) | (splitmix.mix(u64(slot)) >> 14)
    :dense => u64.max_value() - u64(slot_count - 1 - slot)
    :clumped => (u64(slot / 1000) << 59) | u64(slot % 1000 * 3)
  }
}

// A sorted map with a slot for every key that it may be given.
pub data Slots { spread: Spread, values: List<u64?> = List.filled(slot_count, none) }

pub fn Slots.scan(self, first: Int, last: Int) -> List<Entry> {
  var found = List<Entry>()
  for slot in first..=last {
    if @values[slot] is some(value) { found.push(Entry { key: @spread.key(slot), value }) }
  }

  found
}

pub fn Slots.everything(self) -> List<Entry> { @scan(0, slot_count - 1) }

pub fn change_both(edit index: Index, edit slots: Slots, edit rng: random.Rng) {
  slot = rng.below(slot_count)
  if rng.chance(0.002) {
    last = min(slot + rng.below(1 << rng.below(11)), slot_count - 1)
    index.delete_range(slots.spread.key(slot), slots.spread.key(last))
    slots.values[slot..last + 1].fill(none)
  } else {
    value = rng.next() >> (slot % 7 + slot / 300)
    index.insert(slots.spread.key(slot), value)
    slots.values[slot] = value
  }
}

pub fn written_slots(count: Int) -> Slots {
  var rng = random.new(1), slots = Slots { spread: :even }, index = create()
  for _ in 0..count { change_both(edit index, edit slots, edit rng) }
  index.checkpoint()
  slots
}
