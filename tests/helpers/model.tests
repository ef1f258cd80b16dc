// The simple sorted map that an index has to agree with, and random changes to try on both.

import random
import ../../asteroid_index { Entry, Index }
import ../../flash { BlockCount, Geometry }

// A node here has at most 17 messages and 4 children, so a few hundred entries make a tall tree.
pub fn tiny_blocks(blocks: BlockCount) -> Geometry {
  Geometry { blocks, page_size: 128, pages_per_block: 4 }
}

pub type Change = insert(u64, u64) | delete(u64, u64)

pub data Model { entries: List<Entry> = [] }

pub fn Model.apply(edit self, change: Change) {
  match change {
    :insert(key, value) => {
      @entries.retain(entry => entry.key != key)
      @entries.insert(@entries.count(entry => entry.key < key), Entry { key, value })
    }
    :delete(first, last) => @entries.retain(entry => not first <= entry.key <= last)
  }
}

pub fn Model.get(self, key: u64) -> u64? { @entries.first_where(entry => entry.key == key)?.value }

pub fn Model.scan(self, first: u64, last: u64) -> List<Entry> {
  @entries.filter(entry => first <= entry.key <= last)
}

pub fn everything(edit index: Index) -> List<Entry> { index.scan(0, u64.max_value()) }

pub fn apply(edit index: Index, change: Change) {
  match change {
    :insert(key, value) => index.insert(key, value)
    :delete(first, last) => index.delete_range(first, last)
  }
}

// Returns false if the flash is full.
pub fn apply_with_checkpoints(edit index: Index, change: Change) -> Bool {
  for _ in 0..100 {
    apply(edit index, change) catch e {
      expect e is :needs_checkpoint or (e is :full and change is :insert(_, _))
      if e is :full { return false }
      index.checkpoint()
      continue
    }

    return true
  }

  panic("checkpoints don't make room")
}

// Few enough that changes often meet.
pub const key_count = 1000

// The upper half of the keys ends at the largest u64.
pub fn key_at(position: Int) -> u64 {
  if position < key_count / 2 {
    u64(position)
  } else {
    u64.max_value() - u64(key_count - 1 - position)
  }
}

pub type Workload = scattered | rising | falling | cloudy | stormy

pub fn changes_for(workload: Workload, count: Size, seed: Int) -> List<Change> {
  var rng = random.new(seed)
  List.filled_by(count, step => {
    anywhere = rng.below(key_count)
    (position, deletion_chance, widest) = match workload {
      :scattered => (anywhere, 0.03, 30)
      :rising => (step % key_count, 0.02, 10)
      :falling => (key_count - 1 - step % key_count, 0.02, 10)
      :cloudy => (anywhere, 0.4, 3)
      :stormy => (anywhere, 0.01, key_count)
    }

    if rng.chance(deletion_chance) {
      :delete(key_at(anywhere), key_at(min(anywhere + rng.below(widest), key_count - 1)))
    } else {
      :insert(key_at(position), rng.next())
    }
  })
}
