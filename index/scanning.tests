// What `scan` and `each` give, and how much they read and hold on the way.

import random
import ../flash { Geometry }
import ../simulated_flash { Chip }
import ../tests/helpers/feeds { observe }
import ../tests/helpers/model {
  Change, Model, Workload, apply, changes_for, everything, key_at, key_count, tiny_blocks,
}

with Flash = Chip.new(tiny_blocks(400))

data Enough {}

fn first_entry(edit index: Index) -> Entry {
  [entry] = index.scan(0, u64.max_value(), limit: 1) else panic("the scan gives one entry")
  entry
}

// The most entries that `each` holds at a time, on its way through the whole index.
fn Index.longest_run(edit self) -> Size {
  @begin_call()
  var next: u64 = 0, longest: Size = 0
  loop {
    (run, reached) = @first_run(Span { first: next, last: all_keys.last }, Size.largest())
    longest = max(longest, run.size())
    if reached == all_keys.last { return longest }
    next = reached + 1
  }
}

test "a scan doesn't read the leaves of a span that's waiting to be deleted" {
  var index = create(Options { cache_nodes: 1 })
  for key in 0..1000 { index.insert(u64(key), 1) }
  index.delete_range(0, 989)
  for later in [u64(500), 501, 502] {
    index.insert(later, 2)
    reads_before = index.stats().nodes_read
    expect index.scan(0, 989, limit: 1) == [Entry { key: 500, value: 2 }]
    expect index.stats().nodes_read == reads_before
  }
}

test "scans that pass the same deletions again and again agree with a sorted map" (seed: u16) {
  set_time_limit(120s)
  var rng = random.new(seed), model = Model {}, has_had_gap = false

  // A gap takes more deletions than a tiny node holds.
  with Flash =
      Chip.new(Geometry { blocks: [30, 300][seed % 2], page_size: 128, pages_per_block: 64 }) {
    var index = create(Options { cache_nodes: [1, 3, 12][rng.below(3)] })
    for step in 0..1800 {
      // New entries land among those that were taken, and are poured, flushed or saved there.
      var change = Change.insert(u64(rng.below(100_000)), u64(step))
      if step >= 800 and rng.chance(0.7) {
        (first, limit) = (u64(50_000 * rng.below(2)), if rng.chance(0.9) { 1 } else { 3 })
        taken = index.scan(first, all_keys.last, limit)
        expect taken == model.scan(first, all_keys.last).first_items(limit)
        if taken.last() is some(entry) { change = :delete(entry.key, entry.key) }
        if index.gaps != Gaps.new() { has_had_gap = true }
      }

      apply(edit index, change)
      model.apply(change)
      if step == 700 or rng.chance(0.01) { index.checkpoint() }
    }

    expect everything(edit index) == model.entries and has_had_gap
  }
}

test "a key that's saved among those that scans have passed is found, after reopening too" {
  set_time_limit(120s)
  with Flash = Chip.new(Geometry { blocks: 256 }) {
    var index = create()
    observe(edit index, 100_000)
    index.checkpoint()
    for _ in 0..1000 {
      key = first_entry(edit index).key
      index.delete_range(key, key)
    }

    index.insert(1, 7)
    index.checkpoint()
    expect first_entry(edit index) == Entry { key: 1, value: 7 }
    index.delete_range(1, 1)
    expect first_entry(edit index) == Entry { key: 184_458_148_311_410_768, value: 35_600 }

    index = open()
    expect first_entry(edit index) == Entry { key: 1, value: 7 }
    expect everything(edit index).size == 99_001 and index.changes == 101_001
  }
}

test "each visits entries in order, until its closure fails" {
  var index = create(), seen = List<u64>()
  for step in 0..100 { index.insert(u64(step * 37 % 100), 0) }
  expect index.each(10, 90, entry => {
    if entry.key == 60 { fail Enough {} }
    seen.push(entry.key)
  }) fails Enough {}

  expect seen == List.filled_by(50, i => u64(10 + i))
}

test "each doesn't copy all of the new changes at once, even if they're for one leaf" {
  var index = create()
  for key in 0..300 { index.insert(u64(key), 1) }
  expect index.inbox.size() == 300 and index.longest_run() <= 2 * index.limits.messages
}

// That's a leaf, what the buffers above it have for it, and up to two nodes' worth of the inbox.
test "each agrees with a sorted map, and holds only a path's worth of entries" (seed: u16) {
  set_time_limit(120s)
  var rng = random.new(seed), model = Model {}
  var index = create(Options { cache_nodes: 1 + rng.below(100) })
  for _ in 0..4 {
    workload = Workload.all[rng.below(Workload.all.size)]
    for change in changes_for(workload, rng.below(400), rng.below(1000)) {
      apply(edit index, change)
      model.apply(change)
    }

    expect index.longest_run() <= (index.levels() + 2) * index.limits.messages
    first = key_at(rng.below(key_count))
    for last in [first, key_at(rng.below(key_count)), all_keys.last] {
      var seen = List<Entry>()
      index.each(first, last, entry => seen.push(entry))
      expect seen == model.scan(first, last)
    }
  }
}
