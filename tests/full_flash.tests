import splitmix
import ../asteroid_index { Index, Options, create, open }
import ../flash { Flash }
import ../simulated_flash { Chip }
import ./helpers/feeds { fill }
import ./helpers/model {
  Model, Workload, apply_with_checkpoints, changes_for, everything, tiny_blocks,
}

// About 30 of these are held back for the tree's own work.
with Flash = Chip.new(tiny_blocks(90))

fn set_500_keys(edit index: Index, value: u64) {
  for key in 0..500 { index.insert(u64(key), value) }
}

fn fill_scattered(edit index: Index) -> Int {
  var count = 0
  loop {
    index.insert(splitmix.mix(u64(count)), 1) catch :full { return count }
    count += 1
  }
}

test "a full flash keeps what it has, and takes as much again once that's deleted" {
  var index = create()
  count = fill(edit index, value: 1)
  expect count > 400 and everything(edit index).size == count

  index.checkpoint()
  index = open()
  expect everything(edit index).size == count

  index.delete_range(0, u64(count))
  expect fill(edit index, first: 10_000, value: 1) >= count
}

test "a window of keys can slide on for ever, though no flush goes near the old ones" {
  var index = create(Options { cache_nodes: 4 })
  for key in 0..20_000 {
    index.insert(u64(key), 1)
    if key >= 200 and key % 50 == 49 { index.delete_range(u64(key - 249), u64(key - 200)) }
  }

  expect everything(edit index).map(entry => Int(entry.key)) == List.filled_by(200, i => 19_800 + i)
}

test "the few entries that deletions spare are packed together" {
  var index = create(Options { cache_nodes: 4 })
  for key in 0..10_000 {
    index.insert(u64(key), 1)
    if key >= 100 and key % 50 == 49 { index.delete_range(u64(key - 149), u64(key - 101)) }
  }

  expect everything(edit index).size == 198 + 100
}

test "on a small flash, only inserts are refused, and a refusal changes nothing" (seed: u16) {
  set_time_limit(120s)
  var refusals = 0
  for workload in Workload.all {
    with Flash = Chip.new(tiny_blocks(8 + Int(seed) % 50)) {
      checkpoint_every = if seed / 2 % 2 == 0 { some(100) } else { none }
      var index = create(Options { cache_nodes: 1 + Int(seed) % 7, checkpoint_every })
      var model = Model {}
      for step, change in changes_for(workload, 1000, seed) {
        if apply_with_checkpoints(edit index, change) { model.apply(change) } else { refusals += 1 }
        if step % 20 == 0 { expect everything(edit index) == model.entries }
      }

      index.checkpoint()
      index = open()
      expect everything(edit index) == model.entries
    }
  }

  expect refusals > 0
}

test "with periodic checkpoints off, a shortage of space doesn't make one" {
  var index = create(Options { checkpoint_every: none })
  set_500_keys(edit index, 1)
  index.checkpoint()
  expect set_500_keys(edit index, 2) fails :needs_checkpoint

  var reopened = open()
  expect everything(edit reopened).map(entry => entry.value) == List.filled(500, u64(1))
}

test "a flash that pours have filled keeps what it has, and gets all of its space back" {
  set_time_limit(120s)
  with Flash = Chip.new(tiny_blocks(400)) {
    options = Options { max_bad_blocks: 0 }
    var index = create(options)
    count = fill_scattered(edit index)
    index.checkpoint()
    index = open(options)
    expect count > 3500 and everything(edit index).size == count

    index.delete_range(0, u64.max_value())
    for key in 0..20 { index.insert(u64(key), 1) }
    expect index.stats().free_blocks >= 400 - 3 and fill_scattered(edit index) > 3500
  }
}

test "a refused change leaves the cache within its bound" {
  with Flash = Chip.new(tiny_blocks(8)) {
    var index = create(Options { cache_nodes: 1, checkpoint_every: none }), refusals = 0
    for key in List.filled_by(21, key => u64(key)) {
      index.insert(key, key) catch _ { refusals += 1 }
      expect index.stats().cached_nodes == 1
      if key is 9 | 19 {
        index.delete_range(key, key) catch _ { refusals += 1 }
      }

      expect index.stats().cached_nodes == 1
    }

    expect refusals > 0
  }
}
