// Moving changes down the tree, by pours and by reclaiming deletions.

import random
import ../simulated_flash { Chip }
import ../tests/helpers/model { Model, Workload, apply, changes_for, everything, tiny_blocks }

with Flash = Chip.new(tiny_blocks(400))

test "the tree shrinks as deletions reach its leaves" {
  var index = create(Options { cache_nodes: 3 })
  for key in 0..1000 { index.insert(u64(key), 1) }
  before = index.audit()

  // Deletions that don't touch can't be joined, so they fill the buffers and are flushed.
  for round in 0..12 {
    for key in round % 2..1000 by 2 { index.delete_range(u64(key), u64(key)) }
  }

  expect index.audit().nodes < before.nodes / 4 and everything(edit index).is_empty()
}

test "reclaiming changes no answer, and keeps to its budget of blocks" (seed: u16) {
  set_time_limit(120s)
  for workload in Workload.all {
    with Flash = Chip.new(tiny_blocks(400)) {
      var index = create(Options { cache_nodes: 1 + Int(seed) % 12 }), model = Model {}
      for change in changes_for(workload, 800, seed) {
        apply(edit index, change)
        model.apply(change)
      }

      index.checkpoint()
      while index.root.has_deletions() {
        levels = index.levels()
        reclaim.step(edit index.root, edit index.cache, index.limits)
        expect index.audit().dirty <= space_policy.step_budget(levels)
        expect everything(edit index) == model.entries
        index.checkpoint()
      }
    }
  }
}

test "reclaiming a deletion of everything leaves an empty tree, and reads few leaves" {
  var index = create(Options { cache_nodes: 1 })
  for key in 0..1000 { index.insert(u64(key), 1) }
  index.delete_range(0, u64.max_value())
  index.checkpoint()
  (nodes, reads) = (index.audit().nodes, index.stats().nodes_read)
  reclaim.step(edit index.root, edit index.cache, index.limits)
  expect index.audit().nodes == 2 and index.stats().nodes_read - reads < nodes / 2
}

// Pours are large next to these nodes, and the tree is tall.
test "a pour changes no answer, and keeps to its budget of blocks" (seed: u16) {
  set_time_limit(120s)
  var rng = random.new(seed), pours = 0, model = Model {}
  var index = create(Options { cache_nodes: 8 + rng.below(100), checkpoint_every: none })
  for round in 0..40 {
    if round >= 8 and pours > 0 { break }  // A load that's dense with deletions isn't poured.
    workload = Workload.all[rng.below(Workload.all.size)]
    for change in changes_for(workload, rng.below(1 << (4 + rng.below(6))), rng.below(1000)) {
      apply(edit index, change)
      model.apply(change)
    }

    if index.pour_capacity == 0 { continue }
    level_sizes = index.cache.level_sizes[..index.levels()]
    budget = space_policy.pour_budget(index.inbox.size(), level_sizes, index.limits)
    spare = index.cache.spare_blocks()
    index.cache.trim(edit index.root, 1)
    erased = index.stats().blocks_erased

    index.gaps.forget_filled(index.inbox)
    _ = pour(index.inbox, edit index.root, edit index.cache, index.limits)
    index.plan_inbox()
    taken = index.stats().blocks_erased - erased + 1  // The root is still to be written.
    expect taken + space_policy.step_budget(index.levels()) <= budget and budget <= spare
    expect everything(edit index) == model.entries and index.room() > 0
    index.audit()
    pours += 1
  }

  expect pours > 0
}

test "a pour that can't read a node changes nothing" {
  var index = create(Options { checkpoint_every: none }), model = Model {}
  for step, change in changes_for(:scattered, 450, 1) {
    apply(edit index, change)
    model.apply(change)
    if step == 300 { index.checkpoint() }
  }

  // A pour goes from right to left, so it has written nodes by the time that it needs this one.
  index.cache.trim(edit index.root, 1)
  :stored(stub) = index.root.children[0] else panic("it has just been evicted")
  block = stub.link.block
  before = index.stats()
  Flash.flip_bit(block, 0)
  expect index.checkpoint() fails :damaged(block)
  expect index.stats().free_blocks == before.free_blocks
  expect index.stats().blocks_erased > before.blocks_erased

  Flash.flip_bit(block, 0)
  index.audit()
  index.checkpoint()
  index = open()
  expect everything(edit index) == model.entries
}
