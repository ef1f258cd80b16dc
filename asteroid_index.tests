import random
import ./flash { Geometry }
import ./simulated_flash { Chip }
import ./tests/helpers/calls { Call, Outcome, get_through }
import ./tests/helpers/feeds { observe }
import ./tests/helpers/model {
  Change, Model, Workload, apply, changes_for, everything, key_at, key_count, tiny_blocks,
}
import ./tests/helpers/saved_tree { saved_nodes }
import ./tree/record { Link }
import ./tree/stored { read_node, read_outline }

with Flash = Chip.new(tiny_blocks(400))

data Census { nodes: Int = 0, cached: Int = 0, dirty: Int = 0, levels: List<u32> = [] }

fn read_whole(link: Link) -> Node {
  var reader = Store.new()
  outline = read_outline(edit reader, link)
  read_node(edit reader, outline)
}

// Checks the shape of the whole tree, and the counts that are kept about it.
fn Index.audit(self) -> ignorable Census {
  var census = Census { cached: 1 }
  @audit_node(@root, all_keys, edit census)
  expect @cache.spare_blocks() >= 0 and @stats().free_blocks >= space_policy.step_budget(@levels())
  expect @room() >= 0 and not @root.is_leaf()
  expect census.cached == @cache.node_count and census.dirty == @cache.dirty_count
  for level, size in @cache.level_sizes {
    expect size == census.levels.count(each => each == level)
  }

  expect @cache.level_sizes.sum() == census.nodes
  expect @inbox.footprint < (@cache.inbox_nodes + 1) * @limits.messages

  space = @cache.store.space
  expect census.nodes - census.dirty == space.blocks.count(use => use is :fresh | :common)
  census
}

fn Index.audit_node(self, node: Node, span: Span, edit census: Census) {
  census.nodes += 1
  census.levels.push(node.level)
  if node.link is none { census.dirty += 1 }
  expect node.messages.size() <= @limits.messages and node.children.size <= @limits.children
  expect node.messages.within(span) == node.messages
  expect if node.is_leaf() {
    node.children.is_empty() and node.messages.deletions.is_empty()
  } else {
    node.children.size == node.pivots.size + 1
  }

  for index, child in node.children {
    below = match child {
      :cached(cached) => copy cached
      :stored(stub) => read_whole(stub.link)
    }

    if child is :cached(_) { census.cached += 1 }
    expect child.has_deletions() == below.has_deletions()
    expect below.level == node.level - 1 and (below.link is not none or node.link is none)
    @audit_node(below, node.child_span(index, span), edit census)
  }
}

test "a range deletion hides older entries and spares newer ones, at every depth" {
  var index = create(Options { cache_nodes: 3 })
  for key in 0..300 { index.insert(u64(key), 1) }
  index.delete_range(100, 199)
  index.insert(150, 2)

  // These push the deletion and the newer entry down to the leaves.
  for step in 0..1000 {
    expect [99, 100, 150, 199, 200].map(key => index.get(u64(key))) == [1, none, 2, none, 1]
    index.insert(u64(step * 7 % 99 + 201 * (step % 2)), 1)
  }
}

test "a range that ends before it starts deletes nothing" {
  var index = create()
  index.insert(5, 50)
  index.delete_range(6, 4)
  expect index.get(5) == 50
}

test "the tree shrinks as deletions reach its leaves" {
  var index = create(Options { cache_nodes: 3 })
  for key in 0..1000 { index.insert(u64(key), 1) }
  before = index.audit()

  // Deletions that don't touch can't be joined, so they fill the buffers and are flushed.
  for round in 0..12 {
    for key in round % 2..1000 by 2 { index.delete_range(u64(key), u64(key)) }
  }

  expect index.audit().nodes < before.nodes / 4 and everything(edit index).is_empty()
}

test "reclaiming changes no answer, and keeps to its budget of blocks" (seed: u16) {
  set_time_limit(120s)
  for workload in Workload.all {
    with Flash = Chip.new(tiny_blocks(400)) {
      var index = create(Options { cache_nodes: 1 + Int(seed) % 12 }), model = Model {}
      for change in changes_for(workload, 800, seed) {
        apply(edit index, change)
        model.apply(change)
      }

      index.checkpoint()
      while index.root.has_deletions() {
        levels = index.levels()
        reclaim.step(edit index.root, edit index.cache, index.limits)
        expect index.audit().dirty <= space_policy.step_budget(levels)
        expect everything(edit index) == model.entries
        index.checkpoint()
      }
    }
  }
}

test "reclaiming a deletion of everything leaves an empty tree, and reads few leaves" {
  var index = create(Options { cache_nodes: 1 })
  for key in 0..1000 { index.insert(u64(key), 1) }
  index.delete_range(0, u64.max_value())
  index.checkpoint()
  (nodes, reads) = (index.audit().nodes, index.stats().nodes_read)
  reclaim.step(edit index.root, edit index.cache, index.limits)
  expect index.audit().nodes == 2 and index.stats().nodes_read - reads < nodes / 2
}

test "a scan doesn't read the leaves of a span that's waiting to be deleted" {
  var index = create(Options { cache_nodes: 1 })
  for key in 0..1000 { index.insert(u64(key), 1) }
  index.delete_range(0, 989)
  for later in [u64(500), 501, 502] {
    index.insert(later, 2)
    reads_before = index.stats().nodes_read
    expect index.scan(0, 989, limit: 1) == [Entry { key: 500, value: 2 }]
    expect index.stats().nodes_read == reads_before
  }
}

test "scans that pass the same deletions again and again agree with a sorted map" (seed: u16) {
  set_time_limit(120s)
  var rng = random.new(seed), model = Model {}, has_had_gap = false

  // A gap takes more deletions than a tiny node holds.
  with Flash =
      Chip.new(Geometry { blocks: [30, 300][seed % 2], page_size: 128, pages_per_block: 64 }) {
    var index = create(Options { cache_nodes: [1, 3, 12][rng.below(3)] })
    for step in 0..1800 {
      // New entries land among those that were taken, and are poured, flushed or saved there.
      var change = Change.insert(u64(rng.below(100_000)), u64(step))
      if step >= 800 and rng.chance(0.7) {
        (first, limit) = (u64(50_000 * rng.below(2)), if rng.chance(0.9) { 1 } else { 3 })
        taken = index.scan(first, all_keys.last, limit)
        expect taken == model.scan(first, all_keys.last).first_items(limit)
        if taken.last() is some(entry) { change = :delete(entry.key, entry.key) }
        if index.gaps != Gaps.new() { has_had_gap = true }
      }

      apply(edit index, change)
      model.apply(change)
      if step == 700 or rng.chance(0.01) { index.checkpoint() }
    }

    expect everything(edit index) == model.entries and has_had_gap
  }
}

test "a key that's saved among those that scans have passed is found, after reopening too" {
  set_time_limit(120s)
  with Flash = Chip.new(Geometry { blocks: 256 }) {
    var index = create()
    observe(edit index, 100_000)
    index.checkpoint()
    for _ in 0..1000 {
      key = first_entry(edit index).key
      index.delete_range(key, key)
    }

    index.insert(1, 7)
    index.checkpoint()
    expect first_entry(edit index) == Entry { key: 1, value: 7 }
    index.delete_range(1, 1)
    expect first_entry(edit index) == Entry { key: 184_458_148_311_410_768, value: 35_600 }

    index = open()
    expect first_entry(edit index) == Entry { key: 1, value: 7 }
    expect everything(edit index).size == 99_001 and index.changes == 101_001
  }
}

fn first_entry(edit index: Index) -> Entry {
  [entry] = index.scan(0, u64.max_value(), limit: 1) else panic("the scan gives one entry")
  entry
}

data Enough {}

test "each visits entries in order, until its closure fails" {
  var index = create(), seen = List<u64>()
  for step in 0..100 { index.insert(u64(step * 37 % 100), 0) }
  expect index.each(10, 90, entry => {
    if entry.key == 60 { fail Enough {} }
    seen.push(entry.key)
  }) fails Enough {}

  expect seen == List.filled_by(50, i => u64(10 + i))
}

// The most entries that `each` holds at a time, on its way through the whole index.
fn Index.longest_run(edit self) -> Size {
  @begin_call()
  var next: u64 = 0, longest: Size = 0
  loop {
    (run, reached) = @first_run(Span { first: next, last: all_keys.last }, Size.largest())
    longest = max(longest, run.size())
    if reached == all_keys.last { return longest }
    next = reached + 1
  }
}

test "each doesn't copy all of the new changes at once, even if they're for one leaf" {
  var index = create()
  for key in 0..300 { index.insert(u64(key), 1) }
  expect index.inbox.size() == 300 and index.longest_run() <= 2 * index.limits.messages
}

// That's a leaf, what the buffers above it have for it, and up to two nodes' worth of the inbox.
test "each agrees with a sorted map, and holds only a path's worth of entries" (seed: u16) {
  set_time_limit(120s)
  var rng = random.new(seed), model = Model {}
  var index = create(Options { cache_nodes: 1 + rng.below(100) })
  for _ in 0..4 {
    workload = Workload.all[rng.below(Workload.all.size)]
    for change in changes_for(workload, rng.below(400), rng.below(1000)) {
      apply(edit index, change)
      model.apply(change)
    }

    expect index.longest_run() <= (index.levels() + 2) * index.limits.messages
    first = key_at(rng.below(key_count))
    for last in [first, key_at(rng.below(key_count)), all_keys.last] {
      var seen = List<Entry>()
      index.each(first, last, entry => seen.push(entry))
      expect seen == model.scan(first, last)
    }
  }
}

test "queries agree with a sorted map" (seed: u16) {
  set_time_limit(120s)
  cache_nodes = 1 + Int(seed) % 12
  for workload in Workload.all {
    with Flash = Chip.new(tiny_blocks(400)) {
      var index = create(Options { cache_nodes }), model = Model {}
      for step, change in changes_for(workload, 1200, seed) {
        apply(edit index, change)
        model.apply(change)
        key = key_at(step * 37 % key_count)
        expect index.get(key) == model.get(key)
        if step % 10 == 0 {
          last = key_at(step * 53 % key_count)
          expect index.scan(key, last) == model.scan(key, last)
          expect index.scan(key, last, limit: step % 70)
            == model.scan(key, last).first_items(step % 70)
        }

        if step % 170 == 0 { index.checkpoint() }
        if step % 340 == 0 { index = open(Options { cache_nodes }) }
        expect index.stats().cached_nodes <= cache_nodes
        expect index.stats().peak_cached_nodes <= cache_nodes + index.levels().pow(2)
        if step % 100 == 0 { index.audit() }
      }

      expect everything(edit index) == model.entries
      for key in List.filled_by(key_count, key_at) { expect index.get(key) == model.get(key) }
    }
  }
}

// Pours are large next to these nodes, and the tree is tall.
test "a pour changes no answer, and keeps to its budget of blocks" (seed: u16) {
  set_time_limit(120s)
  var rng = random.new(seed), pours = 0, model = Model {}
  var index = create(Options { cache_nodes: 8 + rng.below(100), checkpoint_every: none })
  for round in 0..40 {
    if round >= 8 and pours > 0 { break }  // A load that's dense with deletions isn't poured.
    workload = Workload.all[rng.below(Workload.all.size)]
    for change in changes_for(workload, rng.below(1 << (4 + rng.below(6))), rng.below(1000)) {
      apply(edit index, change)
      model.apply(change)
    }

    if index.pour_capacity == 0 { continue }
    level_sizes = index.cache.level_sizes[..index.levels()]
    budget = space_policy.pour_budget(index.inbox.size(), level_sizes, index.limits)
    spare = index.cache.spare_blocks()
    index.cache.trim(edit index.root, 1)
    erased = index.stats().blocks_erased

    index.gaps.forget_filled(index.inbox)
    _ = pour(index.inbox, edit index.root, edit index.cache, index.limits)
    index.plan_inbox()
    taken = index.stats().blocks_erased - erased + 1  // The root is still to be written.
    expect taken + space_policy.step_budget(index.levels()) <= budget and budget <= spare
    expect everything(edit index) == model.entries and index.room() > 0
    index.audit()
    pours += 1
  }

  expect pours > 0
}

test "a pour that can't read a node changes nothing" {
  var index = create(Options { checkpoint_every: none }), model = Model {}
  for step, change in changes_for(:scattered, 450, 1) {
    apply(edit index, change)
    model.apply(change)
    if step == 300 { index.checkpoint() }
  }

  // A pour goes from right to left, so it has written nodes by the time that it needs this one.
  index.cache.trim(edit index.root, 1)
  :stored(stub) = index.root.children[0] else panic("it has just been evicted")
  block = stub.link.block
  before = index.stats()
  Flash.flip_bit(block, 0)
  expect index.checkpoint() fails :damaged(block)
  expect index.stats().free_blocks == before.free_blocks
  expect index.stats().blocks_erased > before.blocks_erased

  Flash.flip_bit(block, 0)
  index.audit()
  index.checkpoint()
  index = open()
  expect everything(edit index) == model.entries
}

test "only the node that stops a pour is given up with the blocks that are kept for it" {
  set_time_limit(120s)

  // This is just enough for the least pour.
  with Flash = Chip.new(Geometry { blocks: 2035, page_size: 128, pages_per_block: 33 }) {
    var index = create(Options { max_bad_blocks: 0 })
    for key in 0..200_000 { index.insert(u64(key), 0) }
    index.checkpoint()
    index = open(Options { cache_nodes: 7, max_bad_blocks: 0 })
    for key in 0..250 { index.insert(u64(key), 1) }

    // The pour needs the first leaf, and not the third.
    leaves = saved_nodes().filter(node => node.level == 0).map(node => node.block)
    first_damaged = each(0, 2)
    var named = List<Size>()
    for at in first_damaged..leaves.size by 8 { Flash.flip_bit(leaves[at], 0) }
    for at in first_damaged + 8..leaves.size by 8 {
      span = index.give_up(leaves[at]) catch :damaged(other) {
        named.push(other)
        expect index.leeway().unreserved_blocks() >= 0 and index.give_up(other) is not none
        index.give_up(leaves[at])
      }

      expect span is not none
    }

    expect named == if first_damaged == 0 { leaves[..1] } else { [] }
    index.checkpoint()
    index = open()
    expect index.scan(0, 249).map(entry => entry.value) == List.filled(250, u64(1))
  }
}

// A feed that gives up each node that it's told of.
data Survey {
  model: Model = Model {},   // Every change that was accepted.
  recent: Model = Model {},  // Those since the damage happened.
  lost: List<Span> = [],
  changes: Size = 0,
  named: Size? = none,  // The last block that a failure named, until a node is given up.
  has_just_saved: Bool = false,
}

fn Survey.check(edit self, index: Index, call: Call, outcome: Outcome) {
  match (call, outcome) {
    (:change(change), :done) => {
      @model.apply(change)
      @recent.apply(change)
      @changes += 1
    }
    (:change(_), _) => expect index.stats().cached_nodes <= index.options.cache_nodes
    (:scan(first, last), :scanned(found)) => {
      expect found == @model.scan(first, last).filter(entry => {
        found.has(entry) or @recent.entries.has(entry) or not @lost.any(span => span.has(entry.key))
      })
    }
    (:give_up(_), :lost(span)) => {
      @lost.push(span)
      @changes += 1
      @named = none
    }

    // A named block has a damaged node, and one checkpoint is all that giving it up may need.
    (:give_up(block), _) if @named == block => expect outcome is :failed(_) and not @has_just_saved
    else => {}
  }

  if outcome is :failed(:damaged(block)) { @named = block }
  @has_just_saved = call is :checkpoint and outcome is :done
}

fn Survey.carry_on(edit self, edit index: Index, call: Call) {
  get_through(edit index, call, (after, made, outcome) => @check(after, made, outcome))
}

test "past any damage, every later change is saved, and all that's lost is in a span" (seed: u16) {
  set_time_limit(120s)
  var rng = random.new(seed)

  // These are too full to flush, too full to pour, and roomy.
  blocks = [45, 90, 400][seed % 3]
  with Flash = Chip.new(tiny_blocks(blocks)) {
    checkpoint_every = if rng.chance(0.5) { some(60) } else { none }
    var index = create(Options { cache_nodes: [1, 3, 12][rng.below(3)], checkpoint_every })
    var survey = Survey {}
    for step, change in changes_for(Workload.all[rng.below(Workload.all.size)], 700, seed) {
      if step == 400 {
        // Damage to a cached node's block may never be read, and so never told of.
        index.begin_call()
        index.cache.trim(edit index.root, 1)
        chance = [0.05, 0.2, 0.9][rng.below(3)]
        for block in 0..blocks {
          if rng.chance(chance) and index.root.link?.block != u32(block) {
            Flash.flip_bit(block, rng.below(128))
          }
        }

        survey.recent = Model {}
      }

      survey.carry_on(edit index, :change(change))
      if step % 50 == 0 {
        survey.carry_on(edit index, :scan(key_at(step), key_at(step + 40)))
      }

      if step % 130 == 0 { survey.carry_on(edit index, :checkpoint) }
    }

    survey.carry_on(edit index, :scan(0, all_keys.last))
    survey.carry_on(edit index, :checkpoint)

    // Any damage that's left is hidden by a deletion, and doesn't stop `open`. The audit reads it.
    expect open().changes == survey.changes
    for block in 0..blocks {
      if damage.find_damaged_node(index.root, block, edit index.cache) is not none {
        survey.named = block
        survey.carry_on(edit index, :give_up(block))
      }
    }

    index.checkpoint()
    index.audit()
    index = open()
    found = everything(edit index)
    survey.check(index, :scan(0, all_keys.last), :scanned(found))
    expect index.changes == survey.changes
  }
}
