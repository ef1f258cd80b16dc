// Carrying on past a damaged node, by giving it up.

import random
import ../flash { Geometry }
import ../simulated_flash { Chip, Tear }
import ../tests/helpers/calls { Call, Outcome, get_through }
import ../tests/helpers/damaged_night { save_evening, survivors }
import ../tests/helpers/faulty_chip { faulty_chip }
import ../tests/helpers/feeds { entries_between, observe_one, save_keys }
import ../tests/helpers/model { Model, Workload, changes_for, everything, key_at, tiny_blocks }
import ../tests/helpers/saved_tree { Saved, saved_nodes }
import ../tests/helpers/slots { packing_blocks }

// The leaf is in block 3, and has the keys from 8,039 to 16,077.
fn chip_with_damaged_leaf() -> Chip {
  var chip = Chip.new(Geometry { blocks: 256 })
  with Flash = edit chip { _ = save_keys(100_000) }
  chip.flip_bit(3, 80)
  chip
}

// Saves a tree whose first leaf has keys 1 and 2, under a packed node that deletes 1 and sets 2.
// Returns that node.
fn save_with_changes_waiting() -> Saved {
  _ = save_keys(12_000)
  var index = open()
  index.delete_range(1, 1)
  index.insert(2, 99)
  for key in 1000..1250 { index.insert(u64(key), 99) }
  for key in 11_000..11_240 { index.insert(u64(key), 99) }
  index.checkpoint()

  [_, middle, leaf, ..] = saved_nodes() else panic("the tree has three levels")
  expect middle.messages.answer(1) is :deleted and middle.messages.answer(2) == :found(99)
  expect leaf.messages.answer(1) == :found(1) and leaf.messages.answer(2) == :found(2)
  middle
}

// These two are README.md's example.
fn checkpoint_past_damage(edit index: Index, edit lost: List<Span>) {
  loop {
    index.checkpoint() catch :damaged(block) {
      if give_up_named(edit index, block) is some(span) { lost.push(span) }
      continue
    }

    return
  }
}

// `give_up` may itself name another node, which has to go first.
fn give_up_named(edit index: Index, block: Size) -> Span? {
  // allow(may-not-terminate): it names a node above this one, or one that stops a checkpoint.
  index.give_up(block) catch :damaged(other) { give_up_named(edit index, other) }
}

// A feed that gives up each node that it's told of.
data Survey {
  model: Model = Model {},   // Every change that was accepted.
  recent: Model = Model {},  // Those since the damage happened.
  lost: List<Span> = [],
  changes: Size = 0,
  named: Size? = none,  // The last block that a failure named, until a node is given up.
  has_just_saved: Bool = false,
}

fn Survey.check(edit self, index: Index, call: Call, outcome: Outcome) {
  match (call, outcome) {
    (:change(change), :done) => {
      @model.apply(change)
      @recent.apply(change)
      @changes += 1
    }
    (:change(_), _) => expect index.stats().cached_nodes <= index.options.cache_nodes
    (:scan(first, last), :scanned(found)) => {
      expect found == @model.scan(first, last).filter(entry => {
        found.has(entry) or @recent.entries.has(entry) or not @lost.any(span => span.has(entry.key))
      })
    }
    (:give_up(_), :lost(span)) => {
      @lost.push(span)
      @changes += 1
      @named = none
    }

    // A named block has a damaged node, and one checkpoint is all that giving it up may need.
    (:give_up(block), _) if @named == block => expect outcome is :failed(_) and not @has_just_saved
    else => {}
  }

  if outcome is :failed(:damaged(block)) { @named = block }
  @has_just_saved = call is :checkpoint and outcome is :done
}

fn Survey.carry_on(edit self, edit index: Index, call: Call) {
  get_through(edit index, call, (after, made, outcome) => @check(after, made, outcome))
}

test "only a damaged node is given up, and the changes that wait above it are kept" {
  with Flash = chip_with_damaged_leaf() {
    var index = open()
    index.insert(10_000, 7)
    for block in [4, 200, 256] { expect index.give_up(block) is none }
    expect index.changes == 100_001

    expect index.give_up(3) == Span { first: 8039, last: 16_077 }
    expect index.give_up(3) is none and index.changes == 100_002
    expect index.scan(8038, 16_078).map(entry => (entry.key, entry.value))
      == [(8038, 8038), (10_000, 7), (16_078, 16_078)]
    expect everything(edit index).size == 91_962
  }
}

test "the root isn't given up, and the next checkpoint writes it afresh" {
  with Flash = Chip.new(Geometry { blocks: 256 }) {
    var index = save_keys(100_000)
    Flash.flip_bit(15, 80)
    expect index.give_up(15) is none and index.changes == 100_000 and index.get(99_999) == 99_999
    expect open() fails :damaged(15)

    index.insert(100_000, 100_000)
    index.checkpoint()
    index = open()
    expect everything(edit index) == entries_between(0, 100_001)
  }
}

test "a crash recovers the damage, until the next checkpoint has its record" {
  set_time_limit(120s)
  tear = each(Tear.all)
  damaged = chip_with_damaged_leaf()
  var writes: Size = 0, has_returned = false
  while not has_returned {
    var chip = copy damaged
    chip.cut_power(writes, tear)
    with Flash = edit chip {
      var index = open()
      index.insert(10_000, 7)
      expect index.give_up(3) is not none and open().changes == 100_000
      index.checkpoint()
      has_returned = true
    } catch :flash_fault {}

    // Two writes make the empty leaf, and two the root. The record comes next.
    chip.restore_power()
    with Flash = edit chip {
      var index = open()
      if has_returned or (writes == 4 and tear is :half_done | :finished) {
        expect index.changes == 100_002 and everything(edit index).size == 91_962
      } else {
        expect index.changes == 100_000
        expect index.get(8039) fails :damaged(3)
      }
    }

    writes += 1
  }
}

test "every leaf of a full flash can be given up, with checkpoints as a deletion would need" {
  checkpoint_every = each(some(Positive(100_000)), none)
  with Flash = Chip.new(tiny_blocks(90)) {
    expect save_keys(10_000, Options { checkpoint_every: 1 }) fails :full
    var index = open(Options { cache_nodes: 2, checkpoint_every }), refusals = 0
    var expected = everything(edit index)
    for leaf in saved_nodes().filter(node => node.level == 0) {
      Flash.flip_bit(leaf.block, 0)
      changes = index.changes
      span = index.give_up(leaf.block) catch :needs_checkpoint {
        refusals += 1
        index.checkpoint()
        index.give_up(leaf.block)
      }

      expected.retain(entry => leaf.spares(entry.key))
      expect span == leaf.span and index.changes == changes + 1
      expect everything(edit index) == expected
    }

    expect (refusals > 0) == (checkpoint_every is none)
  }
}

test "what a lost buffer had deleted or overwritten doesn't come back" {
  with Flash = Chip.new(packing_blocks) {
    middle = save_with_changes_waiting()
    Flash.flip_bit(middle.block, middle.chunk_bit(0))
    var index = open()
    expect index.get(2) fails :damaged(middle.block)
    expect index.give_up(middle.block) == middle.span and middle.span.has(1) and middle.span.has(2)
    expect index.get(1) is none and index.get(2) is none
  }
}

test "whichever read fails, nothing is given up" {
  with Flash = faulty_chip(packing_blocks) {
    middle = save_with_changes_waiting()
    node = each(middle, saved_nodes()[2])
    var index = open(Options { cache_nodes: 1 })
    (changes, entries) = (index.changes, everything(edit index))
    for left in 0..100 {
      Flash.chip.flip_bit(node.block, node.chunk_bit(0))
      Flash.reads_left = left
      span = index.give_up(node.block) catch :flash_fault {
        Flash.reads_left = none
        Flash.chip.flip_bit(node.block, node.chunk_bit(0))
        expect index.changes == changes and everything(edit index) == entries
        continue
      }

      expect span == node.span and left > 2
      break
    }

    expect index.changes == changes + 1
  }
}

test "the blocks under damaged outlines come back once they've all been given up" {
  with Flash = Chip.new(tiny_blocks(300)) {
    _ = save_keys(600)
    var index = open()
    nodes = saved_nodes().filter(node => node.level == 1).first_items(each(1, 2, 5))
    for node in nodes { Flash.flip_bit(node.block, 0) }
    for node in nodes {
      expect index.checkpoint() fails :damaged(node.block)
      expect index.give_up(node.block) == node.span
    }

    free_blocks = index.stats().free_blocks
    index.checkpoint()
    expect open().stats().free_blocks == free_blocks
  }
}

test "of two damaged nodes on one path, a query names the upper, which can be given up" {
  with Flash = Chip.new(packing_blocks) {
    (middle, leaf) = (save_with_changes_waiting(), saved_nodes()[2])
    Flash.flip_bit(middle.block, middle.chunk_bit(1))  // Key 3 doesn't need this chunk.
    Flash.flip_bit(leaf.block, 0)
    var index = open()
    expect index.get(3) fails :damaged(middle.block)
    expect index.scan(3, 3) fails :damaged(middle.block)

    expect index.give_up(leaf.block) fails :damaged(middle.block)
    index.checkpoint()
    expect index.stats().blocks_erased == 0

    expect index.give_up(middle.block) == middle.span and index.give_up(leaf.block) is none
  }
}

test "a block is judged by what's on the flash, even if its node is cached" {
  with Flash = Chip.new(tiny_blocks(300)) {
    _ = save_keys(200)
    var index = open()
    entries = everything(edit index)
    node = saved_nodes()[each(1, 2)]
    expect index.give_up(node.block) is none

    Flash.flip_bit(node.block, 0)
    expect everything(edit index) == entries and index.give_up(node.block) == node.span
    index.checkpoint()
    index = open()
    expect everything(edit index) == entries.filter(entry => node.spares(entry.key))
  }
}

test "stranded blocks don't use up those that a full flash holds back" {
  set_time_limit(120s)
  with Flash = Chip.new(tiny_blocks(400)) {
    expect save_keys(10_000, Options { checkpoint_every: 10 }) fails :full
    var index = open()
    nodes = saved_nodes().filter(node => node.level == 1)
    expected = everything(edit index).filter(entry => nodes.all(node => node.spares(entry.key)))
    for node in nodes { Flash.flip_bit(node.block, 0) }
    for node in nodes {
      expect index.give_up(node.block) is some(span) and span.covers(node.span)
    }

    index.checkpoint()
    index = open()
    expect everything(edit index) == expected
  }
}

test "a give-up whose eviction fails isn't counted" {
  var chip = chip_with_damaged_leaf()
  chip.cut_power(after_writes: 0)
  with Flash = edit chip {
    var index = open(Options { cache_nodes: 1 })
    expect index.give_up(3) fails :flash_fault
    expect index.changes == 100_000
    expect index.give_up(3) fails :must_reopen
  }
}

test "the README's loop saves the changes, and lists each damaged neighbor's own span" {
  var chip = chip_with_damaged_leaf()
  chip.flip_bit(4, 80)
  with Flash = edit chip {
    var index = open(), lost = List<Span>()
    for key in 0..100_000 { index.insert(u64(key), 1) }
    checkpoint_past_damage(edit index, edit lost)
    expect lost == [Span { first: 16_078, last: 24_116 }, Span { first: 8039, last: 16_077 }]
    index = open()
    expect everything(edit index).map(entry => entry.value) == List.filled(100_000, u64(1))
  }
}

test "a night carries on past three damaged leaves, though a periodic checkpoint is due" {
  set_time_limit(120s)
  with Flash = Chip.new(Geometry { blocks: 1024 }) {
    leaves = save_evening([10, 46, 58])
    for leaf in leaves { Flash.flip_bit(leaf.block, 99_999) }
    var index = open(), spans = List<Span>(), number = 300_000
    while number <= 900_000 {
      {
        if number < 900_000 { observe_one(edit index, number) } else { index.checkpoint() }
        number += 1
      } catch :damaged(block) {
        spans.push(try index.give_up(block))
      }
    }

    expect spans.sorted_by(span => span.first) == leaves.map(leaf => leaf.span)
    index = open()
    expect index.changes == 900_003 and everything(edit index) == survivors(900_000, leaves)
  }
}

test "only the node that stops a pour is given up with the blocks that are kept for it" {
  set_time_limit(120s)

  // This is just enough for the least pour.
  with Flash = Chip.new(Geometry { blocks: 2035, page_size: 128, pages_per_block: 33 }) {
    var index = create(Options { max_bad_blocks: 0 })
    for key in 0..200_000 { index.insert(u64(key), 0) }
    index.checkpoint()
    index = open(Options { cache_nodes: 7, max_bad_blocks: 0 })
    for key in 0..250 { index.insert(u64(key), 1) }

    // The pour needs the first leaf, and not the third.
    leaves = saved_nodes().filter(node => node.level == 0).map(node => node.block)
    first_damaged = each(0, 2)
    var named = List<Size>()
    for at in first_damaged..leaves.size by 8 { Flash.flip_bit(leaves[at], 0) }
    for at in first_damaged + 8..leaves.size by 8 {
      span = index.give_up(leaves[at]) catch :damaged(other) {
        named.push(other)
        expect index.leeway().unreserved_blocks() >= 0 and index.give_up(other) is not none
        index.give_up(leaves[at])
      }

      expect span is not none
    }

    expect named == if first_damaged == 0 { leaves[..1] } else { [] }
    index.checkpoint()
    index = open()
    expect index.scan(0, 249).map(entry => entry.value) == List.filled(250, u64(1))
  }
}

test "past any damage, every later change is saved, and all that's lost is in a span" (seed: u16) {
  set_time_limit(120s)
  var rng = random.new(seed)

  // These are too full to flush, too full to pour, and roomy.
  blocks = [45, 90, 400][seed % 3]
  with Flash = Chip.new(tiny_blocks(blocks)) {
    checkpoint_every = if rng.chance(0.5) { some(60) } else { none }
    var index = create(Options { cache_nodes: [1, 3, 12][rng.below(3)], checkpoint_every })
    var survey = Survey {}
    for step, change in changes_for(Workload.all[rng.below(Workload.all.size)], 700, seed) {
      if step == 400 {
        // Damage to a cached node's block may never be read, and so never told of.
        index.begin_call()
        index.cache.trim(edit index.root, 1)
        chance = [0.05, 0.2, 0.9][rng.below(3)]
        for block in 0..blocks {
          if rng.chance(chance) and index.root.link?.block != u32(block) {
            Flash.flip_bit(block, rng.below(128))
          }
        }

        survey.recent = Model {}
      }

      survey.carry_on(edit index, :change(change))
      if step % 50 == 0 {
        survey.carry_on(edit index, :scan(key_at(step), key_at(step + 40)))
      }

      if step % 130 == 0 { survey.carry_on(edit index, :checkpoint) }
    }

    survey.carry_on(edit index, :scan(0, all_keys.last))
    survey.carry_on(edit index, :checkpoint)

    // Any damage that's left is hidden by a deletion, and doesn't stop `open`. The audit reads it.
    expect open().changes == survey.changes
    for block in 0..blocks {
      if damage.find_damaged_node(index.root, block, edit index.cache) is not none {
        survey.named = block
        survey.carry_on(edit index, :give_up(block))
      }
    }

    index.checkpoint()
    index.audit()
    index = open()
    found = everything(edit index)
    survey.check(index, :scan(0, all_keys.last), :scanned(found))
    expect index.changes == survey.changes
  }
}
