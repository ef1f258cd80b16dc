// Trying a call again, after a damaged or unreadable node has stopped it. A pour, a flush and
// reclaiming can each change nodes before they come to that one.

import random
import ../asteroid_index { Index, Options, create, open }
import ../flash { Flash, Geometry }
import ../simulated_flash { Chip }
import ./helpers/calls { Call, Outcome, attempt }
import ./helpers/damaged_night { save_evening, survivors }
import ./helpers/faulty_chip { faulty_chip }
import ./helpers/feeds { detection, detections, observe, observe_one }
import ./helpers/model {
  Change, Model, Workload, apply, changes_for, everything, key_at, tiny_blocks,
}

// Tries a change and a checkpoint, and returns whether either met damage.
fn meets_damage(edit index: Index, change: Change) -> Bool {
  var has_met = false
  apply(edit index, change) catch e { has_met = e is :damaged(_) }
  index.checkpoint() catch :damaged(_) { has_met = true }
  has_met
}

// Goes on retrying for as long as nothing becomes durable.
fn expect_no_wear_from_retries(edit index: Index, change: Change) {
  (erased, durable) = (index.stats().blocks_erased, index.durable_changes)
  for _ in 0..5 {
    if not meets_damage(edit index, change) or index.durable_changes > durable { return }
    expect index.stats().blocks_erased == erased
  }
}

// Makes a call, and tries it again while a node stops it. Only a retry that gets further, to the
// end or to a checkpoint, may write.
fn retry(edit index: Index, call: Call) -> Outcome {
  var outcome = attempt(edit index, call)
  for _ in 0..4 {
    if outcome is not :failed(:flash_fault | :damaged(_)) { break }
    (erased, durable) = (index.stats().blocks_erased, index.durable_changes)
    outcome = attempt(edit index, call)
    if outcome is :failed(:flash_fault | :damaged(_)) and index.durable_changes == durable {
      expect index.stats().blocks_erased == erased
    }
  }

  outcome
}

test "whatever work a damaged node stops, trying it again erases nothing" (seed: u16) {
  set_time_limit(120s)
  var rng = random.new(seed)

  // These are too full to flush, too full to pour, and roomy.
  for blocks in [45, 90, 300] {
    with Flash = Chip.new(tiny_blocks(blocks)) {
      checkpoint_every = if rng.chance(0.5) { some(100) } else { none }
      var index = create(Options { cache_nodes: [1, 3, 12][rng.below(3)], checkpoint_every })
      for step, change in changes_for(Workload.all[rng.below(Workload.all.size)], 400, seed) {
        if step == 250 {
          for block in rng.below(8)..blocks by 8 { Flash.flip_bit(block, 0) }
        }

        apply(edit index, change) catch _ {
          if meets_damage(edit index, change) { expect_no_wear_from_retries(edit index, change) }
        }
      }
    }
  }
}

test "retrying a checkpoint doesn't wear the flash, and giving up the leaf saves the night" {
  set_time_limit(120s)
  with Flash = Chip.new(Geometry { blocks: 1024 }) {
    leaf = save_evening([10])[0]
    Flash.flip_bit(10, 99_999)
    var index = open()
    for number in 300_000..500_000 { observe_one(edit index, number) }
    expect index.checkpoint() fails :damaged(10)

    erased = Flash.erase_counts().sum()
    for _ in 0..100 { expect index.checkpoint() fails :damaged(10) }
    expect Flash.erase_counts().sum() - erased < 10

    expect index.give_up(10) == leaf.span
    index.checkpoint()
    index = open()
    expect index.changes == 500_001 and everything(edit index) == survivors(500_000, [leaf])

    for number in 0..300_000 {
      if leaf.span.has(detection(number).key) { observe_one(edit index, number) }
    }

    expect everything(edit index) == survivors(500_000, [])
  }
}

test "retrying past an unreadable leaf writes nothing, and carries on once it reads again" {
  set_time_limit(120s)
  with Flash = faulty_chip(Geometry { blocks: 1024 }) {
    var index = create()
    observe(edit index, 500_000)
    index.checkpoint()
    index = open()
    Flash.unreadable = [14]
    for number in 500_000..750_000 { observe_one(edit index, number) }
    expect observe_one(edit index, 750_000) fails :flash_fault

    writes = Flash.writes
    for _ in 0..1000 {
      expect observe_one(edit index, 750_000) fails :flash_fault
      expect Flash.writes == writes
    }

    expect index.checkpoint() fails :flash_fault
    expect Flash.writes == writes

    Flash.unreadable = []
    observe_one(edit index, 750_000)
    index.checkpoint()
    index = open()
    expect everything(edit index) == detections(750_001) and index.bad_blocks().is_empty()
  }
}

test "whichever call an unreadable or damaged node stops, retrying writes nothing" (seed: u16) {
  set_time_limit(120s)
  var rng = random.new(seed)

  // These are too full to flush, too full to pour, and roomy.
  blocks = [45, 90, 300][seed % 3]
  with Flash = faulty_chip(tiny_blocks(blocks)) {
    checkpoint_every = if rng.chance(0.5) { some(100) } else { none }
    var index = create(Options { cache_nodes: [1, 3, 6, 12][rng.below(4)], checkpoint_every })
    var model = Model {}, flipped = List<Size>()
    for step, change in changes_for(Workload.all[rng.below(Workload.all.size)], 600, seed) {
      if step >= 200 and step % 100 == 0 {
        Flash.unreadable = List.filled_by(rng.below(blocks / 8), _ => Size(rng.below(blocks)))
      }

      if step == 500 {
        flipped = List.filled_by(blocks / 8, _ => Size(rng.below(blocks)))
        for block in flipped { Flash.chip.flip_bit(block, rng.below(128)) }
      }

      outcome = retry(edit index, :change(change))
      if outcome is :done { model.apply(change) }
      if outcome is :failed(:needs_checkpoint) or step % 70 == 0 {
        _ = retry(edit index, :checkpoint)
      }

      key = key_at(rng.below(1000))
      if step % 5 == 0 {
        _ = retry(edit index, if rng.chance(0.5) { :get(key) } else { :scan(key, u64.max_value()) })
      }

      if step % 5 == 1 and flipped.pop() is some(block) { _ = retry(edit index, :give_up(block)) }

      // Once every block reads again, nothing has been lost or set aside.
      if step < 500 and step % 100 == 80 {
        Flash.unreadable = []
        index.checkpoint()
        var reopened = open()
        expect everything(edit reopened) == model.entries and reopened.bad_blocks().is_empty()
      }
    }
  }
}

test "where one read in five fails, retries get every change through" {
  with Flash = faulty_chip(tiny_blocks(400)) {
    var index = create(Options { cache_nodes: 2 }), failures = 0
    (Flash.rng, Flash.read_failure_chance) = (random.new(1), 0.2)
    for change in changes_for(:scattered, 1500, 1) {
      loop {
        apply(edit index, change) catch :flash_fault {
          failures += 1
          expect failures < 20_000
          continue
        }

        break
      }
    }

    expect failures > 0 and index.stats().levels >= 4
  }
}
