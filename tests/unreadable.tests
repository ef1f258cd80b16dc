// A node whose block can't be read for a while.

import random
import ../asteroid_index { Index, Options, create, open }
import ../flash { Flash, Geometry }
import ./helpers/calls { Call, Outcome, attempt }
import ./helpers/faulty_chip { faulty_chip }
import ./helpers/model { Model, Workload, apply, changes_for, everything, key_at, tiny_blocks }
import ./helpers/feeds { detections, observe, observe_one, save_keys }

test "retrying past an unreadable leaf writes nothing, and carries on once it reads again" {
  set_time_limit(120s)
  with Flash = faulty_chip(Geometry { blocks: 1024 }) {
    var index = create()
    observe(edit index, 500_000)
    index.checkpoint()
    index = open()
    Flash.unreadable = [14]
    for number in 500_000..750_000 { observe_one(edit index, number) }
    expect observe_one(edit index, 750_000) fails :flash_fault

    writes = Flash.writes
    for _ in 0..1000 {
      expect observe_one(edit index, 750_000) fails :flash_fault
      expect Flash.writes == writes
    }

    expect index.checkpoint() fails :flash_fault
    expect Flash.writes == writes

    Flash.unreadable = []
    observe_one(edit index, 750_000)
    index.checkpoint()
    index = open()
    expect everything(edit index) == detections(750_001) and index.bad_blocks().is_empty()
  }
}

test "an unreadable interior node stops just the calls that need it, and nothing is written" {
  set_time_limit(120s)
  with Flash = faulty_chip(Geometry { blocks: 1024 }) {
    var index = save_keys(500_000)
    index = open()
    writes = Flash.writes

    Flash.unreadable = [23]
    expect index.checkpoint() fails :flash_fault
    expect index.give_up(23) fails :flash_fault
    expect index.get(80_389) fails :flash_fault
    expect index.get(80_390) == 80_390

    Flash.unreadable = []
    index.checkpoint()
    expect index.get(80_389) == 80_389
    expect Flash.writes == writes and index.bad_blocks().is_empty()
  }
}

// Makes a call, and tries it again while a node stops it. Only a retry that gets further, to the
// end or to a checkpoint, may write.
fn retry(edit index: Index, call: Call) -> Outcome {
  var outcome = attempt(edit index, call)
  for _ in 0..4 {
    if outcome is not :failed(:flash_fault | :damaged(_)) { break }
    (erased, durable) = (index.stats().blocks_erased, index.durable_changes)
    outcome = attempt(edit index, call)
    if outcome is :failed(:flash_fault | :damaged(_)) and index.durable_changes == durable {
      expect index.stats().blocks_erased == erased
    }
  }

  outcome
}

test "whichever call an unreadable or damaged node stops, retrying writes nothing" (seed: u16) {
  set_time_limit(120s)
  var rng = random.new(seed)

  // These are too full to flush, too full to pour, and roomy.
  blocks = [45, 90, 300][seed % 3]
  with Flash = faulty_chip(tiny_blocks(blocks)) {
    checkpoint_every = if rng.chance(0.5) { some(100) } else { none }
    var index = create(Options { cache_nodes: [1, 3, 6, 12][rng.below(4)], checkpoint_every })
    var model = Model {}, flipped = List<Size>()
    for step, change in changes_for(Workload.all[rng.below(Workload.all.size)], 600, seed) {
      if step >= 200 and step % 100 == 0 {
        Flash.unreadable = List.filled_by(rng.below(blocks / 8), _ => Size(rng.below(blocks)))
      }

      if step == 500 {
        flipped = List.filled_by(blocks / 8, _ => Size(rng.below(blocks)))
        for block in flipped { Flash.chip.flip_bit(block, rng.below(128)) }
      }

      outcome = retry(edit index, :change(change))
      if outcome is :done { model.apply(change) }
      if outcome is :failed(:needs_checkpoint) or step % 70 == 0 {
        _ = retry(edit index, :checkpoint)
      }

      key = key_at(rng.below(1000))
      if step % 5 == 0 {
        _ = retry(edit index, if rng.chance(0.5) { :get(key) } else { :scan(key, u64.max_value()) })
      }

      if step % 5 == 1 and flipped.pop() is some(block) { _ = retry(edit index, :give_up(block)) }

      // Once every block reads again, nothing has been lost or set aside.
      if step < 500 and step % 100 == 80 {
        Flash.unreadable = []
        index.checkpoint()
        var reopened = open()
        expect everything(edit reopened) == model.entries and reopened.bad_blocks().is_empty()
      }
    }
  }
}
