// A node whose block can't be read for a while.

import random
import ../asteroid_index { Error, Index, Options, create, open }
import ../flash { Flash, Geometry }
import ./helpers/faulty_chip { faulty_chip }
import ./helpers/model {
  Change, Model, Workload, apply, changes_for, everything, key_at, tiny_blocks,
}
import ./helpers/feeds { detections, observe, observe_one, save_keys }

test "retrying past an unreadable leaf writes nothing, and carries on once it reads again" {
  set_time_limit(120s)
  with Flash = faulty_chip(Geometry { blocks: 1024 }) {
    var index = create()
    observe(edit index, 500_000)
    index.checkpoint()
    index = open()
    Flash.unreadable = [14]
    for number in 500_000..750_000 { observe_one(edit index, number) }
    expect observe_one(edit index, 750_000) fails :flash_fault

    writes = Flash.writes
    for _ in 0..1000 {
      expect observe_one(edit index, 750_000) fails :flash_fault
      expect Flash.writes == writes
    }

    expect index.checkpoint() fails :flash_fault
    expect Flash.writes == writes

    Flash.unreadable = []
    observe_one(edit index, 750_000)
    index.checkpoint()
    index = open()
    expect everything(edit index) == detections(750_001) and index.bad_blocks().is_empty()
  }
}

test "an unreadable interior node stops just the calls that need it, and nothing is written" {
  set_time_limit(120s)
  with Flash = faulty_chip(Geometry { blocks: 1024 }) {
    var index = save_keys(500_000)
    index = open()
    writes = Flash.writes

    Flash.unreadable = [23]
    expect index.checkpoint() fails :flash_fault
    expect index.give_up(23) fails :flash_fault
    expect index.get(80_389) fails :flash_fault
    expect index.get(80_390) == 80_390

    Flash.unreadable = []
    index.checkpoint()
    expect index.get(80_389) == 80_389
    expect Flash.writes == writes and index.bad_blocks().is_empty()
  }
}

type Call = change(Change) | checkpoint | get(u64) | scan(u64) | give_up(Size)

fn attempt(edit index: Index, call: Call) -> Error? {
  match call {
    :change(change) => apply(edit index, change)
    :checkpoint => index.checkpoint()
    :get(key) => _ = index.get(key)
    :scan(first) => _ = index.scan(first, u64.max_value())
    :give_up(block) => _ = index.give_up(block)
  } catch e {
    return e
  }

  none
}

// Makes a call, and tries it again while a node stops it. Only a retry that gets further, to the
// end or to a checkpoint, may write.
fn retry(edit index: Index, call: Call) -> Error? {
  var failure = attempt(edit index, call)
  for _ in 0..4 {
    if failure is not some(:flash_fault | :damaged(_)) { break }
    (erased, durable) = (index.stats().blocks_erased, index.durable_changes)
    failure = attempt(edit index, call)
    if failure is some(:flash_fault | :damaged(_)) and index.durable_changes == durable {
      expect index.stats().blocks_erased == erased
    }
  }

  failure
}

test "whichever call an unreadable or damaged node stops, retrying writes nothing" (seed: u16) {
  set_time_limit(120s)
  var rng = random.new(seed)

  // These are too full to flush, too full to pour, and roomy.
  blocks = [45, 90, 300][seed % 3]
  with Flash = faulty_chip(tiny_blocks(blocks)) {
    checkpoint_every = if rng.chance(0.5) { some(100) } else { none }
    var index = create(Options { cache_nodes: [1, 3, 6, 12][rng.below(4)], checkpoint_every })
    var model = Model {}, flipped = List<Size>()
    for step, change in changes_for(Workload.all[rng.below(Workload.all.size)], 600, seed) {
      if step >= 200 and step % 100 == 0 {
        Flash.unreadable = List.filled_by(rng.below(blocks / 8), _ => Size(rng.below(blocks)))
      }

      if step == 500 {
        flipped = List.filled_by(blocks / 8, _ => Size(rng.below(blocks)))
        for block in flipped { Flash.chip.flip_bit(block, rng.below(128)) }
      }

      failure = retry(edit index, :change(change))
      if failure is none { model.apply(change) }
      if failure is some(:needs_checkpoint) or step % 70 == 0 { _ = retry(edit index, :checkpoint) }
      key = key_at(rng.below(1000))
      if step % 5 == 0 {
        _ = retry(edit index, if rng.chance(0.5) { :get(key) } else { :scan(key) })
      }

      if step % 5 == 1 and flipped.pop() is some(block) { _ = retry(edit index, :give_up(block)) }

      // Once every block reads again, nothing has been lost or set aside.
      if step < 500 and step % 100 == 80 {
        Flash.unreadable = []
        index.checkpoint()
        var reopened = open()
        expect everything(edit reopened) == model.entries and reopened.bad_blocks().is_empty()
      }
    }
  }
}
