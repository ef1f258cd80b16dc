// A read that fails stops only the call that needs it. retrying.tests has the wear of trying again.

import random
import ../asteroid_index { Options, create, open }
import ../flash { Flash, Geometry }
import ./helpers/faulty_chip { faulty_chip }
import ./helpers/feeds { save_keys }
import ./helpers/model { Model, Workload, apply, changes_for, everything, tiny_blocks }
import ./helpers/slots { packing_blocks, written_slots }

test "an unreadable interior node stops just the calls that need it, and nothing is written" {
  set_time_limit(120s)
  with Flash = faulty_chip(Geometry { blocks: 1024 }) {
    var index = save_keys(500_000)
    index = open()
    writes = Flash.writes

    Flash.unreadable = [23]
    expect index.checkpoint() fails :flash_fault
    expect index.give_up(23) fails :flash_fault
    expect index.get(80_389) fails :flash_fault
    expect index.get(80_390) == 80_390

    Flash.unreadable = []
    index.checkpoint()
    expect index.get(80_389) == 80_389
    expect Flash.writes == writes and index.bad_blocks().is_empty()
  }
}

test "a failed read changes no answer, and the index carries on" (seed: u16) {
  set_time_limit(120s)
  with Flash = faulty_chip(tiny_blocks(100)) {
    Flash.rng = random.new(seed)
    var index = create(Options { cache_nodes: 2 }), model = Model {}, failures = 0
    for step, change in changes_for(:scattered, 1500, seed) {
      Flash.read_failure_chance = 0.2
      {
        apply(edit index, change)
        model.apply(change)
      } catch e {
        expect e is :flash_fault | :full
        if e is :flash_fault { failures += 1 }
      }

      Flash.read_failure_chance = 0.0
      if step % 10 == 0 { expect everything(edit index) == model.entries }
    }

    expect failures > 0
  }
}

test "nor does one during a pour, or the merges after it" (seed: u16) {
  set_time_limit(120s)
  with Flash = faulty_chip(tiny_blocks(600)) {
    Flash.rng = random.new(seed)
    var index = create(Options { cache_nodes: 10 }), model = Model {}
    for step, change in changes_for(Workload.all[seed % 5], 1000, seed) {
      Flash.read_failure_chance = 0.1
      {
        apply(edit index, change)
        model.apply(change)
      } catch :flash_fault {}

      Flash.read_failure_chance = 0.0
      if step % 25 == 0 { expect everything(edit index) == model.entries }
    }
  }
}

test "a failed read of a chunk is reported, and the index carries on" {
  with Flash = faulty_chip(packing_blocks) {
    expected = written_slots(4000).everything()
    var index = open()
    Flash.hides_chunks = true
    expect index.get(expected[1000].key) fails :flash_fault
    expect everything(edit index) fails :flash_fault

    Flash.hides_chunks = false
    expect everything(edit index) == expected
  }
}
