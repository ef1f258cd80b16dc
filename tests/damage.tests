import random
import ../asteroid_index { Options, create, open }
import ../flash { Flash }
import ../simulated_flash { Chip }
import ./helpers/faulty_chip { faulty_chip }
import ./helpers/model { Model, Workload, apply, changes_for, everything, tiny_blocks }

const geometry = tiny_blocks(100)

with Flash = Chip.new(geometry)

// Leaves older checkpoints on the flash too, for a careless recovery to fall back on.
fn write_index() -> Model {
  var index = create(Options { cache_nodes: 3, checkpoint_every: 100 }), model = Model {}
  for change in changes_for(:scattered, 450, 1) {
    apply(edit index, change)
    model.apply(change)
  }

  index.checkpoint()
  model
}

test "a flipped bit anywhere is either harmless or reported" {
  set_time_limit(120s)
  model = write_index()
  var reports = 0
  for block in 0..geometry.blocks {
    for bit in block..8 * geometry.block_size() by 199 {
      Flash.flip_bit(block, bit)
      {
        var index = open()
        found = everything(edit index)
        expect found == model.entries
      } catch e {
        expect e == :damaged(block)
        reports += 1
      }

      Flash.flip_bit(block, bit)
    }
  }

  expect reports > 100
}

test "a failed read changes no answer, and the index carries on" (seed: u16) {
  set_time_limit(120s)
  with Flash = faulty_chip(tiny_blocks(100)) {
    Flash.rng = random.new(seed)
    var index = create(Options { cache_nodes: 2 }), model = Model {}, failures = 0
    for step, change in changes_for(:scattered, 1500, seed) {
      Flash.read_failure_chance = 0.2
      {
        apply(edit index, change)
        model.apply(change)
      } catch e {
        expect e is :flash_fault | :full
        if e is :flash_fault { failures += 1 }
      }

      Flash.read_failure_chance = 0.0
      if step % 10 == 0 { expect everything(edit index) == model.entries }
    }

    expect failures > 0
  }
}

test "nor does one during a pour, or the merges after it" (seed: u16) {
  set_time_limit(120s)
  with Flash = faulty_chip(tiny_blocks(600)) {
    Flash.rng = random.new(seed)
    var index = create(Options { cache_nodes: 10 }), model = Model {}
    for step, change in changes_for(Workload.all[seed % 5], 1000, seed) {
      Flash.read_failure_chance = 0.1
      {
        apply(edit index, change)
        model.apply(change)
      } catch :flash_fault {}

      Flash.read_failure_chance = 0.0
      if step % 25 == 0 { expect everything(edit index) == model.entries }
    }
  }
}

test "where one read in five fails, retries get every change through" {
  with Flash = faulty_chip(tiny_blocks(400)) {
    var index = create(Options { cache_nodes: 2 }), failures = 0
    (Flash.rng, Flash.read_failure_chance) = (random.new(1), 0.2)
    for change in changes_for(:scattered, 1500, 1) {
      loop {
        apply(edit index, change) catch :flash_fault {
          failures += 1
          expect failures < 20_000
          continue
        }

        break
      }
    }

    expect failures > 0 and index.stats().levels >= 4
  }
}
