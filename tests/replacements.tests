// The blocks that are held back to replace bad ones.

import ../asteroid_index { Index, Options, create, open }
import ../flash { Flash, Geometry }
import ../simulated_flash { Chip }
import ./helpers/faulty_chip { faulty_chip }
import ./helpers/feeds { fill_and_save }
import ./helpers/model {
  Model, Workload, apply_with_checkpoints, changes_for, everything, tiny_blocks,
}

with Flash = Chip.new(Geometry { blocks: 256 })

const no_replacements = Options { max_bad_blocks: 0 }

fn replace_oldest_keys(edit index: Index) {
  index.delete_range(0, 499_999)
  index.checkpoint()
  for key in 2_000_000..2_100_000 { index.insert(u64(key), u64(key)) }
  index.checkpoint()
}

test "one block in 50 is held back, and isn't counted as free" {
  // Two more are held for the list, unless nothing can go on it.
  (blocks, replacements, held) = each((49, 0, 0), (50, 1, 3), (149, 2, 4), (256, 5, 7))
  with Flash = Chip.new(tiny_blocks(blocks)) {
    for stats in [create().stats(), open().stats()] {
      expect stats.replacements_left == replacements
      expect stats.free_blocks == blocks - 2 - held
    }

    expect open(no_replacements).stats().free_blocks == blocks - 2
  }
}

test "even a full flash survives a bad block for each replacement" {
  set_time_limit(120s)
  with Flash = faulty_chip(Geometry { blocks: 256 }) {
    var index = create()
    expect fill_and_save(edit index) >= 1_600_000

    Flash.bad_erases = 5
    replace_oldest_keys(edit index)
    expect Flash.known_bad.size == 5 and index.bad_blocks() == Flash.known_bad.sorted()
    expect index.stats().replacements_left == 0 and open().bad_blocks() == index.bad_blocks()
  }
}

test "a chip that was filled with no replacements opens with the default options, and carries on" {
  set_time_limit(120s)
  var index = create(no_replacements)
  expect fill_and_save(edit index) == 1_662_404

  index = open()
  entries = everything(edit index)
  expect entries.size == 1_662_404
  for at, entry in entries { expect entry.key == u64(at) and entry.value == entry.key }

  replace_oldest_keys(edit index)
  index = open()
  expect index.bad_blocks().is_empty() and index.stats().replacements_left == 5
}

test "a full flash has all of its replacements after reopening" {
  set_time_limit(120s)
  blocks = each(30, 90, 200)
  with Flash = Chip.new(tiny_blocks(blocks)) {
    options = Options { max_bad_blocks: 4 }
    var index = create(options)
    fill_and_save(edit index)
    expect open(options).stats().replacements_left == 4
  }
}

test "however many replacements are asked for, only inserts are refused" (seed: u16) {
  set_time_limit(120s)
  with Flash = Chip.new(tiny_blocks(8 + Int(seed) % 80)) {
    checkpoint_every = if seed / 2 % 2 == 0 { some(100) } else { none }
    greedy = Options { cache_nodes: 1 + Int(seed) % 7, checkpoint_every, max_bad_blocks: 1000 }
    var index = create(if seed % 11 == 0 { greedy } else { no_replacements }), model = Model {}
    for step, change in changes_for(Workload.all[seed % 5], 1000, seed) {
      if step >= 400 and step % 100 == 0 {
        index.checkpoint()
        index = open(greedy)
        expect everything(edit index) == model.entries
      }

      if apply_with_checkpoints(edit index, change) { model.apply(change) }
    }
  }
}

test "there are no more replacements than the list can hold" {
  with Flash = faulty_chip(tiny_blocks(200)) {
    options = Options { max_bad_blocks: 100 }
    Flash.bad_erases = 46
    expect create(options).stats().replacements_left == 0

    var index = open(options)
    expect index.bad_blocks() == Flash.known_bad and index.stats().replacements_left == 0
    Flash.bad_erases = 1
    index.insert(1, 10)
    expect index.checkpoint() fails :worn_out
  }
}
