// Blocks that are bad from the start, some of which can't even be read.

import ../asteroid_index { Options, create, open }
import ../flash { Flash, Geometry }
import ../simulated_flash { Chip }
import ./helpers/faulty_chip { FaultyChip, faulty_chip }
import ./helpers/model { Model, apply_with_checkpoints, changes_for, everything, tiny_blocks }
import ./helpers/feeds { detections, observe }
import ./helpers/saved_tree { last_checkpoint, saved_nodes }

const unreadable: List<Size> = [0, 7, 255]

// It fails the test if one of those three is ever written.
fn chip_with_a_night() -> FaultyChip {
  var flash = faulty_chip(Geometry { blocks: 256 })
  for block in unreadable { flash.chip.make_unreadable(block) }
  flash.known_bad = unreadable
  with Flash = edit flash {
    var index = create(bad_blocks: [7, 0, 255, 7, 300])
    expect index.bad_blocks() == unreadable and index.stats().replacements_left == 2
    observe(edit index, 800_000)
    index.checkpoint()
  }

  flash
}

fn expect_whole_night() {
  var index = open()
  expect everything(edit index) == detections(800_000) and index.bad_blocks() == unreadable
}

fn first_blocks(count: Size) -> List<Size> { List.filled_by(count, block => block) }

test "listed blocks may fail every read, but no other may" {
  set_time_limit(120s)
  with Flash = chip_with_a_night() {
    expect_whole_night()
    expect create() fails :already_exists

    Flash.chip.make_unreadable(9)
    expect open() fails :flash_fault
  }
}

test "the saved list survives any one flipped bit, and worse is reported" {
  set_time_limit(120s)
  with Flash = chip_with_a_night() {
    last = try last_checkpoint()
    for bit in 0..8 * 64 {
      Flash.chip.flip_bit(last.block, bit)
      expect last_checkpoint() == last and open().bad_blocks() == unreadable
      Flash.chip.flip_bit(last.block, bit)
    }

    Flash.chip.flip_bit(last.block, 0)
    expect_whole_night()

    // With no list, nothing excuses the three.
    Flash.chip.flip_bit(last.block, 32)
    expect open() fails :flash_fault
  }
}

test "a list that's damaged in both copies is named, and isn't written over" {
  with Flash = Chip.new(tiny_blocks(16)) {
    _ = create(bad_blocks: [3])
    block = (try last_checkpoint()).block
    for bit in [0, 32] { Flash.flip_bit(block, bit) }
    expect open() fails :damaged(block)
    expect create() fails :already_exists
  }
}

test "giving up a leaf frees neither the bad blocks nor their list" {
  set_time_limit(120s)
  with Flash = chip_with_a_night() {
    leaf = try saved_nodes().first_where(node => node.level == 0)
    Flash.chip.flip_bit(leaf.block, 0)
    var index = open()
    expect index.give_up(leaf.block) == leaf.span and index.give_up(7) is none
    expect index.give_up((try last_checkpoint()).block) is none
    observe(edit index, 800_000)
    index.checkpoint()
    expect_whole_night()
  }
}

test "a block that can't be read and isn't listed stops create, and open of a blank chip" {
  with Flash = Chip.new(tiny_blocks(16)) {
    Flash.make_unreadable(5)
    expect create(bad_blocks: [4]) fails :flash_fault
    expect open() fails :flash_fault
    expect Flash.erase_counts().sum() == 0
  }
}

test "listing the block of its record doesn't get an index written over" {
  with Flash = Chip.new(tiny_blocks(16)) {
    _ = create()
    expect create(bad_blocks: [saved_nodes()[0].block]) fails :already_exists
  }
}

test "with under eight good blocks, or more bad ones than a list holds, create writes nothing" {
  (blocks, bad) = each((8, 7), (8, 8), (8, 1), (20, 13), (200, 47))
  with Flash = Chip.new(tiny_blocks(blocks)) {
    expect create(bad_blocks: first_blocks(bad)) fails :worn_out
    expect Flash.erase_counts().sum() == 0
  }
}

test "eight good blocks make an index that refuses only inserts" {
  bad = each(1, 12, 46)
  with Flash = Chip.new(tiny_blocks(bad + 8)) {
    var index = create(Options { cache_nodes: 2 }, first_blocks(bad)), model = Model {}
    for step, change in changes_for(:cloudy, 300, 1) {
      if apply_with_checkpoints(edit index, change) { model.apply(change) }
      if step % 50 == 49 {
        index.checkpoint()
        index = open()
      }
    }

    expect everything(edit index) == model.entries and index.bad_blocks() == first_blocks(bad)
  }
}

test "a block that goes bad is saved beside the maker's, and each uses up a replacement" {
  var chip = Chip.new(Geometry { blocks: 256 })
  chip.make_unreadable(7)                              // The maker knows of this one.
  chip.make_bad(2, after_writes: 1, tear: :half_done)  // This one erases, and then fails.

  with Flash = edit chip {
    var index = create(Options { max_bad_blocks: 8 }, bad_blocks: [7])
    index.insert(1, 10)
    index.checkpoint()

    index = open(Options { max_bad_blocks: 8 })
    expect index.bad_blocks() == [2, 7] and index.stats().replacements_left == 6
  }
}
