// A bit that flips after a checkpoint, in its record or in a node, is harmless or is reported.

import ../asteroid_index { Entry, Index, Options, create, open }
import ../flash { Flash, Geometry }
import ../simulated_flash { Chip }
import ./helpers/model { Model, apply, changes_for, everything, tiny_blocks }
import ./helpers/slots { packing_blocks, written_slots }

with Flash = Chip.new(Geometry { blocks: 16 })

// The next checkpoint's record goes in block 3, and its copies start at these bits.
const first_copy = 1_032_192
const second_copy = 1_040_384

fn index_with_unsaved_changes() -> Index {
  var index = create(Options { checkpoint_every: none })
  index.insert(1, 10)
  index.insert(2, 20)
  index.checkpoint()
  index.delete_range(1, 1)
  index.insert(3, 30)
  index
}

fn expect_changes_saved() {
  var index = open()
  expect everything(edit index) == [Entry { key: 2, value: 20 }, Entry { key: 3, value: 30 }]
  expect index.changes == 4
}

// Leaves older checkpoints on the flash too, for a careless recovery to fall back on.
fn write_index() -> Model {
  var index = create(Options { cache_nodes: 3, checkpoint_every: 100 }), model = Model {}
  for change in changes_for(:scattered, 450, 1) {
    apply(edit index, change)
    model.apply(change)
  }

  index.checkpoint()
  model
}

test "a checkpoint survives any flipped bit, though a crash left one copy of its record" {
  set_time_limit(120s)
  var index = index_with_unsaved_changes()
  Flash.cut_power(after_writes: 2, tear: :half_done)
  expect index.checkpoint() fails :flash_fault
  Flash.restore_power()
  expect_changes_saved()

  for bit in first_copy..first_copy + 8 * 2048 {
    Flash.flip_bit(3, bit)
    expect_changes_saved()
    Flash.flip_bit(3, bit)
  }
}

test "a checkpoint survives a flipped bit in each copy of its record" {
  var index = index_with_unsaved_changes()
  index.checkpoint()
  Flash.flip_bit(3, first_copy)
  Flash.flip_bit(3, second_copy)
  expect_changes_saved()
}

test "a flipped bit anywhere is either harmless or reported" {
  set_time_limit(120s)
  geometry = tiny_blocks(100)
  with Flash = Chip.new(geometry) {
    model = write_index()
    var reports = 0
    for block in 0..geometry.blocks {
      for bit in block..8 * geometry.block_size() by 199 {
        Flash.flip_bit(block, bit)
        {
          var index = open()
          found = everything(edit index)
          expect found == model.entries
        } catch e {
          expect e == :damaged(block)
          reports += 1
        }

        Flash.flip_bit(block, bit)
      }
    }

    expect reports > 100
  }
}

test "a flipped bit in a packed node is either harmless or reported" {
  set_time_limit(120s)
  with Flash = Chip.new(packing_blocks) {
    expected = written_slots(2000).everything()
    var reports = 0
    for block in 0..Flash.erase_counts().count(erases => erases > 0) {
      for bit in block..8 * packing_blocks.block_size() by 1999 {
        Flash.flip_bit(block, bit)
        {
          var index = open()
          for at in 0..expected.size by 100 {
            value = index.get(expected[at].key)
            expect value == expected[at].value
          }

          found = everything(edit index)
          expect found == expected
        } catch e {
          expect e == :damaged(block)
          reports += 1
        }

        Flash.flip_bit(block, bit)
      }
    }

    expect reports > 50
  }
}
