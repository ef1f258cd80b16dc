import ../asteroid_index { Entry, Index, Options, create, open }
import ../flash { Flash, Geometry }
import ../simulated_flash { Chip }
import ./helpers/model { everything }

with Flash = Chip.new(Geometry { blocks: 16 })

// The next checkpoint's record goes in block 3, and its copies start at these bits.
const first_copy = 1_032_192
const second_copy = 1_040_384

fn index_with_unsaved_changes() -> Index {
  var index = create(Options { checkpoint_every: none })
  index.insert(1, 10)
  index.insert(2, 20)
  index.checkpoint()
  index.delete_range(1, 1)
  index.insert(3, 30)
  index
}

fn expect_changes_saved() {
  var index = open()
  expect everything(edit index) == [Entry { key: 2, value: 20 }, Entry { key: 3, value: 30 }]
  expect index.changes == 4
}

test "a checkpoint survives any flipped bit, though a crash left one copy of its record" {
  set_time_limit(120s)
  var index = index_with_unsaved_changes()
  Flash.cut_power(after_writes: 2, tear: :half_done)
  expect index.checkpoint() fails :flash_fault
  Flash.restore_power()
  expect_changes_saved()

  for bit in first_copy..first_copy + 8 * 2048 {
    Flash.flip_bit(3, bit)
    expect_changes_saved()
    Flash.flip_bit(3, bit)
  }
}

test "a checkpoint survives a flipped bit in each copy of its record" {
  var index = index_with_unsaved_changes()
  index.checkpoint()
  Flash.flip_bit(3, first_copy)
  Flash.flip_bit(3, second_copy)
  expect_changes_saved()
}
