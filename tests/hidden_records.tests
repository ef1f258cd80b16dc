// Old records in listed blocks that can't be read during `create`, and later can.

import ../asteroid_index { Entry, create, open }
import ../flash { Flash, Geometry }
import ../tree/store { Store }
import ./aging { aging }
import ./model { everything }

with Flash = aging(Geometry { blocks: 64 })

test "a record that wouldn't erase doesn't win over a plain create's checkpoint" {
  var index = create()
  for key in 0..10 {
    index.insert(u64(key), 1)
    index.checkpoint()
  }

  expect Store.new().last_checkpoint()?.block == 11
  Flash.chip.make_bad(11, tear: :not_begun)
  for block in 0..64 {
    Flash.erase(block) catch _ { expect block == 11 }
  }

  Flash.unreadable = [11]
  index = create(bad_blocks: [11])
  index.insert(500, 50)
  index.checkpoint()

  Flash.unreadable = []
  index = open()
  expect everything(edit index) == [Entry { key: 500, value: 50 }]
  expect index.changes == 1 and index.bad_blocks() == [11]
}

test "a plain create goes ahead if every record is hidden, and those don't come back" {
  var index = create()
  index.insert(1, 10)
  index.checkpoint()

  Flash.unreadable = [1, 2]
  _ = create(bad_blocks: [1, 2])

  Flash.unreadable = []
  index = open()
  expect everything(edit index).is_empty() and index.changes == 0 and index.bad_blocks() == [1, 2]
}
