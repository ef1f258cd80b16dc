import ../simulated_flash { Chip, Tear }
import ../tests/helpers/saved_tree { last_checkpoint }

const geometry = Geometry { blocks: 8, page_size: 128, pages_per_block: 4 }

with Flash = Chip.new(geometry)

fn image(bytes: [u8]) -> Image { Image { bytes, outline_size: bytes.size } }

test "a node of any size reads back, and is counted in whole pages" {
  size = each(0, 1, 127, 128, 129, 384)
  bytes = List.filled_by(size, i => u8.wrap(i))
  var store = Store.new()
  link = store.write(image(bytes))
  expect store.read(link) == bytes
  expect store.bytes_written == size.round_up(128) and store.bytes_written == Flash.bytes_programmed
}

test "a flipped bit in a node is reported" {
  var store = Store.new()
  link = store.write(image("some node"))
  Flash.flip_bit(link.block, 20)
  expect store.read(link) fails :damaged(0)
}

test "the last record is found wherever it is" {
  var store = Store.new()
  expect last_checkpoint() is none
  for changes in 0..20 {
    root = store.commit(image("root {changes}"), changes)
    expect last_checkpoint()?.record == Record { sequence: changes + 1, changes, root }
    store.release(root.block)
  }
}

test "a commit that's cut off counts only if its record landed" {
  writes = each(0..3)  // It erases a block, and then programs the root and the record.
  tear = each(Tear.all)
  var store = Store.new()
  store.release(store.commit(image("old"), 1).block)
  Flash.cut_power(writes, tear)
  expect store.commit(image("new"), 2) fails :flash_fault

  Flash.restore_power()
  expect store.write(image("more")) fails :must_reopen
  has_landed = writes == 2 and tear is :half_done | :finished
  expect store.read((try last_checkpoint()).record.root).utf8()
    == if has_landed { "new" } else { "old" }
}
