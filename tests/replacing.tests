// Starting afresh on a chip that has an index.

import ../asteroid_index { Entry, Index, Options, create, open }
import ../flash { Flash, Geometry }
import ../simulated_flash { Chip }
import ./helpers/faulty_chip { FaultyChip, faulty_chip }
import ./helpers/feeds { detections, fill_and_save, observe, save_keys }
import ./helpers/model { everything, tiny_blocks }
import ./helpers/saved_tree { last_checkpoint, saved_nodes }

with Flash = Chip.new(Geometry { blocks: 256 })

fn expect_empty(edit index: Index, free_blocks: Size, replacements_left: Size) {
  expect everything(edit index).is_empty() and index.changes == 0 and index.durable_changes == 0
  expect index.stats().free_blocks == free_blocks
  expect index.stats().replacements_left == replacements_left
}

fn expect_only(key: u64, value: u64) {
  var index = open()
  expect everything(edit index) == [Entry { key, value }] and index.changes == 1
}

test "a night's index is replaced only on request, and for a few erases" {
  set_time_limit(120s)
  var index = create()
  observe(edit index, 800_000)
  index.checkpoint()

  (erases, bytes) = (Flash.erase_counts().sum(), Flash.bytes_programmed)
  expect create() fails :already_exists
  expect Flash.erase_counts().sum() == erases and Flash.bytes_programmed == bytes

  index = create(replace: true)
  expect Flash.erase_counts().sum() - erases <= 6
  expect index.stats().blocks_erased == Flash.erase_counts().sum() - erases
  expect index.stats().bytes_written == Flash.bytes_programmed - bytes
  expect_empty(edit index, 247, 5)
  index = open()
  expect_empty(edit index, 247, 5)
}

test "none of the old index's many records is taken for the new one's" {
  with Flash = Chip.new(Geometry { blocks: 64 }) {
    var index = create()
    for key in 0..200 {
      index.insert(u64(key), u64(key))
      index.checkpoint()
    }

    index = create(replace: true)
    index.insert(7, 70)
    index.checkpoint()
    index.insert(8, 80)
    expect_only(7, 70)
  }
}

test "a full chip takes as much again" {
  set_time_limit(120s)
  var index = create()
  fill_and_save(edit index)
  expect index.changes == 1_616_812

  index = create(replace: true)
  fill_and_save(edit index, value: 1)
  expect index.changes == 1_616_812

  index = open()
  entries = everything(edit index)
  expect entries.size == 1_616_812 and entries.all(entry => entry.value == 1)
}

test "an index whose root is damaged can be replaced" {
  var index = save_keys(100_000)
  Flash.flip_bit(15, 80)
  expect open() fails :damaged(15)

  index = create(replace: true)
  index.insert(1, 10)
  index.checkpoint()
  expect_only(1, 10)
}

test "on a blank chip, replace makes no difference" {
  with Flash = Chip.new(Geometry { blocks: 64 }) {
    var index = create(replace: true)
    expect index.stats().blocks_erased == 2
    expect_empty(edit index, 59, 1)
  }
}

test "an index whose record is in a block on the maker's list can be replaced" {
  with Flash = Chip.new(Geometry { blocks: 64 }) {
    var index = create()
    index.insert(1, 10)
    index.checkpoint()
    expect last_checkpoint()?.block == 2
    expect create(bad_blocks: [2]) fails :already_exists

    index = create(bad_blocks: [2], replace: true)
    index.insert(5, 50)
    index.checkpoint()
    expect_only(5, 50)
    expect open().bad_blocks() == [2]
  }
}

test "whatever the options, the new index has the room of one on a blank chip" {
  set_time_limit(120s)
  (blocks, is_full) = (each(8, 9, 12, 30, 90), each(false, true))
  options = Options { cache_nodes: 1, max_bad_blocks: each(0, 3, 1000) }
  blank = with Flash = Chip.new(tiny_blocks(blocks)) { create(options).stats() }
  with Flash = Chip.new(tiny_blocks(blocks)) {
    var index = create(Options { max_bad_blocks: each(0, 1000) })
    if is_full { fill_and_save(edit index) }
    index = create(options, replace: true)
    expect index.stats().blocks_erased <= 6 and index.stats().cached_nodes == 1
    expect_empty(edit index, blank.free_blocks, blank.replacements_left)
  }
}

test "replacing again and again wears the blocks evenly" {
  with Flash = Chip.new(tiny_blocks(16)) {
    for _ in 0..160 { _ = create(replace: true) }
    erases = Flash.erase_counts()
    expect (try erases.max()) - (try erases.min()) <= 1
  }
}

test "the old index's bad blocks stay set aside, beside the maker's" {
  with Flash = faulty_chip(tiny_blocks(64)) {
    options = Options { checkpoint_every: 20, max_bad_blocks: 6 }
    Flash.chip.make_unreadable(7)
    var index = create(options, [7])
    Flash.bad_erases = 2
    fill_and_save(edit index)

    // The chip fails the test if any of these is written.
    Flash.known_bad.extend([7, 30])
    index = create(options, [30], replace: true)
    expect index.bad_blocks() == Flash.known_bad.sorted()
    expect_empty(edit index, 54, 2)
    fill_and_save(edit index)
    expect open().bad_blocks() == Flash.known_bad.sorted()
  }
}

test "a full chip can be replaced though a block goes bad for each replacement, but no more" {
  with Flash = faulty_chip(tiny_blocks(40)) {
    options = Options { max_bad_blocks: 4 }
    var index = create(options)
    fill_and_save(edit index)
    entries = everything(edit index)

    Flash.bad_erases = each(4, 5)
    if Flash.bad_erases == 4 {
      index = create(options, replace: true)
      expect_empty(edit index, 32, 0)
    } else {
      expect create(options, replace: true) fails :worn_out
      index = open()
      expect everything(edit index) == entries
    }
  }
}

test "any of the old nodes may be unreadable, but only if its block is on the maker's list" {
  with Flash = Chip.new(tiny_blocks(80)) {
    var index = create()
    observe(edit index, 200)
    index.checkpoint()
    expect index.stats().levels >= 3

    level = u32(each(0..index.stats().levels))
    block = (try saved_nodes().first_where(node => node.level == level)).block
    Flash.make_unreadable(block)
    erases = Flash.erase_counts()
    expect create(replace: true) fails :flash_fault
    expect Flash.erase_counts() == erases

    _ = create(bad_blocks: [block], replace: true)
    index = open()
    expect_empty(edit index, 75, 0)
  }
}

test "a damaged list stops a replacement, unless the maker's list names its block" {
  with Flash = Chip.new(tiny_blocks(16)) {
    _ = create(bad_blocks: [3])
    block = (try last_checkpoint()).block
    for bit in [0, 32] { Flash.flip_bit(block, bit) }
    erases = Flash.erase_counts()
    expect create(replace: true) fails :damaged(block)
    expect create(bad_blocks: [block]) fails :already_exists
    expect Flash.erase_counts() == erases

    _ = create(bad_blocks: [3, block], replace: true)
    expect open().bad_blocks() == [block, 3]
  }
}

test "so does a list with a page that can't be read" {
  with Flash = faulty_chip(Geometry { blocks: 64 }) {
    var index = create(bad_blocks: [7])
    index.insert(1, 10)
    index.checkpoint()
    expect last_checkpoint()?.block == 4

    Flash.worn_pages = [(4, 0)]
    writes = Flash.writes
    expect open() fails :flash_fault
    expect create(bad_blocks: [7], replace: true) fails :flash_fault
    expect create(bad_blocks: [7, 4]) fails :already_exists
    expect Flash.writes == writes

    index = create(bad_blocks: [7, 4], replace: true)
    index.insert(5, 50)
    index.checkpoint()
    expect_only(5, 50)
    expect open().bad_blocks() == [4, 7]
  }
}

test "whichever pages of a listed block can't be read, replace goes ahead" {
  set_time_limit(120s)
  var used = faulty_chip(tiny_blocks(40))
  list_block = with Flash = edit used {
    var index = create(bad_blocks: [39])
    observe(edit index, 100)
    index.checkpoint()
    (try last_checkpoint()).block
  }

  for block in 0..39 {
    for worn in 1..16 {
      pages = [0, 1, 2, 3].filter(page => (worn >> page) % 2 == 1)
      with Flash = FaultyChip { ..used, worn_pages: pages.map(page => (Size(block), Size(page))) } {
        var index = create(bad_blocks: [block], replace: true)
        index.insert(5, 50)
        index.checkpoint()
        expect_only(5, 50)

        // The old list is in its block's first page, and is kept unless that's lost. If the last
        // page is, so is the record, and an earlier checkpoint's list is kept.
        is_lost = block == list_block and pages.has(0) and not pages.has(3)
        expect open().bad_blocks() == if is_lost { [block] } else { [block, 39] }
      }
    }
  }
}

test "a chip that was wiped by hand can be reused, though its last record wouldn't erase" {
  with Flash = Chip.new(tiny_blocks(40)) {
    var index = create(bad_blocks: each(List<Size>(), [39]))
    observe(edit index, 100)
    index.checkpoint()
    stuck = (try last_checkpoint()).block
    Flash.make_bad(stuck, tear: each(:not_begun, :half_done))
    for block in 0..39 {
      Flash.erase(block) catch _ { expect block == stuck }
    }

    expect create(bad_blocks: [stuck, 39]) fails :already_exists

    index = create(bad_blocks: [stuck, 39], replace: true)
    index.insert(5, 50)
    index.checkpoint()
    expect_only(5, 50)
  }
}

test "if the maker's list leaves under four blocks beside the old index, that's left alone" {
  with Flash = Chip.new(tiny_blocks(40)) {
    var index = create()
    observe(edit index, 100)
    index.checkpoint()
    used = saved_nodes().map(node => node.block)
    unused = List.filled_by(40, block => Size(block)).filter(block => not used.has(block))

    erases = Flash.erase_counts()
    expect create(bad_blocks: unused[each(0..4)..], replace: true) fails :worn_out
    index = open()
    expect Flash.erase_counts() == erases and everything(edit index) == detections(100)

    index = create(bad_blocks: unused[4..], replace: true)
    expect_empty(edit index, used.size, 0)
  }
}

test "a new record that passes for a torn write doesn't bring the old index back" {
  with Flash = Chip.new(tiny_blocks(40)) {
    var index = create(bad_blocks: each(List<Size>(), [39]))
    observe(edit index, 100)
    index.checkpoint()

    index = create(replace: true)
    if each(false, true) {
      index.insert(1, 10)
      index.checkpoint()
    }

    // Two bits flip in each copy.
    block = (try last_checkpoint()).block
    for bit in [0, 70, 512, 582] { Flash.flip_bit(block, 8 * 384 + bit) }
    index = open()
    expect everything(edit index).is_empty() and index.changes == 0
  }
}

test "nodes that can't be found are spared, so a crash harms no index that reads well again" {
  set_time_limit(120s)
  (count, level, is_unreadable) = (each(200, 230, 260, 290), u32(each(1..4)), each(false, true))
  var used = Chip.new(tiny_blocks(80))
  (block, nodes) = with Flash = edit used {
    var index = create(Options { cache_nodes: 3, checkpoint_every: 3 })
    observe(edit index, count)
    index.checkpoint()
    expect index.stats().blocks_erased > 80 and index.stats().levels == 4
    ((try saved_nodes().first_where(node => node.level == level)).block, saved_nodes())
  }

  // The leaf takes two writes, and so does the root. The record comes after those.
  for writes in 0..=4 {
    with Flash = FaultyChip { shape: tiny_blocks(80), chip: used } {
      if is_unreadable { Flash.unreadable = [block] } else { Flash.chip.flip_bit(block, 80) }
      Flash.chip.cut_power(writes, :scrambled)
      listed = copy Flash.unreadable
      expect create(bad_blocks: listed, replace: true) fails :flash_fault
      Flash.chip.restore_power()
      if not is_unreadable { expect open() fails :damaged(block) }

      if is_unreadable { Flash.unreadable = [] } else { Flash.chip.flip_bit(block, 80) }
      var index = open()
      expect saved_nodes() == nodes and everything(edit index) == detections(count)
    }
  }
}

test "a full chip with a damaged root can be replaced, whether or not any block is plainly unused" {
  blocks = each(8, 20, 40, 80)
  with Flash = Chip.new(tiny_blocks(blocks)) {
    var index = create(Options { cache_nodes: 2 })
    blank = index.stats()
    fill_and_save(edit index)
    used = saved_nodes().map(node => node.block)
    if each(false, true) {
      for block in 0..blocks {
        if used.has(block) { continue }
        Flash.erase(block)
        Flash.program(block, 0, [u8(0); 128])
      }
    }

    Flash.flip_bit(used[0], 80)
    expect open() fails :damaged(_)
    index = create(replace: true)
    expect_empty(edit index, blank.free_blocks, blank.replacements_left)
    expect open().changes == 0
  }
}

test "replacing an index erases three blocks, or five with a saved list" {
  (bad_blocks, erases) = each((List<Size>(), 3), ([7], 5))
  var used = create(bad_blocks: bad_blocks)
  used.insert(1, 10)
  used.checkpoint()

  var index = create(replace: true)
  expect index.changes == 0 and index.scan(0, u64.max_value()).is_empty()
  expect index.stats().blocks_erased == erases
}
