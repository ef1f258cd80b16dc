import ../asteroid_index { Entry, Index, Options, create, open }
import ../flash { Flash, Geometry }
import ../simulated_flash { Tear }
import ./aging { aging }
import ./night { detections, observe }
import ./model { everything, tiny_blocks }

test "a night carries on past ten blocks that won't erase, and tries each just once" {
  set_time_limit(120s)
  bad: List<Size> = List.filled_by(10, at => 50 * (at + 1))
  with Flash = aging(Geometry { blocks: 1024 }) {
    for block in bad { Flash.chip.make_bad(block) }
    var index = create()
    observe(edit index, 2_000_000)
    index.checkpoint()

    index = open()
    expect index.changes == 2_000_000 and everything(edit index) == detections(2_000_000)
    expect index.bad_blocks() == bad and index.stats().replacements_left == 10

    observe(edit index, 2_000_000, extra: 1)
    index.checkpoint()
    expect Flash.known_bad == bad and bad.all(block => Flash.chip.erase_counts()[block] == 1)
  }
}

const cloud_end: u64 = 1 << 62
const small_options = Options { cache_nodes: 4, checkpoint_every: 50 }

fn short_night() -> Index {
  var index = create(small_options)
  observe(edit index, 300)
  index.delete_range(0, cloud_end - 1)
  index.checkpoint()
  index
}

test "a block can go bad at any write, and no call fails" {
  set_time_limit(120s)
  tear = each(Tear.all)
  writes = with Flash = aging(tiny_blocks(128)) {
    _ = short_night()
    Flash.writes
  }

  expected = detections(300).filter(entry => entry.key >= cloud_end)
  expect expected.size == 224
  for write in 0..writes {
    with Flash = aging(tiny_blocks(128)) {
      (Flash.bad_writes, Flash.tear) = ([write], tear)
      var index = short_night()
      expect index.stats().bytes_written == Flash.chip.bytes_programmed
      expect index.stats().blocks_erased == Flash.chip.erase_counts().sum()
      expect Flash.known_bad.size == 1 and index.bad_blocks() == Flash.known_bad
      expect index.stats().replacements_left == 1

      index = open(small_options)
      expect everything(edit index) == expected and index.changes == 301
      expect index.bad_blocks() == Flash.known_bad and index.stats().replacements_left == 1
    }
  }
}

test "a record that lands as its block goes bad counts, whenever the power fails after it" {
  tear = each(Tear.all)
  var writes: Size = 3, has_returned = false  // Two make the root, and the record comes next.
  while not has_returned {
    with Flash = aging(Geometry { blocks: 64 }) {
      var index = create(Options { checkpoint_every: none })
      index.insert(1, 10)
      index.checkpoint()
      index.insert(2, 20)
      (Flash.bad_records, Flash.tear) = (1, :finished)
      Flash.chip.cut_power(writes, tear)
      index.checkpoint() catch :flash_fault {}
      has_returned = Flash.chip.has_power

      Flash.chip.restore_power()
      index = open()
      expect everything(edit index) == [Entry { key: 1, value: 10 }, Entry { key: 2, value: 20 }]
      expect index.changes == 2 and Flash.known_bad.size == 1
      if has_returned { expect index.bad_blocks() == Flash.known_bad and writes > 3 }
    }

    writes += 1
  }
}

test "with no replacement left, a bad block wears the index out until it's opened with more" {
  set_time_limit(120s)
  with Flash = aging(Geometry { blocks: 256 }) {
    var index = create(Options { max_bad_blocks: 2 })
    for key in 0..100_000 { index.insert(u64(key), u64(key)) }
    index.checkpoint()

    Flash.bad_erases = 3
    index.insert(100_000, 100_000)
    expect index.checkpoint() fails :worn_out
    expect index.stats().replacements_left == 0 and index.bad_blocks() == Flash.known_bad
    expect index.stats().blocks_erased == Flash.chip.erase_counts().sum()
    expect index.get(0) fails :must_reopen

    Flash.known_bad = []  // No checkpoint saved them.
    index = open(Options { max_bad_blocks: 10 })
    expect everything(edit index).size == 100_000 and index.changes == 100_000
    index.insert(100_000, 100_000)
    index.checkpoint()
    expect index.bad_blocks().size == 3 and index.stats().replacements_left == 7
  }
}

test "a query carries on past a bad block too" {
  with Flash = aging(tiny_blocks(128)) {
    var index = create(Options { cache_nodes: 4, checkpoint_every: none })
    observe(edit index, 300)
    Flash.bad_erases = 2
    expect everything(edit index) == detections(300)
    expect index.bad_blocks().size == 2 and index.changes == 300
  }
}
