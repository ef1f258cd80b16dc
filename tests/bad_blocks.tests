import random
import ../asteroid_index { Entry, Index, Options, create, open }
import ../flash { Flash, Geometry }
import ../simulated_flash { Tear }
import ./helpers/faulty_chip { faulty_chip }
import ./helpers/feeds { detections, observe }
import ./helpers/model {
  Model, Workload, apply_with_checkpoints, changes_for, everything, tiny_blocks,
}

const cloud_end: u64 = 1 << 62
const small_options = Options { cache_nodes: 4, checkpoint_every: 50 }

fn short_night() -> Index {
  var index = create(small_options)
  observe(edit index, 300)
  index.delete_range(0, cloud_end - 1)
  index.checkpoint()
  index
}

// Returns whether each change was accepted, and how many blocks were free after it.
fn feed_with_reopenings(options: Options, seed: Int) -> List<(Bool, Size)> {
  var index = create(options), model = Model {}, outcomes = List<(Bool, Size)>()
  for step, change in changes_for(Workload.all[seed % 5], 800, seed) {
    is_accepted = apply_with_checkpoints(edit index, change)
    if is_accepted { model.apply(change) }
    outcomes.push((is_accepted, index.stats().free_blocks))
    if step % 200 == 199 {
      index.checkpoint()
      index = open(options)
      expect everything(edit index) == model.entries
    }
  }

  outcomes
}

test "a night carries on past ten blocks that won't erase, and tries each just once" {
  set_time_limit(120s)
  bad: List<Size> = List.filled_by(10, at => 50 * (at + 1))
  with Flash = faulty_chip(Geometry { blocks: 1024 }) {
    for block in bad { Flash.chip.make_bad(block) }
    var index = create()
    observe(edit index, 2_000_000)
    index.checkpoint()

    index = open()
    expect index.changes == 2_000_000 and everything(edit index) == detections(2_000_000)
    expect index.bad_blocks() == bad and index.stats().replacements_left == 10

    observe(edit index, 2_000_000, extra: 1)
    index.checkpoint()
    expect Flash.known_bad == bad and bad.all(block => Flash.chip.erase_counts()[block] == 1)
  }
}

test "a block can go bad at any write, and no call fails" {
  set_time_limit(120s)
  tear = each(Tear.all)
  writes = with Flash = faulty_chip(tiny_blocks(128)) {
    _ = short_night()
    Flash.writes
  }

  expected = detections(300).filter(entry => entry.key >= cloud_end)
  expect expected.size == 224
  for write in 0..writes {
    with Flash = faulty_chip(tiny_blocks(128)) {
      (Flash.bad_writes, Flash.tear) = ([write], tear)
      var index = short_night()
      expect index.stats().bytes_written == Flash.chip.bytes_programmed
      expect index.stats().blocks_erased == Flash.chip.erase_counts().sum()
      expect Flash.known_bad.size == 1 and index.bad_blocks() == Flash.known_bad
      expect index.stats().replacements_left == 1

      index = open(small_options)
      expect everything(edit index) == expected and index.changes == 301
      expect index.bad_blocks() == Flash.known_bad and index.stats().replacements_left == 1
    }
  }
}

test "a record that lands as its block goes bad counts, whenever the power fails after it" {
  tear = each(Tear.all)
  var writes: Size = 3, has_returned = false  // Two make the root, and the record comes next.
  while not has_returned {
    with Flash = faulty_chip(Geometry { blocks: 64 }) {
      var index = create(Options { checkpoint_every: none })
      index.insert(1, 10)
      index.checkpoint()
      index.insert(2, 20)
      (Flash.bad_records, Flash.tear) = (1, :finished)
      Flash.chip.cut_power(writes, tear)
      index.checkpoint() catch :flash_fault {}
      has_returned = Flash.chip.has_power

      Flash.chip.restore_power()
      index = open()
      expect everything(edit index) == [Entry { key: 1, value: 10 }, Entry { key: 2, value: 20 }]
      expect index.changes == 2 and Flash.known_bad.size == 1
      if has_returned { expect index.bad_blocks() == Flash.known_bad and writes > 3 }
    }

    writes += 1
  }
}

test "with no replacement left, a bad block wears the index out until it's opened with more" {
  set_time_limit(120s)
  with Flash = faulty_chip(Geometry { blocks: 256 }) {
    var index = create(Options { max_bad_blocks: 2 })
    for key in 0..100_000 { index.insert(u64(key), u64(key)) }
    index.checkpoint()

    Flash.bad_erases = 3
    index.insert(100_000, 100_000)
    expect index.checkpoint() fails :worn_out
    expect index.stats().replacements_left == 0 and index.bad_blocks() == Flash.known_bad
    expect index.stats().blocks_erased == Flash.chip.erase_counts().sum()
    expect index.get(0) fails :must_reopen

    Flash.known_bad = []  // No checkpoint saved them.
    index = open(Options { max_bad_blocks: 10 })
    expect everything(edit index).size == 100_000 and index.changes == 100_000
    index.insert(100_000, 100_000)
    index.checkpoint()
    expect index.bad_blocks().size == 3 and index.stats().replacements_left == 7
  }
}

test "a query carries on past a bad block too" {
  with Flash = faulty_chip(tiny_blocks(128)) {
    var index = create(Options { cache_nodes: 4, checkpoint_every: none })
    observe(edit index, 300)
    Flash.bad_erases = 2
    expect everything(edit index) == detections(300)
    expect index.bad_blocks().size == 2 and index.changes == 300
  }
}

test "with replacements left, bad blocks change no answer and no refusal" (seed: u16) {
  set_time_limit(120s)
  var rng = random.new(seed)

  // These are too full to flush, too full to pour, and roomy.
  shape = tiny_blocks([16, 55, 100, 400][rng.below(4)])
  checkpoint_every = if rng.chance(0.5) { some(60) } else { none }
  options = Options { cache_nodes: [1, 3, 12][rng.below(3)], checkpoint_every, max_bad_blocks: 8 }
  (healthy, writes) = with Flash = faulty_chip(shape) {
    (feed_with_reopenings(options, seed), Flash.writes)
  }

  with Flash = faulty_chip(shape) {
    // Some come so close together that a replacement goes bad too.
    for _ in 0..4 {
      write = rng.below(writes)
      Flash.bad_writes.extend([write, write + 1 + rng.below(6)])
    }

    Flash.tear = Tear.all[rng.below(Tear.all.size)]
    expect feed_with_reopenings(options, seed) == healthy
    index = open(options)
    expect index.bad_blocks() == Flash.known_bad.sorted()
    expect index.stats().replacements_left == 8 - Flash.known_bad.size
  }
}

test "wherever the index wears out, its last checkpoint opens" {
  set_time_limit(120s)
  tear = each(Tear.all)
  options = Options { ..small_options, max_bad_blocks: 1 }
  for write in 0..150 {
    with Flash = faulty_chip(tiny_blocks(128)) {
      var index = create(options)
      (Flash.bad_writes, Flash.tear) = ([Flash.writes + write / 2, Flash.writes + write + 1], tear)
      expect observe(edit index, 1000) fails :worn_out
      expect index.checkpoint() fails :must_reopen
      expect index.stats().bytes_written == Flash.chip.bytes_programmed

      // The record may have landed in the block that went bad.
      possible = [index.durable_changes, index.changes]
      index = open(options)
      expect possible.has(index.changes) and everything(edit index) == detections(index.changes)
    }
  }
}
