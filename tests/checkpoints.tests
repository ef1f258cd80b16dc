// When checkpoints come, and that one which succeeds can be opened, whichever bits had flipped
// before it.

import random
import ../asteroid_index { Entry, Index, Options, Positive, Span, create, open }
import ../flash { Flash, Geometry }
import ../simulated_flash { Chip }
import ../tree/checkpoint_search { Checkpoint }
import ./helpers/calls { Call, get_through }
import ./helpers/feeds { entries_between, fill_and_save, save_keys }
import ./helpers/model { Workload, changes_for, everything, tiny_blocks }
import ./helpers/saved_tree { last_checkpoint, saved_nodes }

with Flash = Chip.new(tiny_blocks(400))

data Wear { erases: Size, bytes: Size }

const no_wear = Wear { erases: 0, bytes: 0 }

fn wear_of_checkpoint(edit index: Index) -> Wear {
  before = index.stats()
  index.checkpoint()
  after = index.stats()
  Wear {
    erases: after.blocks_erased - before.blocks_erased,
    bytes: after.bytes_written - before.bytes_written,
  }
}

// How many changes `open` gives, or none if it fails.
fn recovered_changes() -> Size? {
  index = open() catch _ { return none }
  index.changes
}

// The last checkpoint, or none if the search for it fails.
fn found_checkpoint() -> Checkpoint? {
  last_checkpoint() catch _ { none }
}

// Gets a call through. All that's said to be durable has to open, and no attempt may spoil a chip
// that could be opened.
fn call_and_open(edit index: Index, call: Call, edit could_open: Bool) {
  var durable = index.durable_changes
  get_through(edit index, call, (after, made, outcome) => {
    has_saved = after.durable_changes > durable or (made is :checkpoint and outcome is :done)
    durable = after.durable_changes
    could_open = could_open or has_saved
    if could_open and (has_saved or outcome is :failed(_) or made is :give_up(_)) {
      expect recovered_changes() == durable
    }
  })
}

// Chooses blocks and bits that spoil some nodes, or the last checkpoint's root, list or record.
fn bits_to_flip(edit rng: random.Rng, blocks: Size) -> List<(Size, Size)> {
  match (rng.below(6), found_checkpoint()) {
    (0, some(found)) => [(Size(found.record.root.block), rng.below(8 * 64))]
    (1, some(found)) => [0, 32].map(bit => (found.block, Size(bit)))
    (2, some(found)) => [0, 70, 512, 582].map(bit => (found.block, Size(8 * 384 + bit)))
    else => {
      chance = [0.02, 0.1, 0.5][rng.below(3)]
      List
        .filled_by(blocks, block => (Size(block), Size(rng.below(8 * 64))))
        .filter(_ => rng.chance(chance))
    }
  }
}

fn key_in(exposure: Int, spot: Int) -> u64 { (u64(exposure) << 32) | u64(spot) }

test "the README's night is recovered as its checkpoint left it" {
  set_time_limit(120s)
  with Flash = Chip.new(Geometry { blocks: 256 }) {
    var index = create()
    for row in 0..300_000 { index.insert(key_in(row / 1000, row % 1000), u64(row)) }
    index.delete_range(key_in(7, 0), key_in(7, 999))
    index.insert(key_in(7, 5), 300_000)
    index.checkpoint()
    index.insert(key_in(7, 6), 300_001)

    index = open()
    rows = index.scan(key_in(6, 999), key_in(8, 0)).map(entry => entry.value)
    expect rows == [6999, 300_000, 8000] and index.changes == 300_002
  }
}

test "a blank chip can't be opened, and an index can't be created over another" {
  expect open() fails :no_index
  _ = create()
  expect create() fails :already_exists
  var index = open()
  expect everything(edit index).is_empty()
}

test "opening gives the last checkpoint, without the changes after it" {
  var index = create()
  index.insert(1, 10)
  index.insert(2, 20)
  index.checkpoint()
  index.delete_range(1, 1)
  index.insert(3, 30)
  expect index.changes == 4 and index.durable_changes == 2

  var reopened = open()
  expect everything(edit reopened) == [Entry { key: 1, value: 10 }, Entry { key: 2, value: 20 }]
  expect reopened.changes == 2
}

test "checkpoints come periodically, unless they're turned off" {
  (checkpoint_every, durable) = each((some(Positive(40)), 80), (none, 0))
  var index = create(Options { checkpoint_every })
  for key in 0..120 { index.insert(u64(key), 0) }
  var reopened = open()
  expect index.durable_changes == durable and everything(edit reopened).size == durable
}

test "an empty deletion counts toward a periodic checkpoint, which comes before the next change" {
  with Flash = Chip.new(Geometry { blocks: 16 }) {
    largest = u64.max_value()
    var index = create(Options { checkpoint_every: 3 })
    index.insert(0, 1)
    index.insert(largest, 2)
    index.delete_range(6, 4)
    expect index.changes == 3 and index.durable_changes == 0
    expect index.scan(0, largest, limit: 0).is_empty() and index.scan(largest, 0).is_empty()

    index.delete_range(largest, largest)
    expect everything(edit index) == [Entry { key: 0, value: 1 }]
    expect index.changes == 4 and index.durable_changes == 3

    index = open()
    expect everything(edit index) == [Entry { key: 0, value: 1 }, Entry { key: largest, value: 2 }]
    expect index.changes == 3
  }
}

test "a checkpoint with nothing new writes nothing" {
  var index = create()
  index.insert(1, 10)
  index.checkpoint()
  written = Flash.bytes_programmed
  index.checkpoint()
  var reopened = open()
  reopened.checkpoint()
  expect Flash.bytes_programmed == written
}

test "a checkpoint names a damaged outline that no change has needed" {
  set_time_limit(120s)
  with Flash = Chip.new(Geometry { blocks: 1024 }) {
    _ = save_keys(500_000)
    var index = open(), spans = List<Span>(), key: u64 = 500_000
    Flash.flip_bit(23, 200)
    while key <= 1_500_000 {
      {
        if key < 1_500_000 { index.insert(key, key) } else { index.checkpoint() }
        key += 1
      } catch :damaged(block) {
        expect index.durable_changes == 500_000
        spans.push(try index.give_up(block))
      }
    }

    index = open()
    expect spans == [Span { first: 0, last: 80_389 }]
    expect everything(edit index) == entries_between(80_390, 1_500_000)
  }
}

test "a checkpoint with nothing new writes a damaged root afresh" {
  with Flash = Chip.new(Geometry { blocks: 256 }) {
    var index = save_keys(100_000)
    (erases, bytes) = (Flash.erase_counts(), Flash.bytes_programmed)
    index.checkpoint()
    expect Flash.erase_counts() == erases and Flash.bytes_programmed == bytes

    Flash.flip_bit(15, 80)
    index.checkpoint()
    index = open()
    expect index.changes == 100_000 and everything(edit index) == entries_between(0, 100_000)
  }
}

test "a checkpoint goes by an outline on the flash, though its node is cached and nothing is new" {
  with Flash = Chip.new(tiny_blocks(300)) {
    _ = save_keys(200)
    var index = open()
    _ = everything(edit index)
    node = saved_nodes()[1]
    Flash.flip_bit(node.block, 0)
    expect index.checkpoint() fails :damaged(node.block)
    expect index.stats().blocks_erased == 0 and index.give_up(node.block) == node.span
  }
}

test "a checkpoint with nothing new reads the root's chunks too" {
  with Flash = Chip.new(Geometry { blocks: 16 }) {
    var index = save_keys(1000)
    root = saved_nodes()[0]
    Flash.flip_bit(root.block, root.chunk_bit(5))
    index.checkpoint()
    index = open()
    expect everything(edit index) == entries_between(0, 1000)
  }
}

test "a checkpoint with nothing new writes its record afresh once neither copy is perfect" {
  with Flash = Chip.new(Geometry { blocks: 16 }) {
    var index = create()
    index.insert(1, 10)
    index.checkpoint()
    expect last_checkpoint()?.block == 2

    Flash.flip_bit(2, 1_032_192)
    expect wear_of_checkpoint(edit index) == no_wear
    Flash.flip_bit(2, 1_040_384)
    expect wear_of_checkpoint(edit index) == Wear { erases: 1, bytes: 4096 }
    expect wear_of_checkpoint(edit index) == no_wear

    index = open()
    expect everything(edit index) == [Entry { key: 1, value: 10 }] and index.changes == 1
  }
}

test "a checkpoint with nothing new writes the saved list afresh once both copies are spoiled" {
  with Flash = Chip.new(Geometry { blocks: 64 }) {
    var index = create(bad_blocks: [7])
    index.insert(1, 10)
    index.checkpoint()
    expect last_checkpoint()?.block == 4

    Flash.flip_bit(4, 0)
    expect wear_of_checkpoint(edit index) == no_wear
    Flash.flip_bit(4, 32)
    expect wear_of_checkpoint(edit index).erases == 2

    index = open()
    expect everything(edit index) == [Entry { key: 1, value: 10 }] and index.bad_blocks() == [7]
  }
}

test "a full flash gets past every outline being damaged, and nothing is durable until then" {
  set_time_limit(120s)
  checkpoint_every = each(some(Positive(1)), none)
  with Flash = Chip.new(tiny_blocks(400)) {
    var index = create(Options { checkpoint_every: 10 })
    fill_and_save(edit index, value: 1)
    index = open(Options { checkpoint_every })
    nodes = saved_nodes().filter(node => node.level == 1)
    expected = everything(edit index).filter(entry => nodes.all(node => node.spares(entry.key)))
    (durable, sequence) = (index.durable_changes, last_checkpoint()?.record.sequence)
    for node in nodes { Flash.flip_bit(node.block, 0) }

    for node in nodes {
      expect index.checkpoint() fails :damaged(node.block)
      erased = index.stats().blocks_erased
      expect index.checkpoint() fails :damaged(node.block)
      expect index.stats().blocks_erased == erased
      expect index.give_up(node.block) is not none and index.durable_changes == durable
    }

    // That took more blocks than were spare.
    expect last_checkpoint()?.record.sequence != sequence
    index.checkpoint()
    index = open()
    expect everything(edit index) == expected
  }
}

test "whichever bits have flipped, a checkpoint opens, or names a node to give up" (seed: u16) {
  set_time_limit(120s)
  var rng = random.new(seed)

  // These are too full to flush, too full to pour, and roomy.
  blocks = [30, 45, 90, 300][seed % 4]
  with Flash = Chip.new(tiny_blocks(blocks)) {
    checkpoint_every = if rng.chance(0.5) { some(60) } else { none }
    options = Options { cache_nodes: [1, 3, 12, 64][rng.below(4)], checkpoint_every }
    var index = create(options, if rng.chance(0.5) { [7] } else { [] }), could_open = true
    for step, change in changes_for(Workload.all[rng.below(Workload.all.size)], 700, seed) {
      call_and_open(edit index, :change(change), edit could_open)
      if step < 300 or step % 40 != 0 { continue }

      // The bits flip with changes waiting or with none, and the next checkpoint may be periodic.
      if rng.chance(0.5) { call_and_open(edit index, :checkpoint, edit could_open) }
      before = found_checkpoint()
      for (block, bit) in bits_to_flip(edit rng, blocks) { Flash.flip_bit(block, bit) }
      could_open = could_open and found_checkpoint() == before and recovered_changes() is not none
      for _ in 0..rng.below(2) * 20 {
        call_and_open(edit index, :give_up(rng.below(blocks)), edit could_open)
      }

      if rng.chance(0.5) { call_and_open(edit index, :checkpoint, edit could_open) }
    }
  }
}
