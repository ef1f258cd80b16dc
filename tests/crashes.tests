import random
import splitmix
import ../asteroid_index { Entry, Options, Positive, create, open }
import ../flash { BadBlock, Flash, Geometry }
import ../simulated_flash { Chip, Tear }
import ./helpers/model { Change, Model, Workload, apply, changes_for, everything, tiny_blocks }
import ./helpers/saved_tree { Saved, last_checkpoint, saved_nodes }

type Write = erase(Size) | program(Size, Size, List<u8>)

fn perform(write: Write) {
  match write {
    :erase(block) => Flash.erase(block)
    :program(block, page, bytes) => Flash.program(block, page, bytes)
  }
}

// Before it passes a write on to its chip, this tears that write in every way on copies of the
// chip, and checks what's recovered from each. So one run tries a crash at every point.
type Saboteur {
  shape: Geometry,
  chip: Chip,
  current: Model = Model {},  // The test keeps this up to date.
  durable: Recovery? = none,
  durable_nodes: List<Saved> = [],
  record_block: Size? = none,
  packed_levels: Set<u32> = Set(),  // Those at which any checkpoint has had a packed node.

  // The chance that a block goes bad at a record's write, and at any other, until `max_bad` have.
  rng: random.Rng = random.new(0),
  bad_record_chance: F64 = 0.0,
  bad_write_chance: F64 = 0.0,
  max_bad: Size = 0,
  bad_blocks: List<Size> = [],
}

data Recovery { entries: List<Entry>, bad_blocks: List<Size> }

Saboteur is Flash {
  fn geometry(self) -> Geometry { @shape }

  fn read(edit self, block: Size, offset: Size, edit out: [u8]) {
    with Flash = edit @chip { Flash.read(block, offset, edit out) }
  }

  fn program(edit self, block: Size, page: Size, bytes: [u8]) {
    @intercept(block, :program(block, page, bytes), is_record: page == @shape.pages_per_block - 1)
  }

  fn erase(edit self, block: Size) { @intercept(block, :erase(block), is_record: false) }
}

fn Saboteur.intercept(edit self, block: Size, write: Write, is_record: Bool) {
  expect @durable_nodes.all(node => node.block != block) and @record_block != block
  expect not @bad_blocks.has(block)
  next = Recovery { entries: @current.entries, bad_blocks: @bad_blocks.sorted() }
  for tear in Tear.all {
    var torn = copy @chip
    torn.cut_power(0, tear)
    with Flash = edit torn { expect perform(write) fails _ }
    torn.restore_power()

    has_completed = is_record and tear is :half_done | :finished
    expect recovered(edit torn) == if has_completed { some(next) } else { @durable }
  }

  chance = if is_record { @bad_record_chance } else { @bad_write_chance }
  goes_bad = @bad_blocks.size < @max_bad and @rng.chance(chance)
  tear = if goes_bad { Tear.all[@rng.below(Tear.all.size)] } else { :finished }
  if goes_bad { @chip.make_bad(block, after_writes: 0, tear) }
  with Flash = edit @chip { perform(write) } catch BadBlock(_) { @bad_blocks.push(block) }
  if is_record and tear is :half_done | :finished {
    (@durable, @record_block) = (next, block)
    @durable_nodes = with Flash = edit @chip {
      saved_nodes() catch e { panic("{e}") }
    }

    for node in @durable_nodes {
      if node.is_packed() { @packed_levels.add(node.level) }
    }
  }

  if goes_bad { fail BadBlock {} }
}

fn recovered(edit chip: Chip) -> Recovery? {
  with Flash = edit chip {
    {
      var index = open() catch :no_index { return none }
      Recovery { entries: everything(edit index), bad_blocks: index.bad_blocks() }
    } catch e {
      panic("recovery failed: {e}")
    }
  }
}

// Cuts the power at random until a whole feed is durable, and checks each recovery.
fn crashes_to_finish(
  feed: [Change],
  options: Options,
  checkpoint_chance: F64,
  edit chip: Chip,
  edit rng: random.Rng,
) -> Int {
  var index = with Flash = edit chip { create(options) }
  var crashes = 0, stalls = 0, model = Model {}, modeled: Size = 0
  while index.durable_changes < feed.size {
    // With a small cache, one change can take hundreds of writes, so a stalled feed gets longer.
    chip.cut_power(rng.below(200 + 10 * stalls), Tear.all[rng.below(Tear.all.size)])
    with Flash = edit chip {
      for change in feed[index.changes..] {
        apply(edit index, change)
        if rng.chance(checkpoint_chance) { index.checkpoint() }
      }

      index.checkpoint()
    } catch :flash_fault {
      crashes += 1
      chip.restore_power()
      with Flash = edit chip {
        expect index.get(0) fails :must_reopen
        expect index.checkpoint() fails :must_reopen

        possible = [index.durable_changes, index.changes]
        index = open(options)
        expect possible.has(index.changes)
      }
    }

    for change in feed[modeled..index.changes] { model.apply(change) }
    stalls = if index.changes == modeled { stalls + 1 } else { 0 }
    modeled = index.changes
    with Flash = edit chip { expect everything(edit index) == model.entries }
  }

  crashes
}

// A node here has up to 170 messages and 13 children, and is packed if it has over 128 entries. Its
// chunks start and end in the middle of pages.
const packing_blocks = Geometry { blocks: 200, page_size: 1024, pages_per_block: 4 }

// Scattered keys, with row numbers for values, and now and then a cloud.
fn cloudy_night(count: Size) -> List<Change> {
  List.filled_by(count, number => {
    key = splitmix.mix(u64(number)) >> 24
    if number % 200 == 199 { :delete(key, key + (1 << 33)) } else { :insert(key, u64(number)) }
  })
}

test "a crash at any write recovers the last completed checkpoint, whose blocks are untouched" {
  set_time_limit(120s)
  workload = each(Workload.all)
  shape = tiny_blocks(80)
  with Flash = Saboteur { shape, chip: Chip.new(shape) } {
    var index = create(Options { cache_nodes: 3, checkpoint_every: 40 })
    for step, change in changes_for(workload, 700, 1) {
      apply(edit index, change) catch :full { continue }
      Flash.current.apply(change)
      if step % 97 == 0 { index.checkpoint() }
    }

    // The blocks have been reused, and the tree has interior nodes under its root.
    expect index.stats().blocks_erased > shape.blocks and index.stats().levels >= 3
  }
}

test "a feed that resumes after each of many crashes ends as if there were none" (seed: u16) {
  set_time_limit(120s)
  var rng = random.new(seed), chip = Chip.new(tiny_blocks(150))
  feed = changes_for(Workload.all[rng.below(Workload.all.size)], 600, seed)
  options = Options { cache_nodes: 1 + rng.below(6), checkpoint_every: 25 }
  expect crashes_to_finish(feed, options, 0.02, edit chip, edit rng) > 0
}

test "a crash at any write of a pour recovers the last completed checkpoint too" {
  set_time_limit(120s)
  workload = each(Workload.all)
  shape = tiny_blocks(260)
  with Flash = Saboteur { shape, chip: Chip.new(shape) } {
    // The inbox is poured when it fills, as well as at each checkpoint.
    var index = create(Options { cache_nodes: 12, checkpoint_every: 130 })
    for change in changes_for(workload, 400, 1) {
      apply(edit index, change)
      Flash.current.apply(change)
    }

    index.checkpoint()
    expect index.stats().levels >= 3
  }
}

test "a crash at any write recovers the last checkpoint and its list, whichever blocks go bad" {
  set_time_limit(120s)
  seed = each(0..5)

  // The first flushes, on a chip whose blocks are reused, and the second pours.
  (blocks, cache_nodes, period) = each((70, 3, Positive(20)), (290, 12, 130))
  shape = tiny_blocks(blocks)
  with Flash = Saboteur { shape, chip: Chip.new(shape), rng: random.new(seed), max_bad: 20 } {
    (Flash.bad_record_chance, Flash.bad_write_chance) = (0.4, 0.02)
    var index = create(Options { cache_nodes, checkpoint_every: period, max_bad_blocks: 20 })
    for change in changes_for(Workload.all[seed], 400, seed) {
      apply(edit index, change) catch :full { continue }
      Flash.current.apply(change)
    }

    index.checkpoint()
    expect Flash.bad_blocks.size >= 3 and open().bad_blocks() == Flash.bad_blocks.sorted()
  }
}

test "a feed also resumes after crashes that forget bad blocks" (seed: u16) {
  set_time_limit(120s)
  var rng = random.new(seed), chip = Chip.new(tiny_blocks(170))
  for _ in 0..20 {
    chip.make_bad(rng.below(170), rng.below(8), Tear.all[rng.below(Tear.all.size)])
  }

  feed = changes_for(Workload.all[rng.below(Workload.all.size)], 600, seed)
  options = Options { cache_nodes: 1 + rng.below(6), checkpoint_every: 25, max_bad_blocks: 20 }
  expect crashes_to_finish(feed, options, 0.02, edit chip, edit rng) > 0
  with Flash = edit chip { expect open().bad_blocks().size > 0 }
}

test "a crash at any write of a packed node recovers the last completed checkpoint too" {
  set_time_limit(120s)

  // A small cache flushes and evicts one node at a time, and a larger one pours.
  cache_nodes = each(4, 9)
  with Flash = Saboteur { shape: packing_blocks, chip: Chip.new(packing_blocks) } {
    var index = create(Options { cache_nodes, checkpoint_every: 330 })
    for change in cloudy_night(3000) {
      apply(edit index, change)
      Flash.current.apply(change)
    }

    index.checkpoint()
    expect index.stats().levels == 3 and Flash.packed_levels == Set.of([u32(0), 1, 2])
  }
}

test "so does a feed of packed nodes that resumes after each of many crashes" (seed: u16) {
  set_time_limit(120s)
  var rng = random.new(seed)
  var chip = Chip.new(Geometry { ..packing_blocks, blocks: [80, 160][seed % 2] })
  options = Options { cache_nodes: 1 + rng.below(12), checkpoint_every: 300 }
  expect crashes_to_finish(cloudy_night(3000), options, 0.001, edit chip, edit rng) > 0
  with Flash = edit chip { expect saved_nodes().any(node => node.is_packed()) }
}

test "a crash at any write of a replacement leaves the old checkpoint, or else an empty index" {
  set_time_limit(120s)

  // The first two chips fill up, and the blocks of all three are reused.
  (blocks, seed, has_bad_blocks) = (each(20, 40, 80), each(0..4), each(false, true))
  shape = tiny_blocks(blocks)
  options = Options { cache_nodes: 3, checkpoint_every: 40, max_bad_blocks: 6 }
  var chip = Chip.new(shape)
  with Flash = edit chip {
    var index = create(options, if seed % 2 == 0 { [] } else { [5] })
    for change in changes_for(Workload.all[seed], 600, seed) {
      apply(edit index, change) catch :full { continue }
    }

    index.checkpoint()
    expect index.stats().blocks_erased > blocks
  }

  durable = try recovered(edit chip)
  (durable_nodes, last) = with Flash = edit chip { (saved_nodes(), try last_checkpoint()) }

  with Flash = Saboteur { shape, chip, durable, durable_nodes, record_block: last.block } {
    (Flash.bad_blocks, Flash.rng) = (durable.bad_blocks, random.new(seed))
    if has_bad_blocks {
      (Flash.max_bad, Flash.bad_record_chance, Flash.bad_write_chance) = (6, 0.7, 0.3)
    }

    var index = create(options, replace: true)
    expect index.bad_blocks() == Flash.bad_blocks.sorted()
    expect index.stats().replacements_left == 6 - Flash.bad_blocks.size

    for change in changes_for(:scattered, 60, 9) {
      apply(edit index, change) catch :full { continue }
      Flash.current.apply(change)
    }

    index.checkpoint()
  }
}
