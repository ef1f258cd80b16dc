import random
import ../asteroid_index { Options, create, open }
import ../flash { Flash, Geometry }
import ../simulated_flash { Chip, Tear }
import ../tree/record { Link }
import ../tree/store { Store }
import ../tree/stored { read_node, read_outline }
import ./model { Model, Workload, apply, changes_for, everything, tiny_blocks }

type Write = erase(Size) | program(Size, Size, List<u8>)

fn perform(write: Write) {
  match write {
    :erase(block) => Flash.erase(block)
    :program(block, page, bytes) => Flash.program(block, page, bytes)
  }
}

// Before it passes a write on to its chip, this tears that write in every way on copies of the
// chip, and checks what's recovered from each. So one run tries a crash at every point.
type Saboteur {
  shape: Geometry,
  chip: Chip,
  current: Model = Model {},  // The test keeps this up to date.
  durable: Model? = none,
  durable_blocks: List<Int> = [],
}

Saboteur is Flash {
  fn geometry(self) -> Geometry { @shape }

  fn read(edit self, block: Size, offset: Size, edit out: [u8]) {
    with Flash = edit @chip { Flash.read(block, offset, edit out) }
  }

  fn program(edit self, block: Size, page: Size, bytes: [u8]) {
    @intercept(block, :program(block, page, bytes), is_record: page == @shape.pages_per_block - 1)
  }

  fn erase(edit self, block: Size) { @intercept(block, :erase(block), is_record: false) }
}

fn Saboteur.intercept(edit self, block: Size, write: Write, is_record: Bool) {
  expect not @durable_blocks.has(block)
  for tear in Tear.all {
    var torn = copy @chip
    torn.cut_power(0, tear)
    with Flash = edit torn { expect perform(write) fails _ }
    torn.restore_power()

    has_completed = is_record and tear is :half_done | :finished
    expect recovered(edit torn) == if has_completed { some(@current) } else { @durable }
  }

  with Flash = edit @chip { perform(write) }
  if is_record {
    @durable = @current
    @durable_blocks = with Flash = edit @chip {
      checkpoint_blocks() catch e { panic("{e}") }
    }
  }
}

fn recovered(edit chip: Chip) -> Model? {
  with Flash = edit chip {
    {
      var index = open() catch :no_index { return none }
      Model { entries: everything(edit index) }
    } catch e {
      panic("recovery failed: {e}")
    }
  }
}

fn checkpoint_blocks() -> List<Int> {
  last = Store.new().last_record() else panic("a record has just been written")
  blocks_under(Store.new(), last.root)
}

fn blocks_under(store: Store, link: Link) -> List<Int> {
  node = read_node(store, read_outline(store, link))
  var blocks: List<Int> = [link.block]
  for child in node.children {
    if child is :stored(below) { blocks.append(blocks_under(store, below.link)) }
  }

  blocks
}

test "a crash at any write recovers the last completed checkpoint, whose blocks are untouched" {
  set_time_limit(120s)
  workload = each(Workload.all)
  shape = tiny_blocks(80)
  with Flash = Saboteur { shape, chip: Chip.new(shape) } {
    var index = create(Options { cache_nodes: 3, checkpoint_every: 40 })
    for step, change in changes_for(workload, 700, 1) {
      apply(edit index, change) catch :full { continue }
      Flash.current.apply(change)
      if step % 97 == 0 { index.checkpoint() }
    }

    // The blocks have been reused, and the tree has interior nodes under its root.
    expect index.stats().blocks_erased > shape.blocks and index.stats().levels >= 3
  }
}

test "a feed that resumes after each of many crashes ends as if there were none" (seed: u16) {
  set_time_limit(120s)
  var rng = random.new(seed), crashes = 0
  feed = changes_for(Workload.all[rng.below(Workload.all.size)], 600, seed)
  options = Options { cache_nodes: 1 + rng.below(6), checkpoint_every: 25 }
  with Flash = Chip.new(tiny_blocks(150)) {
    var index = create(options)
    while index.durable_changes < feed.size {
      Flash.cut_power(rng.below(200), Tear.all[rng.below(Tear.all.size)])
      {
        for change in feed[index.changes..] {
          apply(edit index, change)
          if rng.chance(0.02) { index.checkpoint() }
        }

        index.checkpoint()
      } catch :flash_fault {
        crashes += 1
        Flash.restore_power()
        expect index.get(0) fails :must_reopen
        expect index.checkpoint() fails :must_reopen

        possible = [index.durable_changes, index.changes]
        index = open(options)
        expect possible.has(index.changes)
      }

      var model = Model {}
      for change in feed[..index.changes] { model.apply(change) }
      expect everything(edit index) == model.entries
    }
  }

  expect crashes > 0
}

test "a crash at any write of a pour recovers the last completed checkpoint too" {
  set_time_limit(120s)
  workload = each(Workload.all)
  shape = tiny_blocks(260)
  with Flash = Saboteur { shape, chip: Chip.new(shape) } {
    // The inbox is poured when it fills, as well as at each checkpoint.
    var index = create(Options { cache_nodes: 12, checkpoint_every: 130 })
    for change in changes_for(workload, 400, 1) {
      apply(edit index, change)
      Flash.current.apply(change)
    }

    index.checkpoint()
    expect index.stats().levels >= 3
  }
}
