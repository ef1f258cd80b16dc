import ../asteroid_index { Entry, Index, Options, Positive, Span, create, open }
import ../flash { Fault, Flash, Geometry }
import ../simulated_flash { Chip, Tear }
import ./model { everything, tiny_blocks }
import ./saved_tree { saved_nodes }

// Each key is its own value.
fn save_keys(count: Size, options: Options = Options {}) {
  var index = create(options)
  for key in 0..count { index.insert(u64(key), u64(key)) }
  index.checkpoint()
}

// The leaf is in block 3, and has the keys from 8,039 to 16,077.
fn chip_with_damaged_leaf() -> Chip {
  var chip = Chip.new(Geometry { blocks: 256 })
  with Flash = edit chip { save_keys(100_000) }
  chip.flip_bit(3, 80)
  chip
}

test "only a damaged node is given up, and the changes that wait above it are kept" {
  with Flash = chip_with_damaged_leaf() {
    var index = open()
    index.insert(10_000, 7)
    for block in [4, 200, 256] { expect index.give_up(block) is none }
    expect index.changes == 100_001

    expect index.give_up(3) == Span { first: 8039, last: 16_077 }
    expect index.give_up(3) is none and index.changes == 100_002
    expect index.scan(8038, 16_078).map(entry => (entry.key, entry.value))
      == [(8038, 8038), (10_000, 7), (16_078, 16_078)]
    expect everything(edit index).size == 91_962
  }
}

test "a crash recovers the damage, until the next checkpoint has its record" {
  set_time_limit(120s)
  tear = each(Tear.all)
  damaged = chip_with_damaged_leaf()
  var writes: Size = 0, has_returned = false
  while not has_returned {
    var chip = copy damaged
    chip.cut_power(writes, tear)
    with Flash = edit chip {
      var index = open()
      index.insert(10_000, 7)
      expect index.give_up(3) is not none and open().changes == 100_000
      index.checkpoint()
      has_returned = true
    } catch :flash_fault {}

    // Two writes make the empty leaf, and two the root. The record comes next.
    chip.restore_power()
    with Flash = edit chip {
      var index = open()
      if has_returned or (writes == 4 and tear is :half_done | :finished) {
        expect index.changes == 100_002 and everything(edit index).size == 91_962
      } else {
        expect index.changes == 100_000
        expect index.get(8039) fails :damaged(3)
      }
    }

    writes += 1
  }
}

test "every leaf of a full flash can be given up, with checkpoints as a deletion would need" {
  checkpoint_every = each(some(Positive(100_000)), none)
  with Flash = Chip.new(tiny_blocks(90)) {
    expect save_keys(10_000, Options { checkpoint_every: 1 }) fails :full
    var index = open(Options { cache_nodes: 2, checkpoint_every }), refusals = 0
    var expected = everything(edit index)
    for leaf in saved_nodes().filter(node => node.level == 0) {
      Flash.flip_bit(leaf.block, 0)
      changes = index.changes
      span = index.give_up(leaf.block) catch :needs_checkpoint {
        refusals += 1
        index.checkpoint()
        index.give_up(leaf.block)
      }

      expected.retain(entry => leaf.spares(entry.key))
      expect span == leaf.span and index.changes == changes + 1
      expect everything(edit index) == expected
    }

    expect (refusals > 0) == (checkpoint_every is none)
  }
}
