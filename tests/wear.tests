// How a healthy flash wears. When it fills, one insert may have to carry out every deletion that's
// waiting in the tree.

import splitmix
import ../asteroid_index { Options, create, open }
import ../flash { BlockCount, Flash, Geometry }
import ../simulated_flash { Chip }
import ./helpers/model { tiny_blocks }

// Inserts scattered keys, and deletes every fourth one singly, until the flash is full. No insert
// may erase more than a path of nodes for each block.
fn fill_with_deletions_waiting(blocks: BlockCount, options: Options) {
  // A buffer here holds about 2,000 messages, so dozens of deletions wait for each leaf.
  with Flash = Chip.new(Geometry { blocks, page_size: 128, pages_per_block: 256 }) {
    var index = create(options), number = 0, is_full = false
    while not is_full {
      before = index.stats()
      index.insert(splitmix.mix(u64(number)), 1) catch :full { is_full = true }
      expect index.stats().blocks_erased - before.blocks_erased <= before.levels * blocks

      spoiled = splitmix.mix(u64(number / 2))
      if number % 4 == 0 { index.delete_range(spoiled, spoiled) }
      number += 1
    }

    levels = index.stats().levels
    expect index.stats().peak_cached_nodes <= max(options.cache_nodes, 3 * levels) + levels.pow(2)
  }
}

test "with a cache that's smaller than a path, a leaf isn't written for each of its deletions" {
  fill_with_deletions_waiting(60, Options { cache_nodes: 1 })
}

test "nor is it if the tree gains a level just as the flash fills" {
  fill_with_deletions_waiting(27, Options {})
}

test "on a flash of any size, and with any cache, no insert wears it out" {
  set_time_limit(120s)
  cache_nodes = each(1, 2, 3, 64)
  for blocks in 8..48 { fill_with_deletions_waiting(blocks, Options { cache_nodes }) }
}

test "wear is spread over the blocks, even with a checkpoint and a restart at every change" {
  with Flash = Chip.new(tiny_blocks(400)) {
    _ = create()
    for step in 0..1200 {
      var index = open()
      index.insert(u64(step % 5), 0)
      index.checkpoint()
    }

    erases = Flash.erase_counts()

    // That one has the only leaf.
    expect erases.max() == 4 and erases.count(count => count < 3) == 1
  }
}
