// Whole nights on a chip of the default geometry, with a bit flipped in some of their leaves.

import ../asteroid_index { Entry, Index, Span, create, open }
import ../flash { Flash, Geometry }
import ../simulated_flash { Chip }
import ./helpers/feeds { detection, observe, observe_one }
import ./helpers/model { everything }
import ./helpers/saved_tree { Saved, saved_nodes }

with Flash = Chip.new(Geometry { blocks: 1024 })

// Saves the first 300,000 detections, and returns the nodes in some blocks.
fn save_evening(blocks: [Size]) -> List<Saved> {
  var index = create()
  observe(edit index, 300_000)
  index.checkpoint()
  saved_nodes().filter(node => blocks.has(node.block))
}

// The detections below `count` in the order of their keys, less those that some nodes held.
fn survivors(count: Size, lost: [Saved]) -> List<Entry> {
  List.filled_by(count, detection)
    .filter(entry => entry.value >= 300_000 or lost.all(node => node.spares(entry.key)))
    .sorted_by(entry => entry.key)
}

test "retrying a checkpoint doesn't wear the flash, and giving up the leaf saves the night" {
  set_time_limit(120s)
  leaf = save_evening([10])[0]
  Flash.flip_bit(10, 99_999)
  var index = open()
  for number in 300_000..500_000 { observe_one(edit index, number) }
  expect index.checkpoint() fails :damaged(10)

  erased = Flash.erase_counts().sum()
  for _ in 0..100 { expect index.checkpoint() fails :damaged(10) }
  expect Flash.erase_counts().sum() - erased < 10

  expect index.give_up(10) == leaf.span
  index.checkpoint()
  index = open()
  expect index.changes == 500_001 and everything(edit index) == survivors(500_000, [leaf])

  for number in 0..300_000 {
    if leaf.span.has(detection(number).key) { observe_one(edit index, number) }
  }

  expect everything(edit index) == survivors(500_000, [])
}

test "a night carries on past three damaged leaves, though a periodic checkpoint is due" {
  set_time_limit(120s)
  leaves = save_evening([10, 46, 58])
  for leaf in leaves { Flash.flip_bit(leaf.block, 99_999) }
  var index = open(), spans = List<Span>(), number = 300_000
  while number <= 900_000 {
    {
      if number < 900_000 { observe_one(edit index, number) } else { index.checkpoint() }
      number += 1
    } catch :damaged(block) {
      spans.push(try index.give_up(block))
    }
  }

  expect spans.sorted_by(span => span.first) == leaves.map(leaf => leaf.span)
  index = open()
  expect index.changes == 900_003 and everything(edit index) == survivors(900_000, leaves)
}
