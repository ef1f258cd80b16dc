// Whole nights on a chip of the default geometry, with a bit flipped in some of their leaves.

import ../asteroid_index { Entry, Index, create, open }
import ../flash { Flash, Geometry }
import ../simulated_flash { Chip }

fn detection(number: Int) -> Entry {
  Entry { key: u64(number) *% 0x9e37_79b9_7f4a_7c15, value: u64(number) }
}

fn observe(edit index: Index, number: Int) {
  entry = detection(number)
  index.insert(entry.key, entry.value)
}

// Its last checkpoint has the first 300,000 detections.
fn chip_with_damage(blocks: [Size]) -> Chip {
  var chip = Chip.new(Geometry { blocks: 1024 })
  with Flash = edit chip {
    var index = create()
    for number in 0..300_000 { observe(edit index, number) }
    index.checkpoint()
  }

  for block in blocks { chip.flip_bit(block, 99_999) }
  chip
}

test "retrying a checkpoint that a damaged leaf stops doesn't wear the flash" {
  set_time_limit(120s)
  with Flash = chip_with_damage([10]) {
    var index = open()
    for number in 300_000..500_000 { observe(edit index, number) }
    expect index.checkpoint() fails :damaged(10)

    erased = Flash.erase_counts().sum()
    for _ in 0..100 { expect index.checkpoint() fails :damaged(10) }
    expect Flash.erase_counts().sum() - erased < 10
  }
}
