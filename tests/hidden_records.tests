// Old records in listed blocks that can't be read during `create`, and later can.

import random
import ../asteroid_index { Entry, Options, create, open }
import ../flash { Flash, Geometry }
import ../tree/record
import ./helpers/faulty_chip { faulty_chip }
import ./helpers/model { everything, tiny_blocks }
import ./helpers/saved_tree { last_checkpoint }

with Flash = faulty_chip(Geometry { blocks: 64 })

fn has_record(block: Size) -> Bool {
  var page = [u8(0); 128]
  Flash.read(block, 384, edit page)
  record.decode(page) is not none
}

test "a record that wouldn't erase doesn't win over a plain create's checkpoint" {
  var index = create()
  for key in 0..10 {
    index.insert(u64(key), 1)
    index.checkpoint()
  }

  expect last_checkpoint()?.block == 11
  Flash.chip.make_bad(11, tear: :not_begun)
  for block in 0..64 {
    Flash.erase(block) catch _ { expect block == 11 }
  }

  Flash.unreadable = [11]
  index = create(bad_blocks: [11])
  index.insert(500, 50)
  index.checkpoint()

  Flash.unreadable = []
  index = open()
  expect everything(edit index) == [Entry { key: 500, value: 50 }]
  expect index.changes == 1 and index.bad_blocks() == [11]
}

test "a plain create goes ahead if every record is hidden, and those don't come back" {
  var index = create()
  index.insert(1, 10)
  index.checkpoint()

  Flash.unreadable = [1, 2]
  _ = create(bad_blocks: [1, 2])

  Flash.unreadable = []
  index = open()
  expect everything(edit index).is_empty() and index.changes == 0 and index.bad_blocks() == [1, 2]
}

test "whichever records are hidden, open gives the index that was created last" (seed: u16) {
  var rng = random.new(seed)
  with Flash = faulty_chip(tiny_blocks(46)) {
    // Each season's list has those of the seasons before it.
    var listed = List.filled_by(rng.below(3), at => Size(45 - at))
    for season in 0..3 {
      records = List.filled_by(46, block => Size(block)).filter(block => has_record(block))
      hidden = if rng.chance(0.7) { copy records } else { records.filter(_ => rng.chance(0.5)) }
      for block in hidden { listed.push_unique(block) }

      // Only `replace` goes ahead if a record can be read.
      Flash.unreadable = listed
      replace = hidden != records or rng.chance(0.3)
      var index = create(Options { checkpoint_every: 1 }, listed, replace)
      count = rng.below(6)
      for key in 0..count { index.insert(u64(key), u64(season)) }
      index.checkpoint()

      Flash.unreadable = []
      index = open()
      expect everything(edit index).map(entry => entry.value) == List.filled(count, u64(season))
      expect index.changes == count and index.bad_blocks() == listed.sorted()
    }
  }
}

test "hidden records don't bring a replaced index back" {
  with Flash = faulty_chip(tiny_blocks(40)) {
    // This may hide every record, and the old index may itself have started from a high number.
    Flash.unreadable = [39]
    var index = create(bad_blocks: [39], replace: each(false, true)), records = List<Size>()
    for key in 0..6 {
      index.checkpoint()
      records.push((try last_checkpoint()).block)
      index.insert(u64(key), 1)
    }

    Flash.unreadable.extend(records[each(0..records.size)..])
    listed = copy Flash.unreadable
    _ = create(bad_blocks: listed, replace: true)

    Flash.unreadable = []
    index = open()
    expect everything(edit index).is_empty() and index.changes == 0
  }
}
