// The first version of this package wrote golden/first_format.pages, by making the first 3,500
// changes of the feed below. It holds each page of that checkpoint, after a byte for its block's
// number and one for its own.

import splitmix
import ../asteroid_index { create, open }
import ../flash { Flash, Geometry }
import ../simulated_flash { Chip }
import ./helpers/model { Change, Model, apply, everything }

const pages: [u8] = embed "golden/first_format.pages"

with Flash = Chip.new(Geometry { blocks: 256, page_size: 128, pages_per_block: 32 })

fn feed(start: Size, end: Size) -> List<Change> {
  var changes = List<Change>()
  for number in start..end {
    changes.push(:insert(splitmix.mix(u64(number)), u64(number)))
    if number % 250 == 249 {
      first = splitmix.mix(~u64(number)) / 2
      changes.push(:delete(first, first + (1 << 57)))
    }
  }

  changes
}

test "an index that the first version wrote opens, and takes more changes" {
  set_time_limit(120s)
  for page in pages.chunks(130) { Flash.program(page[0], page[1], page[2..]) }
  expect create() fails :already_exists

  var index = open(), model = Model {}
  for change in feed(0, 3500) { model.apply(change) }
  expect index.changes == 3514 and index.stats().levels == 3
  expect everything(edit index) == model.entries

  for change in feed(3500, 4500) {
    apply(edit index, change)
    model.apply(change)
  }

  index.checkpoint()
  index = open()
  for entry in model.entries { expect index.get(entry.key) == entry.value }
  expect everything(edit index) == model.entries
}
