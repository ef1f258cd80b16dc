// A checkpoint that succeeds can be opened, whichever bits had flipped before it.

import ../asteroid_index { Entry, Index, Span, create, open }
import ../flash { Flash, Geometry }
import ../simulated_flash { Chip }
import ./model { everything }

// Each key is its own value.
fn entries_between(first: Int, end: Int) -> List<Entry> {
  List.filled_by(end - first, at => Entry { key: u64(first + at), value: u64(first + at) })
}

fn save_keys(count: Size) -> Index {
  var index = create()
  for key in 0..count { index.insert(u64(key), u64(key)) }
  index.checkpoint()
  index
}

test "a checkpoint names a damaged outline that no change has needed" {
  set_time_limit(120s)
  with Flash = Chip.new(Geometry { blocks: 1024 }) {
    _ = save_keys(500_000)
    var index = open(), spans = List<Span>(), key: u64 = 500_000
    Flash.flip_bit(23, 200)
    while key <= 1_500_000 {
      {
        if key < 1_500_000 { index.insert(key, key) } else { index.checkpoint() }
        key += 1
      } catch :damaged(block) {
        expect index.durable_changes == 500_000
        spans.push(try index.give_up(block))
      }
    }

    index = open()
    expect spans == [Span { first: 0, last: 80_389 }]
    expect everything(edit index) == entries_between(80_390, 1_500_000)
  }
}

test "a checkpoint with nothing new writes a damaged root afresh" {
  with Flash = Chip.new(Geometry { blocks: 256 }) {
    var index = save_keys(100_000)
    (erases, bytes) = (Flash.erase_counts(), Flash.bytes_programmed)
    index.checkpoint()
    expect Flash.erase_counts() == erases and Flash.bytes_programmed == bytes

    Flash.flip_bit(15, 80)
    index.checkpoint()
    index = open()
    expect index.changes == 100_000 and everything(edit index) == entries_between(0, 100_000)
  }
}
