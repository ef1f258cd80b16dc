// A node whose block can't be read for a while.

import ../asteroid_index { create, open }
import ../flash { Flash, Geometry }
import ./aging { aging }
import ./model { everything }
import ./night { detections, observe }

fn key_of(number: Int) -> u64 { u64(number) *% 0x9e37_79b9_7f4a_7c15 }

test "retrying past an unreadable leaf writes nothing, and carries on once it reads again" {
  set_time_limit(120s)
  with Flash = aging(Geometry { blocks: 1024 }) {
    var index = create()
    observe(edit index, 500_000)
    index.checkpoint()
    index = open()
    Flash.unreadable = [14]
    for number in 500_000..750_000 { index.insert(key_of(number), u64(number)) }
    expect index.insert(key_of(750_000), 750_000) fails :flash_fault

    writes = Flash.writes
    for _ in 0..1000 {
      expect index.insert(key_of(750_000), 750_000) fails :flash_fault
      expect Flash.writes == writes
    }

    expect index.checkpoint() fails :flash_fault
    expect Flash.writes == writes

    Flash.unreadable = []
    index.insert(key_of(750_000), 750_000)
    index.checkpoint()
    index = open()
    expect everything(edit index) == detections(750_001) and index.bad_blocks().is_empty()
  }
}
