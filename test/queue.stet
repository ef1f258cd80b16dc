// Works through an index as a queue, by taking its first entry and deleting it. It exits with 1 if
// an answer is wrong, or that takes too long.

import asteroid_index { Entry, Index, create }
import asteroid_index/flash { Flash, Geometry }
import asteroid_index/simulated_flash { Chip }

const time_limit = 5s
const last_key = u64.max_value()

fn detection(number: Int) -> Entry {
  Entry { key: u64(number) *% 0x9e37_79b9_7f4a_7c15, value: u64(number) }
}

fn save_detections(count: Size) -> Index {
  var index = create()
  for number in 0..count {
    entry = detection(number)
    index.insert(entry.key, entry.value)
  }

  index.checkpoint()
  index
}

fn drains_a_night() -> Bool {
  var index = save_detections(2_000_000), key: u64 = 0
  start = Clock.monotonic()
  for done in 0..30_000 {
    key = index.scan(0, last_key, limit: 1)[0].key
    index.delete_range(key, key)
    if Clock.monotonic() - start > time_limit {
      Console.print("A night: only {done} entries in {time_limit}")
      return false
    }
  }

  Console.print("A night: {(Clock.monotonic() - start).ms()} ms")
  (left, next) = (index.scan(0, last_key).size, index.scan(0, last_key, limit: 1))
  index.insert(0, 7)
  key == 276_703_265_192_226_641
    and left == 1_970_000
    and next == [Entry { key: 276_709_392_966_852_466, value: 1_913_898 }]
    and index.scan(0, last_key, limit: 1) == [Entry { key: 0, value: 7 }]
}

fn main() -> u8 {
  var chip = Chip.new(Geometry { blocks: 1024 })
  if with Flash = edit chip { drains_a_night() } { 0 } else { 1 }
}
