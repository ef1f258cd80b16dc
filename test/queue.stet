// Works through an index as a queue, by taking its first entry and deleting it. It exits with 1 if
// an answer is wrong, or that takes too long.

import asteroid_index { Entry, Index, create }
import asteroid_index/flash { Flash, Geometry }
import asteroid_index/simulated_flash { Chip }

const time_limit = 5s
const last_key = u64.max_value()

fn detection(number: Int) -> Entry {
  Entry { key: u64(number) *% 0x9e37_79b9_7f4a_7c15, value: u64(number) }
}

fn save_detections(count: Size) -> Index {
  var index = create()
  for number in 0..count {
    entry = detection(number)
    index.insert(entry.key, entry.value)
  }

  index.checkpoint()
  index
}

fn drains_a_night() -> Bool {
  var index = save_detections(2_000_000), key: u64 = 0
  start = Clock.monotonic()
  for done in 0..30_000 {
    key = index.scan(0, last_key, limit: 1)[0].key
    index.delete_range(key, key)
    if Clock.monotonic() - start > time_limit {
      Console.print("A night: only {done} entries in {time_limit}")
      return false
    }
  }

  Console.print("A night: {(Clock.monotonic() - start).ms()} ms")
  (left, next) = (index.scan(0, last_key).size, index.scan(0, last_key, limit: 1))
  index.insert(0, 7)
  key == 276_703_265_192_226_641
    and left == 1_970_000
    and next == [Entry { key: 276_709_392_966_852_466, value: 1_913_898 }]
    and index.scan(0, last_key, limit: 1) == [Entry { key: 0, value: 7 }]
}

// Each of these takes four times as many entries, within the same limit. A lane is an equal share
// of the keys, which is a queue of its own. `refills` has a new entry arrive for each that's taken.
table Load         | saved: Size | lanes: Size | batch: Size | refills: Bool | per_checkpoint: Size {
  longer           | 2_000_000   | 1           | 1           | false         | 250_000
  to_the_end       | 120_000     | 1           | 1           | false         | 250_000
  in_batches       | 2_000_000   | 1           | 3           | false         | 250_000
  refilled         | 200_000     | 1           | 1           | true          | 250_000
  short            | 100         | 1           | 1           | true          | 250_000
  a_few_lanes      | 2_000_000   | 4           | 1           | false         | 250_000
  many_lanes       | 2_000_000   | 200         | 1           | false         | 250_000
  with_checkpoints | 2_000_000   | 1           | 1           | true          | 20
}

const taken_per_load = 120_000

fn is_lower(a: u64, b: u64) -> Bool { a < b }

// Returns whether it was in time, and agreed with a plain heap for each lane.
fn Load.run(self) -> Bool {
  var index = save_detections(@saved), heaps = List.filled(@lanes, Heap<u64>())
  width = last_key / u64(@lanes)
  for key in List.filled_by(@saved, number => detection(number).key) {
    heaps[Int(key / width)].push(key, is_lower)
  }

  start = Clock.monotonic()
  for done in 0..taken_per_load by @batch {
    lane = done / @batch % @lanes
    keys = index.scan(u64(lane) * width, last_key, limit: @batch).map(entry => entry.key)
    is_right = keys == List.filled_by(@batch, _ => heaps[lane].pop(is_lower) else 0)
    if not is_right or Clock.monotonic() - start > time_limit {
      Console.print(
        "{@name}: {if is_right { "out of time" } else { "WRONG" }} after {done} entries"
      )
      return false
    }

    if @refills {
      entry = detection(@saved + done)
      index.insert(entry.key, entry.value)
      heaps[Int(entry.key / width)].push(entry.key, is_lower)
    }

    for key in keys { index.delete_range(key, key) }
    if done % @per_checkpoint == 0 { index.checkpoint() }
  }

  Console.print("{@name}: {(Clock.monotonic() - start).ms()} ms")
  true
}

fn main() -> u8 {
  geometry = Geometry { blocks: 1024 }
  var passes = with Flash = Chip.new(geometry) { drains_a_night() }
  for load in Load.all {
    if not (with Flash = Chip.new(geometry) { load.run() }) { passes = false }
  }

  if passes { 0 } else { 1 }
}
