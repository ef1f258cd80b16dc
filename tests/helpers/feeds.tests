// Entries to feed an index: rising keys, and a night's scattered detections.

import ../../asteroid_index { Entry, Index, Options, create }

// Creates an index of the keys from 0 up, each its own value, and makes a checkpoint.
pub fn save_keys(count: Size, options: Options = Options {}) -> Index {
  var index = create(options)
  for key in 0..count { index.insert(u64(key), u64(key)) }
  index.checkpoint()
  index
}

// Each key is its own value.
pub fn entries_between(first: Int, end: Int) -> List<Entry> {
  List.filled_by(end - first, at => Entry { key: u64(first + at), value: u64(first + at) })
}

// Inserts rising keys until the flash is full, and returns how many fitted. Each is its own value
// if none is given.
pub fn fill(edit index: Index, first: Int = 0, value: u64? = none) -> ignorable Size {
  var count: Size = 0
  loop {
    key = u64(first + count)
    index.insert(key, value else key) catch :full { return count }
    count += 1
  }
}

pub fn fill_and_save(edit index: Index, value: u64? = none) -> ignorable Size {
  count = fill(edit index, first: 0, value)
  index.checkpoint()
  count
}

// Its key is scattered, and its value is its number.
pub fn detection(number: Int) -> Entry {
  Entry { key: u64(number) *% 0x9e37_79b9_7f4a_7c15, value: u64(number) }
}

// `extra` is added to its value.
pub fn observe_one(edit index: Index, number: Int, extra: u64 = 0) {
  entry = detection(number)
  index.insert(entry.key, entry.value + extra)
}

pub fn observe(edit index: Index, count: Size, extra: u64 = 0) {
  for number in 0..count { observe_one(edit index, number, extra) }
}

// The first few, in the order of their keys.
pub fn detections(count: Size) -> List<Entry> {
  List.filled_by(count, detection).sorted_by(entry => entry.key)
}
