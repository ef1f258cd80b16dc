// Scattered detections, with row numbers for values.

import ../../asteroid_index { Entry, Index }

fn detection(number: Int, value: Int) -> Entry {
  Entry { key: u64(number) *% 0x9e37_79b9_7f4a_7c15, value: u64(value) }
}

// Each detection's value is its number, plus `extra`.
pub fn observe(edit index: Index, count: Size, extra: Int = 0) {
  for number in 0..count {
    entry = detection(number, number + extra)
    index.insert(entry.key, entry.value)
  }
}

// The first few, in the order of their keys.
pub fn detections(count: Size) -> List<Entry> {
  List.filled_by(count, number => detection(number, number)).sorted_by(entry => entry.key)
}
