// Keys and their values, in two columns, so that a vector can hold eight of either.

pub data Entry { key: u64, value: u64 }

// The two lists have the same size.
pub data Entries { keys: List<u64> = [], values: List<u64> = [] }

// Some consecutive entries, which are borrowed.
pub data Part { keys: [u64], values: [u64] }

pub fn Entries.with_room(count: Size) -> Entries {
  var entries = Entries {}
  entries.keys.reserve_exact(count)
  entries.values.reserve_exact(count)
  entries
}

pub spec fn Entries.has(self, entry: Entry) -> Bool {
  any i in 0..@keys.size { @keys[i] == entry.key and @values.get(i) == entry.value }
}

pub fn Entries.size(self) -> Size { @keys.size }

pub fn Entries.at(self, index: Size) -> Entry { Entry { key: @keys[index], value: @values[index] } }

pub fn Entries.part(self, start: Size, end: Size) -> Part {
  Part { keys: @keys[start..end], values: @values[start..end] }
}

pub fn Entries.whole(self) -> Part { Part { keys: @keys, values: @values } }

pub fn Entries.push(edit self, entry: Entry) {
  @keys.push(entry.key)
  @values.push(entry.value)
}

pub fn Entries.insert(edit self, index: Size, entry: Entry) {
  @keys.insert(index, entry.key)
  @values.insert(index, entry.value)
}

pub fn Entries.extend(edit self, more: Part) {
  @keys.extend(more.keys)
  @values.extend(more.values)
}

pub fn Entries.remove_range(edit self, start: Size, end: Size) {
  @keys.remove_range(start, end)
  @values.remove_range(start, end)
}

pub fn Part.size(self) -> Size { @keys.size }

pub fn Part.at(self, index: Size) -> Entry { Entry { key: @keys[index], value: @values[index] } }

pub fn Part.part(self, start: Size, end: Size) -> Part {
  Part { keys: @keys[start..end], values: @values[start..end] }
}

pub fn Part.rest(self, start: Size) -> Part { @part(start, @size()) }

pub fn Part.owned(self) -> Entries { Entries { keys: @keys, values: @values } }

pub fn Part.list(self) -> List<Entry> { List.filled_by(@size(), index => @at(index)) }

// Whether each key is above the one before it.
pub simd fn is_rising(keys: [u64]) -> Bool {
  var at: Size = 0, falls = [u64(0); 8]
  while at + 8 < keys.size {
    for k in 0..8 {
      falls[k] |= if keys[at + k] >= keys[at + k + 1] { 1 } else { 0 }
    }

    at += 8
  }

  var any_falls: u64 = 0
  for k in 0..8 { any_falls |= falls[k] }
  for i in at + 1..keys.size {
    any_falls |= if keys[i - 1] >= keys[i] { 1 } else { 0 }
  }

  any_falls == 0
}

pub spec fn keys_rise(keys: [u64]) -> Bool {
  every j in 0..keys.size {
    every i in 0..j { keys[i] < keys[j] }
  }
}

pub fn count_below(keys: [u64], key: u64) -> Size {
  claim result <= keys.size
  claim if keys_rise(keys) {
    every i, each in keys { (i < result) == (each < key) }
  }

  keys.partition_point(each => each < key)
}
