// Keys and their values, in two columns, so that a vector can hold eight of either.

pub data Entry { key: u64, value: u64 }

// The two lists have the same size.
pub data Entries { keys: List<u64> = [], values: List<u64> = [] }

// Some consecutive entries, which are borrowed.
pub data Part { keys: [u64], values: [u64] }

pub fn Entries.with_room(count: Size) -> Entries {
  claim result.keys.is_empty() and result.values.is_empty()

  var entries = Entries {}
  entries.keys.reserve_exact(count)
  entries.values.reserve_exact(count)
  entries
}

pub spec fn Entries.has(self, entry: Entry) -> Bool {
  any i in 0..@keys.size { @keys[i] == entry.key and @values.get(i) == entry.value }
}

pub spec fn Entries.is_in_order(self) -> Bool { @keys.size == @values.size and keys_rise(@keys) }

pub fn Entries.size(self) -> Size { @keys.size }

pub fn Entries.at(self, index: Size) -> Entry { Entry { key: @keys[index], value: @values[index] } }

pub fn Entries.part(self, start: Size, end: Size) -> Part {
  Part { keys: @keys[start..end], values: @values[start..end] }
}

pub fn Entries.whole(self) -> Part { Part { keys: @keys, values: @values } }

pub inline fn Entries.push(edit self, entry: Entry) {
  claim @keys == old @keys + [entry.key] and @values == old @values + [entry.value]
  claim if old @keys.size == old @values.size {
    every other: Entry { @has(other) == (other == entry or (old self).has(other)) }
  }

  @keys.push(entry.key)
  @values.push(entry.value)
}

pub fn Entries.insert(edit self, index: Size, entry: Entry) {
  @keys.insert(index, entry.key)
  @values.insert(index, entry.value)
}

// Appends a part's entries from `start` up to `end`.
pub fn Entries.add_run(edit self, more: Part, start: Size, end: Size) {
  claim @keys == old @keys + more.keys[start..end]
    and @values == old @values + more.values[start..end]
  claim if old @keys.size == old @values.size {
    every entry: Entry {
      @has(entry) == ((old self).has(entry) or more.has_between(start, end, entry))
    }
  }

  @keys.extend(more.keys[start..end])
  @values.extend(more.values[start..end])
}

pub fn Entries.remove_range(edit self, start: Size, end: Size) {
  @keys.remove_range(start, end)
  @values.remove_range(start, end)
}

// Whether an entry is at one of the positions from `start` up to `end`.
pub spec fn Part.has_between(self, start: Int, end: Int, entry: Entry) -> Bool {
  any i in 0..@keys.size {
    start <= i < end and @keys[i] == entry.key and @values.get(i) == entry.value
  }
}

pub spec fn Part.has(self, entry: Entry) -> Bool { @has_between(0, @keys.size, entry) }

pub spec fn Part.is_in_order(self) -> Bool { @keys.size == @values.size and keys_rise(@keys) }

pub fn Part.size(self) -> Size { @keys.size }

pub fn Part.at(self, index: Size) -> Entry { Entry { key: @keys[index], value: @values[index] } }

pub fn Part.part(self, start: Size, end: Size) -> Part {
  Part { keys: @keys[start..end], values: @values[start..end] }
}

pub fn Part.owned(self) -> Entries { Entries { keys: @keys, values: @values } }

pub fn Part.list(self) -> List<Entry> { List.filled_by(@size(), index => @at(index)) }

// Whether each key is above the one before it.
pub simd fn is_rising(keys: [u64]) -> Bool {
  claim result == keys_rise(keys)

  var at: Size = 0, falls = [u64(0); 8]
  while at + 8 < keys.size {
    invariant (every k in 0..8 { falls[k] == 0 }) == keys_rise_until(keys, at + 1)

    for k in 0..8 {
      falls[k] |= if keys[at + k] >= keys[at + k + 1] { 1 } else { 0 }
    }

    at += 8
  }

  var any_falls: u64 = 0
  for k in 0..8 { any_falls |= falls[k] }
  prove (any_falls == 0) == every k in 0..8 { falls[k] == 0 }
  for i in at + 1..keys.size {
    invariant (any_falls == 0) == keys_rise_until(keys, i)

    any_falls |= if keys[i - 1] >= keys[i] { 1 } else { 0 }
  }

  any_falls == 0
}

spec fn keys_rise_until(keys: [u64], end: Int) -> Bool {
  every i in 1..keys.size { i >= end or keys[i - 1] < keys[i] }
}

pub proof fn neighbors_decide_order(keys: [u64]) {
  claim keys_rise(keys) == every i in 1..keys.size { keys[i - 1] < keys[i] }
}

pub spec fn keys_rise(keys: [u64]) -> Bool {
  every j in 0..keys.size {
    every i in 0..j { keys[i] < keys[j] }
  }
}

// How many of some rising keys are below a bound.
pub spec fn rank(keys: [u64], bound: Int) -> Int {
  opaque

  claim 0 <= result <= keys.size
  claim (result == 0 or keys[result - 1] < bound) and (result == keys.size or keys[result] >= bound)
  claim if keys_rise(keys) {
    every i, key in keys { (i < result) == (key < bound) }
  }

  keys.find_where(key => key >= bound) else keys.size
}

pub fn count_below(keys: [u64], key: u64) -> Size {
  claim result <= keys.size
  claim if keys_rise(keys) {
    every i, each in keys { (i < result) == (each < key) }
  }

  keys.partition_point(each => each < key)
}
