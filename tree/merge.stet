// Merges two sorted batches of entries. Where both have a key, the newer batch's value wins.

part proofs/merge

import ./entries { Entries, Entry, Part, count_below }

pub fn merge(older: Part, newer: Part) -> Entries {
  proved require older.is_in_order() and newer.is_in_order()
  claim result.is_in_order()
  claim every entry: Entry {
    result.has(entry) == (newer.has(entry) or (older.has(entry) and not newer.keys.has(entry.key)))
  }

  var merged = Entries.with_room(older.size() + newer.size()), i: Size = 0, j: Size = 0
  while not is_lopsided(older.size() - i, newer.size() - j) {
    // Each of the three ways of merging keeps this, so they can take turns.
    invariant is_merged(older, i, newer, j, merged)

    (i, j) = merge_by_network(older, i, newer, j, edit merged)
    (i, j) = merge_a_few(older, i, newer, j, edit merged)
  }

  merge_runs(older, i, newer, j, edit merged)
  merged
}

// Whether `merged` is what the first i older entries and the first j newer ones come to, and the
// others all belong after it.
spec fn is_merged(older: Part, i: Int, newer: Part, j: Int, merged: Entries) -> Bool {
  older.is_in_order()
    and newer.is_in_order()
    and merged.is_in_order()
    and 0 <= i <= older.keys.size
    and 0 <= j <= newer.keys.size
    and (i == older.keys.size or j == 0 or newer.keys[j - 1] < older.keys[i])
    and (i == older.keys.size or every key in merged.keys { key < older.keys[i] })
    and (j == newer.keys.size or every key in merged.keys { key < newer.keys[j] })
    and every entry: Entry {
      merged.has(entry)
        == (newer.has_between(0, j, entry)
          or (older.has_between(0, i, entry) and not newer.keys.has(entry.key)))
    }
}

// Whether one batch is so much the smaller that it's quicker to search for each entry's place.
fn is_lopsided(left: Size, right: Size) -> Bool {
  fewer = min(left, right)
  fewer <= max(left, right) / if fewer > 16 { 128 } else { 16 }
}

// Copies the rest of each batch in runs, up to the other's next key.
fn merge_runs(
  older: Part,
  older_start: Size,
  newer: Part,
  newer_start: Size,
  edit merged: Entries,
) {
  proved require is_merged(older, older_start, newer, newer_start, merged)
  claim is_merged(older, older.keys.size, newer, newer.keys.size, merged)

  var i = older_start, j = newer_start
  while i < older.keys.size and j < newer.keys.size {
    invariant is_merged(older, i, newer, j, merged)
    decreases older.keys.size - i + newer.keys.size - j

    if older.keys[i] < newer.keys[j] {
      end = i + 1 + count_below(older.keys[i + 1..], newer.keys[j])
      merged.add_run(older, i, end)
      i = end
    } else if older.keys[i] > newer.keys[j] {
      end = j + 1 + count_below(newer.keys[j + 1..], older.keys[i])
      merged.add_run(newer, j, end)
      j = end
    } else {
      i += 1
    }
  }

  merged.add_run(older, i, older.size())
  merged.add_run(newer, j, newer.size())
}

// Gets past what stopped the network. Returns how far it got in each batch.
fn merge_a_few(
  older: Part,
  older_start: Size,
  newer: Part,
  newer_start: Size,
  edit merged: Entries,
) -> (Size, Size) {
  proved require is_merged(older, older_start, newer, newer_start, merged)
  claim is_merged(older, result.0, newer, result.1, merged)

  var i = older_start, j = newer_start
  for _ in 0..64 {
    if i == older.size() or j == newer.size() { break }
    (left, right) = (older.at(i), newer.at(j))
    merged.push(Entry {
      key: min(left.key, right.key),
      value: if left.key < right.key { left.value } else { right.value },
    })

    i += Int(left.key <= right.key)
    j += Int(right.key <= left.key)
  }

  (i, j)
}

// Sixteen numbers, as two vectors.
type Rows = [[u64; 8]; 2]

// Merges 16 entries at a time with a bitonic network, which has no branches to mispredict. Returns
// how far it got in each batch. The network can't tell which of two equal keys is the newer, so it
// stops short of a key that's in both, or when either batch runs low.
simd fn merge_by_network(
  older: Part,
  older_start: Size,
  newer: Part,
  newer_start: Size,
  edit merged: Entries,
) -> (Size, Size) {
  require older.values.size == older.keys.size, newer.values.size == newer.keys.size
  proved require is_merged(older, older_start, newer, newer_start, merged)
  claim is_merged(older, result.0, newer, result.1, merged)

  var i = older_start, j = newer_start
  while i + 16 < older.keys.size and j + 16 < newer.keys.size {
    invariant is_merged(older, i, newer, j, merged)
    decreases older.keys.size - i + newer.keys.size - j

    // Pair the older entries with the newer ones in reverse. The lesser of each pair are the least
    // 16 of all, and they rise and then fall.
    var keys = load(older.keys, i), values = load(older.values, i)
    (other_keys, other_values) = (reversed(load(newer.keys, j)), reversed(load(newer.values, j)))
    from_newer = keep_lesser(edit keys, edit values, other_keys, other_values)
    (next_i, next_j) = (i + 16 - from_newer, j + from_newer)
    proof lesser_are_least(older, i, newer, j, from_newer, keys, values)

    sort_hill(edit keys, edit values)
    if has_repeat(keys, min(older.keys[next_i], newer.keys[next_j])) { break }
    prove every m in 0..16 {
      every n in 0..m { lane(keys, n) < lane(keys, m) }
    }

    prove lanes_have(keys, values, Entry { key: lane(keys, 15), value: lane(values, 15) })

    spec before = merged
    append(keys, values, edit merged)
    proof merges_on(older, i, next_i, newer, j, next_j, before, keys, values, merged)
    (i, j) = (next_i, next_j)
  }

  (i, j)
}

// Keeps the entry with the lesser key in each lane, and returns how many of the others it took.
inline fn keep_lesser(
  edit keys: Rows,
  edit values: Rows,
  other_keys: Rows,
  other_values: Rows,
) -> Int {
  claim every n in 0..16 {
    lane(keys, n) == min(lane(old keys, n), lane(other_keys, n))
      and lane(values, n)
        == if lane(old keys, n) > lane(other_keys, n) {
          lane(other_values, n)
        } else {
          lane(old values, n)
        }
  }

  claim 0 <= result <= 16
  claim if every n in 1..16 {
    lane(old keys, n - 1) < lane(old keys, n) and lane(other_keys, n - 1) > lane(other_keys, n)
  } {
    every n in 0..16 {
      (lane(old keys, n) > lane(other_keys, n)) == (n >= 16 - result)
    }
  }

  var taken = 0
  for half in 0..2 {
    var swapped: u8 = 0
    for k in 0..8 {
      swapped |= if keys[half][k] > other_keys[half][k] { u8(1) << k } else { 0 }
    }

    taken += swapped.count_ones()
    for k in 0..8 {
      if keys[half][k] > other_keys[half][k] { values[half][k] = other_values[half][k] }
      keys[half][k] = min(keys[half][k], other_keys[half][k])
    }
  }

  taken
}

inline fn append(keys: Rows, values: Rows, edit merged: Entries) {
  proved require merged.keys.size == merged.values.size
  claim is_appended(old merged, keys, values, merged)

  merged.keys.extend(keys[0])
  merged.keys.extend(keys[1])
  merged.values.extend(values[0])
  merged.values.extend(values[1])
}

// Ordering the pairs that are 8, 4, 2 and then 1 apart sorts keys that rise and then fall. Each
// interleaving lines up the next pairs, and the fourth puts every entry back in its place.
inline fn sort_hill(edit keys: Rows, edit values: Rows) {
  claim if is_hill(old keys) {
    every n in 1..16 { lane(keys, n - 1) <= lane(keys, n) }
  }

  claim every entry: Entry {
    lanes_have(keys, values, entry) == lanes_have(old keys, old values, entry)
  }

  claim if lanes_differ(keys) { lanes_differ(old keys) }

  spec start = keys
  exchange(edit keys, edit values)
  spec first = keys
  exchange(edit keys, edit values)
  spec second = keys
  exchange(edit keys, edit values)
  spec third = keys
  exchange(edit keys, edit values)
  proof four_exchanges_sort(start, first, second, third, keys)
}

// One layer of the network. It loses no entry, so a key that's there twice stays there twice.
inline fn exchange(edit keys: Rows, edit values: Rows) {
  claim is_exchanged(old keys, keys)
  claim every entry: Entry {
    lanes_have(keys, values, entry) == lanes_have(old keys, old values, entry)
  }

  claim if lanes_differ(keys) { lanes_differ(old keys) }

  order_pairs(edit keys, edit values)
  keys = interleaved(keys)
  values = interleaved(values)
}

inline fn load(numbers: [u64], start: Size) -> Rows {
  require start + 16 <= numbers.size
  claim every n in 0..16 { lane(result, n) == numbers[start + n] }

  var rows = [[u64(0); 8]; 2]
  for half in 0..2 {
    for k in 0..8 { rows[half][k] = numbers[start + 8 * half + k] }
  }

  rows
}

inline fn reversed(rows: Rows) -> Rows {
  claim every n in 0..16 { lane(result, n) == lane(rows, 15 - n) }

  var turned = [[u64(0); 8]; 2]
  for half in 0..2 {
    for k in 0..8 { turned[half][k] = rows[1 - half][7 - k] }
  }

  turned
}

inline fn interleaved(rows: Rows) -> Rows {
  claim every k in 0..8 {
    lane(result, 2 * k) == rows[0][k] and lane(result, 2 * k + 1) == rows[1][k]
  }

  var mixed = [[u64(0); 8]; 2]
  for half in 0..2 {
    for k in 0..8 {
      from = 4 * half + k / 2
      mixed[half][k] = if k % 2 == 0 { rows[0][from] } else { rows[1][from] }
    }
  }

  mixed
}

// Puts the lesser key of each lane in the first row.
inline fn order_pairs(edit keys: Rows, edit values: Rows) {
  claim every entry: Entry {
    lanes_have(keys, values, entry) == lanes_have(old keys, old values, entry)
  }

  claim if lanes_differ(keys) { lanes_differ(old keys) }

  for k in 0..8 {
    (upper, lower) = (keys[0][k], keys[1][k])
    (upper_value, lower_value) = (values[0][k], values[1][k])
    keys[0][k] = min(upper, lower)
    keys[1][k] = max(upper, lower)
    values[0][k] = if upper > lower { lower_value } else { upper_value }
    values[1][k] = if upper > lower { upper_value } else { lower_value }
  }
}

// Whether any of these sorted keys equals the one after it.
inline fn has_repeat(keys: Rows, next: u64) -> Bool {
  claim if not result {
    lane(keys, 15) != next and every n in 1..16 { lane(keys, n - 1) != lane(keys, n) }
  }

  var after = [[u64(0); 8]; 2], repeats: u8 = 0
  for k in 0..8 {
    after[0][k] = if k < 7 { keys[0][(k + 1) % 8] } else { keys[1][0] }
  }

  for k in 0..8 {
    after[1][k] = if k < 7 { keys[1][(k + 1) % 8] } else { next }
  }

  for half in 0..2 {
    for k in 0..8 {
      repeats |= if keys[half][k] == after[half][k] { u8(1) << k } else { 0 }
    }
  }

  repeats != 0
}
