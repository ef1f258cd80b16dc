// Merges two sorted batches of entries. Where both have a key, the newer batch's value wins.

import ./entries { Entries, Part, count_below }

pub fn merge(older: Part, newer: Part) -> Entries {
  var merged = Entries.with_room(older.size() + newer.size()), left = older, right = newer
  while not is_lopsided(left, right) {
    decreases left.keys.size + right.keys.size

    (i, j) = merge_by_network(left, right, edit merged)
    (more_i, more_j) = merge_a_few(left.rest(i), right.rest(j), edit merged)
    (left, right) = (left.rest(i + more_i), right.rest(j + more_j))
  }

  merge_runs(left, right, edit merged)
  merged
}

// Whether one batch is so much the smaller that it's quicker to search for each entry's place.
fn is_lopsided(left: Part, right: Part) -> Bool {
  fewer = min(left.size(), right.size())
  fewer <= max(left.size(), right.size()) / if fewer > 16 { 128 } else { 16 }
}

// Copies the entries of each batch in runs, up to the other's next key.
fn merge_runs(older: Part, newer: Part, edit merged: Entries) {
  var i: Size = 0, j: Size = 0
  while i < older.keys.size and j < newer.keys.size {
    decreases older.keys.size - i + newer.keys.size - j

    if older.keys[i] < newer.keys[j] {
      end = i + 1 + count_below(older.keys[i + 1..], newer.keys[j])
      merged.extend(older.part(i, end))
      i = end
    } else if older.keys[i] > newer.keys[j] {
      end = j + 1 + count_below(newer.keys[j + 1..], older.keys[i])
      merged.extend(newer.part(j, end))
      j = end
    } else {
      i += 1
    }
  }

  merged.extend(older.rest(i))
  merged.extend(newer.rest(j))
}

// Gets past what stopped the network. Returns how many entries it took from each batch.
fn merge_a_few(older: Part, newer: Part, edit merged: Entries) -> (Size, Size) {
  var i: Size = 0, j: Size = 0
  for _ in 0..64 {
    if i == older.size() or j == newer.size() { break }
    (left, right) = (older.at(i), newer.at(j))
    merged.keys.push(min(left.key, right.key))
    merged.values.push(if left.key < right.key { left.value } else { right.value })
    i += Int(left.key <= right.key)
    j += Int(right.key <= left.key)
  }

  (i, j)
}

// Sixteen numbers, as two vectors.
type Rows = [[u64; 8]; 2]

// Merges 16 entries at a time with a bitonic network, which has no branches to mispredict. Returns
// how many it took from each batch. The network can't tell which of two equal keys is the newer, so
// it stops short of a key that's in both, or when either batch runs low.
simd fn merge_by_network(left: Part, right: Part, edit merged: Entries) -> (Size, Size) {
  require left.values.size == left.keys.size, right.values.size == right.keys.size

  var i: Size = 0, j: Size = 0
  while i + 16 < left.keys.size and j + 16 < right.keys.size {
    decreases left.keys.size - i + right.keys.size - j

    // Pair the left entries with the right ones in reverse. The lesser of each pair are the least
    // 16 of all, and they rise and then fall.
    var keys = load(left.keys, i), values = load(left.values, i), from_right = 0
    (other_keys, other_values) = (reversed(load(right.keys, j)), reversed(load(right.values, j)))
    for half in 0..2 {
      var swapped: u8 = 0
      for k in 0..8 {
        swapped |= if keys[half][k] > other_keys[half][k] { u8(1) << k } else { 0 }
      }

      from_right += swapped.count_ones()
      for k in 0..8 {
        if keys[half][k] > other_keys[half][k] { values[half][k] = other_values[half][k] }
        keys[half][k] = min(keys[half][k], other_keys[half][k])
      }
    }

    // Ordering the pairs that are 8, 4, 2 and then 1 apart sorts such a sequence. Each interleaving
    // lines up the next pairs, and the fourth puts every entry back in its place.
    for _ in 0..4 {
      order_pairs(edit keys, edit values)
      keys = interleaved(keys)
      values = interleaved(values)
    }

    (next_i, next_j) = (i + 16 - from_right, j + from_right)
    if has_repeat(keys, min(left.keys[next_i], right.keys[next_j])) { break }
    for half in 0..2 {
      merged.keys.extend(keys[half])
      merged.values.extend(values[half])
    }

    (i, j) = (next_i, next_j)
  }

  (i, j)
}

inline fn load(numbers: [u64], start: Size) -> Rows {
  require start + 16 <= numbers.size

  var rows = [[u64(0); 8]; 2]
  for half in 0..2 {
    for k in 0..8 { rows[half][k] = numbers[start + 8 * half + k] }
  }

  rows
}

inline fn reversed(rows: Rows) -> Rows {
  var turned = [[u64(0); 8]; 2]
  for half in 0..2 {
    for k in 0..8 { turned[half][k] = rows[1 - half][7 - k] }
  }

  turned
}

inline fn interleaved(rows: Rows) -> Rows {
  var mixed = [[u64(0); 8]; 2]
  for half in 0..2 {
    for k in 0..8 {
      from = 4 * half + k / 2
      mixed[half][k] = if k % 2 == 0 { rows[0][from] } else { rows[1][from] }
    }
  }

  mixed
}

// Puts the lesser key of each lane in the first row.
inline fn order_pairs(edit keys: Rows, edit values: Rows) {
  for k in 0..8 {
    (upper, lower) = (keys[0][k], keys[1][k])
    (upper_value, lower_value) = (values[0][k], values[1][k])
    keys[0][k] = min(upper, lower)
    keys[1][k] = max(upper, lower)
    values[0][k] = if upper > lower { lower_value } else { upper_value }
    values[1][k] = if upper > lower { upper_value } else { lower_value }
  }
}

// Whether any of these sorted keys equals the one after it.
inline fn has_repeat(keys: Rows, next: u64) -> Bool {
  var after = [[u64(0); 8]; 2], repeats: u8 = 0
  for k in 0..8 {
    after[0][k] = if k < 7 { keys[0][(k + 1) % 8] } else { keys[1][0] }
  }

  for k in 0..8 {
    after[1][k] = if k < 7 { keys[1][(k + 1) % 8] } else { next }
  }

  for half in 0..2 {
    for k in 0..8 {
      repeats |= if keys[half][k] == after[half][k] { u8(1) << k } else { 0 }
    }
  }

  repeats != 0
}
