// Why the network in merge.stet merges.

part of merge

// Numbers the lanes of both rows from 0 to 15.
spec fn lane(rows: Rows, n: Int) -> u64 {
  require 0 <= n < 16

  if n < 8 { rows[0][n] } else { rows[1][n - 8] }
}

spec fn lanes_have(keys: Rows, values: Rows, entry: Entry) -> Bool {
  any n in 0..16 {
    lane(keys, n) == entry.key and lane(values, n) == entry.value
  }
}

spec fn lanes_differ(keys: Rows) -> Bool {
  every m in 0..16 {
    every n in 0..m { lane(keys, n) != lane(keys, m) }
  }
}

// Whether the keys rise and then fall.
spec fn is_hill(keys: Rows) -> Bool {
  any top in 0..=16 {
    every n in 1..16 {
      n == top
        or if n < top {
          lane(keys, n - 1) <= lane(keys, n)
        } else {
          lane(keys, n - 1) >= lane(keys, n)
        }
    }
  }
}

spec fn is_exchanged(before: Rows, after: Rows) -> Bool {
  every k in 0..8 {
    lane(after, 2 * k) == min(before[0][k], before[1][k])
      and lane(after, 2 * k + 1) == max(before[0][k], before[1][k])
  }
}

spec fn is_appended(before: Entries, keys: Rows, values: Rows, after: Entries) -> Bool {
  after.keys.size == before.keys.size + 16
    and after.values.size == after.keys.size
    and (every at, key in after.keys {
      key == if at < before.keys.size { before.keys[at] } else { lane(keys, at - before.keys.size) }
    })
    and every entry: Entry {
      after.has(entry) == (before.has(entry) or lanes_have(keys, values, entry))
    }
}

// What `keep_lesser` leaves is the next `16 - taken` older entries and the next `taken` newer ones.
proof fn lesser_are_least(
  older: Part,
  i: Int,
  newer: Part,
  j: Int,
  taken: Int,
  keys: Rows,
  values: Rows,
) {
  require older.is_in_order() and newer.is_in_order() and 0 <= taken <= 16
  require 0 <= i and i + 16 < older.keys.size and 0 <= j and j + 16 < newer.keys.size
  require every n in 0..16 {
    if n < 16 - taken {
      lane(keys, n) == older.keys[i + n]
        and lane(values, n) == older.values[i + n]
        and older.keys[i + n] <= newer.keys[j + 15 - n]
    } else {
      lane(keys, n) == newer.keys[j + 15 - n]
        and lane(values, n) == newer.values[j + 15 - n]
        and older.keys[i + n] > newer.keys[j + 15 - n]
    }
  }

  claim is_hill(keys)
  claim every entry: Entry {
    lanes_have(keys, values, entry)
      == (older.has_between(i, i + 16 - taken, entry) or newer.has_between(j, j + taken, entry))
  }

  claim every n in 0..16 {
    lane(keys, n) <= older.keys[i + 16 - taken] and lane(keys, n) <= newer.keys[j + taken]
  }

  claim if lanes_differ(keys) {
    every p in i..i + 16 - taken {
      every q in j..j + taken { older.keys[p] != newer.keys[q] }
    }
  }
}

// Once those are in order with no key repeated, they can be appended.
proof fn merges_on(
  older: Part,
  i: Int,
  next_i: Int,
  newer: Part,
  j: Int,
  next_j: Int,
  before: Entries,
  keys: Rows,
  values: Rows,
  after: Entries,
) {
  require is_merged(older, i, newer, j, before)
  require i <= next_i < older.keys.size and j <= next_j < newer.keys.size
  require every entry: Entry {
    lanes_have(keys, values, entry)
      == (older.has_between(i, next_i, entry) or newer.has_between(j, next_j, entry))
  }

  require every p in i..next_i {
    every q in j..next_j { older.keys[p] != newer.keys[q] }
  }

  require every m in 0..16 {
    every n in 0..m { lane(keys, n) < lane(keys, m) }
  }

  require lane(keys, 15) < min(older.keys[next_i], newer.keys[next_j])
  require is_appended(before, keys, values, after)
  claim is_merged(older, next_i, newer, next_j, after)

  prove lanes_have(keys, values, Entry { key: lane(keys, 0), value: lane(values, 0) })

  prove every q in j..next_j { newer.keys[q] <= lane(keys, 15) } by {
    prove lanes_have(keys, values, Entry { key: newer.keys[q], value: newer.values[q] })
  }
}

// By the zero-one principle: keys are in order if those that reach any one threshold come last, and
// the network moves those flags just as it moves the keys.
proof fn four_exchanges_sort(a: Rows, b: Rows, c: Rows, d: Rows, e: Rows) {
  require is_exchanged(a, b) and is_exchanged(b, c) and is_exchanged(c, d) and is_exchanged(d, e)
  claim if is_hill(a) {
    every n in 1..16 { lane(e, n - 1) <= lane(e, n) }
  }

  if is_hill(a) {
    prove every n in 1..16 { lane(e, n - 1) <= lane(e, n) } by {
      keeps_threshold(a, b, c, d, e, lane(e, n - 1))
    }
  }
}

proof fn keeps_threshold(a: Rows, b: Rows, c: Rows, d: Rows, e: Rows, least: u64) {
  require is_exchanged(a, b) and is_exchanged(b, c) and is_exchanged(c, d) and is_exchanged(d, e)
  require is_hill(a)
  claim every n in 1..16 { lane(e, n - 1) < least or lane(e, n) >= least }

  flags_sort(flags(a, least), flags(b, least), flags(c, least), flags(d, least), flags(e, least))
}

spec fn flags(keys: Rows, least: u64) -> [Bool] {
  opaque

  claim result.size == 16 and every n in 0..16 { result[n] == (lane(keys, n) >= least) }

  range_list(0, 16).map(n => lane(keys, n) >= least)
}

spec fn are_exchanged(before: [Bool], after: [Bool]) -> Bool {
  before.size == 16 and after.size == 16 and every k in 0..8 {
    after[2 * k] == (before[k] and before[k + 8])
      and after[2 * k + 1] == (before[k] or before[k + 8])
  }
}

proof fn flags_sort(a: [Bool], b: [Bool], c: [Bool], d: [Bool], e: [Bool]) {
  require are_exchanged(a, b)
    and are_exchanged(b, c)
    and are_exchanged(c, d)
    and are_exchanged(d, e)
  require any top in 0..=16 {
    every n in 1..16 {
      n == top or if n < top { not a[n - 1] or a[n] } else { a[n - 1] or not a[n] }
    }
  }

  claim every n in 1..16 { not e[n - 1] or e[n] }
}
