// A few entries in the order that they arrived, so that a later one replaces an earlier one with
// the same key.

part proofs/bucket

import sorted/numbers { sort_u32s }
import ./entries { Entries, Entry, is_rising, keys_rise }

// An entry's position has to fit in the low byte of its tag.
pub const max_size = 256

// The value that a key was last given.
pub spec fn newest(arrived: [Entry], key: u64) -> u64? {
  opaque

  claim (result is none) == every entry in arrived { entry.key != key }
  claim if result is some(value) {
    any at in 0..arrived.size { arrived[at].value == value and is_last(arrived, at, key) }
  }

  last = try arrived.last()
  if last.key == key { last.value } else { newest(arrived[..arrived.size - 1], key) }
}

spec fn is_last(arrived: [Entry], at: Int, key: u64) -> Bool {
  0 <= at < arrived.size
    and arrived[at].key == key
    and every later in at + 1..arrived.size { arrived[later].key != key }
}

// Appends the newest entry for each key, in the order of the keys.
pub simd fn sort_onto(arrived: [Entry], edit out: Entries) {
  require arrived.size <= max_size
  proved require out.is_in_order() and every key in out.keys {
    every entry in arrived { key < entry.key }
  }

  claim out.is_in_order() and out.keys.size <= old out.keys.size + arrived.size
  claim every entry: Entry {
    out.has(entry) == ((old out).has(entry) or newest(arrived, entry.key) == entry.value)
  }

  if arrived.is_empty() { return }
  var least = u64.max_value(), greatest: u64 = 0
  for entry in arrived {
    (least, greatest) = (min(least, entry.key), max(greatest, entry.key))
  }

  // A tag is the top 24 bits of a key's distance from the least, and then the entry's position.
  // Vectors sort those far faster than whole entries.
  shift: Shift = max((greatest - least).bit_width() - 24, 0)
  var tags = [u32(0); max_size]
  for i, entry in arrived { tags[i] = tag(entry.key, least, shift, i) }

  spec unsorted = tags[..arrived.size]
  sort_u32s(edit tags[..arrived.size])
  spec gathered = tags[..arrived.size].map(each => arrived.get(Int(each & 0xff)) else arrived[0])
  proof tags_keep_newest(arrived, least, shift, unsorted, tags[..arrived.size], gathered)

  start = out.size()
  out.keys.grow_by(arrived.size, 0)
  out.values.grow_by(arrived.size, 0)
  edit keys = out.keys[start..][..arrived.size]
  edit values = out.values[start..][..arrived.size]
  for i in 0..arrived.size {
    entry = arrived[tags[i] & 0xff]
    (keys[i], values[i]) = (entry.key, entry.value)
  }

  if not is_rising(keys) {
    return finish_sort(edit out, start, proof_only(old out), proof_only(gathered))
  }

  proof rising_tail_is_newest(old out, out, gathered)
}

inline fn tag(key: u64, least: u64, shift: Shift, position: Size) -> u32 {
  require position < max_size
  claim result & 0xff == position and result >> 8 == u32.wrap((key -% least) >> shift) & 0xff_ffff

  u32.wrap(((key -% least) >> shift) <<% 8) | u32(position)
}

type Shift = Int where 0 <= it <= 40

// Finishes the job where a key was repeated, or keys differed only beyond their tags.
fn finish_sort(
  edit out: Entries,
  start: Size,
  head: ProofOnly<Entries>,
  tail: ProofOnly<List<Entry>>,
) {
  proved require head.is_in_order() and head.keys.size == start and is_tail(out, start, tail)
  proved require out.keys[..start] == head.keys and out.values[..start] == head.values
  proved require every key in head.keys {
    every entry in tail { key < entry.key }
  }

  claim out.is_in_order() and out.keys.size <= old out.keys.size
  claim every entry: Entry {
    out.has(entry) == (head.has(entry) or newest(tail, entry.key) == entry.value)
  }

  var nearly = out.part(start, out.size()).list()
  prove nearly == tail
  if not nearly.is_sorted_by(entry => entry.key) { nearly.sort_by(entry => entry.key) }
  prove every key: u64 { newest(nearly, key) == newest(tail, key) } by {
    prove nearly.filter(entry => entry.key == key) == tail.filter(entry => entry.key == key)
    filter_keeps_newest(nearly, key, entry => entry.key == key)
    filter_keeps_newest(tail, key, entry => entry.key == key)
  }

  out.remove_range(start, out.size())
  for i, entry in nearly {
    invariant out.is_in_order() and out.keys.size <= start + i
    invariant i == nearly.size or every key in out.keys { key < nearly[i].key }
    invariant every other: Entry {
      out.has(other)
        == (head.has(other)
          or (newest(nearly, other.key) == other.value
            and (i == nearly.size or other.key < nearly[i].key)))
    }

    if nearly.get(i + 1)?.key != entry.key { out.push(entry) }
  }
}
