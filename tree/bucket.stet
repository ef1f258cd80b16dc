// A few entries in the order that they arrived, so that a later one replaces an earlier one with
// the same key.

import sorted/numbers { sort_u32s }
import ./entries { Entries, Entry, is_rising }

// An entry's position has to fit in the low byte of its tag.
pub const max_size = 256

// Appends the newest entry for each key, in the order of the keys.
pub simd fn sort_onto(arrived: [Entry], edit out: Entries) {
  require arrived.size <= max_size

  if arrived.is_empty() { return }
  var least = u64.max_value(), greatest: u64 = 0
  for entry in arrived {
    (least, greatest) = (min(least, entry.key), max(greatest, entry.key))
  }

  // A tag is the top 24 bits of a key's distance from the least, and then the entry's position.
  // Vectors sort those far faster than whole entries.
  shift = max((greatest - least).bit_width() - 24, 0)
  var tags = [u32(0); max_size]
  for i, entry in arrived {
    tags[i] = u32.wrap(((entry.key -% least) >> shift) <<% 8) | u32(i)
  }

  sort_u32s(edit tags[..arrived.size])

  start = out.size()
  out.keys.grow_by(arrived.size, 0)
  out.values.grow_by(arrived.size, 0)
  edit keys = out.keys[start..][..arrived.size]
  edit values = out.values[start..][..arrived.size]
  for i in 0..arrived.size {
    entry = arrived[tags[i] & 0xff]
    (keys[i], values[i]) = (entry.key, entry.value)
  }

  if not is_rising(keys) { finish_sort(edit out, start) }
}

// Finishes the job where a key was repeated, or keys differed only beyond their tags.
fn finish_sort(edit out: Entries, start: Size) {
  var nearly = out.part(start, out.size()).list()
  if not nearly.is_sorted_by(entry => entry.key) { nearly.sort_by(entry => entry.key) }
  out.remove_range(start, out.size())
  for i, entry in nearly {
    if nearly.get(i + 1)?.key != entry.key { out.push(entry) }
  }
}
