// Why sorting a bucket keeps the newest entry for each key.

part of bucket

pub proof fn filter_keeps_newest(arrived: [Entry], key: u64, keep: fn(Entry) -> Bool) {
  require every entry in arrived { entry.key != key or keep(entry) }
  claim newest(arrived.filter(keep), key) == newest(arrived, key)

  if arrived.last() is some(last) {
    rest = arrived[..arrived.size - 1]
    filter_keeps_newest(rest, key, keep)
  }
}

pub proof fn join_prefers_later(earlier: [Entry], later: [Entry], key: u64) {
  claim newest(earlier + later, key) == (newest(later, key) else newest(earlier, key))
}

// Whether `out` ends with these entries, from `start` on.
spec fn is_tail(out: Entries, start: Int, tail: [Entry]) -> Bool {
  start >= 0
    and out.keys.size == start + tail.size
    and out.values.size == out.keys.size
    and every i, entry in tail {
      out.keys[start + i] == entry.key and out.values[start + i] == entry.value
    }
}

proof fn rising_tail_is_newest(head: Entries, out: Entries, tail: [Entry]) {
  require head.is_in_order() and is_tail(out, head.keys.size, tail)
  require out.keys[..head.keys.size] == head.keys and out.values[..head.keys.size] == head.values
  require keys_rise(out.keys[head.keys.size..])
  require every key in head.keys {
    every entry in tail { key < entry.key }
  }

  claim out.is_in_order()
  claim every entry: Entry {
    out.has(entry) == (head.has(entry) or newest(tail, entry.key) == entry.value)
  }
}

// Two entries with one key have tags that differ only in their positions, so they keep their order.
proof fn tags_keep_newest(
  arrived: [Entry],
  least: u64,
  shift: Shift,
  unsorted: [u32],
  tags: [u32],
  gathered: [Entry],
) {
  require 0 < arrived.size <= max_size
    and unsorted.size == arrived.size
    and tags.size == arrived.size
  require every i, each in unsorted { each == tag(arrived[i].key, least, shift, i) }
  require is_permutation(tags, unsorted) and every i in 1..tags.size { tags[i - 1] <= tags[i] }
  require gathered == tags.map(each => arrived.get(Int(each & 0xff)) else arrived[0])
  claim every each in tags { each & 0xff < arrived.size }
  claim every entry in gathered { arrived.has(entry) }
  claim every key: u64 { newest(gathered, key) == newest(arrived, key) }

  prove every i, each in tags {
    each & 0xff < arrived.size
      and unsorted[each & 0xff] == each
      and gathered[i] == arrived[each & 0xff]
  }

  prove every j in 0..tags.size {
    every i in 0..j { tags[i] <= tags[j] }
  }

  prove every j in 0..arrived.size {
    every i in 0..j {
      arrived[i].key != arrived[j].key or unsorted[i] < unsorted[j]
    }
  }

  prove every key: u64 { newest(gathered, key) == newest(arrived, key) }
}
