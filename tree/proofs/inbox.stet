// Why each key has one bucket, and the buckets are in the order of their keys.

part of inbox

spec fn Zoning.zone(self, key: u64) -> Int {
  opaque

  claim 0 <= result <= @last_zone

  min((max(key, @least) - @least) * @scale / (1 << 64), @last_zone)
}

// Every zone has a bucket, and its others start at rising keys.
spec fn is_laid_out(buckets: [Bucket], starts: [u32], zoning: Zoning) -> Bool {
  starts.size == zoning.last_zone + 2
    and starts[0] == 0
    and starts[starts.size - 1] == buckets.size
    and (every j in 0..starts.size {
      starts[j] <= buckets.size and every i in 0..j { starts[i] < starts[j] }
    })
    and every zone in 0..starts.size - 1 {
      every j in Int(starts[zone]) + 1..Int(starts[zone + 1]) {
        every i in Int(starts[zone]) + 1..j { buckets[i].first <= buckets[j].first }
      }
    }
}

spec fn belongs(buckets: [Bucket], starts: [u32], zoning: Zoning, key: u64, index: Int) -> Bool {
  zone = zoning.zone(key)
  zone + 1 < starts.size
    and starts[zone] <= index < starts[zone + 1] <= buckets.size
    and (index == starts[zone] or buckets[index].first <= key)
    and (index + 1 == starts[zone + 1] or key < buckets[index + 1].first)
}

spec fn Inbox.home_of(self, key: u64) -> Int {
  opaque

  claim 0 <= result < @buckets.size and belongs(@buckets, @zone_starts, @zoning, key, result)
  claim every index in 0..@buckets.size {
    belongs(@buckets, @zone_starts, @zoning, key, index) == (index == result)
  }

  zone = @zoning.zone(key)
  (start, end) = (Int(@zone_starts[zone]), Int(@zone_starts[zone + 1]))
  if @buckets[start + 1..end].find_where(each => key < each.first) is some(at) {
    start + at
  } else {
    end - 1
  }
}

proof fn Inbox.homes_rise(self) {
  claim every index, home in @buckets {
    every entry in home.arrived { @home_of(entry.key) == index }
  }

  claim every lower: u64 {
    every upper: u64 {
      if lower <= upper { @home_of(lower) <= @home_of(upper) }
    }
  }
}

spec fn is_rising(arrived: [Entry]) -> Bool {
  every j in 0..arrived.size {
    every i in 0..j { arrived[i].key < arrived[j].key }
  }
}

// Where a key goes from its bucket, once the one at `index` has been split.
spec fn moved(home: Int, key: u64, index: Int, pivot: u64) -> Int {
  if home > index or (home == index and key >= pivot) { home + 1 } else { home }
}

proof fn split_moves_homes(
  before: [Bucket],
  old_starts: [u32],
  zoning: Zoning,
  index: Int,
  pivot: u64,
  after: [Bucket],
  starts: [u32],
) {
  require is_laid_out(before, old_starts, zoning)
    and belongs(before, old_starts, zoning, pivot, index)
  require after.size == before.size + 1 and starts.size == old_starts.size
  require every at, home in after {
    home.first
      == if at <= index {
        before[at].first
      } else if at == index + 1 {
        pivot
      } else {
        before[at - 1].first
      }
  }

  require every zone, start in old_starts {
    starts[zone] == if start > index { start + 1 } else { start }
  }

  claim is_laid_out(after, starts, zoning)
  claim every key: u64 {
    every home in 0..before.size {
      if belongs(before, old_starts, zoning, key, home) {
        belongs(after, starts, zoning, key, moved(home, key, index, pivot))
      }
    }
  }
}

spec fn outside(arrived: [Entry], span: Span) -> [Entry] {
  opaque

  claim result.size <= arrived.size
    and every entry in result { arrived.has(entry) and not span.has(entry.key) }
  claim every key: u64 {
    newest(result, key) == if span.has(key) { none } else { newest(arrived, key) }
  }

  prove every key: u64 {
    if not span.has(key) {
      newest(arrived.filter(each => not span.has(each.key)), key) == newest(arrived, key)
    }
  } by {
    bucket.filter_keeps_newest(arrived, key, each => not span.has(each.key))
  }

  arrived.filter(each => not span.has(each.key))
}

proof fn Inbox.sample_is_whole(self, count: Int) {
  require 0 <= count <= @buckets.size
  claim @buckets[..count].flat_map(each => each.arrived).size
    == @buckets[..count].sum(home => home.arrived.size)
  claim every key: u64 {
    newest(@buckets[..count].flat_map(each => each.arrived), key)
      == if @home_of(key) < count { @value_of(key) } else { none }
  }

  if count > 0 { @sample_is_whole(count - 1) }
}

// The most memory that the buckets can come to have without any more entries. A bucket that's more
// than half full has started to pay for its split.
spec fn Inbox.commitment(self) -> Int {
  @buckets.sum(home => weight(home.arrived.size, @bucket_size))
}

spec fn weight(size: Int, bucket_size: Int) -> Int {
  bucket_size + room_per_entry * max(size - (bucket_size + 1) / 2, 0)
}
