// The newest part of the root's buffer. An insert only appends its entry to the bucket for its key,
// and a bucket is sorted when something needs it in order.
//
// A bucket that fills is split, so any keys will do. Once there's a sample of them, their range is
// also cut into equal zones, with a bucket each. Scattered keys then need no search and no splits.

import ./bucket
import ./entries { Entries, Entry }
import ./messages { Answer, Messages, Span }

pub type BucketSize = Int where 2 <= it <= bucket.max_size

type Bucket {
  // The least key that belongs here. This means nothing for a zone's first bucket.
  first: u64 = 0,
  room: Size = 0,  // The entries that it has memory for.
  arrived: List<Entry> = [],
}

// Maps keys to zones, in order. Those outside the sample's range go to the zone at that end.
type Zoning { least: u64 = 0, scale: u64 = 0, last_zone: u64 = 0 }

pub type Inbox {
  // Every entry is newer than these, since a deletion removes the older ones as it arrives.
  pub readonly deleted: Messages = Messages.new(),

  // This counts each copy of a key, until its bucket fills.
  pub readonly entry_count: Size = 0,

  // The entries that the buckets have memory for, and the most that they may.
  pub readonly footprint: Size = 0,
  max_footprint: Size,

  bucket_size: BucketSize,
  buckets: List<Bucket> = [Bucket {}],
  zoning: Zoning = Zoning {},
  zone_starts: List<u32> = [0, 1],  // Each zone's first bucket, and then the number of buckets.
}

// The sample has this many buckets' worth of entries.
const sample_buckets = 8

// It takes this many buckets' worth of deletions, so that each finds its place quickly.
const deletion_buckets = 4

pub fn Inbox.new(bucket_size: BucketSize, max_footprint: Size) -> Inbox {
  require max_footprint >= bucket_size

  Inbox { bucket_size, max_footprint }
}

pub fn Inbox.size(self) -> Size { @entry_count + @deleted.deletions.size }

// Whether it has to be emptied before the next change.
pub fn Inbox.is_full(self) -> Bool {
  @footprint + @bucket_size > @max_footprint
    or @deleted.deletions.size >= deletion_buckets * @bucket_size
}

// Whether it will be full of deletions before it has a node's worth of messages, if this goes on.
pub fn Inbox.is_dense_with_deletions(self) -> Bool { @deleted.deletions.size * 8 > @size() }

// The most that `footprint` can be after the next change.
pub fn Inbox.next_footprint(self) -> Size {
  if @zones_due() > 0 { @max_footprint } else { min(@footprint + @bucket_size, @max_footprint) }
}

inline fn Inbox.bucket_for(self, key: u64) -> Size {
  zone =
    Int(min((max(key, @zoning.least) - @zoning.least).mul_high(@zoning.scale), @zoning.last_zone))
  (start, end) = (Size(@zone_starts[zone]), Size(@zone_starts[zone + 1]))
  if end == start + 1 or @buckets[end - 1].first <= key { return end - 1 }
  start + @buckets[start + 1..end].partition_point(each => each.first <= key)
}

// Inserts an entry if that takes no more memory.
pub inline fn Inbox.try_insert(edit self, entry: Entry) -> Bool {
  edit home = @buckets[@bucket_for(entry.key)]
  if home.arrived.size >= home.room { return false }
  home.arrived.prefetch(home.arrived.size + 4)
  home.arrived.push(entry)
  @entry_count += 1
  true
}

pub fn Inbox.insert(edit self, entry: Entry) {
  require not @is_full()

  if @zones_due() > 0 { @make_zones(@zones_due()) }
  @add(entry)
}

fn Inbox.add(edit self, entry: Entry) {
  if @try_insert(entry) { return }
  index = @bucket_for(entry.key)
  edit home = @buckets[index]
  if home.room == @bucket_size {
    @compact_or_split(index)
  } else {
    // A bucket starts small, in case the keys move on and leave its zone behind.
    room = if home.room == 0 { @bucket_size.ceil_div(16) } else { @bucket_size }
    home.arrived.reserve_exact(room - home.arrived.size)
    @footprint += room - home.room
    home.room = room
  }

  if not @try_insert(entry) { panic("the bucket has just been given room") }
}

// Drops a full bucket's replaced entries, and splits it if it's still more than half full.
fn Inbox.compact_or_split(edit self, index: Size) {
  var sorted = Entries.with_room(@bucket_size)
  edit home = @buckets[index]
  bucket.sort_onto(home.arrived, edit sorted)
  @entry_count -= home.arrived.size - sorted.size()

  kept = if sorted.size() > @bucket_size / 2 { sorted.size() / 2 } else { sorted.size() }
  home.arrived.truncate(kept)
  for i, edit entry in home.arrived { entry = sorted.at(i) }
  if kept == sorted.size() { return }

  var upper = Bucket { first: sorted.keys[kept], room: @bucket_size }
  upper.arrived.reserve_exact(@bucket_size)
  for i in kept..sorted.size() { upper.arrived.push(sorted.at(i)) }
  @buckets.insert(index + 1, upper)
  @footprint += @bucket_size
  later_zones = @zone_starts.partition_point(start => start <= index)
  for edit start in @zone_starts[later_zones..] { start += 1 }
}

// Once there's a sample, that's as many as there's memory for, after some that's kept for splits.
fn Inbox.zones_due(self) -> Size {
  if @zone_starts.size > 2 or @entry_count < sample_buckets * @bucket_size { return 0 }
  zones = (@max_footprint - 2 * @entry_count) / @bucket_size - 2 * sample_buckets
  if zones < 4 * sample_buckets { 0 } else { zones }
}

fn Inbox.make_zones(edit self, zones: Size) {
  sample = @buckets.flat_map(each => each.arrived)
  keys = sample.map(entry => entry.key)
  (least, greatest) = (keys.min() else return, keys.max() else return)
  width = max(i128(greatest - least), i128(zones) + 1)
  @zoning = Zoning { least, scale: u64((i128(zones) << 64) / width), last_zone: u64(zones - 1) }
  @zone_starts = List.filled_by(zones + 1, zone => u32(zone))
  @buckets = List.filled(zones, Bucket {})
  (@entry_count, @footprint) = (0, 0)
  for entry in sample { @add(entry) }
}

pub fn Inbox.delete(edit self, span: Span) {
  (first, last) = (@bucket_for(span.first), @bucket_for(span.last))
  for index in first..=last {
    edit arrived = @buckets[index].arrived
    @entry_count -= arrived.size
    if first < index < last {
      arrived.clear()
    } else {
      arrived.retain(each => not span.has(each.key))
    }

    @entry_count += arrived.size
  }

  @deleted.delete(span)
}

pub fn Inbox.answer(self, key: u64) -> Answer {
  newest = @buckets[@bucket_for(key)].arrived.last_where(entry => entry.key == key)
  if newest is some(entry) { :found(entry.value) } else { @deleted.answer(key) }
}

// This counts a repeated key as `entry_count` does.
pub fn Inbox.count_entries_within(self, span: Span) -> Size {
  (first, last) = (@bucket_for(span.first), @bucket_for(span.last))
  var count: Size = 0
  for index in first..=last {
    arrived = @buckets[index].arrived
    count += if first < index < last {
      arrived.size
    } else {
      arrived.count(each => span.has(each.key))
    }
  }

  count
}

// Returns the newest entry for each key in a span, in order, and none of the deletions.
pub fn Inbox.entries_within(self, span: Span) -> Messages {
  (first, last) = (@bucket_for(span.first), @bucket_for(span.last))
  var sorted = Entries.with_room(@buckets[first..last + 1].sum(each => each.arrived.size))
  for index in first..=last {
    arrived = @buckets[index].arrived
    if first < index < last {
      bucket.sort_onto(arrived, edit sorted)
    } else if not arrived.is_empty() {
      var inside = copy arrived, count: Size = 0
      for entry in arrived {
        inside[count] = entry
        count += Int(entry.key -% span.first <= span.last - span.first)
      }

      bucket.sort_onto(inside[..count], edit sorted)
    }
  }

  Messages.of(sorted, []) else panic("the buckets are in order")
}

pub fn Inbox.within(self, span: Span) -> Messages {
  var found = @deleted.within(span)
  found.absorb(@entries_within(span))
  found
}

// Cuts a span short at the end of a bucket, once it's sure to have `count` entries.
pub fn Inbox.narrowed(self, span: Span, count: Size) -> Span {
  if count >= @entry_count { return span }
  var passed = 0
  for index in @bucket_for(span.first) + 1..@bucket_for(span.last) {
    arrived = @buckets[index].arrived
    passed += arrived.size
    if passed >= count and arrived.max_by(entry => entry.key) is some(greatest) {
      return Span { first: span.first, last: greatest.key }
    }
  }

  span
}
