// The newest part of the root's buffer. An insert only appends its entry to the bucket for its key,
// and a bucket is sorted when something needs it in order.
//
// A bucket that fills is split, so any keys will do. Once there's a sample of them, their range is
// also cut into equal zones, with a bucket each. Scattered keys then need no search and no splits.

part proofs/inbox

import ./bucket { newest }
import ./entries { Entries, Entry }
import ./messages { Answer, Messages, Span }

pub type BucketSize = Int where 2 <= it <= bucket.max_size

type Bucket {
  // The least key that belongs here. This means nothing for a zone's first bucket.
  first: u64 = 0,
  room: Size = 0,  // The entries that it has memory for.
  arrived: List<Entry> = [],
}

// Maps keys to zones, in order. Those outside the sample's range go to the zone at that end.
type Zoning { least: u64 = 0, scale: u64 = 0, last_zone: u64 = 0 }

pub type Inbox {
  // Every entry is newer than these, since a deletion removes the older ones as it arrives.
  pub readonly deleted: Messages = Messages.new(),

  // This counts each copy of a key, until its bucket fills.
  pub readonly entry_count: Size = 0,

  // The entries that the buckets have memory for, and the most that they may.
  pub readonly footprint: Size = 0,
  max_footprint: Size,

  bucket_size: BucketSize,
  buckets: List<Bucket> = [Bucket {}],
  zoning: Zoning = Zoning {},
  zone_starts: List<u32> = [0, 1],  // Each zone's first bucket, and then the number of buckets.
}
  claim is_laid_out(@buckets, @zone_starts, @zoning)
  claim every index, home in @buckets {
    every entry in home.arrived { belongs(@buckets, @zone_starts, @zoning, entry.key, index) }
  }
  claim every home in @buckets { home.arrived.size <= home.room <= @bucket_size }
  claim @entry_count == @buckets.sum(home => home.arrived.size)
  claim @footprint == @buckets.sum(home => home.room)
  claim @deleted.entries.keys.is_empty()
  claim every pub method {
    if (old self).is_within_memory() { @is_within_memory() }
  }

pub spec fn Inbox.is_within_memory(self) -> Bool { @footprint <= @max_footprint }

// What the inbox means, in the same terms as a batch.
pub spec fn Inbox.says(self, key: u64) -> Answer {
  if @value_of(key) is some(value) { :found(value) } else { @deleted.says(key) }
}

pub spec fn Inbox.value_of(self, key: u64) -> u64? { newest(@buckets[@home_of(key)].arrived, key) }

// The sample has this many buckets' worth of entries.
const sample_buckets = 8

// The most memory that an entry can lead to by splits. A bucket of 3 splits at each rising key.
const room_per_entry = 3

// It takes this many buckets' worth of deletions, so that each finds its place quickly.
const deletion_buckets = 4

pub fn Inbox.new(bucket_size: BucketSize, max_footprint: Size) -> Inbox {
  require max_footprint >= bucket_size
  claim every key: u64 { result.says(key) is :unknown }
  claim result.footprint == 0 and result.size() == 0

  Inbox { bucket_size, max_footprint }
}

pub fn Inbox.size(self) -> Size {
  claim if result == 0 {
    every key: u64 { @says(key) is :unknown }
  }

  @entry_count + @deleted.deletions.size
}

// Whether it has to be emptied before the next change.
pub fn Inbox.is_full(self) -> Bool {
  @footprint + @bucket_size > @max_footprint
    or @deleted.deletions.size >= deletion_buckets * @bucket_size
}

// Whether it will be full of deletions before it has a node's worth of messages, if this goes on.
pub fn Inbox.is_dense_with_deletions(self) -> Bool { @deleted.deletions.size * 8 > @size() }

// The most that `footprint` can be after the next change.
pub fn Inbox.next_footprint(self) -> Size {
  claim if @is_within_memory() { @footprint <= result <= @max_footprint }

  if @zones_due() > 0 { @max_footprint } else { min(@footprint + @bucket_size, @max_footprint) }
}

inline fn Zoning.zone_of(self, key: u64) -> Int {
  claim result == @zone(key)

  Int(min((max(key, @least) - @least).mul_high(@scale), @last_zone))
}

inline fn Inbox.bucket_for(self, key: u64) -> Size {
  claim result == @home_of(key)

  zone = @zoning.zone_of(key)
  (start, end) = (Size(@zone_starts[zone]), Size(@zone_starts[zone + 1]))
  if end == start + 1 or @buckets[end - 1].first <= key { return end - 1 }
  start + @buckets[start + 1..end].partition_point(each => each.first <= key)
}

// Inserts an entry if that takes no more memory.
pub inline fn Inbox.try_insert(edit self, entry: Entry) -> Bool {
  claim @commitment() <= (old self).commitment() + room_per_entry
  claim if result { @has_added(entry, old self) } else { identical(self, old self) }
  claim @footprint == old @footprint

  edit home = @buckets[@bucket_for(entry.key)]
  if home.arrived.size >= home.room { return false }
  home.arrived.prefetch(home.arrived.size + 4)
  home.arrived.push(entry)
  @entry_count += 1
  true
}

// Whether this key has this value, and nothing else has changed.
pub spec fn Inbox.has_added(self, entry: Entry, before: Inbox) -> Bool {
  @deleted == before.deleted and every key: u64 {
    @value_of(key) == if key == entry.key { some(entry.value) } else { before.value_of(key) }
  }
}

pub fn Inbox.insert(edit self, entry: Entry) {
  require not @is_full()
  claim @footprint <= (old self).next_footprint()
  claim @has_added(entry, old self)

  if @zones_due() > 0 { @make_zones(@zones_due()) }
  @add(entry)
}

fn Inbox.add(edit self, entry: Entry) {
  claim @footprint <= old @footprint + @bucket_size
  claim @commitment() <= (old self).commitment() + room_per_entry
  claim @has_added(entry, old self)

  if @try_insert(entry) { return }
  index = @bucket_for(entry.key)
  edit home = @buckets[index]
  if home.room == @bucket_size {
    @compact_or_split(index)
  } else {
    // A bucket starts small, in case the keys move on and leave its zone behind.
    room = if home.room == 0 { @bucket_size.ceil_div(16) } else { @bucket_size }
    home.arrived.reserve_exact(room - home.arrived.size)
    @footprint += room - home.room
    home.room = room
  }

  if not @try_insert(entry) { panic("the bucket has just been given room") }
}

// Drops a full bucket's replaced entries, and splits it if it's still more than half full.
fn Inbox.compact_or_split(edit self, index: Size) {
  proved require index < @buckets.size and @buckets[index].room == @bucket_size
  proved require @buckets[index].arrived.size == @bucket_size
  claim @footprint <= old @footprint + @bucket_size and @commitment() <= (old self).commitment()
  claim @deleted == old @deleted and every key: u64 { @value_of(key) == (old self).value_of(key) }

  var sorted = Entries.with_room(@bucket_size)
  bucket.sort_onto(@buckets[index].arrived, edit sorted)
  @compact(index, sorted)
  if sorted.size() > @bucket_size / 2 { @split(index, sorted.size() / 2) }
}

fn Inbox.compact(edit self, index: Size, sorted: Entries) {
  proved require index < @buckets.size
    and sorted.is_in_order()
    and sorted.keys.size <= @buckets[index].arrived.size
  proved require every entry: Entry {
    sorted.has(entry) == (newest(@buckets[index].arrived, entry.key) == entry.value)
  }

  claim @footprint == old @footprint
  claim @commitment()
    == (old self).commitment()
      + weight(sorted.keys.size, @bucket_size)
      - weight((old @buckets)[index].arrived.size, @bucket_size)
  claim @deleted == old @deleted and every key: u64 { @value_of(key) == (old self).value_of(key) }
  claim @buckets.size == old @buckets.size
    and is_rising(@buckets[index].arrived)
    and @buckets[index].arrived.size == sorted.keys.size

  edit arrived = @buckets[index].arrived
  @entry_count -= arrived.size - sorted.size()
  arrived.truncate(sorted.size())
  for i, edit entry in arrived { entry = sorted.at(i) }
  prove every i, entry in arrived {
    entry.key == sorted.keys[i] and entry.value == sorted.values[i]
  }

  prove every entry in arrived { sorted.has(entry) }
  prove every key: u64 {
    newest(arrived, key) == newest((old @buckets)[index].arrived, key)
  }

  prove every key: u64 { @home_of(key) == (old self).home_of(key) }
}

// Moves all but the first entries of a sorted bucket to a new one.
fn Inbox.split(edit self, index: Size, kept: Size) {
  proved require index < @buckets.size
    and is_rising(@buckets[index].arrived)
    and 0 < kept < @buckets[index].arrived.size
  spec size = (old @buckets)[index].arrived.size
  claim @footprint == old @footprint + @bucket_size
  claim @commitment()
    == (old self).commitment()
      + weight(kept, @bucket_size)
      + weight(size - kept, @bucket_size)
      - weight(size, @bucket_size)
  claim @deleted == old @deleted and every key: u64 { @value_of(key) == (old self).value_of(key) }

  edit lower = @buckets[index].arrived
  var upper = Bucket { first: lower[kept].key, room: @bucket_size }
  upper.arrived.reserve_exact(@bucket_size)
  upper.arrived.extend(lower[kept..])
  lower.truncate(kept)
  spec pivot = upper.first
  @buckets.insert(index + 1, upper)
  @footprint += @bucket_size
  shift_starts(edit @zone_starts, index)
  proof split_moves_homes(
    old @buckets,
    old @zone_starts,
    @zoning,
    index,
    pivot,
    @buckets,
    @zone_starts,
  )

  prove every at, home in @buckets {
    every entry in home.arrived { belongs(@buckets, @zone_starts, @zoning, entry.key, at) }
  }
}

// Allows for a new bucket after the one at `index`.
fn shift_starts(edit starts: [u32], index: Size) {
  proved require every j in 0..starts.size {
    every i in 0..j { starts[i] < starts[j] }
  }

  claim every zone, start in old starts {
    starts[zone] == if start > index { start + 1 } else { start }
  }

  later_zones = starts.partition_point(start => start <= index)
  for edit start in starts[later_zones..] { start += 1 }
}

// Once there's a sample, that's as many as there's memory for, after some that's kept for splits.
fn Inbox.zones_due(self) -> Size {
  if @zone_starts.size > 2 or @entry_count < sample_buckets * @bucket_size { return 0 }
  zones = (@max_footprint - room_per_entry * @entry_count) / @bucket_size - 2 * sample_buckets
  if zones < 4 * sample_buckets { 0 } else { zones }
}

fn Inbox.make_zones(edit self, zones: Size) {
  proved require zones > 0
  claim @footprint <= max(old @footprint, zones * @bucket_size + room_per_entry * old @entry_count)
  claim @deleted == old @deleted and every key: u64 { @value_of(key) == (old self).value_of(key) }

  sample = @buckets.flat_map(each => each.arrived)
  proof @sample_is_whole(@buckets.size)
  prove @buckets[..@buckets.size] == @buckets
  prove every key: u64 { newest(sample, key) == @value_of(key) }
  keys = sample.map(entry => entry.key)
  (least, greatest) = (keys.min() else return, keys.max() else return)
  width = max(i128(greatest - least), i128(zones) + 1)
  @zoning = Zoning { least, scale: u64((i128(zones) << 64) / width), last_zone: u64(zones - 1) }
  @zone_starts = List.filled_by(zones + 1, zone => u32(zone))
  @buckets = List.filled(zones, Bucket {})
  (@entry_count, @footprint) = (0, 0)
  prove sample.size == old @entry_count
  for done, entry in sample {
    invariant @commitment() <= zones * @bucket_size + room_per_entry * done
    invariant @deleted == old @deleted
      and every key: u64 { @value_of(key) == newest(sample[..done], key) }

    @add(entry)
  }

  prove @footprint <= @commitment()
}

pub fn Inbox.delete(edit self, span: Span) {
  claim every key: u64 {
    @says(key) == if span.has(key) { :deleted } else { (old self).says(key) }
  }

  claim @footprint == old @footprint

  (first, last) = (@bucket_for(span.first), @bucket_for(span.last))
  proof @homes_rise()
  for index in first..last + 1 {
    invariant @buckets.size == old @buckets.size
      and @entry_count == @buckets.sum(home => home.arrived.size)
    invariant every at, home in old @buckets {
      @buckets[at].first == home.first
        and @buckets[at].room == home.room
        and @buckets[at].arrived
          == if first <= at < index { outside(home.arrived, span) } else { home.arrived }
    }

    edit arrived = @buckets[index].arrived
    @entry_count -= arrived.size
    if first < index < last {
      prove every entry in arrived { span.has(entry.key) }
      arrived.clear()
    } else {
      arrived.retain(each => not span.has(each.key))
    }

    @entry_count += arrived.size
  }

  @deleted.delete(span)
  prove every key: u64 { @home_of(key) == (old self).home_of(key) }
}

pub fn Inbox.answer(self, key: u64) -> Answer {
  claim result == @says(key)

  latest = @buckets[@bucket_for(key)].arrived.last_where(entry => entry.key == key)
  if latest is some(entry) { :found(entry.value) } else { @deleted.answer(key) }
}

// This counts a repeated key as `entry_count` does.
pub fn Inbox.count_entries_within(self, span: Span) -> Size {
  (first, last) = (@bucket_for(span.first), @bucket_for(span.last))
  var count: Size = 0
  for index in first..=last {
    arrived = @buckets[index].arrived
    count += if first < index < last {
      arrived.size
    } else {
      arrived.count(each => span.has(each.key))
    }
  }

  count
}

// Returns the newest entry for each key in a span, in order, and none of the deletions.
pub fn Inbox.entries_within(self, span: Span) -> Messages {
  claim result.deletions.is_empty()
  claim every key: u64 {
    result.says(key)
      == if span.has(key) and @value_of(key) is some(value) { :found(value) } else { :unknown }
  }

  (first, last) = (@bucket_for(span.first), @bucket_for(span.last))
  proof @homes_rise()
  var sorted = Entries.with_room(@buckets[first..last + 1].sum(each => each.arrived.size))
  for index in first..last + 1 {
    invariant sorted.is_in_order() and every key in sorted.keys { @home_of(key) < index }
    invariant every entry: Entry {
      sorted.has(entry)
        == (span.has(entry.key)
          and @home_of(entry.key) < index
          and @value_of(entry.key) == entry.value)
    }

    arrived = @buckets[index].arrived

    if first < index < last {
      bucket.sort_onto(arrived, edit sorted)
    } else if not arrived.is_empty() {
      bucket.sort_onto(inside(arrived, span), edit sorted)
    }

    prove every at, key in sorted.keys { sorted.has(Entry { key, value: sorted.values[at] }) }
  }

  found = Messages.of(sorted, []) else panic("the buckets are in order")
  proof found.says_its_entries()
  found
}

// A filter with no branch to mispredict.
inline fn inside(arrived: [Entry], span: Span) -> List<Entry> {
  claim result == arrived.filter(entry => span.has(entry.key))
  claim every key: u64 {
    newest(result, key) == if span.has(key) { newest(arrived, key) } else { none }
  }

  var kept = copy arrived, count: Size = 0
  for entry in arrived {
    kept[count] = entry
    count += Int(entry.key -% span.first <= span.last - span.first)
  }

  kept.truncate(count)

  kept
}

pub fn Inbox.within(self, span: Span) -> Messages {
  claim every key: u64 {
    result.says(key) == if span.has(key) { @says(key) } else { :unknown }
  }

  var found = @deleted.within(span)
  found.absorb(@entries_within(span))
  found
}

// Cuts a span short at the end of a bucket, once it's sure to have `count` entries.
pub fn Inbox.narrowed(self, span: Span, count: Size) -> Span {
  claim span.first == result.first and result.last <= span.last

  if count >= @entry_count { return span }
  proof @homes_rise()
  var passed = 0
  for index in @bucket_for(span.first) + 1..@bucket_for(span.last) {
    arrived = @buckets[index].arrived
    passed += arrived.size
    if passed >= count and arrived.max_by(entry => entry.key) is some(greatest) {
      return Span { first: span.first, last: greatest.key }
    }
  }

  span
}
