// A sorted batch of inserts and range deletions. A node's buffer is one, and so is a batch on its
// way to a child. A leaf is one with no deletions.
//
// Messages need no timestamps. A deletion removes the batch's own entries as it arrives, so any
// entry that's inside one is newer than it, and a deletion only hides what's lower in the tree.

import ./entries { Entries, Entry, count_below, is_rising, keys_rise }
import ./merge { merge }

// Both ends are included, so that a span can reach the largest key.
pub data Span { first: u64, last: u64 } where first <= last

pub const all_keys = Span { first: 0, last: u64.max_value() }

pub fn Span.has(self, key: u64) -> Bool { @first <= key <= @last }

pub fn Span.covers(self, other: Span) -> Bool { @has(other.first) and @has(other.last) }

// The two parts of a span, if the pivot leaves a key in each.
pub spec fn Span.before(self, pivot: u64) -> Span {
  Span { first: @first, last: u64(max(@first, pivot - 1)) }
}

pub spec fn Span.from(self, pivot: u64) -> Span { Span { first: min(pivot, @last), last: @last } }

// What a batch says about a key. If it's `unknown`, older messages decide.
pub type Answer = found(u64) | deleted | unknown

pub spec fn Answer.over(self, older: Answer) -> Answer {
  if self is :unknown { older } else { self }
}

// A key's value, given the one that it has lower in the tree.
pub spec fn Answer.value(self, lower: u64?) -> u64? {
  match self {
    :found(value) => value
    :deleted => none
    :unknown => lower
  }
}

pub type Messages {
  pub readonly entries: Entries = Entries {},
  pub readonly deletions: List<Span> = [],
}
  claim @entries.is_in_order()
  claim spans_rise(@deletions)

spec fn spans_rise(spans: [Span]) -> Bool {
  every j in 0..spans.size {
    every i in 0..j { spans[i].last < spans[j].first }
  }
}

pub spec fn hides(spans: [Span], key: Int) -> Bool {
  any span in spans { span.first <= key <= span.last }
}

// What a batch means. The claims of other modules are in these terms.
pub spec fn Messages.says(self, key: u64) -> Answer {
  opaque

  claim (result is :found(_)) == @entries.keys.has(key)
  claim (result is :deleted) == (not @entries.keys.has(key) and hides(@deletions, key))
  claim if result is :found(value) { @entries.has(Entry { key, value }) }

  if @entries.keys.find(key) is some(at) { return :found(@entries.values[at]) }
  if hides(@deletions, key) { :deleted } else { :unknown }
}

pub spec fn Messages.is_inside(self, span: Span) -> Bool {
  every key: u64 { span.has(key) or @says(key) is :unknown }
}

pub proof fn Messages.says_its_entries(self) {
  claim every entry: Entry {
    @entries.has(entry) == (@says(entry.key) == :found(entry.value))
  }
}

pub fn Messages.new() -> Messages {
  claim result.entries.keys.is_empty() and every key: u64 { result.says(key) is :unknown }

  Messages {}
}

// Returns none if either list is out of order.
pub fn Messages.of(take entries: Entries, take deletions: List<Span>) -> Messages? {
  require entries.keys.size == entries.values.size
  claim (result is not none) == (keys_rise(entries.keys) and spans_rise(deletions))
  claim if result is some(batch) { batch.entries == entries and batch.deletions == deletions }

  if not is_rising(entries.keys) { return none }
  for i in 1..deletions.size {
    if deletions[i - 1].last >= deletions[i].first { return none }
  }

  Messages { entries, deletions }
}

pub fn Messages.size(self) -> Int { @entries.size() + @deletions.size }

pub fn Messages.into_entries(take self) -> Entries { take @entries }

pub fn Messages.answer(self, key: u64) -> Answer {
  claim result == @says(key)
  claim match result {
    :found(value) => @entries.has(Entry { key, value })
    :deleted => not @entries.keys.has(key) and hides(@deletions, key)
    :unknown => not @entries.keys.has(key) and not hides(@deletions, key)
  }

  at = count_below(@entries.keys, key)
  if @entries.keys.get(at) == key { return :found(@entries.values[at]) }
  if @deletion_at(key) is none { :unknown } else { :deleted }
}

// Returns the deletion that covers a key, whether or not the key was inserted again after it.
pub fn Messages.deletion_at(self, key: u64) -> Span? {
  claim if result is some(span) {
    @deletions.has(span) and span.has(key)
  } else {
    not hides(@deletions, key)
  }

  span = try @deletions.get(@deletions.partition_point(each => each.last < key))
  if span.first <= key { span } else { none }
}

// This is the plain version of an inbox's insert, which the tests compare it with.
pub fn Messages.insert(edit self, entry: Entry) {
  claim every other: Entry {
    @entries.has(other)
      == if other.key == entry.key { other == entry } else { (old @entries).has(other) }
  }

  claim @deletions == old @deletions

  at = count_below(@entries.keys, entry.key)
  if @entries.keys.get(at) == entry.key {
    @entries.values[at] = entry.value
  } else {
    @entries.insert(at, entry)
  }
}

pub fn Messages.delete(edit self, span: Span) {
  claim every key: u64 {
    @says(key) == if span.has(key) { :deleted } else { (old self).says(key) }
  }

  claim every entry: Entry {
    @entries.has(entry) == ((old @entries).has(entry) and not span.has(entry.key))
  }

  claim every key: u64 {
    hides(@deletions, key) == (span.has(key) or hides(old @deletions, key))
  }

  @remove_entries(span)

  // The span takes the place of those that it overlaps or touches.
  reach = Span { first: max(span.first, 1) - 1, last: min(span.last, u64.max_value() - 1) + 1 }
  (start, end) = overlap_positions(@deletions, reach)
  if start == end { return @deletions.insert(start, span) }
  @deletions[start] = Span {
    first: min(span.first, @deletions[start].first),
    last: max(span.last, @deletions[end - 1].last),
  }

  @deletions.remove_range(start + 1, end)
}

// Adds a batch of messages that are all newer than these.
pub fn Messages.absorb(edit self, newer: Messages) {
  claim if newer.deletions.is_empty() { @deletions == old @deletions }
  claim every key: u64 { @says(key) == newer.says(key).over((old self).says(key)) }

  // Every newer entry is spared. An older one stays unless it's been replaced or deleted.
  claim every entry: Entry {
    @entries.has(entry)
      == (newer.entries.has(entry)
        or ((old @entries).has(entry)
          and not newer.entries.keys.has(entry.key)
          and not hides(newer.deletions, entry.key)))
  }

  claim every key: u64 {
    hides(@deletions, key) == (hides(old @deletions, key) or hides(newer.deletions, key))
  }

  if not newer.deletions.is_empty() {
    remove_spans(edit @entries, newer.deletions)
    @deletions = union(@deletions, newer.deletions)
  }

  (least, greatest) = (newer.entries.keys.first() else return, @entries.keys.last())
  if greatest is some(key) and key >= least {
    @entries = merge(@entries.whole(), newer.entries.whole())
  } else {
    @entries.add_run(newer.entries.whole(), 0, newer.entries.size())
  }
}

// A deletion's work is done when there's nothing older for it to hide.
pub fn Messages.drop_deletions(edit self) {
  claim @deletions.is_empty() and @entries == old @entries
  claim every key: u64 {
    @says(key) == if (old self).says(key) is :deleted { :unknown } else { (old self).says(key) }
  }

  @deletions.clear()
}

pub fn Messages.drop_last_deletion(edit self) {
  claim every key: u64 {
    @says(key)
      == if (old self).says(key) is :deleted
          and (old @deletions).last() is some(span)
          and span.has(key) {
            :unknown
          } else {
            (old self).says(key)
          }
  }

  _ = @deletions.pop()
}

// Moves each run of survivors down once, however many spans there are.
fn remove_spans(edit entries: Entries, spans: [Span]) {
  proved require entries.is_in_order() and spans_rise(spans)
  claim entries.is_in_order()
  claim every entry: Entry {
    entries.has(entry) == ((old entries).has(entry) and not hides(spans, entry.key))
  }

  spec all = old entries
  var kept: Size = 0, at: Size = 0
  for done, span in spans {
    invariant every i in at..all.keys.size {
      entries.keys[i] == all.keys[i] and entries.values[i] == all.values[i]
    }

    invariant every i in 0..all.keys.size {
      (i < at) == (done > 0 and all.keys[i] <= spans[done - 1].last)
    }

    invariant keys_rise(entries.keys[..kept])
    invariant every i in 0..kept { done > 0 and entries.keys[i] <= spans[done - 1].last }
    invariant every entry: Entry {
      entries.whole().has_between(0, kept, entry)
        == (all.whole().has_between(0, at, entry) and not hides(spans, entry.key))
    }

    (start, end) = entry_positions(entries.keys[at..], span)
    if kept < at {
      entries.keys.copy_items(at, kept, start)
      entries.values.copy_items(at, kept, start)
    }

    prove every i in at..at + start {
      entries.keys[i - at + kept] == all.keys[i] and entries.values[i - at + kept] == all.values[i]
    }

    kept += start
    at += end
  }

  if kept < at { entries.remove_range(kept, at) }
}

fn union(left: [Span], right: [Span]) -> List<Span> {
  proved require spans_rise(left) and spans_rise(right)
  claim spans_rise(result)
  claim every key: u64 {
    hides(result, key) == (hides(left, key) or hides(right, key))
  }

  var spans = List<Span>(), at = 0, other = 0
  while at < left.size or other < right.size {
    invariant every key: u64 {
      hides(spans, key) == (hides(left[..at], key) or hides(right[..other], key))
    }

    if other == right.size or (at < left.size and left[at].first < right[other].first) {
      push_joining(edit spans, left[at])
      at += 1
    } else {
      push_joining(edit spans, right[other])
      other += 1
    }
  }

  spans
}

// Adds a span that starts no earlier than the last one, and joins the two if they touch.
fn push_joining(edit spans: List<Span>, span: Span) {
  proved require spans_rise(spans) and every each in spans { each.first <= span.first }
  claim spans_rise(spans) and every each in spans { each.first <= span.first }
  claim every key: u64 {
    hides(spans, key) == (hides(old spans, key) or span.has(key))
  }

  if edit spans.last() is some(top) and (span.first <= top.last or span.first - 1 == top.last) {
    top.last = max(top.last, span.last)
  } else {
    spans.push(span)
  }
}

// Cuts a span short before its first entry beyond `count`, which keeps at least one key.
pub fn Messages.narrowed(self, span: Span, count: Size) -> Span {
  claim result.first == span.first and result.last <= span.last

  beyond =
    @entries.keys.get(count_below(@entries.keys, span.first) + max(count, 1)) else return span
  Span { first: span.first, last: min(span.last, beyond - 1) }
}

// Returns the number of messages that concern a span, which is the size of `within(span)`.
pub fn Messages.count_within(self, span: Span) -> Int {
  (entries_start, entries_end) = entry_positions(@entries.keys, span)
  (deletions_start, deletions_end) = overlap_positions(@deletions, span)
  entries_end - entries_start + deletions_end - deletions_start
}

// Returns a copy of the messages that concern a span, with the deletions trimmed to it.
pub fn Messages.within(self, span: Span) -> Messages {
  claim result.deletions.size <= @deletions.size
  claim if span == all_keys { result == self }
  claim every key: u64 {
    result.says(key) == if span.has(key) { @says(key) } else { :unknown }
  }

  claim every entry: Entry {
    result.entries.has(entry) == (@entries.has(entry) and span.has(entry.key))
  }

  claim every key: u64 {
    hides(result.deletions, key) == (hides(@deletions, key) and span.has(key))
  }

  (entries_start, entries_end) = entry_positions(@entries.keys, span)
  (deletions_start, deletions_end) = overlap_positions(@deletions, span)
  Messages {
    entries: @entries.part(entries_start, entries_end).owned(),
    deletions: @deletions[deletions_start..deletions_end].map(each => {
      Span { first: max(each.first, span.first), last: min(each.last, span.last) }
    }),
  }
}

// Drops the messages that concern a span. A deletion that sticks out at both ends leaves two.
pub fn Messages.forget(edit self, span: Span) {
  claim every key: u64 {
    @says(key) == if span.has(key) { :unknown } else { (old self).says(key) }
  }

  claim every entry: Entry {
    @entries.has(entry) == ((old @entries).has(entry) and not span.has(entry.key))
  }

  claim every key: u64 {
    hides(@deletions, key) == (hides(old @deletions, key) and not span.has(key))
  }

  @remove_entries(span)

  (start, end) = overlap_positions(@deletions, span)
  if start == end { return }
  ends = parts_outside(@deletions[start..end], span)

  @deletions.replace_range(start, end, ends)
}

// Returns what sticks out of `span`, of some spans that all overlap it.
fn parts_outside(spans: [Span], span: Span) -> List<Span> {
  require not spans.is_empty()
  proved require spans_rise(spans)
    and every each in spans { each.first <= span.last and span.first <= each.last }
  claim spans_rise(result)
  claim every each in result {
    spans[0].first <= each.first and each.last <= spans[spans.size - 1].last
  }

  claim every key: u64 {
    hides(result, key) == (hides(spans, key) and not span.has(key))
  }

  (first, last) = (spans[0].first, spans[spans.size - 1].last)
  var parts = List<Span>()
  if first < span.first { parts.push(Span { first, last: span.first - 1 }) }
  if last > span.last { parts.push(Span { first: span.last + 1, last }) }
  parts
}

// Removes the entries in a span, and leaves no deletion in their place.
pub fn Messages.remove_entries(edit self, span: Span) {
  claim every key: u64 {
    @says(key)
      == if not span.has(key) {
        (old self).says(key)
      } else if hides(@deletions, key) {
        :deleted
      } else {
        :unknown
      }
  }

  claim every entry: Entry {
    @entries.has(entry) == ((old @entries).has(entry) and not span.has(entry.key))
  }

  claim @deletions == old @deletions

  (start, end) = entry_positions(@entries.keys, span)
  @entries.remove_range(start, end)
}

fn entry_positions(keys: [u64], span: Span) -> (Size, Size) {
  claim result.0 <= result.1 <= keys.size
  claim if keys_rise(keys) {
    every i, key in keys { (result.0 <= i < result.1) == span.has(key) }
  }

  start = count_below(keys, span.first)
  (start, start + keys[start..].partition_point(key => key <= span.last))
}

fn overlap_positions(spans: [Span], span: Span) -> (Size, Size) {
  proved require spans_rise(spans)
  claim result.0 <= result.1 <= spans.size
  claim every i, each in spans {
    (i < result.0) == (each.last < span.first) and (i < result.1) == (each.first <= span.last)
  }

  start = spans.partition_point(each => each.last < span.first)
  (start, start + spans[start..].partition_point(each => each.first <= span.last))
}
