// A sorted batch of inserts and range deletions. A node's buffer is one, and so is a batch on its
// way to a child. A leaf is one with no deletions.
//
// Messages need no timestamps. A deletion removes the batch's own entries as it arrives, so any
// entry that's inside one is newer than it, and a deletion only hides what's lower in the tree.

pub data Entry { key: u64, value: u64 }

// Both ends are included, so that a span can reach the largest key.
pub data Span { first: u64, last: u64 } where first <= last

pub const all_keys = Span { first: 0, last: u64.max_value() }

pub fn Span.has(self, key: u64) -> Bool { @first <= key <= @last }

pub fn Span.covers(self, other: Span) -> Bool { @has(other.first) and @has(other.last) }

// What a batch says about a key. If it's `unknown`, older messages decide.
pub type Answer = found(u64) | deleted | unknown

pub type Messages {
  pub readonly entries: List<Entry> = [],
  pub readonly deletions: List<Span> = [],
}
  claim keys_rise(@entries) and spans_rise(@deletions)

spec fn keys_rise(entries: [Entry]) -> Bool {
  every j in 0..entries.size {
    every i in 0..j { entries[i].key < entries[j].key }
  }
}

spec fn spans_rise(spans: [Span]) -> Bool {
  every j in 0..spans.size {
    every i in 0..j { spans[i].last < spans[j].first }
  }
}

spec fn has_key(entries: [Entry], key: Int) -> Bool {
  any entry in entries { entry.key == key }
}

spec fn hides(spans: [Span], key: Int) -> Bool {
  any span in spans { span.first <= key <= span.last }
}

pub fn Messages.new() -> Messages { Messages {} }

// Returns none if either list is out of order.
pub fn Messages.of(take entries: List<Entry>, take deletions: List<Span>) -> Messages? {
  for i in 1..entries.size {
    if entries[i - 1].key >= entries[i].key { return none }
  }

  for i in 1..deletions.size {
    if deletions[i - 1].last >= deletions[i].first { return none }
  }

  Messages { entries, deletions }
}

pub fn Messages.size(self) -> Int { @entries.size + @deletions.size }

pub fn Messages.answer(self, key: u64) -> Answer {
  claim match result {
    :found(value) => @entries.has(Entry { key, value })
    :deleted => not has_key(@entries, key) and hides(@deletions, key)
    :unknown => not has_key(@entries, key) and not hides(@deletions, key)
  }

  if @entries.get(count_below(@entries, key)) is some(entry) and entry.key == key {
    return :found(entry.value)
  }

  if @deletion_at(key) is none { :unknown } else { :deleted }
}

// Returns the deletion that covers a key, whether or not the key was inserted again after it.
pub fn Messages.deletion_at(self, key: u64) -> Span? {
  claim if result is some(span) {
    @deletions.has(span) and span.has(key)
  } else {
    not hides(@deletions, key)
  }

  span = try @deletions.get(@deletions.partition_point(each => each.last < key))
  if span.first <= key { span } else { none }
}

pub fn Messages.insert(edit self, entry: Entry) {
  claim every other: Entry {
    @entries.has(other)
      == if other.key == entry.key { other == entry } else { (old @entries).has(other) }
  }

  claim @deletions == old @deletions

  at = count_below(@entries, entry.key)
  if at < @entries.size and @entries[at].key == entry.key {
    @entries[at] = entry
  } else {
    @entries.insert(at, entry)
  }
}

pub fn Messages.delete(edit self, span: Span) {
  claim every entry: Entry {
    @entries.has(entry) == ((old @entries).has(entry) and not span.has(entry.key))
  }

  claim every key: u64 {
    hides(@deletions, key) == (span.has(key) or hides(old @deletions, key))
  }

  @absorb(Messages { deletions: [span] })
}

// Adds a batch of messages that are all newer than these.
pub fn Messages.absorb(edit self, newer: Messages) {
  // Every newer entry is spared. An older one stays unless it's been replaced or deleted.
  claim every entry: Entry {
    @entries.has(entry)
      == (newer.entries.has(entry)
        or ((old @entries).has(entry)
          and not has_key(newer.entries, entry.key)
          and not hides(newer.deletions, entry.key)))
  }

  claim every key: u64 {
    hides(@deletions, key) == (hides(old @deletions, key) or hides(newer.deletions, key))
  }

  if not newer.deletions.is_empty() {
    @entries = entries_outside(@entries, newer.deletions)
    @deletions = union(@deletions, newer.deletions)
  }

  if not newer.entries.is_empty() { @entries = merge(@entries, newer.entries) }
}

// A deletion's work is done when there's nothing older for it to hide.
pub fn Messages.drop_deletions(edit self) { @deletions.clear() }

pub fn Messages.drop_last_deletion(edit self) { @deletions.pop() }

fn count_below(entries: [Entry], key: u64) -> Size {
  proved require keys_rise(entries)
  claim result <= entries.size and every i, entry in entries { (i < result) == (entry.key < key) }

  entries.partition_point(entry => entry.key < key)
}

fn entries_outside(entries: [Entry], spans: [Span]) -> List<Entry> {
  proved require keys_rise(entries) and spans_rise(spans)
  claim keys_rise(result)
  claim every entry: Entry {
    result.has(entry) == (entries.has(entry) and not hides(spans, entry.key))
  }

  var kept = List<Entry>(), at = 0
  kept.reserve(entries.size)
  for entry in entries {
    while at < spans.size and spans[at].last < entry.key {
      invariant every i in 0..at { spans[i].last < entry.key }

      at += 1
    }

    if at == spans.size or entry.key < spans[at].first { kept.push(entry) }
  }

  kept
}

// A batch is usually far smaller than the node that it joins, so older entries are copied in runs.
fn merge(older: [Entry], newer: [Entry]) -> List<Entry> {
  proved require keys_rise(older) and keys_rise(newer)
  claim keys_rise(result)
  claim every entry: Entry {
    result.has(entry) == (newer.has(entry) or (older.has(entry) and not has_key(newer, entry.key)))
  }

  var merged = List<Entry>(), at = 0
  merged.reserve(older.size + newer.size)
  for done, entry in newer {
    invariant 0 <= at <= older.size and keys_rise(merged)
    invariant if done == 0 {
      at == 0 and merged.is_empty()
    } else {
      (every i, each in older { (i < at) == (each.key <= newer[done - 1].key) })
        and every each in merged { each.key <= newer[done - 1].key }
    }

    start = at
    while at < older.size and older[at].key < entry.key { at += 1 }

    merged.extend(older[start..at])
    merged.push(entry)
    if at < older.size and older[at].key == entry.key { at += 1 }
  }

  merged.extend(older[at..])
  merged
}

fn union(left: [Span], right: [Span]) -> List<Span> {
  proved require spans_rise(left) and spans_rise(right)
  claim spans_rise(result)
  claim every key: u64 {
    hides(result, key) == (hides(left, key) or hides(right, key))
  }

  var spans = List<Span>(), at = 0, other = 0
  while at < left.size or other < right.size {
    invariant every key: u64 {
      hides(spans, key) == (hides(left[..at], key) or hides(right[..other], key))
    }

    invariant every span in spans {
      (at == left.size or span.first <= left[at].first)
        and (other == right.size or span.first <= right[other].first)
    }

    if other == right.size or (at < left.size and left[at].first < right[other].first) {
      push_joining(edit spans, left[at])
      at += 1
    } else {
      push_joining(edit spans, right[other])
      other += 1
    }
  }

  spans
}

// Adds a span that starts no earlier than the last one, and joins the two if they touch.
fn push_joining(edit spans: List<Span>, span: Span) {
  proved require spans_rise(spans) and every each in spans { each.first <= span.first }
  claim spans_rise(spans) and every each in spans { each.first <= span.first }
  claim every key: u64 {
    hides(spans, key) == (hides(old spans, key) or span.has(key))
  }

  if edit spans.last() is some(top) and (span.first <= top.last or span.first - 1 == top.last) {
    top.last = max(top.last, span.last)
  } else {
    spans.push(span)
  }
}

// Returns the number of messages that concern a span, which is the size of `within(span)`.
pub fn Messages.count_within(self, span: Span) -> Int {
  (entries_start, entries_end) = entry_positions(@entries, span)
  (deletions_start, deletions_end) = overlap_positions(@deletions, span)
  entries_end - entries_start + deletions_end - deletions_start
}

// Returns a copy of the messages that concern a span, with the deletions trimmed to it.
pub fn Messages.within(self, span: Span) -> Messages {
  claim every entry: Entry {
    result.entries.has(entry) == (@entries.has(entry) and span.has(entry.key))
  }

  claim every key: u64 {
    hides(result.deletions, key) == (hides(@deletions, key) and span.has(key))
  }

  (entries_start, entries_end) = entry_positions(@entries, span)
  (deletions_start, deletions_end) = overlap_positions(@deletions, span)
  Messages {
    entries: copy @entries[entries_start..entries_end],
    deletions: @deletions[deletions_start..deletions_end].map(each => {
      Span { first: max(each.first, span.first), last: min(each.last, span.last) }
    }),
  }
}

// Drops the messages that concern a span. A deletion that sticks out at both ends leaves two.
pub fn Messages.forget(edit self, span: Span) {
  claim every entry: Entry {
    @entries.has(entry) == ((old @entries).has(entry) and not span.has(entry.key))
  }

  claim every key: u64 {
    hides(@deletions, key) == (hides(old @deletions, key) and not span.has(key))
  }

  @remove_entries(span)

  (start, end) = overlap_positions(@deletions, span)
  if start == end { return }
  ends = parts_outside(@deletions[start..end], span)

  @deletions.replace_range(start, end, ends)
}

// Returns what sticks out of `span`, of some spans that all overlap it.
fn parts_outside(spans: [Span], span: Span) -> List<Span> {
  require not spans.is_empty()
  proved require spans_rise(spans)
    and every each in spans { each.first <= span.last and span.first <= each.last }
  claim spans_rise(result)
  claim every each in result {
    spans[0].first <= each.first and each.last <= spans[spans.size - 1].last
  }

  claim every key: u64 {
    hides(result, key) == (hides(spans, key) and not span.has(key))
  }

  (first, last) = (spans[0].first, spans[spans.size - 1].last)
  var parts = List<Span>()
  if first < span.first { parts.push(Span { first, last: span.first - 1 }) }
  if last > span.last { parts.push(Span { first: span.last + 1, last }) }
  parts
}

// Removes the entries in a span, and leaves no deletion in their place.
pub fn Messages.remove_entries(edit self, span: Span) {
  claim every entry: Entry {
    @entries.has(entry) == ((old @entries).has(entry) and not span.has(entry.key))
  }

  claim @deletions == old @deletions

  (start, end) = entry_positions(@entries, span)
  @entries.remove_range(start, end)
}

fn entry_positions(entries: [Entry], span: Span) -> (Size, Size) {
  proved require keys_rise(entries)
  claim result.0 <= result.1 <= entries.size
  claim every i, entry in entries { (result.0 <= i < result.1) == span.has(entry.key) }

  start = count_below(entries, span.first)
  (start, start + entries[start..].partition_point(entry => entry.key <= span.last))
}

fn overlap_positions(spans: [Span], span: Span) -> (Size, Size) {
  proved require spans_rise(spans)
  claim result.0 <= result.1 <= spans.size
  claim every i, each in spans {
    (i < result.0) == (each.last < span.first) and (i < result.1) == (each.first <= span.last)
  }

  start = spans.partition_point(each => each.last < span.first)
  (start, start + spans[start..].partition_point(each => each.first <= span.last))
}
