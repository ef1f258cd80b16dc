// A sorted batch of inserts and range deletions. A node's buffer is one, and so is a batch on its
// way to a child. A leaf is one with no deletions.
//
// Messages need no timestamps. A deletion removes the batch's own entries as it arrives, so any
// entry that's inside one is newer than it, and a deletion only hides what's lower in the tree.

pub data Entry { key: u64, value: u64 }

// Both ends are included, so that a span can reach the largest key.
pub data Span { first: u64, last: u64 } where first <= last

pub const all_keys = Span { first: 0, last: u64.max_value() }

pub fn Span.has(self, key: u64) -> Bool { @first <= key <= @last }

pub fn Span.covers(self, other: Span) -> Bool { @has(other.first) and @has(other.last) }

// What a batch says about a key. If it's `unknown`, older messages decide.
pub type Answer = found(u64) | deleted | unknown

// Both lists are in rising order, with no repeats or overlaps.
pub type Messages {
  pub readonly entries: List<Entry> = [],
  pub readonly deletions: List<Span> = [],
}

pub fn Messages.new() -> Messages { Messages {} }

// Returns none if either list is out of order.
pub fn Messages.of(take entries: List<Entry>, take deletions: List<Span>) -> Messages? {
  for i in 1..entries.size {
    if entries[i - 1].key >= entries[i].key { return none }
  }

  for i in 1..deletions.size {
    if deletions[i - 1].last >= deletions[i].first { return none }
  }

  Messages { entries, deletions }
}

pub fn Messages.size(self) -> Int { @entries.size + @deletions.size }

pub fn Messages.answer(self, key: u64) -> Answer {
  if @entries.get(count_below(@entries, key)) is some(entry) and entry.key == key {
    return :found(entry.value)
  }

  if @deletion_at(key) is none { :unknown } else { :deleted }
}

// Returns the deletion that covers a key, whether or not the key was inserted again after it.
pub fn Messages.deletion_at(self, key: u64) -> Span? {
  span = try @deletions.get(@deletions.partition_point(each => each.last < key))
  if span.first <= key { span } else { none }
}

pub fn Messages.insert(edit self, entry: Entry) {
  at = count_below(@entries, entry.key)
  if at < @entries.size and @entries[at].key == entry.key {
    @entries[at] = entry
  } else {
    @entries.insert(at, entry)
  }
}

pub fn Messages.delete(edit self, span: Span) { @absorb(Messages { deletions: [span] }) }

// Adds a batch of messages that are all newer than these.
pub fn Messages.absorb(edit self, newer: Messages) {
  if not newer.deletions.is_empty() {
    @entries = entries_outside(@entries, newer.deletions)
    @deletions = union(@deletions, newer.deletions)
  }

  if not newer.entries.is_empty() { @entries = merge(@entries, newer.entries) }
}

// A deletion's work is done when there's nothing older for it to hide.
pub fn Messages.drop_deletions(edit self) { @deletions.clear() }

pub fn Messages.drop_last_deletion(edit self) { @deletions.pop() }

fn count_below(entries: [Entry], key: u64) -> Size {
  entries.partition_point(entry => entry.key < key)
}

fn entries_outside(entries: [Entry], spans: [Span]) -> List<Entry> {
  var kept = List<Entry>(), at = 0
  kept.reserve(entries.size)
  for entry in entries {
    while at < spans.size and spans[at].last < entry.key { at += 1 }
    if at == spans.size or entry.key < spans[at].first { kept.push(entry) }
  }

  kept
}

// A batch is usually far smaller than the node that it joins, so older entries are copied in runs.
fn merge(older: [Entry], newer: [Entry]) -> List<Entry> {
  var merged = List<Entry>(), at = 0
  merged.reserve(older.size + newer.size)
  for entry in newer {
    start = at
    while at < older.size and older[at].key < entry.key { at += 1 }
    merged.extend(older[start..at])
    merged.push(entry)
    if at < older.size and older[at].key == entry.key { at += 1 }
  }

  merged.extend(older[at..])
  merged
}

fn union(left: [Span], right: [Span]) -> List<Span> {
  var spans = List<Span>(), at = 0
  for span in right {
    while at < left.size and left[at].first < span.first {
      push_joining(edit spans, left[at])
      at += 1
    }

    push_joining(edit spans, span)
  }

  for span in left[at..] { push_joining(edit spans, span) }
  spans
}

// Adds a span that starts no earlier than the last one, and joins the two if they touch.
fn push_joining(edit spans: List<Span>, span: Span) {
  if edit spans.last() is some(top) and (span.first <= top.last or span.first - 1 == top.last) {
    top.last = max(top.last, span.last)
  } else {
    spans.push(span)
  }
}

// Returns the number of messages that concern a span, which is the size of `within(span)`.
pub fn Messages.count_within(self, span: Span) -> Int {
  (entries_start, entries_end) = entry_positions(@entries, span)
  (deletions_start, deletions_end) = overlap_positions(@deletions, span)
  entries_end - entries_start + deletions_end - deletions_start
}

// Returns a copy of the messages that concern a span, with the deletions trimmed to it.
pub fn Messages.within(self, span: Span) -> Messages {
  (entries_start, entries_end) = entry_positions(@entries, span)
  (deletions_start, deletions_end) = overlap_positions(@deletions, span)
  Messages {
    entries: copy @entries[entries_start..entries_end],
    deletions: @deletions[deletions_start..deletions_end].map(each => {
      Span { first: max(each.first, span.first), last: min(each.last, span.last) }
    }),
  }
}

// Drops the messages that concern a span. A deletion that sticks out at both ends leaves two.
pub fn Messages.forget(edit self, span: Span) {
  @remove_entries(span)

  (start, end) = overlap_positions(@deletions, span)
  if start == end { return }
  first = @deletions[start].first
  last = @deletions[end - 1].last
  @deletions.remove_range(start, end)
  if last > span.last {
    @deletions.insert(start, Span { first: span.last + 1, last })
  }

  if first < span.first {
    @deletions.insert(start, Span { first, last: span.first - 1 })
  }
}

// Removes the entries in a span, and leaves no deletion in their place.
pub fn Messages.remove_entries(edit self, span: Span) {
  (start, end) = entry_positions(@entries, span)
  @entries.remove_range(start, end)
}

fn entry_positions(entries: [Entry], span: Span) -> (Size, Size) {
  start = count_below(entries, span.first)
  (start, start + entries[start..].partition_point(entry => entry.key <= span.last))
}

fn overlap_positions(spans: [Span], span: Span) -> (Size, Size) {
  start = spans.partition_point(each => each.last < span.first)
  (start, start + spans[start..].partition_point(each => each.first <= span.last))
}
