// Spans that scans have found to have no entries, so that the next scan needn't pass their
// deletions one by one. They're only in memory, and a gap may be forgotten at any time.
//
// A gap says nothing about the inbox's entries, so an insert has no need to look at them.

import ./inbox { Inbox }
import ./messages { Messages, Span, all_keys, hides }

// Gaps that touch are joined, so each queue that's being worked through takes only one.
const max_gaps = 1024

// Fewer than these are quick to pass, and doing so keeps the nodes under them in the cache.
const least_deletions = 64

// With more new entries than this, it costs them less to find the gaps again than to keep them.
const max_entries_to_sift = 256

pub type Gaps { batch: Messages = Messages.new() }  // Each of its deletions is a gap.

pub spec fn Gaps.has(self, key: u64) -> Bool { hides(@batch.deletions, key) }

pub fn Gaps.new() -> Gaps {
  claim every key: u64 { not result.has(key) }

  Gaps {}
}

// Returns as much of the start of a span as is in a gap.
pub fn Gaps.start_of(self, span: Span) -> Span? {
  claim if result is some(start) {
    start.first == span.first
      and start.last <= span.last
      and every key: u64 { @has(key) or not start.has(key) }
  }

  gap = try @batch.deletion_at(span.first)
  Span { first: span.first, last: min(gap.last, span.last) }
}

// Notes the keys before the first entry that was found in a span, if they were slow to pass, or
// follow a gap.
pub fn Gaps.note(edit self, span: Span, found: Messages) {
  claim every key: u64 {
    if @has(key) {
      (old self).has(key) or (span.has(key) and found.says(key) is not :found(_))
    }
  }

  is_extension = span.first > 0 and @batch.deletion_at(span.first - 1) is not none
  if found.deletions.size < least_deletions and not is_extension { return }

  var gap = span
  if found.entries.keys.first() is some(least) {
    if least <= span.first { return }
    gap.last = min(span.last, least - 1)
  }

  if @batch.deletions.size >= max_gaps { @batch = Messages.new() }
  @batch.delete(gap)
}

// Call this before the inbox's entries go into the tree.
pub fn Gaps.forget_filled(edit self, inbox: Inbox) {
  claim every key: u64 {
    if @has(key) { (old self).has(key) and inbox.value_of(key) is none }
  }

  if @batch.deletions.is_empty() { return }
  if inbox.entry_count > max_entries_to_sift or @batch.deletions.size >= max_gaps {
    @batch = Messages.new()
    return
  }

  filled = inbox.entries_within(all_keys)
  for key in filled.entries.keys { @batch.forget(Span { first: key, last: key }) }
}
