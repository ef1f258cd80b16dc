// Finds the entries for `scan` and `each`, a run at a time.

part of asteroid_index

// Returns the entries of some first keys of a span, and the last of those keys. That's at most
// about a leaf of entries with what waits above it, and may be fewer once there are `count`.
fn Index.first_run(edit self, span: Span, count: Size) -> (Entries, u64) {
  proved require @ready_until == 0
  claim if succeeds and (old self).is_within_cache() { @is_within_cache() }
  claim if succeeds { result.0.is_in_order() and span.has(result.1) }
  claim if succeeds and @is_trusted() {
    every entry: Entry {
      result.0.has(entry)
        == (span.first <= entry.key <= result.1 and @value_of(entry.key) == entry.value)
    }
  }

  wanted = @inbox.narrowed(span, min(count, @limits.messages))
  if @gaps.start_of(wanted) is some(gap) {
    query.touch(edit @root, gap, edit @cache)  // Evicting those would add wear, if they're dirty.
    newest = @inbox.entries_within(gap)
    return (newest.into_entries(), gap.last)
  }

  var run = query.hidden_run(@inbox.deleted, wanted)
    else query.first_run(edit @root, wanted, count, edit @cache)
  covered = Span { first: span.first, last: run.last }
  run.apply(@inbox.within(covered))

  @trim_cache()

  found = run.outcome()
  @gaps.note(covered, found)
  proof found.says_its_entries()
  (found.into_entries(), covered.last)
}

fn append_first(run: Entries, count: Size, edit found: List<Entry>) {
  proved require run.is_in_order() and count <= run.keys.size
  claim found.size == old found.size + count and found[..old found.size] == old found
  claim every at in 0..count {
    found[old found.size + at] == Entry { key: run.keys[at], value: run.values[at] }
  }

  claim every entry: Entry {
    found.has(entry)
      == ((old found).has(entry)
        or (run.has(entry) and count > 0 and entry.key <= run.keys[count - 1]))
  }

  found.reserve(count)
  for index in 0..count { found.push(run.at(index)) }
}
