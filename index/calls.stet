// What each call does first, and what it does if it fails.

part of asteroid_index

fn Index.begin_call(edit self) {
  claim if succeeds { @is_within_cache() and not @cache.store.has_failed }
  claim if fails { not @is_trusted() }
  claim @ready_until == 0

  @ready_until = 0
  @resume_after_failure()  // The last call may have failed.
}

// Nothing carries on after a failed write. Any other failure may have left the cache over its
// bound.
fn Index.resume_after_failure(edit self) {
  proved require @ready_until == 0
  claim if succeeds { @is_within_cache() and not @cache.store.has_failed }
  claim if fails { not @is_trusted() }

  if @cache.store.has_failed { fail Error.must_reopen }
  @trim_cache()
}

fn Index.trim_cache(edit self) {
  proved require @ready_until == 0
  claim if succeeds { @is_within_cache() }

  @cache.trim(edit @root, @options.cache_nodes - @cache.inbox_nodes)
}

// Evicts what a failing call has left over the cache's bound. tree/cache/retrying.stet says why
// that isn't left to the next call.
fn Index.evict_after_failure(edit self) {
  proved require @ready_until == 0
  claim @is_within_cache() or not @is_trusted()
  claim if fails { not @is_trusted() }

  if not @cache.store.has_failed { @trim_cache() }
}
