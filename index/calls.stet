// What each call does first, and what it does if it fails.

part of asteroid_index

fn Index.begin_call(edit self) {
  claim if succeeds { @is_within_cache() and not @cache.store.has_failed }
  claim if fails { not @is_trusted() }
  claim @ready_until == 0

  @ready_until = 0
  @resume_after_failure()  // The last call may have failed.
}

// Nothing carries on after a failed write. Any other failure may have left the cache over its
// bound.
fn Index.resume_after_failure(edit self) {
  proved require @ready_until == 0
  claim if succeeds { @is_within_cache() and not @cache.store.has_failed }
  claim if fails { not @is_trusted() }

  if @cache.store.has_failed { fail Error.must_reopen }
  @trim_cache()
}

fn Index.trim_cache(edit self) {
  proved require @ready_until == 0
  claim if succeeds { @is_within_cache() }

  @cache.trim(edit @root, @options.cache_nodes - @cache.inbox_nodes)
}

// Evicts what a failed call has left over the cache's bound, and returns its failure. Otherwise a
// retry would begin by writing those nodes.
fn Index.refusal(edit self, error: Error) -> Error {
  proved require @ready_until == 0
  claim if succeeds { result == error }
  claim @is_within_cache() or not @is_trusted()

  if not @cache.store.has_failed { @trim_cache() }
  error
}

// Remembers a node that's damaged or unreadable, if that's why some messages couldn't be moved.
fn Index.noted(edit self, error: Error) -> Error {
  if error is :damaged(block) { @obstacle = :damaged(block) }
  if error is :flash_fault and @cache.failed_read is some(stub) { @obstacle = :unreadable(stub) }
  error
}

// Fails for as long as that node is in the tree, and damaged or unreadable. Otherwise each retry
// would write the nodes on the way to it again.
fn Index.check_obstacle(edit self) {
  match @obstacle {
    none => return
    some(:damaged(block)) => @check_block(block)
    some(:unreadable(stub)) => {
      // A search reads many nodes, so a flash that often fails a read would seldom get through one.
      reads_again = damage.is_intact(stub, edit @cache) catch _ { false }
      if not reads_again { @check_block(stub.link.block) }
    }
  }

  @obstacle = none
}

fn Index.check_block(edit self, block: Size) {
  if damage.find_damaged_node(@root, block, edit @cache) is not none { fail Error.damaged(block) }
}
