// Makes room for a change, by moving the waiting ones down the tree.

part of asteroid_index

fn Index.prepare_and_insert(edit self, entry: Entry) {
  claim if succeeds { @is_within_cache() }
  claim @is_within_cache() or not @is_trusted()
  claim if succeeds {
    @has_set(entry.key, entry.key, entry.value, old self) and @changes == old @changes + 1
  } else {
    @keeps(old self)
  }

  // An insert never takes the root's last slot. So a full root has a deletion in it, which can be
  // reclaimed to make way for the next one, even if the flash is too full for a flush.
  @prepare_change(slots: 2) catch e {
    @evict_after_failure()
    fail e
  }

  @inbox.insert(entry)
  @changes += 1

  period = @options.checkpoint_every else Size.largest()
  @ready_until = min(@changes - 1 + @room(), @durable_changes + period)
}

// Does all the work of a change that can fail, so that a failure leaves the change unmade.
fn Index.prepare_change(edit self, slots: Size) {
  claim @ready_until == 0
  claim if succeeds { @is_within_cache() and not @cache.store.has_failed }
  claim if succeeds and @options.checkpoint_every is some(period) {
    @changes < @durable_changes + period
  }

  claim if succeeds {
    @inbox.next_footprint() < (@cache.inbox_nodes + 1) * @limits.messages
  }

  @begin_call()
  if @options.checkpoint_every is some(period) and @changes - @durable_changes >= period {
    @checkpoint()
  }

  if @inbox.is_full() or @room() < slots { @make_room(slots) }
  @reserve_inbox_memory()
}

// Flushes until the root's buffer can take this many more messages.
fn Index.make_room(edit self, slots: Size) {
  proved require @ready_until == 0
  claim @ready_until == 0

  // Pours that small would write more than flushes that stay in the cache.
  is_worth_pouring = not @inbox.is_dense_with_deletions()
  @empty_inbox()
  if is_worth_pouring { @plan_inbox() }
  while @room() < slots {
    invariant @keeps(old self) and @keeps_checkpoint_and_count(old self)

    @cache.check_obstacle(@root)
    step = space_policy.next_step(@supply())
    match step {
      :flush => flush.step(edit @root, edit @cache, @limits) catch e {
        @cache.note_stopped_batch()
        fail e
      }
      :reclaim => reclaim.step(edit @root, edit @cache, @limits) catch e {
        @cache.note_stopped_batch()
        fail e
      }
      :checkpoint => @checkpoint_for_space()
      :refuse => fail Error.full
    }

    // The next deletion is often for the same leaf. So however small the cache is, it keeps a path
    // and the neighbors on both sides, or that leaf would be written again for each one.
    least = if step is :reclaim { 3 * @levels() } else { 1 }
    @cache.trim(edit @root, max(@options.cache_nodes - @cache.inbox_nodes, least))
  }
}

fn Index.empty_inbox(edit self) {
  proved require @ready_until == 0
  claim if succeeds and (old self).is_within_cache() { @is_within_cache() }
  claim if succeeds {
    every key: u64 { @inbox.says(key) is :unknown }
  }

  @gaps.forget_filled(@inbox)
  var sparse_keys = List<u64>()
  if @pour_capacity > 0
      and @inbox.size() > 0
      and @root.messages.size() + @inbox.size() >= @limits.messages {
    @cache.check_obstacle(@root)
    sparse_keys = pour(@inbox, edit @root, edit @cache, @limits) catch e {
      @cache.note_stopped_batch()
      fail e
    }
  } else if @inbox.size() > 0 {
    @cache.make_dirty(edit @root)
    @root.messages.absorb(@inbox.within(all_keys))
  }

  (@inbox, @pour_capacity) = (new_inbox(@limits, @limits.messages - 1), 0)
  @cache.set_inbox_nodes(0)
  for key in sparse_keys {
    invariant if (old self).is_within_cache() { @is_within_cache() }
    invariant @keeps(old self)
      and @keeps_checkpoint_and_count(old self)
      and every other: u64 { @inbox.says(other) is :unknown }

    if space_policy.next_step(@supply()) is not :flush { return }
    shape.merge_sparse_on_path(edit @root, key, edit @cache, @limits)
    @trim_cache()
  }
}

// Frees the blocks that only the last checkpoint uses.
fn Index.checkpoint_for_space(edit self) {
  proved require @ready_until == 0
  claim @ready_until == 0 and if succeeds { @is_within_cache() }

  if @options.checkpoint_every is none { fail Error.needs_checkpoint }
  @checkpoint()
}

fn Index.supply(self) -> Supply {
  Supply {
    levels: @levels(),
    spare_blocks: @cache.spare_blocks(),
    pending_free_blocks: @cache.store.space.pending_free_count,
    has_deletions: @root.has_deletions(),
    must_grow: flush.must_grow(@root, @limits),
  }
}
