// Names the damaged outlines that have to be given up, and finds the blocks that a give-up takes.
// space_policy says how many that is.

part of asteroid_index

fn Index.leeway(self) -> Leeway {
  kept_for_pour = if @pour_capacity == 0 {
    none
  } else {
    some(space_policy.pour_budget(@pour_capacity, @cache.level_sizes[..@levels()], @limits))
  }

  Leeway {
    levels: @levels(),
    spare_blocks: @cache.spare_blocks(),
    pending_free_blocks: @cache.store.space.pending_free_count,
    kept_for_pour,
  }
}

// For a give-up that doesn't fit beside the reserve. It gets the blocks as a deletion would, by
// emptying the inbox and then by a checkpoint, but damage may stop either of those.
fn Index.free_blocks_to_give_up(edit self, block: Size, site: damage.Site) {
  proved require @ready_until == 0 and not @cache.store.has_failed and @is_within_cache()
  claim @ready_until == 0
  claim if succeeds { @cache.spare_blocks() >= @levels() }
  claim if succeeds { @is_within_cache() }

  @release_pour_reserve(block)
  if @leeway().wants_checkpoint() { @checkpoint_before_giving_up(site) }
  if not @leeway().fits_using_reserve() { fail Error.full }
}

// Empties the inbox, so that no blocks are kept for its pour. If the node in `block` stops that
// pour, it may use them anyway. Any other node that does has to be given up first.
fn Index.release_pour_reserve(edit self, block: Size) {
  proved require @ready_until == 0 and not @cache.store.has_failed and @is_within_cache()
  claim @ready_until == 0 and if succeeds { @is_within_cache() }

  @empty_inbox() catch :damaged(other) {
    // If it was only a merge after the pour that failed, nothing is reserved any more.
    if @pour_capacity > 0 {
      if other != block { fail Error.damaged(other) }
      @pour_capacity = @inbox.size()  // With fewer blocks for its pour, the inbox mustn't grow.
    }

    @resume_after_failure()
  }
}

// A damaged outline would make this checkpoint fail. Then a leaf has to wait until that's given up,
// and an interior node, which may be the one, uses the reserve for as long as it lasts.
fn Index.checkpoint_before_giving_up(edit self, site: damage.Site) {
  proved require @ready_until == 0 and not @cache.store.has_failed and @is_within_cache()
  claim @ready_until == 0 and if succeeds { @is_within_cache() }

  outline = damage.find_damaged_outline(@root, edit @cache) else return @checkpoint_for_space()
  if site.level == 0 { fail Error.damaged(outline) }
  if @leeway().needs_record() {
    @checkpoint_for_space() catch :damaged(_) { @resume_after_failure() }  // It still frees blocks.
  }
}

fn Index.vacancy(self) -> damage.Vacancy {
  if @leeway().affords_empty_subtree() { :kept } else { :closed }
}

// Fails a checkpoint as `damaged` if an outline would stop `open`.
fn Index.check_outlines(edit self) {
  proved require @ready_until == 0 and every key: u64 { @inbox.says(key) is :unknown }
  claim if succeeds { @cache.saved == old @cache.saved }

  block = damage.find_damaged_outline(@root, edit @cache) else return

  // On a full flash, giving up several such nodes can take more blocks than are spare, and only a
  // new record frees any. That one can't be opened, so it makes no change durable.
  if @leeway().needs_record() { @cache.checkpoint(edit @root, @changes) }
  fail Error.damaged(block)
}
