// Finds the blocks that it takes to give up a damaged node.

part of asteroid_index

// The spare blocks that aren't being kept for the inbox's pour, or else for giving up a damaged
// outline. No checkpoint succeeds until that's gone, so it shouldn't have to wait for one.
fn Index.unreserved_blocks(self) -> Int {
  if @pour_capacity == 0 { return @cache.spare_blocks() - @levels() }
  level_sizes = @cache.level_sizes[..@levels()]
  @cache.spare_blocks() - space_policy.pour_budget(@pour_capacity, level_sizes, @limits)
}

// Finds a block for each level, as a deletion would. If a damaged outline stops that checkpoint,
// a leaf has to wait for it, and only an interior node may use the blocks that are kept.
fn Index.free_blocks_to_give_up(edit self, block: Size, site: damage.Site) {
  proved require @ready_until == 0 and not @cache.store.has_failed
  claim @ready_until == 0
  claim if succeeds { @cache.spare_blocks() >= @levels() }
  claim if succeeds { @is_within_cache() }

  @empty_inbox() catch :damaged(obstacle) {
    // If it was only a merge after the pour that failed, nothing is reserved any more.
    if @pour_capacity > 0 {
      // Only a node that stops the pour may use its blocks, and then the inbox can't grow.
      if obstacle != block { fail Error.damaged(obstacle) }
      @pour_capacity = @inbox.size()
    }
  }

  @begin_call()  // This carries on from that failure as a new call would.
  if @cache.spare_blocks() < 2 * @levels() and @cache.store.space.retired_count > 0 {
    match damage.find_outline(@root, edit @cache) {
      none => @checkpoint_for_space()
      some(outline) if site.level == 0 => fail Error.damaged(outline)
      some(_) => if @cache.spare_blocks() < @levels() {
        @checkpoint_for_space() catch :damaged(_) { @begin_call() }  // It still frees the blocks.
      }
    }
  }

  if @cache.spare_blocks() < @levels() { fail Error.full }
}

// An empty subtree takes blocks, so none is made near to those that a pour or a deletion needs.
fn Index.vacancy(self) -> damage.Vacancy {
  is_short = if @pour_capacity > 0 {
    @unreserved_blocks() < space_policy.pour_headroom / 2
  } else {
    @stats().free_blocks < space_policy.step_budget(@levels()) + @levels()
      or @unreserved_blocks() < @levels()
  }

  if is_short { :closed } else { :kept }
}
