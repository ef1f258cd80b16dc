// Decides how many changes the inbox may hold, and finds the memory for them in the cache.

part of asteroid_index

// Beyond this, an inbox has too many buckets for a processor's caches.
const largest_useful_inbox = 1 << 19

// The inbox leaves this much of the cache for the nodes that a pour is working on.
const nodes_for_pouring = 6

// Sizes an empty inbox. Nothing may take a spare block until it has been emptied again.
fn Index.plan_inbox(edit self) {
  proved require every key: u64 { @inbox.says(key) is :unknown }
  claim every key: u64 { @inbox.says(key) is :unknown }

  // The root's own allowance covers anything short of a whole node. The upper bound is far beyond
  // any use, and only keeps the product in range.
  nodes = min(@options.cache_nodes * 2 / 3, @options.cache_nodes - nodes_for_pouring)
  memory = (nodes.clamp(0, largest_useful_inbox) + 1) * @limits.messages - 1

  // Buckets of scattered keys can be about three quarters full before many of them split.
  wanted =
    min(memory / 4 * 3, min((@options.checkpoint_every else memory) + 1, largest_useful_inbox))
  level_sizes = @cache.level_sizes[..@levels()]
  @pour_capacity = space_policy.pour_capacity(wanted, @cache.spare_blocks(), level_sizes, @limits)
  @inbox = new_inbox(@limits, min(memory, @pour_capacity / 3 * 4 + @limits.messages - 1))
}

fn new_inbox(limits: Limits, max_footprint: Size) -> Inbox {
  claim result.footprint == 0 and result.is_within_memory()
  claim every key: u64 { result.says(key) is :unknown }

  Inbox.new(min(limits.messages / 4, bucket.max_size), max_footprint)
}

// How many more messages the inbox can take.
fn Index.room(self) -> Int {
  max(@pour_capacity, @limits.messages - @root.messages.size()) - @inbox.size()
}

// Evicts nodes to make way for what the next change may add to the inbox.
fn Index.reserve_inbox_memory(edit self) {
  proved require @ready_until == 0
  claim if succeeds { @is_within_cache() }
  claim if succeeds {
    @inbox.next_footprint() < (@cache.inbox_nodes + 1) * @limits.messages
  }

  inbox_nodes = @inbox.next_footprint() / @limits.messages
  @cache.trim(edit @root, @options.cache_nodes - inbox_nodes)
  @cache.set_inbox_nodes(inbox_nodes)
}
