// Makes an Index of a new tree, or of the last checkpoint's.

part of asteroid_index

// `saved` is the tree of the last checkpoint. Only proofs can read it, so the code does the same
// whatever it's given, and this claim covers `open` for any tree that the flash may hold.
fn recover(options: Options, saved: ProofOnly<Node>) -> Index fails Error {
  proved require saved.is_sound()
  claim if succeeds { result.is_within_cache() }
  claim if succeeds and result.is_trusted() {
    every key: u64 {
      result.value_of(key) == saved.value_of(key)
        and result.saved_value_of(key) == saved.value_of(key)
    }
  }

  var store = Store.new()
  last = checkpoint_search.find_last(store.geometry).last else fail :no_index
  store.restore_list(last.bad_blocks, last.block)
  var cache = Cache.new(store)
  root = cache.recover(last.record, saved)
  reserve_replacements(options, root, edit cache)
  Index.of(options, cache, root, last.record.changes)
}

// Holds back a replacement for each block that may yet go bad, as far as that leaves the blocks
// that deletions and checkpoints need. An outgoing index's blocks count toward those, since they'll
// be free by then.
fn reserve_replacements(options: Options, root: Node, edit cache: Cache) {
  space = cache.store.space
  max_bad_blocks = options.max_bad_blocks else cache.store.geometry.blocks / 50
  wanted = min(max_bad_blocks, cache.store.list_capacity()) - space.bad_count - space.replacements
  needed = space_policy.step_budget(Int(root.level) + 1) - space.pending_free_count
  room = cache.spare_blocks() - max(needed, 1)
  cache.hold_back(wanted, room)
}

fn Index.of(options: Options, take cache: Cache, take root: Node, changes: Size) -> Index {
  proved require if cache.is_trusted() { root.is_sound() and cache.matches(root) }
  proved require if cache.is_trusted() {
    cache.saved.is_sound() and every key: u64 { cache.saved.value_of(key) == root.value_of(key) }
  }

  proved require cache.can_checkpoint(root)
  claim result.options == options
    and result.cache == cache
    and every key: u64 { result.value_of(key) == root.value_of(key) }

  limits = layout.limits_for(store.max_node_size(cache.store.geometry))
  inbox = new_inbox(limits, limits.messages - 1)
  var index = Index { options, limits, cache, root, inbox, changes, durable_changes: changes }
  index.plan_inbox()
  index
}
