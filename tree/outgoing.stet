// Finds the blocks of an index that's being replaced, which a crash has to leave as they were.

import ./checkpoint_search { Checkpoint }
import ./record { Link }
import ./store { Store }
import ./stored { read_outline }

// Readies a new store to make the checkpoint that comes after another index's last. The blocks in
// `unread` failed the search for that one.
pub fn supersede(last: Checkpoint, unread: [Size], edit store: Store) {
  claim if succeeds { store.is_trusted() == (old store).is_trusted() }
  claim store.space.free_count + store.space.pending_free_count
    == old store.space.free_count + old store.space.pending_free_count
  claim every block: Int {
    store.space.protects(block) == (old store.space).protects(block)
      and store.space.holds_node(block) == (old store.space).holds_node(block)
  }

  var search = Search { reader: Store.new(), bad_blocks: Set.of(store.space.bad_blocks()) }
  search.add_below(last.record.root)

  // These two come last, so that wear goes on from where it had got to.
  store.supersede(last.record, search.found.keys() + [Size(last.record.root.block), last.block])

  may_be_stale = not Set.of(last.bad_blocks).has_all(Set.of(unread))
  if may_be_stale or not search.is_complete { store.prefer_unused_blocks() }
}

type Search {
  reader: Store,  // What this reads goes into no tree, so the new index needn't trust it.
  bad_blocks: Set<Size>,
  found: Set<Size> = Set(),
  is_complete: Bool = true,
}

// Adds the blocks of the nodes under an interior one, but for those under a damaged outline.
fn Search.add_below(edit self, link: Link) {
  outline = read_outline(edit @reader, link) catch e {
    // A bad block may fail its reads, and is then no better than a damaged one.
    if e is not :damaged(_) and not @bad_blocks.has(link.block) { fail e }
    @is_complete = false
    return
  }

  for index in 0..outline.child_count {
    child = outline.child(index)

    // allow(may-not-terminate): each call is for a block that hadn't been found.
    if @found.add(child.link.block) and child.level > 0 { @add_below(child.link) }
  }
}
