// Readies a store for a new index, on a chip that may have been used. What's already there can do
// harm in two ways. An outgoing index has to survive a crash until the new one is durable, so its
// blocks are found and spared. And old records stay on the flash, so the new ones have to take
// higher numbers.

import ../flash { Flash, erased }
import ./checkpoint_search { Checkpoint, Findings, find_last, read_record_page }
import ./errors { Error }
import ./record { Link }
import ./space_policy { step_budget }
import ./store { Store }
import ./stored { read_outline }

// An empty index is a leaf and a root.
const first_nodes = 2

// Returns the store, and whether there's an outgoing index. `bad_blocks` is the maker's list.
pub fn new_store(bad_blocks: [Size], replace: Bool) -> (Store, Bool) fails Error {
  claim if succeeds {
    result.0.is_trusted()
      and result.0.space.free_count >= 2
      and result.0.space.free_count + result.0.space.pending_free_count >= 2 + step_budget(2)
      and every block: Int {
        not result.0.space.holds_node(block) and not result.0.space.protects(block)
      }
  }

  var store = Store.new()
  Findings { last, unread } = find_last(store.geometry, bad_blocks) catch :damaged(block) {
    fail if replace { Error.damaged(block) } else { Error.already_exists }
  }

  if last is not none and not replace { fail :already_exists }

  // It also needs the blocks for deletions and checkpoints.
  store.exclude(bad_blocks + (last?.bad_blocks else []))
  if store.space.free_count < first_nodes + step_budget(levels: 2) { fail :worn_out }
  if not unread.is_empty() {
    store.number_records_above(hidden_sequence(store.space.bad_count))
  }

  if last is some(outgoing) { supersede(outgoing, unread, edit store) }

  // Its first nodes have to fit beside the outgoing index.
  if store.space.free_count < first_nodes { fail :worn_out }

  (store, last is not none)
}

// A bad block that can't be read may hide a record, and read well later. This is a number that such
// a record is taken to be below, given how many bad blocks the new index starts with.
//
// The record's own index hadn't set that block aside. So it usually started with fewer, and from a
// number at least 2^32 lower, which it could only make up by writing that many records.
//
// That isn't enough if the old index started with as many bad blocks as the new one, or numbered on
// from an index that did. A hidden record may then win, unless a later one could be read.
fn hidden_sequence(bad_count: Size) -> Size { bad_count << 32 }

// Has a store follow an outgoing index's last checkpoint, and spare its blocks. Those in `unread`
// failed the search for that checkpoint.
fn supersede(last: Checkpoint, unread: [Size], edit store: Store) {
  claim if succeeds { store.is_trusted() == (old store).is_trusted() }
  claim if succeeds {
    store.sequence >= last.record.sequence and store.sequence >= old store.sequence
  }

  claim store.space.free_count + store.space.pending_free_count
    == old store.space.free_count + old store.space.pending_free_count
  claim every block: Int {
    store.space.protects(block) == (old store.space).protects(block)
      and store.space.holds_node(block) == (old store.space).holds_node(block)
  }

  store.number_records_above(last.record.sequence)

  var search = Search { reader: Store.new(), bad_blocks: Set.of(store.space.bad_blocks()) }
  search.add_below(last.record.root)

  // These two come last, so that wear goes on from where it had got to.
  store.keep_outgoing(search.found.keys() + [Size(last.record.root.block), last.block])

  // If some of its nodes may not have been found, the first writes go where none can be.
  may_be_stale = not Set.of(last.bad_blocks).has_all(Set.of(unread))
  if may_be_stale or not search.is_complete { store.prefer(plainly_unused_blocks(store)) }
}

// The free blocks that are blank, or that have an earlier checkpoint's record.
fn plainly_unused_blocks(store: Store) -> List<Size> {
  var unused = List<Size>(), page = List.filled(store.geometry.page_size, u8(0))
  for block, use in store.space.blocks {
    if use is not :free { continue }
    Flash.read(block, 0, edit page) catch _ { fail Error.flash_fault }
    is_blank = page.all(byte => byte == erased)
    read_record_page(store.geometry, block, edit page)
    if is_blank or record.decode(page) is not none { unused.push(block) }
  }

  unused
}

// Looks for the blocks of an outgoing index's nodes.
type Search {
  reader: Store,  // What this reads goes into no tree, so the new index needn't trust it.
  bad_blocks: Set<Size>,
  found: Set<Size> = Set(),
  is_complete: Bool = true,
}

// Adds the blocks of the nodes under an interior one, but for those under a damaged outline.
fn Search.add_below(edit self, link: Link) {
  outline = read_outline(edit @reader, link) catch e {
    // A bad block may fail its reads, and is then no better than a damaged one.
    if e is not :damaged(_) and not @bad_blocks.has(link.block) { fail e }
    @is_complete = false
    return
  }

  for index in 0..outline.child_count {
    child = outline.child(index)

    // allow(may-not-terminate): each call is for a block that hadn't been found.
    if @found.add(child.link.block) and child.level > 0 { @add_below(child.link) }
  }
}
