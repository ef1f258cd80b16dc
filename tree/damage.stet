// Finds a damaged node from its block.

import ./cache { Cache }
import ./node { Child, Node, Stub }

// The node at this level on the way to this key.
pub data Site { key: u64, level: u32 }

// Returns none unless a block holds a node under the root that can't be read back whole. Nothing
// under a damaged outline can be found, since only that says where its children are.
pub fn find(root: Node, block: Size, edit cache: Cache) -> Site? {
  find_below(root, 0, block, edit cache)
}

// In each of these, `first` is the subtree's first key.
fn find_below(parent: Node, first: u64, block: Size, edit cache: Cache) -> Site? {
  for index, child in parent.children {
    key = if index == 0 { first } else { parent.pivots[index - 1] }
    found = match child {
      :stored(stub) => find_stored(stub, key, block, edit cache)
      :cached(node) if node.link is some(link) and link.block == block => {
        find_stored(
          Stub { link, level: node.level, node: proof_only(node) },
          key,
          block,
          edit cache,
        )
      }
      :cached(node) => find_below(node, key, block, edit cache)
    }

    if found is not none { return found }
  }

  none
}

fn find_stored(stub: Stub, first: u64, block: Size, edit cache: Cache) -> Site? {
  if stub.link.block == block {
    _ = cache.read_node(cache.read_outline(stub)) catch :damaged(_) {
      return Site { key: first, level: stub.level }
    }

    return none
  }

  if stub.level == 0 { return none }
  outline = cache.read_outline(stub) catch :damaged(_) { return none }
  for index in 0..outline.child_count {
    key = if index == 0 { first } else { outline.child_start(index) }

    // allow(may-not-terminate): each call is one level lower.
    found = find_stored(outline.child(index), key, block, edit cache)
    if found is not none { return found }
  }

  none
}
