// Finds a damaged node from its block, and takes it out of the tree.

import ./cache { Cache, Tally, load }
import ./messages { Span, all_keys }
import ./node { Child, Node, Stub }

// The node at this level on the way to this key.
pub data Site { key: u64, level: u32 }

// Returns none unless a block holds a node under the root that can't be read back whole. Nothing
// under a damaged outline can be found, since only that says where its children are. This
// fails if a node above it is damaged too, since `drop` couldn't rewrite that.
pub fn find(root: Node, block: Size, edit cache: Cache) -> Site? {
  find_below(root, 0, block, edit cache)
}

// In each of these, `first` is the subtree's first key.
fn find_below(parent: Node, first: u64, block: Size, edit cache: Cache) -> Site? {
  for index, child in parent.children {
    key = if index == 0 { first } else { parent.pivots[index - 1] }
    found = match child {
      :stored(stub) => find_stored(stub, key, block, edit cache)
      :cached(node) if node.link is some(link) and link.block == block => {
        stub = Stub { link, level: node.level, node: proof_only(node) }
        find_stored(stub, key, block, edit cache)
      }
      :cached(node) => find_below(node, key, block, edit cache)
    }

    if found is not none { return found }
  }

  none
}

fn find_stored(stub: Stub, first: u64, block: Size, edit cache: Cache) -> Site? {
  if stub.link.block == block {
    _ = cache.read_node(cache.read_outline(stub)) catch :damaged(_) {
      return Site { key: first, level: stub.level }
    }

    return none
  }

  if stub.level == 0 { return none }
  outline = cache.read_outline(stub) catch :damaged(_) { return none }
  for index in 0..outline.child_count {
    key = if index == 0 { first } else { outline.child_start(index) }

    // allow(may-not-terminate): each call is one level lower.
    found = find_stored(outline.child(index), key, block, edit cache) catch :damaged(below) {
      fail cache.highest_damage(outline, below)
    }

    if found is none { continue }
    _ = cache.read_node(outline)
    return found
  }

  none
}

// What becomes of a dropped node's place.
pub type Vacancy =
  | kept    // An empty subtree takes it, so that its neighbors' spans stay as they are.
  | closed  // A sibling takes its span, if it has one.

// Takes a node out of the tree, and returns the keys that it covered. That dirties at most one node
// at each level. If this fails, no key's value has changed.
pub fn drop(edit root: Node, site: Site, vacancy: Vacancy, edit cache: Cache) -> Span {
  drop_below(edit root, all_keys, site, vacancy, Tally {}, edit cache)
}

// `rest` is all of the tree that's outside `parent`.
fn drop_below(
  edit parent: Node,
  own: Span,
  site: Site,
  vacancy: Vacancy,
  take rest: Tally,
  edit cache: Cache,
) -> Span {
  cache.make_dirty(edit parent)
  index = parent.child_index(site.key)
  span = parent.child_span(index, own)
  rest.levels.push(parent.level)
  for at, sibling in parent.children {
    if at != index { cache.add_up(sibling, edit rest) }
  }

  if parent.level - 1 > site.level {
    edit child = load(edit parent.children[index], edit cache)

    // allow(may-not-terminate): each call is one level lower.
    return drop_below(edit child, span, site, vacancy, rest, edit cache)
  }

  cache.abandon(parent.children[index], rest)
  if vacancy is :closed and parent.children.size > 1 {
    parent.remove_child(index)
  } else {
    parent.children[index] = :cached(empty_subtree(parent.level - 1, edit cache))
  }

  span
}

fn empty_subtree(level: u32, edit cache: Cache) -> Node {
  if level == 0 { return cache.adopt(Node {}) }

  // allow(may-not-terminate): each call is one level lower.
  child = empty_subtree(level - 1, edit cache)
  cache.adopt(Node { level, children: [:cached(child)] })
}
