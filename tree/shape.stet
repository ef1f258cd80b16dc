// Splits and merges nodes. None of this changes an answer. Each function's `parent` or `root` has
// to be dirty already.

part proofs/shape

import ./cache { Cache, load }
import ./messages { Span, all_keys }
import ./node {
  Child, Cost, Limits, Node, Row, are_halves, is_joined, rows_join, splicing_keeps_rest,
}
import ./space_policy { path_budget }

pub fn split_child(edit parent: Node, index: Size, edit cache: Cache) {
  proved require index < parent.children.size
    and parent.children[index] is :cached(child)
    and child.link is none
  proved require parent.link is none
  claim cache.has_grown(old cache, 1, 1)
  claim cache.keeps(old cache, parent, old parent) and parent.link is none

  (pivot, right) = load(edit parent.children[index], edit cache).split()
  parent.pivots.insert(index, pivot)
  parent.children.insert(index + 1, :cached(cache.adopt(right)))
  proof splitting_keeps_likeness(old parent, index, parent)
}

pub spec fn is_clean(parent: Node, index: Int) -> Bool {
  parent.children.get(index) is some(child) and child.node().link is not none
}

// Whether the dirty children before `index` are still there, and still dirty.
pub spec fn keeps_dirt(parent: Node, was: Node, index: Int) -> Bool {
  every at in 0..index { is_clean(was, at) or not is_clean(parent, at) }
}

// Merges a sparse child with a neighbor on either side, if they fit in one node.
pub fn merge_if_sparse(edit parent: Node, index: Size, edit cache: Cache, limits: Limits) {
  proved require parent.link is none
  claim if (old parent).is_whole() {
    cache.has_spent(old cache, old parent.level - 1 + Int(is_clean(old parent, index)))
  }

  claim if succeeds and (old parent).is_whole() and cache.is_trusted() {
    keeps_dirt(parent, old parent, index)
  }

  claim cache.keeps_row(old cache, parent, old parent)

  if parent.children.size == 1 { return }
  is_thin = is_sparse(load(edit parent.children[index], edit cache), limits)
  prove cache.keeps_row(old cache, parent, old parent)
  if not is_thin { return }

  // Merging this would leave its empty leaf in the neighbor, where nothing may ever visit it.
  if is_hollow(parent.children[index]) {
    spec before = parent
    cache.discard(parent.children[index])
    parent.remove_child(index)
    prove parent.is_like(before)
    return
  }

  if index > 0 and merge_pair(edit parent, index - 1, edit cache, limits) { return }
  prove cache.keeps_row(old cache, parent, old parent)
  if index + 1 < parent.children.size { merge_pair(edit parent, index, edit cache, limits) }
}

// Merges each sparse node on the way to a key. This dirties no more nodes than a flush does.
pub fn merge_sparse_on_path(edit root: Node, key: u64, edit cache: Cache, limits: Limits) {
  claim if (old root).is_whole() {
    cache.has_spent(old cache, 1 + 2 * path_budget(old root.level))
  }

  claim root.link is none
  claim cache.keeps_root(old cache, root, old root)

  merge_sparse_below(edit root, key, edit cache, limits)
  shrink(edit root, edit cache, limits)
}

fn merge_sparse_below(edit parent: Node, key: u64, edit cache: Cache, limits: Limits) {
  claim if (old parent).is_whole() {
    cache.has_spent(old cache, 1 + 2 * path_budget(old parent.level))
  }

  claim cache.keeps(old cache, parent, old parent) and parent.link is none

  cache.make_dirty(edit parent)
  index = parent.child_index(key)
  if parent.level > 1 {
    // allow(may-not-terminate): each call is one level lower.
    merge_sparse_below(edit load(edit parent.children[index], edit cache), key, edit cache, limits)
  }

  merge_if_sparse(edit parent, index, edit cache, limits)
}

// Merges the child at `index` with the next one, if either is sparse and they fit. Returns whether
// it did.
fn merge_pair(edit parent: Node, index: Size, edit cache: Cache, limits: Limits) -> ignorable Bool {
  proved require parent.link is none
  claim if (old parent).is_whole() {
    cache.has_spent(
      old cache,
      old parent.level - 1 + Int(is_clean(old parent, index) and is_clean(old parent, index + 1)),
    )
  }

  claim if succeeds and (old parent).is_whole() and cache.is_trusted() {
    keeps_dirt(parent, old parent, index + 1)
  }

  claim if succeeds and not result and (old parent).is_whole() {
    cache.has_spent(old cache, 0) and keeps_dirt(parent, old parent, index + 2)
  }

  claim cache.keeps_row(old cache, parent, old parent)

  lower = fullness(load(edit parent.children[index], edit cache), limits)
  prove cache.keeps_row(old cache, parent, old parent)
  spec between = parent
  upper = fullness(load(edit parent.children[index + 1], edit cache), limits)
  prove not cache.is_trusted() or parent.is_like(between)
  if not (lower.is_sparse or upper.is_sparse)
      or lower.messages + upper.messages > limits.messages
      or lower.children + upper.children > limits.children {
    return false
  }

  join_children(edit parent, index, edit cache)
  prove cache.keeps_row(old cache, parent, old parent)
  merge_seam(edit parent, index, lower.children, edit cache, limits)
  true
}

// The children that a join has just made siblings had no chance to merge before.
fn merge_seam(edit parent: Node, index: Size, seam: Size, edit cache: Cache, limits: Limits) {
  proved require parent.link is none
    and parent.children.get(index) is some(:cached(child))
    and child.link is none
  claim if (old parent).is_whole() { cache.has_spent(old cache, old parent.level - 1) }
  claim if succeeds and (old parent).is_whole() and cache.is_trusted() {
    keeps_dirt(parent, old parent, index + 1)
  }

  claim cache.keeps_row(old cache, parent, old parent)

  edit joined = load(edit parent.children[index], edit cache)

  // allow(may-not-terminate): each call is one level lower.
  if not joined.is_leaf() { merge_pair(edit joined, seam - 1, edit cache, limits) }
}

data Fullness { messages: Int, children: Size, is_sparse: Bool }

fn fullness(node: Node, limits: Limits) -> Fullness {
  Fullness {
    messages: node.messages.size(),
    children: node.children.size,
    is_sparse: is_sparse(node, limits),
  }
}

// Joins the cached child at `index` with the next one.
fn join_children(edit parent: Node, index: Size, edit cache: Cache) {
  proved require parent.link is none
  claim cache.has_spent(
    old cache,
    Int(is_clean(old parent, index) and is_clean(old parent, index + 1)),
  )
  claim keeps_dirt(parent, old parent, index + 1)
  claim cache.keeps_row(old cache, parent, old parent)
  claim parent.children.get(index) is some(:cached(child)) and child.link is none

  right = cache.disown(parent.children.remove(index + 1))
  pivot = parent.pivots.remove(index)
  :cached(left) = edit parent.children[index] else panic("only a cached child is merged")
  cache.make_dirty(edit left)
  spec (dirty_left, dirty_right) = (left, right)
  left.join(pivot, right)
  proof joining_keeps_likeness(old parent, index, dirty_left, dirty_right, parent)
}

// A leaf is sparse if it has less than a split would leave it, so only deletions make one so.
pub fn is_sparse(node: Node, limits: Limits) -> Bool {
  if node.is_leaf() {
    node.messages.size() < limits.messages / 2
  } else {
    node.children.size <= limits.children / 4
  }
}

// Whether a subtree is known to hold no messages at all.
fn is_hollow(child: Child) -> Bool {
  claim if result {
    every key: u64 { child.node().value_of(key) is none }
  }

  :cached(node) = child else return false
  if node.messages.size() > 0 { return false }
  for below in node.children {
    if not is_hollow(below) { return false }
  }

  true
}

// Puts a new root above the two halves of the old one.
pub fn grow(edit root: Node, edit cache: Cache) {
  proved require root.link is none
  claim cache.has_grown(old cache, 2, 2)
  claim cache.keeps_root(old cache, root, old root)
    and root.link is none
    and root.level == old root.level + 1

  new_root = cache.adopt(Node { level: root.level + 1 })
  old_root = replace(edit root, new_root)
  root.children.push(:cached(old_root))
  proof only_child_decides(root)
  split_child(edit root, 0, edit cache)
}

// Merges the root with its only child, while their buffers fit in one with a slot to spare for a
// deletion.
pub fn shrink(edit root: Node, edit cache: Cache, limits: Limits) {
  proved require root.link is none
  claim cache.has_spent(old cache, 0)
  claim cache.keeps_root(old cache, root, old root) and root.link is none

  while root.children.size == 1 and root.level > 1 {
    invariant cache.keeps_root(old cache, root, old root) and root.link is none

    spec before = root
    below = load(edit root.children[0], edit cache).messages.size()
    prove not cache.is_trusted() or root.is_like(before)
    if below + root.messages.size() >= limits.messages { return }

    proof only_child_decides(root)
    var child = cache.disown(root.children.remove(0))
    child.messages.absorb(root.messages)
    cache.replace_root(edit root, child)
  }
}
