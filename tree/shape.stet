// Splits and merges nodes. None of this changes an answer. Each function's `parent` or `root` has
// to be dirty already.

import ./cache { Cache, load }
import ./node { Child, Limits, Node }

pub fn split_child(edit parent: Node, index: Size, edit cache: Cache) {
  (pivot, right) = load(edit parent.children[index], edit cache).split()
  parent.pivots.insert(index, pivot)
  parent.children.insert(index + 1, :cached(cache.adopt(right)))
}

// Merges a child that's at most a quarter full with its neighbor, if they fit in one node.
pub fn merge_if_sparse(edit parent: Node, index: Size, edit cache: Cache, limits: Limits) {
  if parent.children.size == 1 { return }
  if not is_sparse(load(edit parent.children[index], edit cache), limits) { return }

  // Merging this would leave its empty leaf in the neighbor, where nothing may ever visit it.
  if is_hollow(parent.children[index]) {
    cache.discard(parent.children[index])
    return parent.remove_child(index)
  }

  merge_pair(edit parent, if index == 0 { 0 } else { index - 1 }, edit cache, limits)
}

// Merges each sparse node on the way to a key. This dirties no more nodes than a flush does.
pub fn tidy(edit root: Node, key: u64, edit cache: Cache, limits: Limits) {
  tidy_below(edit root, key, edit cache, limits)
  shrink(edit root, edit cache, limits)
}

fn tidy_below(edit parent: Node, key: u64, edit cache: Cache, limits: Limits) {
  cache.make_dirty(edit parent)
  index = parent.child_index(key)
  if parent.level > 1 {
    // allow(may-not-terminate): each call is one level lower.
    tidy_below(edit load(edit parent.children[index], edit cache), key, edit cache, limits)
  }

  merge_if_sparse(edit parent, index, edit cache, limits)
}

// Merges the child at `index` with the next one, if either is sparse and they fit.
fn merge_pair(edit parent: Node, index: Size, edit cache: Cache, limits: Limits) {
  var messages = 0, children = 0, any_sparse = false
  for edit child in parent.children[index..index + 2] {
    edit node = load(edit child, edit cache)
    messages += node.messages.size()
    children += node.children.size
    if is_sparse(node, limits) { any_sparse = true }
  }

  if not any_sparse or messages > limits.messages or children > limits.children { return }

  right = cache.disown(parent.children.remove(index + 1))
  pivot = parent.pivots.remove(index)
  edit left = load(edit parent.children[index], edit cache)
  cache.make_dirty(edit left)
  seam = left.children.size
  left.join(pivot, right)

  // The children that have just become siblings had no chance to merge before.
  // allow(may-not-terminate): each call is one level lower.
  if not left.is_leaf() { merge_pair(edit left, seam - 1, edit cache, limits) }
}

pub fn is_sparse(node: Node, limits: Limits) -> Bool {
  if node.is_leaf() {
    node.messages.size() <= limits.messages / 4
  } else {
    node.children.size <= limits.children / 4
  }
}

// Whether a subtree is known to hold no messages at all.
fn is_hollow(child: Child) -> Bool {
  child is :cached(node) and node.messages.size() == 0 and node.children.all(is_hollow)
}

// Puts a new root above the two halves of the old one.
pub fn grow(edit root: Node, edit cache: Cache) {
  new_root = cache.adopt(Node { level: root.level + 1 })
  old_root = replace(edit root, new_root)
  root.children.push(:cached(old_root))
  split_child(edit root, 0, edit cache)
}

// Merges the root with its only child, while their buffers fit in one with a slot to spare for a
// deletion.
pub fn shrink(edit root: Node, edit cache: Cache, limits: Limits) {
  while root.children.size == 1 and root.level > 1 {
    below = load(edit root.children[0], edit cache).messages.size()
    if below + root.messages.size() >= limits.messages { return }

    var child = cache.disown(root.children.remove(0))
    child.messages.absorb(root.messages)
    cache.replace_root(edit root, child)
  }
}
