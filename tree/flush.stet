// Moves messages down the tree. Each step follows one path and makes one change, which leaves every
// node within its limits and every answer as it was. So the work can stop after any step, for an
// eviction, a checkpoint or a failure.

import ./cache { Cache, load }
import ./node { Limits, Node }
import ./shape
import ./space_policy { path_budget, step_budget }

// Takes one step toward making room in the root's buffer. This makes at most two new nodes.
pub fn step(edit root: Node, edit cache: Cache, limits: Limits) {
  require not root.is_leaf()
  claim if (old root).is_whole() {
    cache.has_grown(old cache, step_budget(Int(old root.level) + 1), 2)
  }

  claim cache.keeps_root(old cache, root, old root) and root.link is none

  cache.make_dirty(edit root)
  if must_grow(root, limits) {
    shape.grow(edit root, edit cache)
  } else {
    step_below(edit root, edit cache, limits)
    shape.shrink(edit root, edit cache, limits)
  }
}

// Whether the root has no room for a child to split.
pub fn must_grow(root: Node, limits: Limits) -> Bool { root.children.size >= limits.children }

fn step_below(edit parent: Node, edit cache: Cache, limits: Limits) {
  require parent.children.size < limits.children  // There has to be room for a child to split.
  proved require parent.link is none
  claim if (old parent).is_whole() {
    cache.has_grown(old cache, 1 + 2 * path_budget(old parent.level), 1)
  }

  claim cache.keeps(old cache, parent, old parent) and parent.link is none

  (index, batch_size) = parent.busiest_child()
  edit child = load(edit parent.children[index], edit cache)
  cache.make_dirty(edit child)
  prove cache.keeps(old cache, parent, old parent)

  // A batch always fits in a leaf, once that has been split.
  if child.is_leaf() or child.messages.size() + batch_size <= limits.messages {
    if parent.pass_batch(index) > limits.messages {
      return shape.split_child(edit parent, index, edit cache)
    }
  } else if child.children.size == limits.children {
    return shape.split_child(edit parent, index, edit cache)
  } else {
    // allow(may-not-terminate): each call is one level lower.
    step_below(edit child, edit cache, limits)
  }

  prove cache.keeps(old cache, parent, old parent)
  shape.merge_if_sparse(edit parent, index, edit cache, limits)
}
