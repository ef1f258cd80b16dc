// Moves messages down the tree. Each step follows one path and makes one change, which leaves every
// node within its limits and every answer as it was. So the work can stop after any step, for an
// eviction, a checkpoint or a failure.

import ./cache { Cache, load }
import ./node { Limits, Node }
import ./shape

// Takes one step toward making room in the root's buffer. This makes at most two new nodes.
pub fn step(edit root: Node, edit cache: Cache, limits: Limits) {
  cache.make_dirty(edit root)
  if root.children.size < limits.children {
    step_below(edit root, edit cache, limits)
    shape.shrink(edit root, edit cache, limits)
  } else {
    shape.grow(edit root, edit cache)
  }
}

fn step_below(edit parent: Node, edit cache: Cache, limits: Limits) {
  require parent.children.size < limits.children  // There has to be room for a child to split.

  (index, batch_size) = parent.busiest_child()
  span = parent.child_span(index)
  edit child = load(edit parent.children[index], edit cache)
  cache.make_dirty(edit child)

  // A batch always fits in a leaf, once that has been split.
  if child.is_leaf() or child.messages.size() + batch_size <= limits.messages {
    child.messages.absorb(parent.messages.within(span))
    parent.messages.forget(span)
    if child.is_leaf() { child.messages.drop_deletions() }
    if child.messages.size() > limits.messages {
      return shape.split_child(edit parent, index, edit cache)
    }
  } else if child.children.size == limits.children {
    return shape.split_child(edit parent, index, edit cache)
  } else {
    // allow(may-not-terminate): each call is one level lower.
    step_below(edit child, edit cache, limits)
  }

  shape.merge_if_sparse(edit parent, index, edit cache, limits)
}
