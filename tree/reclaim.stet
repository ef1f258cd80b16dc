// Frees the space that a buffered deletion hides. A deletion is one message however much it covers,
// so a flush may never choose it, as when no new keys arrive near it.

import ./cache { Cache, load }
import ./messages { Span, all_keys }
import ./node { Limits, Node }
import ./shape

// Carries out one of the tree's deletions, and one of the root's if it has any. This makes no new
// nodes. space_policy.step_budget says how many it may dirty.
pub fn step(edit root: Node, edit cache: Cache, limits: Limits) {
  require root.has_deletions()

  step_below(edit root, all_keys, edit cache, limits)
  shape.shrink(edit root, edit cache, limits)
}

fn step_below(edit node: Node, own: Span, edit cache: Cache, limits: Limits) {
  cache.make_dirty(edit node)
  if node.messages.deletions.last() is some(span) {
    // The deletion stays until its work is done, so that a failed read changes no answer.
    purge_children(edit node, own, span, edit cache, limits)
    node.messages.drop_last_deletion()
    return
  }

  index = node.children.find_where(child => child.has_deletions())
    else panic("a subtree's deletions are in its root or under it")
  child_span = node.child_span(index, own)

  // allow(may-not-terminate): each call is one level lower.
  step_below(edit load(edit node.children[index], edit cache), child_span, edit cache, limits)
  shape.merge_if_sparse(edit node, index, edit cache, limits)
}

// Removes every entry in `span` that's below a node. A child that's wholly inside it is dropped
// without reading its leaves, so only the two at its ends are visited.
fn purge_children(edit node: Node, own: Span, span: Span, edit cache: Cache, limits: Limits) {
  first = node.child_index(span.first)
  var survivors = 0
  for index in reverse first..node.child_index(span.last) + 1 {
    child_span = node.child_span(index, own)
    if span.covers(child_span) and node.children.size > 1 {
      cache.discard(node.children[index])
      node.remove_child(index)
    } else {
      edit child = load(edit node.children[index], edit cache)
      cache.make_dirty(edit child)
      child.messages.remove_entries(span)
      if not child.is_leaf() {
        // allow(may-not-terminate): each call is one level lower.
        purge_children(edit child, child_span, span, edit cache, limits)
      }

      survivors += 1
    }
  }

  for index in reverse first..first + survivors {
    shape.merge_if_sparse(edit node, index, edit cache, limits)
  }
}
