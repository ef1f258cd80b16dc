// Frees the space that a buffered deletion hides. A deletion is one message however much it covers,
// so a flush may never choose it, as when no new keys arrive near it.

part proofs/reclaim

import ./cache { Cache, load }
import ./messages { Span, all_keys }
import ./node { Limits, Node }
import ./shape { is_clean }
import ./space_policy { path_budget, step_budget }

// Carries out one of the tree's deletions, and one of the root's if it has any. This makes no new
// nodes. space_policy.step_budget says how many it may dirty.
pub fn step(edit root: Node, edit cache: Cache, limits: Limits) {
  require root.has_deletions()
  claim if (old root).is_sound() {
    cache.has_spent(old cache, step_budget(Int(old root.level) + 1))
  }

  claim cache.keeps_root(old cache, root, old root) and root.link is none

  step_below(edit root, all_keys, edit cache, limits)
  shape.shrink(edit root, edit cache, limits)
}

fn step_below(edit node: Node, own: Span, edit cache: Cache, limits: Limits) {
  claim if (old node).is_whole() and (old node).is_inside(own) {
    cache.has_spent(old cache, 1 + 2 * path_budget(old node.level))
  }

  claim if (old node).is_inside(own) { cache.keeps(old cache, node, old node) }
  claim node.link is none and if cache.is_trusted() { (old cache).is_trusted() }

  cache.make_dirty(edit node)
  if node.messages.deletions.last() is some(span) {
    // The deletion stays until its work is done, so that a failed read changes no answer.
    prove every key: u64 { not span.has(key) or node.messages.says(key) is not :unknown }
    purge_children(edit node, own, span, edit cache, limits)
    node.messages.drop_last_deletion()
    return
  }

  index = node.children.find_where(child => child.has_deletions())
    else panic("a subtree's deletions are in its root or under it")
  child_span = node.child_span(index, own)

  // allow(may-not-terminate): each call is one level lower.
  step_below(edit load(edit node.children[index], edit cache), child_span, edit cache, limits)
  prove if (old node).is_inside(own) { cache.keeps(old cache, node, old node) }
  shape.merge_if_sparse(edit node, index, edit cache, limits)
}

// Removes every entry in `span` that's below a node. A child that's wholly inside it is dropped
// without reading its leaves, so only the two at its ends are visited.
fn purge_children(edit node: Node, own: Span, span: Span, edit cache: Cache, limits: Limits) {
  require not node.is_leaf()
  proved require node.link is none
  spec is_valid = (old node).is_whole() and (old node).is_inside(own)
  claim if is_valid {
    cache.has_spent(old cache, times(paths(own, span), path_budget(old node.level)))
  }

  claim node.link is none and node.messages == old node.messages and node.level == old node.level
  claim is_purging(cache, old cache, node, old node, span, is_valid)

  claim if succeeds and cache.is_trusted() and is_valid {
    every key: u64 { not span.has(key) or node.row().value_of(key) is none }
  }

  first = node.child_index(span.first)
  var survivors = 0
  spec var followed = 0
  end = node.child_index(span.last) + 1
  for index in reverse first..end {
    // Only the last child can reach past the span, and only the first can start before it.
    invariant 0 <= survivors <= followed
    invariant if cache.is_trusted() and is_valid {
      cache.has_spent(old cache, survivors + times(followed, path_budget(node.level - 1)))
        and index + survivors <= node.children.size
        and (every at in index..index + survivors { not is_clean(node, at) })
        and followed
          <= if index > first {
            Int(index < end and span.last < own.last)
          } else {
            paths(own, span)
          }
    }

    invariant if cache.is_trusted() and is_valid and index > first {
      (every at in first..index - 1 {
        node.pivots.get(at) is some(pivot) and span.first < pivot <= span.last
      }) and (index == end or node.row().span_of(index - 1, own).last <= span.last)
    }

    invariant is_purging(cache, old cache, node, old node, span, is_valid)

    invariant if cache.is_trusted() and is_valid {
      every key: u64 {
        not span.has(key)
          or node.row().value_of(key) is none
          or first <= node.row().route(key) < index
      }
    }

    child_span = node.child_span(index, own)
    if span.covers(child_span) and node.children.size > 1 {
      cache.discard(node.children[index])
      prove every key: u64 {
        if node.is_inside(own) and node.row().route(key) == index {
          span.has(key) or node.row().value_of(key) is none
        }
      } by {
        node.row().has_nothing_outside(own, key)
      }

      node.remove_child(index)
    } else {
      purge_child(edit node, index, child_span, span, edit cache, limits)
      survivors += 1
      spec followed += paths(child_span, span)
    }
  }

  for index in reverse first..first + survivors {
    invariant if cache.is_trusted() and is_valid {
      cache.has_spent(
        old cache,
        survivors
          + times(followed, path_budget(node.level - 1))
          + times(first + survivors - index, node.level - 1),
      ) and every at in first..index { not is_clean(node, at) }
    }

    shape.merge_if_sparse(edit node, index, edit cache, limits)
  }
}

// Does the same for one child, whose keys are `own`, and for that child's buffer.
fn purge_child(
  edit parent: Node,
  index: Size,
  own: Span,
  span: Span,
  edit cache: Cache,
  limits: Limits,
) {
  require index < parent.children.size
  proved require parent.link is none
  spec is_valid = (old parent).is_sound() and (old parent).children[index].node().is_inside(own)
  claim if is_valid {
    cache.has_spent(old cache, 1 + times(paths(own, span), path_budget(old parent.level - 1)))
  }

  claim parent.children.size == old parent.children.size
  claim if succeeds {
    not is_clean(parent, index)
      and every at, child in old parent.children { at == index or parent.children[at] == child }
  }

  claim parent == Node { ..old parent, children: parent.children }
  claim is_purging(cache, old cache, parent, old parent, span, is_valid)

  claim if succeeds and cache.is_trusted() and is_valid {
    every key: u64 {
      parent.row().value_of(key)
        == if span.has(key) and parent.row().route(key) == index {
          none
        } else {
          (old parent).row().value_of(key)
        }
    }
  }

  edit child = load(edit parent.children[index], edit cache)
  cache.make_dirty(edit child)
  spec loaded = child
  spec was = (old parent).children[index].node()
  prove if cache.is_trusted() and is_valid { loaded.is_like(was) and was.is_sound() }
  child.messages.remove_entries(span)
  prove if cache.is_trusted() and is_valid {
    child.has_shape_of(was)
      and every key: u64 { span.has(key) or child.value_of(key) == was.value_of(key) }
  }

  if not child.is_leaf() {
    // allow(may-not-terminate): each call is one level lower.
    purge_children(edit child, own, span, edit cache, limits)
  }
}
