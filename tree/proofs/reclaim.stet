// What a purge leaves alone, and how far it goes.

part of reclaim

// How many paths a purge follows down from a node: one for each end of the span that's inside it.
spec fn paths(own: Span, span: Span) -> Int {
  max(1, Int(span.first > own.first) + Int(span.last < own.last))
}

// There are at most two paths, so this needs no multiplication, which is harder to prove.
spec fn times(count: Int, cost: Int) -> Int {
  if count <= 0 { 0 } else if count == 1 { cost } else { 2 * cost }
}

// Whether a node is still valid, and its children give the same values outside a span.
spec fn spares_rest(node: Node, was: Node, span: Span) -> Bool {
  node.has_shape_of(was) and every key: u64 {
    span.has(key) or node.row().value_of(key) == was.row().value_of(key)
  }
}

proof fn children_spare_rest(node: Node, was: Node, span: Span) {
  about spares_rest(node, was, span)
  spec are_spared = was.is_sound()
    and node == Node { ..was, children: node.children }
    and node.link is none
    and node.children.size == was.children.size
    and every index, child in was.children {
      now = node.children[index]
      now == child
        or (now.is_labeled() and now.node().has_shape_of(child.node()) and every key: u64 {
          span.has(key) or now.node().value_of(key) == child.node().value_of(key)
        })
    }

  claim if are_spared { spares_rest(node, was, span) }
}

// What stays true all through the purge of a valid node, even if it fails partway.
spec fn is_purging(
  cache: Cache,
  before: Cache,
  node: Node,
  was: Node,
  span: Span,
  is_valid: Bool,
) -> Bool {
  if not cache.is_trusted() { return true }
  before.is_trusted()
    and if is_valid {
      spares_rest(node, was, span) and cache.follows(before, node, was)
    }
}
