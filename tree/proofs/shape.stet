// Why splitting a child, or joining two, leaves their parent like it was.

part of shape

spec fn pair(level: u32, left: Child, pivot: u64, right: Child) -> Row {
  Row { level, pivots: [pivot], children: [left, right] }
}

proof fn splitting_keeps_likeness(was: Node, index: Int, node: Node) {
  require 0 <= index < was.children.size and index <= was.pivots.size
  require node.children.size == was.children.size + 1 and node.pivots.size == was.pivots.size + 1

  spec part = pair(was.level, node.children[index], node.pivots[index], node.children[index + 1])
  spec (left, pivot, right) =
    (node.children[index].node(), node.pivots[index], node.children[index + 1].node())
  spec child = was.children[index].node()

  require node.row() == was.row().spliced(index, part)
    and node.messages == was.messages
    and node.link is none
  require node.children[index] is :cached(_) and node.children[index + 1] is :cached(_)
  require left.level == child.level and right.level == child.level
  require if child.is_whole() { left.is_whole() and right.is_whole() }
  require every own: Span {
    if child.is_whole() and child.is_inside(own) { are_halves(left, pivot, right, own) }
  }

  require if child.is_sound() { is_joined(left, pivot, right, child) }

  claim node.is_like(was)

  if was.is_whole() {
    prove every own: Span {
      if was.is_inside(own) { part.is_inside(was.row().span_of(index, own)) }
    }

    splicing_keeps_rest(was.row(), index, part, all_keys)
    prove every own: Span {
      if was.is_inside(own) { node.is_inside(own) }
    } by {
      splicing_keeps_rest(was.row(), index, part, own)
    }
  }
}

proof fn joining_keeps_likeness(was: Node, index: Int, left: Node, right: Node, node: Node) {
  require 0 <= index < was.pivots.size and index + 1 < was.children.size
  require node.level == was.level and node.messages == was.messages and node.link is none
  require node.pivots == was.pivots.without(index) and node.children.size == was.children.size - 1
  require every at, child in node.children {
    at == index or child == was.children[if at < index { at } else { at + 1 }]
  }

  require node.children[index] is :cached(_)

  spec (pivot, both) = (was.pivots[index], node.children[index].node())

  require left == Node { ..was.children[index].node(), link: none }
    and right == Node { ..was.children[index + 1].node(), link: none }

  spec are_whole = left.is_whole() and right.is_whole() and right.level == left.level

  require both.level == left.level and if are_whole { both.is_whole() }
  require every own: Span {
    if are_whole and are_halves(left, pivot, right, own) {
      both.is_inside(own) and is_joined(left, pivot, right, both)
    }
  }

  claim node.is_like(was)
  claim if was.is_sound() {
    every key: u64 { node.row().value_of(key) == was.row().value_of(key) }
  }

  (row, before) = (node.row(), was.row())
  if was.is_whole() {
    prove are_whole and row.is_whole()
    prove every own: Span {
      if before.is_inside(own) { are_halves(left, pivot, right, row.span_of(index, own)) }
    }

    prove every own: Span {
      if before.is_inside(own) { row.is_inside(own) }
    } by {
      // Only the joined child's span changes.
      prove every at in 0..row.children.size {
        at == index
          or row.span_of(at, own) == before.span_of(if at < index { at } else { at + 1 }, own)
      }
    }

    if was.is_sound() {
      prove every key: u64 { row.value_of(key) == before.value_of(key) }
    }
  }
}

proof fn only_child_decides(root: Node) {
  require root.children.size == 1

  spec child = root.children[0]
  claim root.row().is_whole()
    == (root.pivots.is_empty() and child.is_whole() and child.node().level == root.level - 1)
  claim if root.row().is_whole() {
    root.row().is_inside(all_keys) == child.node().is_inside(all_keys)
      and every key: u64 { root.row().value_of(key) == child.node().value_of(key) }
  }
}
