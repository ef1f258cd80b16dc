// Why a node loses only what one of its children does.

part of damage

proof fn loss_reaches_parent(node: Node, was: Node, index: Int, span: Span) {
  require was.is_sound() and node == Node { ..was, children: node.children } and node.link is none
  require 0 <= index < was.children.size and node.children.size == was.children.size
  require every at, child in was.children { at == index or node.children[at] == child }
  require node.children[index] is :cached(now)
    and has_lost_only(now, was.children[index].node(), span)
  claim has_lost_only(node, was, span)
}
