// Lemmas about subtrees, for the changes that are made to them.

part of node

pub proof fn Row.widens(self, own: Span, wider: Span) {
  decreases max(@level, 0)
  claim if @is_inside(own) and wider.covers(own) { @is_inside(wider) }

  if @is_inside(own) and wider.covers(own) {
    prove every index, child in @children { child.node().is_inside(@span_of(index, wider)) } by {
      child.node().row().widens(@span_of(index, own), @span_of(index, wider))
    }
  }
}

pub proof fn Row.has_nothing_outside(self, own: Span, key: u64) {
  decreases max(@level, 0)
  claim if @is_inside(own) and not own.has(key) { @value_of(key) is none }

  if @is_inside(own) and @children.get(@route(key)) is some(child) {
    child.node().row().has_nothing_outside(@span_of(@route(key), own), key)
  }
}

pub proof fn Row.fits_anywhere(self, own: Span) {
  about @is_inside(own)
  claim if @is_inside(own) { @is_inside(all_keys) }

  @widens(own, all_keys)
}

pub proof fn likeness_is_reflexive(node: Node, was: Node) {
  about node.is_like(was)
  claim if node == was { node.is_like(was) }
}

pub proof fn likeness_is_transitive(last: Node, middle: Node, first: Node) {
  about last.is_like(middle), middle.is_like(first)
  claim if last.is_like(middle) and middle.is_like(first) { last.is_like(first) }
}

// A node is like it was if only its children have changed, and each is like it was.
pub proof fn children_keep_likeness(node: Node, was: Node) {
  about node.is_like(was)
  claim if node.level == was.level
      and node.messages == was.messages
      and node.pivots == was.pivots
      and node.children.size == was.children.size
      and (every index, child in was.children {
        node.children[index] == child or node.children[index].is_like(child)
      })
      and (node.link is none
        or (node.link == was.link
          and node.bytes == was.bytes
          and every index, child in was.children {
            not child.is_whole()
              or child.node().link is none
              or node.children[index].node().link == child.node().link
          })) {
    node.is_like(was)
      and if was.is_sound() {
        every key: u64 { node.row().value_of(key) == was.row().value_of(key) }
      }
  }

  if was.is_whole()
      and node.level == was.level
      and node.messages == was.messages
      and node.pivots == was.pivots
      and node.children.size == was.children.size
      and every index, child in was.children {
        node.children[index] == child or node.children[index].is_like(child)
      } {
    rows_are_alike(node.row(), was.row())
    prove if was.link is not none and every index, child in was.children {
      node.children[index].node().link == child.node().link
    } {
      node.contents() == was.contents()
    }
  }
}

pub proof fn rows_are_alike(row: Row, was: Row) {
  require was.is_whole()
    and row.level == was.level
    and row.pivots == was.pivots
    and row.children.size == was.children.size
  require every index, child in was.children {
    row.children[index] == child or row.children[index].is_like(child)
  }

  claim row.is_whole() and every own: Span {
    if was.is_inside(own) { row.is_inside(own) }
  }

  claim if was.is_inside(all_keys) {
    every key: u64 { row.value_of(key) == was.value_of(key) }
  }

  prove every index, child in was.children { row.children[index].node().has_shape_of(child.node()) }
}

pub proof fn rows_join(left: Row, pivot: u64, right: Row, own: Span) {
  require left.level == right.level and left.level > 0
  require left.children.size == left.pivots.size + 1
    and right.children.size == right.pivots.size + 1

  spec both = left.then(pivot, right)
  claim both.is_whole() == (left.is_whole() and right.is_whole())
  claim both.is_inside(own)
    == (own.first < pivot <= own.last
      and left.is_inside(own.before(pivot))
      and right.is_inside(own.from(pivot)))
  claim if both.is_inside(own) {
    every key: u64 {
      both.value_of(key) == if key < pivot { left.value_of(key) } else { right.value_of(key) }
    }
  }
}

pub proof fn splicing_keeps_rest(row: Row, index: Int, part: Row, own: Span) {
  require 0 <= index < row.children.size
    and row.is_whole()
    and part.is_whole()
    and part.level == row.level

  spec after = row.spliced(index, part)
  claim after.is_whole()
  claim if row.is_inside(own) and part.is_inside(row.span_of(index, own)) {
    after.is_inside(own) and every key: u64 {
      after.value_of(key)
        == if row.route(key) == index { part.value_of(key) } else { row.value_of(key) }
    }
  }

  added = part.pivots.size
  if row.is_inside(own) and part.is_inside(row.span_of(index, own)) {
    // Every other child keeps its span, and the new ones share that of the one that they replace.
    prove every at in 0..after.children.size {
      after.span_of(at, own)
        == if at < index {
          row.span_of(at, own)
        } else if at <= index + added {
          part.span_of(at - index, row.span_of(index, own))
        } else {
          row.span_of(at - added, own)
        }
    }
  }
}

proof fn removing_widens(was: Node, index: Int, node: Node) {
  require 0 <= index < was.children.size and max(index - 1, 0) < was.pivots.size
  require node.level == was.level and node.messages == was.messages and node.link is none
  require node.children == was.children.without(index)
    and node.pivots == was.pivots.without(max(index - 1, 0))
  claim node.has_shape_of(was)
  claim if was.is_sound() {
    every key: u64 {
      node.row().value_of(key)
        == if was.row().route(key) == index { none } else { was.row().value_of(key) }
    }
  }

  (row, before) = (node.row(), was.row())
  (heir, old_heir) = if index == 0 { (0, 1) } else { (index - 1, index - 1) }
  if was.is_whole() {
    prove every own: Span {
      if before.is_inside(own) { row.is_inside(own) }
    } by {
      row.children[heir].node().row().widens(before.span_of(old_heir, own), row.span_of(heir, own))
      prove every at in 0..row.children.size {
        at == heir
          or row.span_of(at, own) == before.span_of(if at < index { at } else { at + 1 }, own)
      }
    }
  }

  if was.is_sound() {
    prove every key: u64 {
      row.value_of(key) == if before.route(key) == index { none } else { before.value_of(key) }
    } by {
      prove row.route(key)
        == if before.route(key) == index {
          heir
        } else if before.route(key) < index {
          before.route(key)
        } else {
          before.route(key) - 1
        }

      row.children[heir].node().row().has_nothing_outside(before.span_of(old_heir, all_keys), key)
    }
  }
}

proof fn batch_moves_down(was: Node, index: Int, node: Node) {
  require 0 <= index < was.children.size and node.children.size == was.children.size
  require node.level == was.level and node.pivots == was.pivots and node.link is none
  require every at, child in was.children { at == index or node.children[at] == child }

  spec (child, old_child) = (node.children[index].node(), was.children[index].node())
  spec span = was.row().span_of(index, all_keys)

  require node.children[index] is :cached(_)
    and child.row() == old_child.row()
    and child.link is none
  require every key: u64 {
    node.messages.says(key) == if span.has(key) { :unknown } else { was.messages.says(key) }
  }

  require every key: u64 {
    joined = if span.has(key) {
      was.messages.says(key).over(old_child.messages.says(key))
    } else {
      old_child.messages.says(key)
    }

    child.messages.says(key)
      == if child.level == 0 and joined is :deleted { :unknown } else { joined }
  }

  claim node.is_like(was)

  if was.is_whole() {
    prove node.is_whole()
    prove every own: Span {
      if was.is_inside(own) { node.is_inside(own) }
    } by {
      prove child.is_inside(was.row().span_of(index, own))
    }

    if was.is_sound() {
      prove every key: u64 { span.has(key) == (was.row().route(key) == index) }
      prove every key: u64 { node.value_of(key) == was.value_of(key) }
    }
  }
}

proof fn halves_make_node(left: Node, pivot: u64, right: Node, was: Node) {
  require left.level == was.level
    and right.level == was.level
    and left.link is none
    and right.link is none
  require every key: u64 {
    left.messages.says(key) == (if key < pivot { was.messages.says(key) } else { :unknown })
      and right.messages.says(key) == if key < pivot { :unknown } else { was.messages.says(key) }
  }

  require if was.level == 0 {
    left.row() == was.row()
      and right.pivots.is_empty()
      and right.children.is_empty()
      and was.messages.entries.keys.has(pivot)
      and was.messages.entries.keys[0] < pivot
  } else {
    was.row() == left.row().then(pivot, right.row()) and left.children.size == left.pivots.size + 1
  }

  claim if was.is_whole() { left.is_whole() and right.is_whole() }
  claim every own: Span {
    if was.is_whole() and was.is_inside(own) { are_halves(left, pivot, right, own) }
  }

  claim if was.is_sound() { is_joined(left, pivot, right, was) }

  // The two halves' rows join to make the old one.
  if was.is_whole() and was.level > 0 {
    prove every own: Span {
      if was.is_inside(own) { are_halves(left, pivot, right, own) }
    } by {
      rows_join(left.row(), pivot, right.row(), own)
    }
  }

  prove if was.level == 0 {
    was.messages.says(pivot) is :found(_)
      and was.messages.says(was.messages.entries.keys[0]) is :found(_)
  }
}

proof fn node_is_halves(left: Node, pivot: u64, right: Node, both: Node) {
  require both.level == left.level and both.link is none
  require every key: u64 {
    both.messages.says(key) == right.messages.says(key).over(left.messages.says(key))
  }

  require both.row()
    == if left.level == 0 { left.row() } else { left.row().then(pivot, right.row()) }

  spec are_whole = left.is_whole() and right.is_whole() and right.level == left.level
  claim if are_whole { both.is_whole() }
  claim every own: Span {
    if are_whole and are_halves(left, pivot, right, own) {
      both.is_inside(own) and is_joined(left, pivot, right, both)
    }
  }

  // Their rows join to make the new one.
  if are_whole and left.level > 0 {
    prove every own: Span {
      if are_halves(left, pivot, right, own) {
        both.is_inside(own) and is_joined(left, pivot, right, both)
      }
    } by {
      rows_join(left.row(), pivot, right.row(), own)
    }
  }
}

pub proof fn children_count_alike(children: [Child], others: [Child], cost: Cost) {
  require children.size == others.size
    and every index, child in children { child.count(cost) == others[index].count(cost) }
  claim children.sum(child => child.count(cost)) == others.sum(child => child.count(cost))
}
