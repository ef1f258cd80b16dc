// What a subtree means, and what makes one valid. The claims about the tree are in these terms.
//
// A stub remembers, for proofs only, the node that it stands for. So these see the whole subtree,
// however much of it is cached.

part of node

// The value that a subtree gives a key. The highest message about the key decides.
pub spec fn Node.value_of(self, key: u64) -> u64? {
  decreases (@level, 1)

  @messages.says(key).value(@row().value_of(key))
}

// A node's children, and the pivots between them.
pub spec data Row { level: Int, pivots: List<u64>, children: List<Child> }

pub spec fn Node.row(self) -> Row { Row { level: @level, pivots: @pivots, children: @children } }

pub spec fn Row.value_of(self, key: u64) -> u64? {
  opaque

  decreases (max(@level, 0), 0)

  child = try @children.get(@route(key))
  if child.node().level < @level { child.node().value_of(key) } else { none }
}

// The child that a key belongs to.
pub spec fn Row.route(self, key: u64) -> Int { rank(@pivots, key + 1) }

// The keys that belong to a child, of those that belong to the row.
pub spec fn Row.span_of(self, index: Int, own: Span) -> Span {
  first = @pivots.get(index - 1) else own.first
  last = if @pivots.get(index) is some(pivot) { Int(pivot) - 1 } else { Int(own.last) }
  Span { first, last: u64(max(first, last)) }
}

// The node that a child stands for, whether or not it's cached.
pub spec fn Child.node(self) -> Node {
  match self {
    :stored(stub) => stub.node
    :cached(node) => node
  }
}

pub spec fn Node.is_sound(self) -> Bool { @is_whole() and @is_inside(all_keys) }

// Each level is one below the last, and a node that isn't dirty is just what's at its link.
pub spec fn Node.is_whole(self) -> Bool {
  decreases (@level, 1)

  @row().is_whole()
    and if @link is some(link) {
      @is_at(link) and every child in @children { child.node().link is not none }
    }
}

pub spec fn Row.is_whole(self) -> Bool {
  opaque

  decreases (max(@level, 0), 0)

  if @level == 0 { return @pivots.is_empty() and @children.is_empty() }
  @children.size == @pivots.size + 1 and every child in @children {
    child.node().level == @level - 1 and child.node().is_whole() and child.is_labeled()
  }
}

pub spec fn Child.is_labeled(self) -> Bool {
  if self is :stored(stub) {
    stub.node.link == stub.link and stub.node.level == stub.level
  } else {
    true
  }
}

pub spec fn Child.is_whole(self) -> Bool { @is_labeled() and @node().is_whole() }

// Whether this is just what was written at a link.
pub spec fn Node.is_at(self, link: Link) -> Bool {
  @link == link and spells(@bytes, link.size, @contents())
}

// The part of a node that goes on the flash.
pub spec data Contents { level: u32, messages: Messages, pivots: List<u64>, links: List<Link?> }

pub spec fn Node.contents(self) -> Contents {
  Contents {
    level: @level,
    messages: @messages,
    pivots: @pivots,
    links: @children.map(child => child.node().link),
  }
}

// Every message and pivot in a subtree is in its span, and on the right side of each pivot above
// it.
pub spec fn Node.is_inside(self, own: Span) -> Bool {
  decreases (@level, 1)

  @messages.is_inside(own) and @row().is_inside(own)
}

pub spec fn Row.is_inside(self, own: Span) -> Bool {
  opaque

  decreases (max(@level, 0), 0)

  keys_rise(@pivots)
    and (every pivot in @pivots { own.first < pivot <= own.last })
    and every index, child in @children {
      child.node().level < @level and child.node().is_inside(@span_of(index, own))
    }
}

// Whether a node is valid wherever an earlier version of it was.
pub spec fn Node.has_shape_of(self, was: Node) -> Bool {
  @level == was.level
    and if was.is_whole() {
      @is_whole() and every own: Span {
        if was.is_inside(own) { @is_inside(own) }
      }
    }
}

// Whether it also gives every key the same value.
pub spec fn Node.is_like(self, was: Node) -> Bool {
  opaque

  @has_shape_of(was)
    and if was.is_sound() {
      every key: u64 { @value_of(key) == was.value_of(key) }
    }
}

pub spec fn Child.is_like(self, was: Child) -> Bool {
  if was.is_whole() { @is_labeled() and @node().is_like(was.node()) } else { true }
}

pub spec fn are_halves(left: Node, pivot: u64, right: Node, own: Span) -> Bool {
  own.first < pivot <= own.last
    and left.is_inside(own.before(pivot))
    and right.is_inside(own.from(pivot))
}

pub spec fn is_joined(left: Node, pivot: u64, right: Node, both: Node) -> Bool {
  every key: u64 {
    both.value_of(key) == if key < pivot { left.value_of(key) } else { right.value_of(key) }
  }
}

pub spec fn Row.then(self, pivot: u64, right: Row) -> Row {
  Row {
    level: @level,
    pivots: @pivots + [pivot] + right.pivots,
    children: @children + right.children,
  }
}

// Puts some children, with the pivots between them, in place of one.
pub spec fn Row.spliced(self, index: Int, part: Row) -> Row {
  require 0 <= index < @children.size and index <= @pivots.size

  Row {
    level: @level,
    pivots: @pivots[..index] + part.pivots + @pivots[index..],
    children: @children[..index] + part.children + @children[index + 1..],
  }
}

// What a subtree takes up: nodes in memory, nodes that have to be written, and uses of each block.
pub spec type Cost = cached | dirty | block(Int)

pub spec fn Node.count(self, cost: Cost) -> Int { @own_count(cost) + @row().count(cost) }

pub spec fn Node.own_count(self, cost: Cost) -> Int {
  match cost {
    :cached => 1
    :dirty => Int(@link is none)
    :block(block) => Int(@link is some(link) and link.block == block)
  }
}

pub spec fn Row.count(self, cost: Cost) -> Int { @children.sum(child => child.count(cost)) }

pub spec fn Child.count(self, cost: Cost) -> Int {
  opaque

  claim result >= 0

  if self is :stored(_) and cost is not :block(_) { return 0 }
  match self {
    :stored(stub) => stub.node.own_count(cost) + stub.node.children.sum(child => child.count(cost))
    :cached(node) => node.own_count(cost) + node.children.sum(child => child.count(cost))
  }
}
