// A node of the tree as it's held in memory. It owns those of its children that are cached.

import ./entries { keys_rise, rank }
import ./layout { spells }
import ./messages { Messages, Span, all_keys }
import ./record { Link }

pub type Child = stored(Stub) | cached(Node)

// What a parent knows of a child that isn't cached.
pub data Stub {
  link: Link,
  level: u32,
  has_deletions: Bool = false,
  peeks: Size = 0,                              // How many queries have read part of it.
  node: ProofOnly<Node> = proof_only(Node {}),  // The node that was written there.
}

pub data Node {
  level: u32 = 0,  // A leaf is at level 0.

  // These are newer than any message about the same key in a child.
  messages: Messages = Messages.new(),

  // Child i + 1 has the keys from pivot i on.
  pivots: List<u64> = [],
  children: List<Child> = [],

  // Where the flash has this node as it is now. A node with none is dirty, and so is its parent.
  link: Link? = none,
  last_used: Size = 0,
  bytes: ProofOnly<List<u8>> = proof_only([]),  // What was written at `link`.
}

// Stands in for a node that was written, where no claim is to be made about it.
pub fn Node.unknown() -> ProofOnly<Node> { proof_only(Node {}) }

// The part of a node that goes on the flash.
pub spec data Contents { level: u32, messages: Messages, pivots: List<u64>, links: List<Link?> }

pub spec fn Node.contents(self) -> Contents {
  Contents {
    level: @level,
    messages: @messages,
    pivots: @pivots,
    links: @children.map(child => child.node().link),
  }
}

// Whether this is just what was written at a link.
pub spec fn Node.is_at(self, link: Link) -> Bool {
  @link == link and spells(@bytes, link.size, @contents())
}

// The child that a key belongs to.
pub spec fn Node.route(self, key: u64) -> Int { rank(@pivots, key + 1) }

// The node that a child stands for, whether or not it's cached.
pub spec fn Child.node(self) -> Node {
  match self {
    :stored(stub) => stub.node
    :cached(node) => node
  }
}

// The most that a node can hold.
pub data Limits { messages: Size, children: Size }

pub fn Node.is_leaf(self) -> Bool { @level == 0 }

// Whether a deletion is waiting anywhere in this subtree.
pub fn Node.has_deletions(self) -> Bool {
  not @messages.deletions.is_empty() or @children.any(child => child.has_deletions())
}

pub fn Child.has_deletions(self) -> Bool {
  match self {
    :stored(stub) => stub.has_deletions
    :cached(node) => node.has_deletions()
  }
}

pub fn Node.child_index(self, key: u64) -> Size {
  claim if keys_rise(@pivots) { result == @route(key) }

  @pivots.partition_point(pivot => pivot <= key)
}

// Returns the keys that belong to a child, given those that belong to this node.
pub fn Node.child_span(self, index: Size, own: Span = all_keys) -> Span {
  Span {
    first: if index == 0 { own.first } else { @pivots[index - 1] },
    last: if index == @pivots.size { own.last } else { @pivots[index] - 1 },
  }
}

// Returns the child that the most messages are waiting for, and how many they are.
pub fn Node.busiest_child(self) -> (Size, Int) {
  var busiest: Size = 0, most = 0
  for index in 0..@children.size {
    count = @messages.count_within(@child_span(index))
    if count > most { (busiest, most) = (index, count) }
  }

  (busiest, most)
}

// Its keys go to the child on its left, or on its right if it's the first.
pub fn Node.remove_child(edit self, index: Size) {
  @children.remove(index)
  @pivots.remove(if index == 0 { 0 } else { index - 1 })
}

// Moves the upper half of this node to a new one, and returns that with the pivot between them.
pub fn Node.split(edit self) -> (u64, Node) {
  var right = Node { level: @level }
  pivot = if @is_leaf() {
    @messages.entries.keys[@messages.entries.size() / 2]
  } else {
    half = @children.size / 2
    right.children = @children.split_off(half)
    right.pivots = @pivots.split_off(half)
    @pivots.remove(half - 1)
  }

  upper = Span { first: pivot, last: all_keys.last }
  right.messages = @messages.within(upper)
  @messages.forget(upper)
  (pivot, right)
}

// Undoes a split.
pub fn Node.join(edit self, pivot: u64, take right: Node) {
  @messages.absorb(right.messages)  // They have no keys in common, so neither hides the other.
  if @is_leaf() { return }
  @pivots.push(pivot)
  @pivots.extend(right.pivots)
  @children.append(take right.children)
}
