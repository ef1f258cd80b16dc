// A node of the tree as it's held in memory. It owns those of its children that are cached.

part meaning, proofs/node

import ./entries { keys_rise, rank }
import ./layout { spells }
import ./messages { Messages, Span, all_keys }
import ./record { Link }

pub type Child = stored(Stub) | cached(Node)

// What a parent knows of a child that isn't cached.
pub data Stub {
  link: Link,
  level: u32,
  has_deletions: Bool = false,
  peeks: Size = 0,                              // How many queries have read part of it.
  node: ProofOnly<Node> = proof_only(Node {}),  // The node that was written there.
}

pub data Node {
  level: u32 = 0,  // A leaf is at level 0.

  // These are newer than any message about the same key in a child.
  messages: Messages = Messages.new(),

  // Child i + 1 has the keys from pivot i on.
  pivots: List<u64> = [],
  children: List<Child> = [],

  // Where the flash has this node as it is now. A node with none is dirty, and so is its parent.
  link: Link? = none,
  last_used: Size = 0,
  bytes: ProofOnly<List<u8>> = proof_only([]),  // What was written at `link`.
}

// Stands in for a node that was written, where no claim is to be made about it.
pub fn Node.unknown() -> ProofOnly<Node> {
  claim result.is_sound()

  proof_only(Node {})
}

// The most that a node can hold.
pub data Limits { messages: Size, children: Size } where messages > 0

pub fn Node.is_leaf(self) -> Bool { @level == 0 }

// Whether a deletion is waiting anywhere in this subtree.
pub fn Node.has_deletions(self) -> Bool {
  not @messages.deletions.is_empty() or @children.any(child => child.has_deletions())
}

pub fn Child.has_deletions(self) -> Bool {
  match self {
    :stored(stub) => stub.has_deletions
    :cached(node) => node.has_deletions()
  }
}

pub fn Node.child_index(self, key: u64) -> Size {
  claim if keys_rise(@pivots) { result == @row().route(key) }

  @pivots.partition_point(pivot => pivot <= key)
}

// Returns the keys that belong to a child, given those that belong to this node.
pub fn Node.child_span(self, index: Size, own: Span = all_keys) -> Span {
  claim index <= @pivots.size and result == @row().span_of(index, own)

  Span {
    first: if index == 0 { own.first } else { @pivots[index - 1] },
    last: if index == @pivots.size { own.last } else { @pivots[index] - 1 },
  }
}

// Returns the child that the most messages are waiting for, and how many they are.
pub fn Node.busiest_child(self) -> (Size, Int) {
  var busiest: Size = 0, most = 0
  for index in 0..@children.size {
    count = @messages.count_within(@child_span(index))
    if count > most { (busiest, most) = (index, count) }
  }

  (busiest, most)
}

// Its keys go to the child on its left, or on its right if it's the first.
pub fn Node.remove_child(edit self, index: Size) {
  require @children.size > 1
  proved require @link is none
  claim @has_shape_of(old self)
  claim @children == (old @children).without(index)
    and @pivots == (old @pivots).without(max(index - 1, 0))
  claim if (old self).is_sound() {
    every key: u64 {
      @row().value_of(key)
        == if (old self).row().route(key) == index { none } else { (old self).row().value_of(key) }
    }
  }

  @children.remove(index)
  @pivots.remove(if index == 0 { 0 } else { index - 1 })
  proof removing_widens(old self, index, self)
}

// Moves the messages that are waiting for a cached child into it. Returns how many it then has.
pub fn Node.pass_batch(edit self, index: Size) -> Int {
  proved require @link is none and index < @children.size and @children[index].node().link is none
  claim every cost: Cost { @count(cost) == (old self).count(cost) }
  claim @is_like(old self) and @children.get(index) is some(:cached(child)) and child.link is none

  span = @child_span(index)
  :cached(child) = edit @children[index] else panic("the child has been loaded")
  child.messages.absorb(@messages.within(span))
  @messages.forget(span)
  if child.is_leaf() { child.messages.drop_deletions() }
  proof batch_moves_down(old self, index, self)
  child.messages.size()
}

// Moves the upper half of this node to a new one, and returns that with the pivot between them.
pub fn Node.split(edit self) -> (u64, Node) {
  require not @is_leaf() or @messages.entries.size() >= 2
  proved require @link is none
  claim every cost: Cost {
    @row().count(cost) + result.1.row().count(cost) == (old self).row().count(cost)
  }

  claim @link is none
    and result.1.link is none
    and @level == old @level
    and result.1.level == @level
  claim @children + result.1.children == old @children or @level == 0
  claim if (old self).is_whole() { @is_whole() and result.1.is_whole() }
  claim every own: Span {
    if (old self).is_whole() and (old self).is_inside(own) {
      are_halves(self, result.0, result.1, own)
    }
  }

  claim if (old self).is_sound() { is_joined(self, result.0, result.1, old self) }

  var right = Node { level: @level }
  pivot = if @is_leaf() {
    @messages.entries.keys[@messages.entries.size() / 2]
  } else {
    half = @children.size / 2
    right.children = @children.split_off(half)
    right.pivots = @pivots.split_off(half)
    @pivots.remove(half - 1)
  }

  upper = Span { first: pivot, last: all_keys.last }
  right.messages = @messages.within(upper)
  @messages.forget(upper)
  proof halves_make_node(self, pivot, right, old self)
  (pivot, right)
}

// Undoes a split.
pub fn Node.join(edit self, pivot: u64, take right: Node) {
  proved require @link is none
  spec are_whole =
    (old self).is_whole() and (old right).is_whole() and old right.level == old @level
  claim if are_whole { @is_whole() and @children == old @children + right.children }
  claim every own: Span {
    if are_whole and are_halves(old self, pivot, right, own) {
      @is_inside(own) and is_joined(old self, pivot, right, self)
    }
  }

  spec upper = right
  @messages.absorb(right.messages)  // They have no keys in common, so neither hides the other.
  if not @is_leaf() {
    @pivots.push(pivot)
    @pivots.extend(right.pivots)
    @children.append(take right.children)
  }

  proof node_is_halves(old self, pivot, upper, self)
}
