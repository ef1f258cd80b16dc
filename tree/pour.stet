// Pours a large inbox down the tree in one pass, so that each node on its way is written once.
//
// Each node keeps what its buffer has room for, and passes the rest to its busiest children. The
// new nodes go straight to the flash, beside the old ones, and replace them only when they're all
// written. So a failure changes nothing. space_policy.pour_budget says how many blocks that takes.

import ./cache { Cache }
import ./inbox { Inbox }
import ./messages { Messages, Span, all_keys }
import ./node { Limits, Node, Stub }
import ./shape

type Pour {
  inbox: read Inbox,
  limits: Limits,
  written: List<Stub> = [],
  replaced: List<Stub> = [],
  sparse_keys: List<u64> = [],
  held: Size = 0,  // The nodes' worth of messages in the buffers above.
}

// One of the nodes that take a child's place, and its least key. The first one's isn't used.
data Piece { first: u64, stub: Stub }

// Adds the inbox's messages to the tree, and leaves the root with a slot to spare. Returns a key
// of each node that's left sparse.
pub fn pour(inbox: Inbox, edit root: Node, edit cache: Cache, limits: Limits) -> List<u64> {
  cache.trim(edit root, 1)
  var work = Pour { inbox, limits }
  new_root = work.new_root(root, edit cache) catch e {
    for stub in work.written { cache.discard_loose(stub) }
    fail e
  }

  for stub in work.replaced { cache.discard_loose(stub) }
  cache.replace_root(edit root, new_root)
  work.sparse_keys
}

fn Pour.new_root(edit self, old_root: Node, edit cache: Cache) -> Node {
  var root = Node { ..old_root, link: none }

  // From here on, the inbox is only entries that are newer than all else.
  root.messages.absorb(@inbox.deleted)
  @flush(edit root, all_keys, with_inbox: true, room: @limits.messages - 1, edit cache)
  while root.children.size > @limits.children {
    var above = Node { level: root.level + 1 }
    pieces = @write_interior(root, all_keys.first, edit cache)
    above.pivots = pieces[1..].map(piece => piece.first)
    above.children = pieces.map(piece => :stored(piece.stub))
    root = above
  }

  root
}

// Passes batches down until the node has at most `room` messages. With `with_inbox`, those include
// the inbox's entries in `own`, which are left there for as long as they're too many to copy.
fn Pour.flush(
  edit self,
  edit node: Node,
  own: Span,
  with_inbox: Bool,
  room: Size,
  edit cache: Cache,
) {
  spans = List.filled_by(node.children.size, index => node.child_span(index, own))
  var counts = spans.map(span => {
    node.messages.count_within(span)
      + if with_inbox { @inbox.count_entries_within(span) } else { 0 }
  })

  var is_flushed = List.filled(spans.size, false)
  while counts.sum() > room {
    busiest = counts.find_max_by(count => count) else panic("an interior node has children")
    (counts[busiest], is_flushed[busiest]) = (0, true)
  }

  held = node.messages.size().ceil_div(@limits.messages)
  @held += held
  for index, span in reverse spans {
    if not is_flushed[index] { continue }
    :stored(stub) = node.children[index] else panic("only the root is cached")

    // allow(may-not-terminate): each call is one level lower.
    pieces = @rewrite(stub, node.messages.within(span), span, with_inbox, edit cache)
    node.messages.forget(span)
    node.children.replace_range(index, index + 1, pieces.map(piece => :stored(piece.stub)))
    node.pivots.replace_range(index, index, pieces[1..].map(piece => piece.first))
  }

  @held -= held
  if not with_inbox { return }
  var staying = Messages.new()
  for index, span in spans {
    if not is_flushed[index] { staying.absorb(@inbox.entries_within(span)) }
  }

  node.messages.absorb(staying)
}

// Writes a child again with a batch added, as however many nodes that takes.
fn Pour.rewrite(
  edit self,
  stub: Stub,
  take batch: Messages,
  own: Span,
  with_inbox: Bool,
  edit cache: Cache,
) -> List<Piece> {
  is_left_in_inbox = with_inbox and @inbox.count_entries_within(own) > @limits.messages
  if with_inbox and not is_left_in_inbox { batch.absorb(@inbox.entries_within(own)) }

  outline = cache.read_outline(stub)
  var node = Node { ..cache.read_node(outline), link: none }
  @replaced.push(stub)
  node.messages.absorb(batch)
  cache.note_held(@held + node.messages.size().ceil_div(@limits.messages))
  if node.is_leaf() {
    return @rewrite_leaf(take node.messages, own, is_left_in_inbox, edit cache)
  }

  @flush(edit node, own, is_left_in_inbox, @limits.messages, edit cache)
  @write_interior(node, own.first, edit cache)
}

fn Pour.rewrite_leaf(
  edit self,
  take leaf: Messages,
  own: Span,
  with_inbox: Bool,
  edit cache: Cache,
) -> List<Piece> {
  leaf.drop_deletions()
  var pieces = List<Piece>()
  if with_inbox {
    // Take about a leaf of the inbox's entries at a time.
    var rest = own
    older = replace(edit leaf, Messages.new())
    loop {
      span = @inbox.narrowed(rest, @limits.messages)
      leaf.absorb(older.within(span))
      leaf.absorb(@inbox.entries_within(span))
      cache.note_held(@held + (older.size() + leaf.size()).ceil_div(@limits.messages))
      @write_full_leaves(edit leaf, edit pieces, edit cache)
      if span == rest { break }
      rest = Span { first: span.last + 1, last: own.last }
    }
  }

  @write_full_leaves(edit leaf, edit pieces, edit cache)
  if leaf.size() > @limits.messages {
    @write_first(leaf.size() / 2, edit leaf, edit pieces, edit cache)
  }

  first = if pieces.is_empty() { own.first } else { leaf.entries.keys[0] }
  pieces.push(@write(Node { messages: leaf }, first, edit cache))
  pieces
}

// Leaves at most two leaves' worth, which can be shared evenly.
fn Pour.write_full_leaves(
  edit self,
  edit leaf: Messages,
  edit pieces: List<Piece>,
  edit cache: Cache,
) {
  while leaf.size() > 2 * @limits.messages {
    @write_first(@limits.messages, edit leaf, edit pieces, edit cache)
  }
}

// Moves a leaf's first entries to a piece of their own.
fn Pour.write_first(
  edit self,
  count: Size,
  edit leaf: Messages,
  edit pieces: List<Piece>,
  edit cache: Cache,
) {
  span = Span { first: leaf.entries.keys[0], last: leaf.entries.keys[count - 1] }
  pieces.push(@write(Node { messages: leaf.within(span) }, span.first, edit cache))
  leaf.remove_entries(span)
}

fn Pour.write_interior(edit self, take node: Node, first: u64, edit cache: Cache) -> List<Piece> {
  if node.children.size <= @limits.children { return [@write(node, first, edit cache)] }
  (pivot, right) = node.split()

  // allow(may-not-terminate): each call has half of the children.
  @write_interior(node, first, edit cache) + @write_interior(right, pivot, edit cache)
}

fn Pour.write(edit self, node: Node, first: u64, edit cache: Cache) -> Piece {
  stub = cache.write_loose(node)
  @written.push(stub)
  if shape.is_sparse(node, @limits) { @sparse_keys.push(first) }
  Piece { first, stub }
}
