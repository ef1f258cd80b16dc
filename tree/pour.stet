// Pours a large inbox down the tree in one pass, so that each node on its way is written once.
//
// Each node keeps what its buffer has room for, and passes the rest to its busiest children. The
// new nodes go straight to the flash, beside the old ones, and replace them only when they're all
// written. So a failure changes nothing. space_policy.pour_budget says how many blocks that takes.

part proofs/pour

import ./cache { Cache }
import ./inbox { Inbox }
import ./messages { Answer, Messages, Span, all_keys }
import ./node { Child, Cost, Limits, Node, Row, Stub, rows_join, splicing_keeps_rest }
import ./shape

type Pour {
  inbox: read Inbox,
  limits: Limits,
  written: List<Stub> = [],
  replaced: List<Stub> = [],
  sparse_keys: List<u64> = [],
  held: Size = 0,  // The nodes' worth of messages in the buffers above.
}

// One of the nodes that take a child's place, and its least key. The first one's isn't used.
data Piece { first: u64, stub: Stub }

fn pivots_of(pieces: [Piece]) -> List<u64> {
  claim result == row_of(pieces, 0).pivots

  pieces[1..].map(piece => piece.first)
}

fn children_of(pieces: [Piece]) -> List<Child> {
  claim result == row_of(pieces, 0).children

  pieces.map(piece => :stored(piece.stub))
}

// Adds the inbox's messages to the tree, and leaves the root with a slot to spare. Returns a key
// of each node that's left sparse.
pub fn pour(inbox: Inbox, edit root: Node, edit cache: Cache, limits: Limits) -> List<u64> {
  proved require cache.can_write(root) and cache.can_checkpoint(root)
  claim cache.can_checkpoint(root)
  claim if succeeds { cache.node_count <= 1 and cache.no_write_failed(old cache) }
  claim if fails { cache.keeps(old cache, root, old root) }
  claim if succeeds { root.link is none }
  claim if succeeds and cache.is_trusted() {
    (old cache).is_trusted()
      and if (old root).is_sound() {
        root.is_sound() and cache.follows(old cache, root, old root) and every key: u64 {
          root.value_of(key) == inbox.says(key).value((old root).value_of(key))
        }
      }
  }

  cache.trim(edit root, 1)
  var work = Pour { inbox, limits }
  new_root = work.new_root(root, edit cache) catch e {
    discard_all(work.written, edit cache)
    fail e
  }

  discard_all(work.replaced, edit cache)
  cache.replace_root(edit root, new_root)
  work.sparse_keys
}

fn discard_all(stubs: [Stub], edit cache: Cache) {
  claim cache.has_spent(old cache, 0)
  claim cache.is_trusted() == (old cache).is_trusted()
  claim every cost: Cost {
    cache.count(cost) == (old cache).count(cost) - uses(stubs, cost)
  }

  for stub in stubs { cache.discard_loose(stub) }
}

fn Pour.new_root(edit self, old_root: Node, edit cache: Cache) -> Node {
  claim @is_noted(cache, old self, old cache)
  claim if succeeds { cache.no_write_failed(old cache) }
  claim if succeeds { result.link is none }
  claim if succeeds and cache.is_trusted() and old_root.is_sound() {
    result.is_sound() and @explains(old self, result.row(), old_root.row()) and every key: u64 {
      result.value_of(key) == @inbox.says(key).value(old_root.value_of(key))
    }
  }

  var root = Node { ..old_root, link: none }

  // From here on, the inbox is only entries that are newer than all else.
  root.messages.absorb(@inbox.deleted)
  @flush(edit root, all_keys, with_inbox: true, room: @limits.messages - 1, edit cache)
  while root.children.size > @limits.children {
    invariant if cache.is_trusted() and old_root.is_sound() {
      root.is_sound() and @explains(old self, root.row(), old_root.row()) and every key: u64 {
        root.value_of(key) == @inbox.says(key).value(old_root.value_of(key))
      }
    }

    var above = Node { level: root.level + 1 }
    pieces = @write_interior(root, all_keys.first, edit cache)
    (above.pivots, above.children) = (pivots_of(pieces), children_of(pieces))
    root = above
  }

  root
}

// Passes batches down until the node has at most `room` messages. With `with_inbox`, those include
// the inbox's entries in `own`, which are left there for as long as they're too many to copy.
fn Pour.flush(
  edit self,
  edit node: Node,
  own: Span,
  with_inbox: Bool,
  room: Size,
  edit cache: Cache,
) {
  require not node.is_leaf()
  proved require node.link is none
  spec was = old node
  spec is_valid = was.is_whole() and was.is_inside(own)
  claim @is_noted(cache, old self, old cache)
  claim if succeeds { cache.no_write_failed(old cache) }
  claim node.link is none and node.level == was.level
  claim if succeeds and cache.is_trusted() and is_valid {
    node.is_whole()
      and @explains(old self, node.row(), was.row())
      and node.is_inside(own)
      and every key: u64 {
        node.value_of(key) == poured(@inbox, own, with_inbox, key).value(was.value_of(key))
      }
  }

  spans = List.filled_by(node.children.size, index => node.child_span(index, own))
  is_flushed = @choose_children(node, spans, with_inbox, room)
  prove if is_valid {
    every key: u64 {
      every index, span in spans {
        span.has(key) == (own.has(key) and was.row().route(key) == index)
      }
    }
  }

  held = node.messages.size().ceil_div(@limits.messages)
  @held += held
  for index in reverse 0..spans.size {
    invariant if cache.is_trusted() and is_valid {
      node.is_whole()
        and @explains(old self, node.row(), was.row())
        and node.is_inside(own)
        and node.children.size >= index
        and (every at in 0..index { node.row().span_of(at, own) == spans[at] })
        and every key: u64 {
          route = was.row().route(key)
          node.value_of(key)
            == poured(
              @inbox,
              own,
              with_inbox and route >= index and is_flushed.get(route) == true,
              key,
            ).value(was.value_of(key))
        }
    }

    // allow(may-not-terminate): each call is one level lower.
    if is_flushed[index] {
      @flush_child(edit node, index, spans[index], proof_only(own), with_inbox, edit cache)
    }
  }

  @held -= held
  if not with_inbox { return }
  var staying = Messages.new()
  for index, span in spans {
    invariant if is_valid {
      every key: u64 {
        route = was.row().route(key)
        staying.says(key)
          == poured(@inbox, own, route < index and is_flushed.get(route) == false, key)
      }
    }

    if not is_flushed[index] { staying.absorb(@inbox.entries_within(span)) }
  }

  node.messages.absorb(staying)
}

// Says which children have to take their batches, busiest first, to leave at most `room` messages.
fn Pour.choose_children(
  self,
  node: Node,
  spans: [Span],
  with_inbox: Bool,
  room: Size,
) -> List<Bool> {
  claim result.size == spans.size

  var counts = spans.map(span => {
    node.messages.count_within(span)
      + if with_inbox { @inbox.count_entries_within(span) } else { 0 }
  })

  var is_flushed = List.filled(spans.size, false)
  while counts.sum() > room {
    busiest = counts.find_max_by(count => count) else panic("an interior node has children")
    (counts[busiest], is_flushed[busiest]) = (0, true)
  }

  is_flushed
}

// Passes a child its batch, and puts the pieces that it becomes in its place.
fn Pour.flush_child(
  edit self,
  edit node: Node,
  index: Size,
  span: Span,
  own: ProofOnly<Span>,
  with_inbox: Bool,
  edit cache: Cache,
) {
  proved require node.link is none
  spec was = old node
  spec is_valid = was.is_whole() and was.is_inside(own) and span == was.row().span_of(index, own)
  claim @is_noted(cache, old self, old cache)
  claim if succeeds { cache.no_write_failed(old cache) }
  claim node.link is none and node.level == was.level
  claim if succeeds and cache.is_trusted() and is_valid {
    node.is_whole()
      and @explains(old self, node.row(), was.row())
      and node.is_inside(own)
      and node.children.size >= was.children.size
      and (every at in 0..index { node.row().span_of(at, own) == was.row().span_of(at, own) })
      and every key: u64 {
        node.value_of(key) == poured(@inbox, span, with_inbox, key).value(was.value_of(key))
      }
  }

  :stored(stub) = node.children[index] else panic("only the root is cached")
  pieces = @rewrite(stub, node.messages.within(span), span, with_inbox, edit cache)
  node.messages.forget(span)
  node.children.replace_range(index, index + 1, children_of(pieces))
  node.pivots.replace_range(index, index, pivots_of(pieces))
  prove every cost: Cost {
    node.row().count(cost)
      == was.row().count(cost) - Child.stored(stub).count(cost) + row_of(pieces, 0).count(cost)
  }

  proof if cache.is_trusted() and is_valid {
    splicing_keeps_rest(was.row(), index, row_of(pieces, was.level), own)
    prove node.row() == was.row().spliced(index, row_of(pieces, was.level))
    prove every key: u64 {
      span.has(key) == (own.has(key) and was.row().route(key) == index)
    }
  }
}

// Writes a child again with a batch added, as however many nodes that takes.
fn Pour.rewrite(
  edit self,
  stub: Stub,
  take batch: Messages,
  own: Span,
  with_inbox: Bool,
  edit cache: Cache,
) -> List<Piece> {
  claim @is_noted(cache, old self, old cache)
  claim if succeeds { cache.no_write_failed(old cache) }
  claim if succeeds
      and cache.is_trusted()
      and Child.stored(stub).is_whole()
      and stub.node.is_inside(own)
      and (old batch).is_inside(own) {
    row = row_of(result, Int(stub.level) + 1)
    row.is_whole()
      and (every cost: Cost {
        row.count(cost) - @gain(cost) == Child.stored(stub).count(cost) - (old self).gain(cost)
      })
      and row.is_inside(own)
      and every key: u64 {
        row.value_of(key) == poured(@inbox, own, with_inbox, key)
          .value((old batch).says(key).value(stub.node.value_of(key)))
      }
  }

  is_left_in_inbox = with_inbox and @inbox.count_entries_within(own) > @limits.messages
  if with_inbox and not is_left_in_inbox { batch.absorb(@inbox.entries_within(own)) }

  outline = cache.read_outline(stub)
  var node = cache.read_node(outline)
  prove if cache.is_trusted() and Child.stored(stub).is_whole() {
    every cost: Cost {
      node.row().count(cost) + Int(cost == :block(stub.link.block))
        == Child.stored(stub).count(cost)
    }
  }

  node.link = none
  prove if cache.is_trusted() and Child.stored(stub).is_whole() and stub.node.is_inside(own) {
    node.is_whole()
      and node.is_inside(own)
      and every key: u64 { node.value_of(key) == stub.node.value_of(key) }
  }

  @replaced.push(stub)
  node.messages.absorb(batch)
  cache.note_held(@held + node.messages.size().ceil_div(@limits.messages))
  if node.is_leaf() {
    return @rewrite_leaf(take node.messages, own, is_left_in_inbox, edit cache)
  }

  @flush(edit node, own, is_left_in_inbox, @limits.messages, edit cache)
  @write_interior(node, own.first, edit cache)
}

fn Pour.rewrite_leaf(
  edit self,
  take leaf: Messages,
  own: Span,
  with_inbox: Bool,
  edit cache: Cache,
) -> List<Piece> {
  claim if succeeds { @explains(old self, row_of(result, 1), no_children()) }
  claim @is_noted(cache, old self, old cache)
  claim if succeeds { cache.no_write_failed(old cache) }
  claim if succeeds and (old leaf).is_inside(own) {
    row = row_of(result, 1)
    row.is_whole() and row.is_inside(own) and every key: u64 {
      row.value_of(key)
        == poured(@inbox, own, with_inbox, key).value((old leaf).says(key).value(none))
    }
  }

  leaf.drop_deletions()
  var pieces = List<Piece>()
  if with_inbox {
    // Take about a leaf of the inbox's entries at a time.
    var rest = own
    older = replace(edit leaf, Messages.new())
    loop {
      invariant @explains(old self, row_of(pieces, 1), no_children())
      invariant own.covers(rest) and rest.last == own.last and @is_noted(cache, old self, old cache)
      invariant if (old leaf).is_inside(own) {
        is_cut(pieces, leaf, own) and every key: u64 {
          cut_value(pieces, leaf, key)
            == if key < rest.first {
              poured(@inbox, own, true, key).value(older.says(key).value(none))
            } else {
              none
            }
        }
      }

      span = @inbox.narrowed(rest, @limits.messages)
      spec before = leaf
      leaf.absorb(older.within(span))
      leaf.absorb(@inbox.entries_within(span))
      proof if (old leaf).is_inside(own) { later_keys_keep_cut(pieces, before, leaf, own, span) }
      cache.note_held(@held + (older.size() + leaf.size()).ceil_div(@limits.messages))
      @write_full_leaves(edit leaf, edit pieces, proof_only(own), edit cache)
      if span == rest { break }
      rest = Span { first: span.last + 1, last: own.last }
    }
  }

  prove if (old leaf).is_inside(own) {
    is_cut(pieces, leaf, own) and every key: u64 {
      cut_value(pieces, leaf, key)
        == poured(@inbox, own, with_inbox, key).value((old leaf).says(key).value(none))
    }
  }

  @write_full_leaves(edit leaf, edit pieces, proof_only(own), edit cache)
  if leaf.size() > @limits.messages {
    @write_first(leaf.size() / 2, edit leaf, edit pieces, proof_only(own), edit cache)
  }

  first = if pieces.is_empty() { own.first } else { leaf.entries.keys[0] }
  spec (earlier, last) = (pieces, leaf)
  pieces.push(@write(Node { messages: leaf }, first, edit cache))
  proof if is_cut(earlier, last, own) { leaf_joins_row(earlier, pieces[earlier.size], last, own) }
  pieces
}

// Leaves at most two leaves' worth, which can be shared evenly.
fn Pour.write_full_leaves(
  edit self,
  edit leaf: Messages,
  edit pieces: List<Piece>,
  own: ProofOnly<Span>,
  edit cache: Cache,
) {
  claim if succeeds {
    @explains(old self, row_of(pieces, 1), row_of(old pieces, 1))
  }

  claim @is_noted(cache, old self, old cache)
  claim if succeeds { cache.no_write_failed(old cache) }
  claim if succeeds and is_cut(old pieces, old leaf, own) {
    is_cut(pieces, leaf, own) and every key: u64 {
      cut_value(pieces, leaf, key) == cut_value(old pieces, old leaf, key)
    }
  }

  while leaf.size() > 2 * @limits.messages {
    @write_first(@limits.messages, edit leaf, edit pieces, own, edit cache)
  }
}

// Moves a leaf's first entries to a piece of their own.
fn Pour.write_first(
  edit self,
  count: Size,
  edit leaf: Messages,
  edit pieces: List<Piece>,
  own: ProofOnly<Span>,
  edit cache: Cache,
) {
  require 0 < count < leaf.size()
  claim if succeeds {
    @explains(old self, row_of(pieces, 1), row_of(old pieces, 1))
  }

  claim @is_noted(cache, old self, old cache)
  claim if succeeds { cache.no_write_failed(old cache) }
  claim if succeeds and is_cut(old pieces, old leaf, own) {
    is_cut(pieces, leaf, own) and every key: u64 {
      cut_value(pieces, leaf, key) == cut_value(old pieces, old leaf, key)
    }
  }

  span = Span { first: leaf.entries.keys[0], last: leaf.entries.keys[count - 1] }
  spec taken = leaf.within(span)
  pieces.push(@write(Node { messages: leaf.within(span) }, span.first, edit cache))
  leaf.remove_entries(span)
  proof if is_cut(old pieces, old leaf, own) {
    prove leaf.says((old leaf).entries.keys[count]) is :found(_)
    prove leaf.says(leaf.entries.keys[0]) is :found(_)
    prove leaf.entries.keys[0] > span.last
    leaf_joins_row(old pieces, pieces[pieces.size - 1], taken, own.before(leaf.entries.keys[0]))
  }
}

fn Pour.write_interior(edit self, take node: Node, first: u64, edit cache: Cache) -> List<Piece> {
  proved require node.link is none
  claim if succeeds { @explains(old self, row_of(result, 1), (old node).row()) }
  claim @is_noted(cache, old self, old cache)
  claim if succeeds { cache.no_write_failed(old cache) }
  claim if succeeds { result.size > 0 and result[0].first == first }
  claim if succeeds and (old node).is_whole() {
    row = row_of(result, Int(old node.level) + 1)
    row.is_whole()
      and (every own: Span {
        if (old node).is_inside(own) { row.is_inside(own) }
      })
      and if (old node).is_sound() {
        every key: u64 { row.value_of(key) == (old node).value_of(key) }
      }
  }

  if node.children.size <= @limits.children { return [@write(node, first, edit cache)] }
  (pivot, right) = node.split()

  // allow(may-not-terminate): each call has half of the children.
  lower = @write_interior(node, first, edit cache)
  upper = @write_interior(right, pivot, edit cache)
  spec (level, was) = (Int(old node.level) + 1, old node)
  proof if was.is_whole() {
    pieces_join(lower, upper, level, all_keys)
    prove every own: Span {
      if was.is_inside(own) { row_of(lower + upper, level).is_inside(own) }
    } by {
      pieces_join(lower, upper, level, own)
    }
  }

  lower + upper
}

fn Pour.write(edit self, node: Node, first: u64, edit cache: Cache) -> Piece {
  claim if succeeds {
    every cost: Cost {
      Child.stored(result.stub).count(cost) - @gain(cost)
        == node.row().count(cost) - (old self).gain(cost)
    }
  }

  claim @is_noted(cache, old self, old cache)
  claim if succeeds { cache.no_write_failed(old cache) }
  claim if succeeds {
    result.first == first
      and Child.stored(result.stub).is_labeled()
      and result.stub.node.is_like(node)
  }

  stub = cache.write_loose(node)
  @written.push(stub)
  if shape.is_sparse(node, @limits) { @sparse_keys.push(first) }
  Piece { first, stub }
}
