// Answers queries from a subtree, with the messages that are still on their way down. A node that
// isn't cached is usually consulted where it lies, by reading only its outline and a few chunks.

import ./cache { Cache, load }
import ./layout { Outline }
import ./messages { Answer, Messages, Span }
import ./node { Child, Node }

// The highest message about a key is the newest, so the search stops there.
pub fn answer(edit node: Node, key: u64, edit cache: Cache) -> Answer {
  claim cache.has_spent(old cache, 0)
  claim cache.keeps(old cache, node, old node) and node.link == old node.link
  claim if succeeds and cache.is_trusted() and (old node).is_sound() {
    result.value(none) == (old node).value_of(key)
  }

  own = node.messages.answer(key)
  if own is not :unknown or node.is_leaf() { return own }
  edit child = node.children[node.child_index(key)]
  if cache.peek(edit child) is some(outline) { return stored_answer(outline, key, edit cache) }

  // allow(may-not-terminate): each call is one level lower.
  answer(edit load(edit child, edit cache), key, edit cache)
}

fn stored_answer(outline: Outline, key: u64, edit cache: Cache) -> Answer {
  claim cache.has_spent(old cache, 0)
  claim if cache.is_trusted() { (old cache).is_trusted() }
  claim if succeeds and cache.is_trusted() and outline.is_true() and outline.node.is_sound() {
    result.value(none) == outline.node.value_of(key)
  }

  own = cache.read_answer(outline, key)
  if own is not :unknown or outline.level == 0 { return own }

  child = outline.child(outline.child_index(key))

  // allow(may-not-terminate): each call is one level lower.
  stored_answer(cache.read_outline(child), key, edit cache) catch :damaged(block) {
    fail cache.highest_damage(outline, block)
  }
}

// The start of a scan's answer, up to the key `last`. The buffers' few messages are merged with
// each other first, so that the leaf's many entries move only once.
pub type Run {
  in_leaf: Messages = Messages.new(),
  waiting: Messages = Messages.new(),
  pub last: u64,
}

pub spec fn Run.value_of(self, key: u64) -> u64? {
  @waiting.says(key).value(@in_leaf.says(key).value(none))
}

// Whether a run has just what a subtree has, for some first keys of `wanted`.
pub spec fn Run.starts(self, wanted: Span, node: Node) -> Bool {
  every key: u64 {
    @value_of(key) == if wanted.first <= key <= @last { node.value_of(key) } else { none }
  }
}

// Returns as much of the start of `wanted` as one leaf and the buffers above it can answer. It may
// stop sooner, where some node has `count` entries for it.
pub fn first_run(edit node: Node, wanted: Span, count: Size, edit cache: Cache) -> Run {
  claim cache.has_spent(old cache, 0)
  claim cache.keeps(old cache, node, old node) and node.link == old node.link
  claim if succeeds { wanted.has(result.last) }
  claim if succeeds and cache.is_trusted() and (old node).is_sound() {
    result.starts(wanted, old node)
  }

  var span = node.messages.narrowed(wanted, count)
  if node.is_leaf() {
    return Run { in_leaf: node.messages.within(span), last: span.last }
  }

  var run = hidden_run(node.messages, span) else {
    index = node.child_index(span.first)
    span.last = min(span.last, node.child_span(index).last)
    prove if node.is_sound() {
      every key: u64 {
        not span.has(key) or node.row().value_of(key) == node.children[index].node().value_of(key)
      }
    }

    // allow(may-not-terminate): each call is one level lower.
    first_child_run(edit node.children[index], span, count, edit cache)
  }

  run.apply(node.messages.within(Span { first: span.first, last: run.last }))
  run
}

fn first_child_run(edit child: Child, wanted: Span, count: Size, edit cache: Cache) -> Run {
  claim cache.only_moves(old cache, child, old child)
  claim if succeeds { wanted.has(result.last) }
  claim if succeeds
      and cache.is_trusted()
      and (old child).is_labeled()
      and (old child).node().is_sound() {
    result.starts(wanted, (old child).node())
  }

  if cache.peek(edit child) is some(outline) {
    return first_stored_run(outline, wanted, count, edit cache)
  }

  first_run(edit load(edit child, edit cache), wanted, count, edit cache)
}

fn first_stored_run(outline: Outline, wanted: Span, count: Size, edit cache: Cache) -> Run {
  claim cache.has_spent(old cache, 0)
  claim if cache.is_trusted() { (old cache).is_trusted() }
  claim if succeeds { wanted.has(result.last) }
  claim if succeeds and cache.is_trusted() and outline.is_true() and outline.node.is_sound() {
    result.starts(wanted, outline.node)
  }

  var span = outline.narrowed(wanted, count)
  if outline.level == 0 {
    return Run { in_leaf: cache.read_messages(outline, span), last: span.last }
  }

  var run = hidden_run(outline.messages, span) else {
    index = outline.child_index(span.first)
    if index + 1 < outline.child_count {
      span.last = min(span.last, outline.child_start(index + 1) - 1)
    }

    prove if outline.is_true() and outline.node.is_sound() {
      every key: u64 {
        not span.has(key)
          or outline.node.row().value_of(key) == outline.node.children[index].node().value_of(key)
      }
    }

    // allow(may-not-terminate): each call is one level lower.
    first_stored_run(
      cache.read_outline(outline.child(index)),
      span,
      count,
      edit cache,
    ) catch :damaged(block) {
      fail cache.highest_damage(outline, block)
    }
  }

  run.apply(cache.read_messages(outline, Span { first: span.first, last: run.last }))
  run
}

// Counts the cached nodes of a span as used, as a scan through it would.
pub fn touch(edit node: Node, span: Span, edit cache: Cache) {
  claim cache.has_spent(old cache, 0) and cache.node_count == old cache.node_count
  claim cache.keeps(old cache, node, old node) and node.link == old node.link

  if node.is_leaf() { return }
  for index in node.child_index(span.first)..node.child_index(span.last) + 1 {
    invariant cache.has_spent(old cache, 0) and cache.node_count == old cache.node_count
    invariant cache.keeps(old cache, node, old node) and node.link == old node.link

    spec (before, cache_before) = (node, cache)
    touch_child(edit node.children[index], span, edit cache)
    prove cache.keeps(cache_before, node, before)
  }
}

fn touch_child(edit child: Child, span: Span, edit cache: Cache) {
  claim cache.only_moves(old cache, child, old child) and cache.node_count == old cache.node_count

  // allow(may-not-terminate): each call is one level lower.
  if child is :cached(_) { touch(edit load(edit child, edit cache), span, edit cache) }
}

// If a buffer deletes the start of `wanted`, returns the empty run that's left of all below it. So
// a scan doesn't read the leaves of a span that's waiting to be deleted.
pub fn hidden_run(buffer: Messages, wanted: Span) -> Run? {
  claim if result is some(run) {
    wanted.has(run.last) and every key: u64 {
      run.value_of(key) is none
        and (not wanted.first <= key <= run.last or buffer.says(key) is not :unknown)
    }
  }

  deletion = try buffer.deletion_at(wanted.first)
  Run { last: min(deletion.last, wanted.last) }
}

// Adds the messages that the next buffer up has for this run.
pub fn Run.apply(edit self, newer: Messages) {
  claim @last == old @last and every key: u64 {
    @value_of(key) == newer.says(key).value((old self).value_of(key))
  }

  @waiting.absorb(newer)
}

// Its entries are the run's answer.
pub fn Run.outcome(take self) -> Messages {
  claim every key: u64 { result.says(key).value(none) == (old self).value_of(key) }

  var found = take @in_leaf
  found.absorb(@waiting)
  found
}
