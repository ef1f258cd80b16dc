// Answers queries from a subtree, with the messages that are still on their way down.

import ./cache { Cache, load }
import ./messages { Answer, Messages, Span }
import ./node { Node }

// The highest message about a key is the newest, so the search stops there.
pub fn answer(edit node: Node, key: u64, edit cache: Cache) -> Answer {
  own = node.messages.answer(key)
  if own is not :unknown or node.is_leaf() { return own }
  index = node.child_index(key)

  // allow(may-not-terminate): each call is one level lower.
  answer(edit load(edit node.children[index], edit cache), key, edit cache)
}

// The start of a scan's answer: all the entries up to the key `last`.
pub data Run { found: Messages, last: u64 }

// Returns as much of the start of `wanted` as one leaf and the buffers above it can answer.
pub fn first_run(edit node: Node, wanted: Span, edit cache: Cache) -> Run {
  if node.is_leaf() {
    return Run { found: node.messages.within(wanted), last: wanted.last }
  }

  var run = hidden_run(node.messages, wanted) else {
    index = node.child_index(wanted.first)
    in_child = Span { first: wanted.first, last: min(wanted.last, node.child_span(index).last) }

    // allow(may-not-terminate): each call is one level lower.
    first_run(edit load(edit node.children[index], edit cache), in_child, edit cache)
  }

  run.apply(node.messages, wanted.first)
  run
}

// If a buffer deletes the start of `wanted`, returns the empty run that's left of all below it. So
// a scan doesn't read the leaves of a span that's waiting to be deleted.
pub fn hidden_run(buffer: Messages, wanted: Span) -> Run? {
  deletion = try buffer.deletion_at(wanted.first)
  Run { found: Messages.new(), last: min(deletion.last, wanted.last) }
}

// Applies a newer buffer's messages to a run that starts at `first`.
pub fn Run.apply(edit self, buffer: Messages, first: u64) {
  @found.absorb(buffer.within(Span { first, last: @last }))
  @found.drop_deletions()
}
