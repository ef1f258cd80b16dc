// Reads a node from the flash, whole or in part, and checks every byte that it reads.

import crc
import ./chunk { Chunk, Numbers }
import ./entries { Entries, Entry, Part, count_below, is_rising, rank }
import ./errors { Error }
import ./layout { Outline, packs }
import ./messages { Answer, Messages, Span, all_keys, hides }
import ./node { Node, Stub }
import ./record { Link }
import ./store { Store, reads_give }

// Each of the reading functions here claims that a store stays trusted as long as the flash gives
// back what was written. So the claims that depend on that trust aren't empty.

// This many chunks fit in a processor's nearest cache.
const chunks_per_read = 8

// `node` is what was written at the link, which only the proofs know.
pub fn read_outline(
  edit store: Store,
  link: Link,
  node: ProofOnly<Node> = Node.unknown(),
) -> Outline {
  claim if reads_give(link.block, node.bytes) { store.is_intact == old store.is_intact }
  claim if store.is_trusted() { (old store).is_trusted() }
  claim if succeeds { result.link == link and result.node == node }
  claim if succeeds and store.is_trusted() and node.is_at(link) { result.is_true() }

  bytes = store.read(link)
  store.trust(bytes, 0, proof_only(node.bytes))
  Outline.of(link, bytes, node) else fail Error.damaged(link.block)
}

// A child is exactly one level below its parent, so no contents of the flash can make a cycle.
pub fn read_child_outline(edit store: Store, stub: Stub) -> Outline {
  claim if store.is_trusted() { (old store).is_trusted() }
  claim if succeeds {
    result.link == stub.link and result.node == stub.node and result.level == stub.level
  }

  claim if succeeds and store.is_trusted() and stub.node.is_at(stub.link) { result.is_true() }

  outline = read_outline(edit store, stub.link, stub.node)
  if outline.level != stub.level { fail Error.damaged(stub.link.block) }
  outline
}

pub fn read_node(edit store: Store, outline: Outline) -> Node {
  claim if store.is_trusted() { (old store).is_trusted() }
  claim if succeeds {
    result.link == outline.link
      and result.level == outline.level
      and every child in result.children { child is :stored(_) }
  }

  // A node reads back as it was written.
  claim if succeeds and store.is_trusted() and outline.is_true() {
    written = outline.node
    result.messages == written.messages
      and result.bytes == written.bytes
      and (result.pivots == written.pivots
        or written.pivots.size != max(written.children.size - 1, 0))
      and result.children.size == written.children.size
      and every index, child in result.children {
        child is :stored(stub)
          and stub.node == written.children[index].node()
          and stub.node.link == stub.link
          and stub.level == written.level - 1
      }
  }

  Node {
    level: outline.level,
    messages: read_messages(edit store, outline, all_keys),
    pivots: List.filled_by(max(outline.child_count - 1, 0), i => outline.child_start(i + 1)),
    children: List.filled_by(outline.child_count, i => :stored(outline.child(i))),
    link: outline.link,
    bytes: proof_only(outline.node.bytes),
  }
}

// Returns a node's messages that concern a span, with the deletions trimmed to it.
pub fn read_messages(edit store: Store, outline: Outline, span: Span) -> Messages {
  claim if reads_give(outline.link.block, outline.node.bytes) {
    store.is_intact == old store.is_intact
  }

  spec written = outline.node.messages
  claim if store.is_trusted() { (old store).is_trusted() }
  claim if succeeds and store.is_trusted() and outline.is_true() {
    (span != all_keys or result == written) and every key: u64 {
      result.says(key) == if span.has(key) { written.says(key) } else { :unknown }
    }
  }

  in_outline = outline.messages.within(span)
  end = outline.chunks_through(span.last)
  if end == 0 {
    prove if outline.is_true() and outline.chunk_count > 0 { written.entries.keys[0] > span.last }
    return in_outline
  }

  start = max(outline.chunks_through(span.first) - 1, 0)
  var found = Entries.with_room((end - start) * chunk.capacity), bytes = List<u8>()
  var keys = [u64(0); chunk.capacity], values = [u64(0); chunk.capacity]
  var first = start
  while first < end {
    invariant if reads_give(outline.link.block, outline.node.bytes) {
      store.is_intact == old store.is_intact
    }

    invariant first <= end and (not store.is_trusted() or (old store).is_trusted())
    invariant if store.is_trusted() and outline.is_true() {
      is_share(found, written.entries, span, first * chunk.capacity)
    }

    next = min(first + chunks_per_read, end)
    offset = outline.place(first).start
    size = read_bytes(store, outline, offset, outline.place(next - 1).end, edit bytes)
    for index in first..next {
      invariant if reads_give(outline.link.block, outline.node.bytes) {
        store.is_intact == old store.is_intact
      }

      invariant not store.is_trusted() or (old store).is_trusted()
      invariant if store.is_trusted() and outline.is_true() {
        is_share(found, written.entries, span, index * chunk.capacity)
      }

      packed = checked_chunk(edit store, outline, index, bytes[..size], offset)
      count = unpack_keys(outline, index, packed, edit keys)
      packed.values.unpack(edit values)
      add_within(
        Part { keys: keys[..count], values: values[..count] },
        span,
        edit found,
        proof_only(written.entries),
        proof_only(index * chunk.capacity),
      )
    }

    first = next
  }

  batch = Messages.of(found, in_outline.deletions) else fail Error.damaged(outline.link.block)
  proof if store.is_trusted() and outline.is_true() {
    whole_share_is_within(batch, written, span, end * chunk.capacity)
  }

  batch
}

// Appends the entries of a chunk that are in a span. The chunk is at position `at` of `all`.
inline fn add_within(
  part: Part,
  span: Span,
  edit found: Entries,
  all: ProofOnly<Entries>,
  at: ProofOnly<Int>,
) {
  claim if all.is_in_order()
      and is_share(old found, all, span, at)
      and 0 <= at
      and at + part.keys.size <= all.keys.size
      and part.keys == all.keys[at..at + part.keys.size]
      and part.values == all.values[at..at + part.keys.size] {
    is_share(found, all, span, at + part.keys.size)
  }

  (keys, count) = (part.keys, part.size())
  from = if keys[0] >= span.first { 0 } else { count_below(keys, span.first) }
  to = if keys[count - 1] <= span.last { count } else { count_below(keys, span.last + 1) }

  if from < to { found.add_run(part, from, to) }
}

// Whether `found` is those of the first `count` entries that are in a span.
spec fn is_share(found: Entries, all: Entries, span: Span, count: Int) -> Bool {
  start = rank(all.keys, span.first)
  end = max(min(rank(all.keys, span.last + 1), count), start)
  all.is_in_order()
    and found.keys == all.keys[start..end]
    and found.values == all.values[start..end]
}

proof fn whole_share_is_within(found: Messages, all: Messages, span: Span, count: Int) {
  require is_share(found.entries, all.entries, span, count)
    and count >= rank(all.entries.keys, span.last + 1)
  require every key: u64 {
    hides(found.deletions, key) == (hides(all.deletions, key) and span.has(key))
  }

  claim span != all_keys or found.entries == all.entries
  claim every key: u64 {
    found.says(key) == if span.has(key) { all.says(key) } else { :unknown }
  }
}

// Returns what a node's own messages say about a key. This reads at most one chunk.
pub fn answer(edit store: Store, outline: Outline, key: u64) -> Answer {
  claim if reads_give(outline.link.block, outline.node.bytes) {
    store.is_intact == old store.is_intact
  }

  claim if store.is_trusted() { (old store).is_trusted() }
  claim if succeeds and store.is_trusted() and outline.is_true() {
    result == outline.node.messages.says(key)
  }

  through = outline.chunks_through(key)
  if through > 0 {
    place = outline.place(through - 1)
    var bytes = List<u8>(), keys = [u64(0); chunk.capacity]
    size = read_bytes(store, outline, place.start, place.end, edit bytes)
    packed = checked_chunk(edit store, outline, through - 1, bytes[..size], place.start)
    count = unpack_keys(outline, through - 1, packed, edit keys)
    if not is_rising(keys[..count]) { fail Error.damaged(outline.link.block) }

    at = count_below(keys[..count], key)
    if at < count and keys[at] == key {
      var values = [u64(0); chunk.capacity]
      packed.values.unpack(edit values)
      prove if store.is_trusted() and outline.is_true() {
        written = outline.node.messages.entries
        position = (through - 1) * chunk.capacity + at
        written.keys.get(position) == key and written.values.get(position) == values[at]
      }

      return :found(values[at])
    }

    prove if store.is_trusted() and outline.is_true() {
      every position, each in outline.node.messages.entries.keys {
        each != key
          or (0 <= position - (through - 1) * chunk.capacity < count
            and keys[position - (through - 1) * chunk.capacity] == key)
      }
    }
  }

  outline.messages.answer(key)
}

// Fills the start of `bytes` from the node's block, and lengthens it if it has to. Returns how many
// it read.
fn read_bytes(
  store: Store,
  outline: Outline,
  start: Size,
  end: Size,
  edit bytes: List<u8>,
) -> Size {
  if not 0 <= end - start <= chunks_per_read * chunk.max_size {
    fail Error.damaged(outline.link.block)
  }

  bytes.grow_to(end - start, 0)
  store.read_unchecked(outline.link.block, start, edit bytes[..end - start])
  end - start
}

// Finds a chunk among bytes that were read from `offset` on.
fn checked_chunk(
  edit store: Store,
  outline: Outline,
  index: Size,
  bytes: [u8],
  offset: Size,
) -> Chunk {
  from bytes
  claim if appears_at(outline.node.bytes, bytes, offset) { store.is_intact == old store.is_intact }
  claim if store.is_trusted() { (old store).is_trusted() }
  claim if succeeds and store.is_trusted() and outline.is_true() {
    written = outline.node.messages.entries
    first = index * chunk.capacity
    first < written.keys.size and every at in 0..min(written.keys.size - first, chunk.capacity) {
      result.keys.number(at) == written.keys[first + at]
        and result.values.number(at) == written.values[first + at]
    }
  }

  place = outline.place(index)
  if bytes.slice(place.start - offset, place.end - offset) is some(own)
      and crc.crc32c(0, own) == place.checksum
      and Chunk.of(own) is some(packed) {
    store.trust(own, place.start, proof_only(outline.node.bytes))
    prove if store.is_trusted() and outline.is_true() {
      own == outline.node.bytes[place.start..place.end]
        and packs(own, outline.node.messages.entries, index)
    }

    return packed
  }

  fail Error.damaged(outline.link.block)
}

// Returns how many of the keys aren't padding.
fn unpack_keys(outline: Outline, index: Size, packed: Chunk, edit keys: Numbers) -> Size {
  claim if succeeds {
    result == min(outline.entry_count - index * chunk.capacity, chunk.capacity)
  }

  claim every at in 0..chunk.capacity { keys[at] == packed.keys.number(at) }

  packed.keys.unpack(edit keys)
  if keys[0] != outline.place(index).first_key { fail Error.damaged(outline.link.block) }
  min(outline.entry_count - index * chunk.capacity, chunk.capacity)
}
