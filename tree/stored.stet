// Reads a node from the flash, whole or in part, and checks every byte that it reads.

import crc
import ./chunk { Chunk, Numbers }
import ./entries { Entries, count_below, is_rising }
import ./errors { Error }
import ./layout { Outline }
import ./messages { Answer, Messages, Span, all_keys }
import ./node { Node, Stub }
import ./record { Link }
import ./store { Store }

// This many chunks fit in a processor's nearest cache.
const chunks_per_read = 8

pub fn read_outline(store: Store, link: Link) -> Outline {
  Outline.of(link, store.read(link)) else fail Error.damaged(link.block)
}

// A child is exactly one level below its parent, so no contents of the flash can make a cycle.
pub fn read_child_outline(store: Store, stub: Stub) -> Outline {
  outline = read_outline(store, stub.link)
  if outline.level != stub.level { fail Error.damaged(stub.link.block) }
  outline
}

pub fn read_node(store: Store, outline: Outline) -> Node {
  Node {
    level: outline.level,
    messages: read_messages(store, outline, all_keys),
    pivots: List.filled_by(max(outline.child_count - 1, 0), i => outline.child_start(i + 1)),
    children: List.filled_by(outline.child_count, i => :stored(outline.child(i))),
    link: outline.link,
  }
}

// Returns a node's messages that concern a span, with the deletions trimmed to it.
pub fn read_messages(store: Store, outline: Outline, span: Span) -> Messages {
  in_outline = outline.messages.within(span)
  end = outline.chunks_through(span.last)
  if end == 0 { return in_outline }

  start = max(outline.chunks_through(span.first) - 1, 0)
  var found = Entries.with_room((end - start) * chunk.capacity), bytes = List<u8>()
  var keys = [u64(0); chunk.capacity], values = [u64(0); chunk.capacity]
  for first in start..end by chunks_per_read {
    last = min(first + chunks_per_read, end) - 1
    offset = outline.place(first).start
    read_bytes(store, outline, offset, outline.place(last).end, edit bytes)
    for index in first..=last {
      packed = checked_chunk(outline, index, bytes, offset)
      count = unpack_keys(outline, index, packed, edit keys)
      packed.values.unpack(edit values)

      from = if keys[0] >= span.first { 0 } else { count_below(keys[..count], span.first) }
      to = if keys[count - 1] <= span.last {
        count
      } else {
        count_below(keys[..count], span.last + 1)
      }

      if from < to {
        found.keys.extend(keys[from..to])
        found.values.extend(values[from..to])
      }
    }
  }

  Messages.of(found, in_outline.deletions) else fail Error.damaged(outline.link.block)
}

// Returns what a node's own messages say about a key. This reads at most one chunk.
pub fn answer(store: Store, outline: Outline, key: u64) -> Answer {
  through = outline.chunks_through(key)
  if through > 0 {
    place = outline.place(through - 1)
    var bytes = List<u8>(), keys = [u64(0); chunk.capacity]
    read_bytes(store, outline, place.start, place.end, edit bytes)
    packed = checked_chunk(outline, through - 1, bytes, place.start)
    count = unpack_keys(outline, through - 1, packed, edit keys)
    if not is_rising(keys[..count]) { fail Error.damaged(outline.link.block) }

    at = count_below(keys[..count], key)
    if at < count and keys[at] == key {
      var values = [u64(0); chunk.capacity]
      packed.values.unpack(edit values)
      return :found(values[at])
    }
  }

  outline.messages.answer(key)
}

// Fills the start of `bytes` from the node's block, and lengthens it if it has to.
fn read_bytes(store: Store, outline: Outline, start: Size, end: Size, edit bytes: List<u8>) {
  if not 0 <= end - start <= chunks_per_read * chunk.max_size {
    fail Error.damaged(outline.link.block)
  }

  bytes.grow_to(end - start, 0)
  store.read_unchecked(outline.link.block, start, edit bytes[..end - start])
}

// Finds a chunk among bytes that were read from `offset` on.
fn checked_chunk(outline: Outline, index: Size, bytes: [u8], offset: Size) -> Chunk {
  from bytes

  place = outline.place(index)
  if bytes.slice(place.start - offset, place.end - offset) is some(own)
      and crc.crc32c(0, own) == place.checksum
      and Chunk.of(own) is some(packed) {
    return packed
  }

  fail Error.damaged(outline.link.block)
}

// Returns how many of the keys aren't padding.
fn unpack_keys(outline: Outline, index: Size, packed: Chunk, edit keys: Numbers) -> Size {
  packed.keys.unpack(edit keys)
  if keys[0] != outline.place(index).first_key { fail Error.damaged(outline.link.block) }
  min(outline.entry_count - index * chunk.capacity, chunk.capacity)
}
