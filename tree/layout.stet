// How a node is laid out on the flash. All numbers are little-endian.
//
//     header     level, and the numbers of children, entries and deletions, as u32s
//     children   for each, its link as three u32s, a u32 that's 1 if its subtree has deletions,
//                and the u64 pivot before it (0 for the first)
//     entries    for each, its key and value as u64s
//     deletions  for each, its first and last keys as u64s

import ./entries { Entries }
import ./messages { Messages, Span }
import ./node { Limits, Node, Stub }
import ./record { Link }

const header_size = 16
const child_size = 24
const message_size = 16

// An insert's share of a flush grows with the fanout, and the number of flushes that it goes
// through shrinks only with the logarithm, so a wider node would write more.
const max_fanout = 16

// Returns what fits in a node of this many bytes. In a small one, the fanout is the square root of
// the number of messages, which is an epsilon of 1/2.
pub fn limits_for(node_size: Size) -> Limits {
  children = min((node_size / message_size).isqrt(), max_fanout)
  Limits { children, messages: (node_size - header_size - children * child_size) / message_size }
}

// `links` says where each of the node's children is.
pub fn encode(node: Node, links: [Link]) -> List<u8> {
  entries = node.messages.entries
  deletions = node.messages.deletions

  var bytes = List<u8>()
  bytes.put_le32(node.level)
  for count in [links.size, entries.size(), deletions.size] { bytes.put_le32(u32(count)) }
  for index, link in links {
    for number in [link.block, link.size, link.checksum] { bytes.put_le32(number) }
    bytes.put_le32(if node.children[index].has_deletions() { 1 } else { 0 })
    bytes.put_le64(node.child_span(index).first)
  }

  start = bytes.size
  bytes.grow_by(entries.size() * message_size, 0)
  encode_entries(entries, edit bytes[start..])
  for span in deletions {
    bytes.put_le64(span.first)
    bytes.put_le64(span.last)
  }

  bytes
}

// Returns none if the bytes aren't a node.
pub fn decode(bytes: [u8]) -> Node? {
  if bytes.size < header_size { return none }
  entries_start = header_size + Int(bytes.load_le32(4)) * child_size
  deletions_start = entries_start + Int(bytes.load_le32(8)) * message_size
  if bytes.size != deletions_start + Int(bytes.load_le32(12)) * message_size { return none }

  var node = Node { level: bytes.load_le32(0) }
  if node.is_leaf() != (entries_start == header_size) { return none }
  for at in header_size..entries_start by child_size {
    if at > header_size { node.pivots.push(bytes.load_le64(at + 16)) }
    link = Link {
      block: bytes.load_le32(at),
      size: bytes.load_le32(at + 4),
      checksum: bytes.load_le32(at + 8),
    }

    node.children.push(:stored(Stub {
      link,
      level: node.level - 1,
      has_deletions: bytes.load_le32(at + 12) != 0,
    }))
  }

  node.messages = try Messages.of(
    decode_entries(bytes[entries_start..deletions_start]),
    try decode_spans(bytes[deletions_start..]),
  )
  node
}

simd fn encode_entries(entries: Entries, edit bytes: [u8]) {
  require entries.values.size == entries.keys.size, bytes.size == entries.keys.size * message_size

  for index, key in entries.keys {
    bytes.store_le64(index * message_size, key)
    bytes.store_le64(index * message_size + 8, entries.values[index])
  }
}

simd fn decode_entries(bytes: [u8]) -> Entries {
  count = bytes.size / message_size
  Entries {
    keys: List.filled_by(count, index => bytes.load_le64(index * message_size)),
    values: List.filled_by(count, index => bytes.load_le64(index * message_size + 8)),
  }
}

fn decode_spans(bytes: [u8]) -> List<Span>? {
  var spans = List<Span>()
  for at in 0..bytes.size by message_size {
    (first, last) = (bytes.load_le64(at), bytes.load_le64(at + 8))
    if first > last { return none }
    spans.push(Span { first, last })
  }

  spans
}
