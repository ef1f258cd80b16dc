// How a node is laid out on the flash. All numbers are little-endian. A node starts with its
// outline, which is all that its link covers:
//
//     header     level, and the numbers of children, entries and deletions, as u32s
//     children   for each, its link as three u32s, a u32 that's 1 if its subtree has deletions,
//                and the u64 pivot before it (0 for the first)
//     rows       for each entry, its key and value as u64s
//     deletions  for each, its first and last keys as u64s
//
// A node is packed if it has more than a chunk of entries, and fits its block that way. Its number
// of entries then has the top bit set, its entries follow the outline in chunks, and each row is
// for a chunk: its first key as a u64, and where it ends and its checksum as u32s. So a query can
// read and check just the outline and the chunks that it needs.

part proofs/layout

import crc
import ./chunk
import ./entries { Entries, keys_rise, rank }
import ./messages { Messages, Span }
import ./node { Contents, Limits, Node, Stub }
import ./record { Link }

const header_size = 16
const child_size = 24
const message_size = 16
const packed_bit: u32 = 1 << 31

// An insert's share of a flush grows with the fanout, and the number of flushes that it goes
// through shrinks only with the logarithm, so a wider node would write more.
const max_fanout = 16

// Returns what fits in a node of this many bytes. In a small one, the fanout is the square root of
// the number of messages, which is an epsilon of 1/2.
pub fn limits_for(node_size: Size) -> Limits {
  children = min((node_size / message_size).isqrt(), max_fanout)
  Limits { children, messages: (node_size - header_size - children * child_size) / message_size }
}

// A node's bytes.
pub data Image { bytes: List<u8>, outline_size: Size }

// `links` says where each of the node's children is, and `room` is the most that a block holds.
pub fn encode(node: Node, links: [Link], room: Size) -> Image {
  require node.messages.entries.size() < packed_bit
  claim if has_links(node, links) { spells(result.bytes, result.outline_size, node.contents()) }

  if node.messages.entries.size() > chunk.capacity {
    image = encode_packed(node, links)
    if image.bytes.size <= room { return image }
  }

  encode_plain(node, links)
}

fn encode_plain(node: Node, links: [Link]) -> Image {
  proved require node.messages.entries.keys.size < packed_bit
  claim if has_links(node, links) { spells(result.bytes, result.outline_size, node.contents()) }

  entries = node.messages.entries
  var bytes = outline_without_rows(node, links, u32(entries.size()), entries.size())
  start = header_size + links.size * child_size
  encode_rows(entries, edit bytes[start..start + entries.size() * message_size])

  Image { outline_size: bytes.size, bytes }
}

fn encode_packed(node: Node, links: [Link]) -> Image {
  proved require node.messages.entries.keys.size < packed_bit
  claim if has_links(node, links) { spells(result.bytes, result.outline_size, node.contents()) }

  entries = node.messages.entries
  chunks = entries.size().ceil_div(chunk.capacity)
  var bytes = outline_without_rows(node, links, u32(entries.size()) | packed_bit, chunks)
  outline_size = bytes.size
  bytes.reserve_exact(chunks * chunk.max_size)
  rows_start = header_size + links.size * child_size
  spec frame = bytes
  for index in 0..chunks {
    invariant bytes.size >= outline_size and differ_in_rows(frame, bytes, rows_start, chunks)
    invariant chunk_start(bytes, outline_size, rows_start, index) == bytes.size
    invariant every done in 0..index { has_chunk(bytes, outline_size, rows_start, entries, done) }

    spec before = bytes
    (first, start) = (index * chunk.capacity, bytes.size)
    chunk.pack(entries.part(first, min(first + chunk.capacity, entries.size())), edit bytes)

    row = rows_start + index * message_size
    bytes.store_le64(row, entries.keys[first])
    bytes.store_le32(row + 8, u32(bytes.size))
    bytes.store_le32(row + 12, crc.crc32c(0, bytes[start..]))
    prove has_chunk(bytes, outline_size, rows_start, entries, index)
    prove every done in 0..index { has_chunk(bytes, outline_size, rows_start, entries, done) } by {
      chunk_stays(before, bytes, outline_size, rows_start, entries, done, index)
    }
  }

  proof if has_links(node, links) {
    rows_spare_frame(frame, bytes[..outline_size], node.contents(), chunks)
  }

  Image { bytes, outline_size }
}

// Leaves zeros where the rows go.
fn outline_without_rows(node: Node, links: [Link], entries_word: u32, rows: Size) -> List<u8> {
  claim result.size
    == header_size + links.size * child_size + (rows + node.messages.deletions.size) * message_size
  claim result.load_le32(8) == entries_word
  claim if has_links(node, links) { is_frame(result, node.contents(), rows) }

  deletions = node.messages.deletions
  spans_start = header_size + links.size * child_size + rows * message_size
  var bytes = List.filled(spans_start + deletions.size * message_size, u8(0))
  bytes.store_le32(0, node.level)
  bytes.store_le32(4, u32(links.size))
  bytes.store_le32(8, entries_word)
  bytes.store_le32(12, u32(deletions.size))
  encode_children(node, links, edit bytes[header_size..][..links.size * child_size])
  encode_spans(deletions, edit bytes[spans_start..])
  bytes
}

fn encode_children(node: Node, links: [Link], edit bytes: [u8]) {
  require bytes.size == links.size * child_size
  claim every index, link in links {
    link_at(bytes, index * child_size) == link
      and (index == 0 or node.pivots.get(index - 1) == bytes.load_le64(index * child_size + 16))
  }

  for index, link in links {
    invariant every done in 0..index {
      link_at(bytes, done * child_size) == links[done]
        and (done == 0 or node.pivots.get(done - 1) == bytes.load_le64(done * child_size + 16))
    }

    at = index * child_size
    bytes.store_le32(at, link.block)
    bytes.store_le32(at + 4, link.size)
    bytes.store_le32(at + 8, link.checksum)
    bytes.store_le32(at + 12, if node.children[index].has_deletions() { 1 } else { 0 })
    bytes.store_le64(at + 16, node.child_span(index).first)
  }
}

fn encode_spans(spans: [Span], edit bytes: [u8]) {
  require bytes.size == spans.size * message_size
  claim every index, span in spans { has_row(bytes, index * message_size, span.first, span.last) }

  for index, span in spans {
    invariant every done in 0..index {
      has_row(bytes, done * message_size, spans[done].first, spans[done].last)
    }

    bytes.store_le64(index * message_size, span.first)
    bytes.store_le64(index * message_size + 8, span.last)
  }
}

simd fn encode_rows(entries: Entries, edit bytes: [u8]) {
  require entries.values.size == entries.keys.size, bytes.size == entries.keys.size * message_size
  claim every index, key in entries.keys {
    has_row(bytes, index * message_size, key, entries.values[index])
  }

  for index, key in entries.keys {
    invariant every done in 0..index {
      has_row(bytes, done * message_size, entries.keys[done], entries.values[done])
    }

    bytes.store_le64(index * message_size, key)
    bytes.store_le64(index * message_size + 8, entries.values[index])
  }
}

// An outline that has been read. Most of it stays as bytes, since a lookup needs little of it.
pub type Outline {
  pub readonly link: Link,
  pub readonly level: u32,
  pub readonly child_count: Size,
  pub readonly entry_count: Size,
  pub readonly chunk_count: Size,  // This is 0 if the node isn't packed.

  // The node's deletions, and its entries too if it isn't packed.
  pub readonly messages: Messages,
  bytes: List<u8>,
  pub readonly node: ProofOnly<Node>,  // The node that was written at `link`.
}

// Whether the outline is that of its node.
pub spec fn Outline.is_true(self) -> Bool {
  entries = @node.messages.entries
  @node.is_at(@link)
    and @bytes.size == @link.size
    and appears_at(@node.bytes, @bytes, 0)
    and @level == @node.level
    and @child_count == @node.children.size
    and @entry_count == entries.keys.size
    and @messages.deletions == @node.messages.deletions
    and is_frame(
      @bytes,
      @node.contents(),
      if @chunk_count == 0 { @entry_count } else { @chunk_count },
    )
    and if @chunk_count == 0 {
      @messages == @node.messages
    } else {
      @messages.entries.keys.is_empty()
        and @chunk_count == (@entry_count + chunk.capacity - 1) / chunk.capacity
        and every index in 0..@chunk_count {
          has_chunk(
            @node.bytes,
            @link.size,
            header_size + @child_count * child_size,
            entries,
            index,
          )
        }
    }
}

// Returns none if the bytes aren't an outline.
pub fn Outline.of(link: Link, take bytes: List<u8>, node: ProofOnly<Node>) -> Outline? {
  claim if result is some(outline) {
    outline.link == link
      and outline.node == node
      and (outline.is_true()
        or not (node.is_at(link) and bytes.size == link.size and appears_at(node.bytes, bytes, 0)))
  }

  if bytes.size < header_size { return none }
  (level, child_count) = (bytes.load_le32(0), Size(bytes.load_le32(4)))
  if (level == 0) != (child_count == 0) { return none }

  entry_count = Size(bytes.load_le32(8) & ~packed_bit)
  is_packed = bytes.load_le32(8) & packed_bit != 0
  chunk_count = if is_packed { entry_count.ceil_div(chunk.capacity) } else { 0 }
  rows_start = header_size + child_count * child_size
  rows_end = rows_start + (if is_packed { chunk_count } else { entry_count }) * message_size
  if bytes.size != rows_end + Int(bytes.load_le32(12)) * message_size { return none }

  entries = if is_packed { Entries {} } else { decode_rows(bytes[rows_start..rows_end]) }
  messages = try Messages.of(entries, try decode_spans(bytes[rows_end..]))
  proof if node.is_at(link) and bytes.size == link.size and appears_at(node.bytes, bytes, 0) {
    unfold spells(node.bytes, link.size, node.contents())
    prove node.bytes[..link.size] == bytes
    prove node.bytes.load_le32(8) == bytes.load_le32(8)
    prove level == node.level
      and child_count == node.children.size
      and entry_count == node.messages.entries.keys.size
    prove messages.deletions == node.messages.deletions
  }

  Outline { link, level, child_count, entry_count, chunk_count, messages, bytes, node }
}

pub fn Outline.child(self, index: Size) -> Stub {
  require index < @child_count
  claim result.level == @level - 1
  claim if @is_true() {
    result.node == @node.children[index].node() and result.node.link == result.link
  }

  at = header_size + index * child_size
  Stub {
    link: Link {
      block: @bytes.load_le32(at),
      size: @bytes.load_le32(at + 4),
      checksum: @bytes.load_le32(at + 8),
    },
    level: @level - 1,
    has_deletions: @bytes.load_le32(at + 12) != 0,
    node: proof_only(
      if index < @node.children.size { @node.children[index].node() } else { @node }
    ),
  }
}

// Returns the pivot before a child.
pub fn Outline.child_start(self, index: Size) -> u64 {
  claim if @is_true() and 0 < index < @child_count { @node.pivots.get(index - 1) == result }

  @bytes.load_le64(header_size + index * child_size + 16)
}

pub fn Outline.child_index(self, key: u64) -> Size {
  require @child_count > 0
  claim if @is_true() and @node.pivots.size + 1 == @child_count and keys_rise(@node.pivots) {
    result == @node.row().route(key)
  }

  if @child_count == 1 { return 0 }
  pivots = @bytes[header_size + child_size + 16..]

  count_through(pivots, @child_count - 1, child_size, key, proof_only(@node.pivots))
}

// What a row says of its chunk. `start` and `end` are offsets in the block.
pub data Place { first_key: u64, start: Size, end: Size, checksum: u32 }

pub fn Outline.place(self, index: Size) -> Place {
  require index < @chunk_count
  claim if @is_true() {
    result.start <= result.end <= @node.bytes.size
      and packs(@node.bytes[result.start..result.end], @node.messages.entries, index)
      and @node.messages.entries.keys.get(index * chunk.capacity) == result.first_key
  }

  row = header_size + @child_count * child_size + index * message_size
  Place {
    first_key: @bytes.load_le64(row),
    start: if index == 0 { @bytes.size } else { Size(@bytes.load_le32(row - 8)) },
    end: @bytes.load_le32(row + 8),
    checksum: @bytes.load_le32(row + 12),
  }
}

// Returns the number of chunks that start at or before a key.
pub fn Outline.chunks_through(self, key: u64) -> Size {
  claim result <= @chunk_count
  claim if @is_true() {
    every index in 0..@chunk_count {
      (index < result) == (@node.messages.entries.keys[index * chunk.capacity] <= key)
    }
  }

  rows_start = header_size + @child_count * child_size
  spec first_keys = range_list(0, @chunk_count)
    .map(index => @node.messages.entries.keys.get(index * chunk.capacity) else 0)
  prove if @is_true() {
    keys_rise(first_keys)
      and every i, each in first_keys { @bytes[rows_start..].le64(i * message_size) == each }
  }

  count_through(@bytes[rows_start..], @chunk_count, message_size, key, proof_only(first_keys))
}

// Cuts a span short where a chunk starts, once it's sure to have `count` of this node's entries.
pub fn Outline.narrowed(self, span: Span, count: Size) -> Span {
  claim result.first == span.first and result.last <= span.last

  if @chunk_count == 0 { return @messages.narrowed(span, count) }
  beyond = @chunks_through(span.first) + count.ceil_div(chunk.capacity)
  if beyond >= @chunk_count { return span }
  Span { first: span.first, last: min(span.last, @place(beyond).first_key - 1) }
}

// Searches `count` rising u64s, which are `stride` bytes apart, for how many are at most `key`.
inline fn count_through(
  bytes: [u8],
  count: Size,
  stride: Size,
  key: u64,
  numbers: ProofOnly<List<u64>>,
) -> Size {
  spec are_there = numbers.size == count
    and keys_rise(numbers)
    and every i, number in numbers { bytes.le64(i * stride) == number }
  claim result <= count
  claim if are_there { result == rank(numbers, key + 1) }

  if count == 0 { return 0 }
  var low: Size = 0, left = count
  while left > 1 {
    invariant if are_there {
      (low == 0 or numbers[low] <= key) and (low + left == count or key < numbers[low + left])
    }

    half = left / 2
    low += half * Int(bytes.load_le64((low + half) * stride) <= key)
    left -= half
  }

  low + Int(bytes.load_le64(low * stride) <= key)
}

simd fn decode_rows(bytes: [u8]) -> Entries {
  claim result.keys.size == bytes.size / message_size and result.values.size == result.keys.size
  claim every index, key in result.keys {
    has_row(bytes, index * message_size, key, result.values[index])
  }

  count = bytes.size / message_size
  Entries {
    keys: List.filled_by(count, index => bytes.load_le64(index * message_size)),
    values: List.filled_by(count, index => bytes.load_le64(index * message_size + 8)),
  }
}

fn decode_spans(bytes: [u8]) -> List<Span>? {
  proved require bytes.size % message_size == 0
  claim if result is some(spans) {
    spans.size * message_size == bytes.size
      and every index, span in spans { has_row(bytes, index * message_size, span.first, span.last) }
  }

  var spans = List<Span>()
  for row in 0..bytes.size / message_size {
    at = row * message_size
    (first, last) = (bytes.load_le64(at), bytes.load_le64(at + 8))
    if first > last { return none }
    spans.push(Span { first, last })
  }

  spans
}
