// The format in layout.stet, as a test of whether some bytes hold a node. The writer is proved to
// pass it, and the reader to find that node in any bytes that do. It leaves out the checksums, and
// the hint that a subtree has deletions.

part of layout

pub spec fn spells(bytes: [u8], outline_size: Int, contents: Contents) -> Bool {
  opaque

  entries = contents.messages.entries
  rows_start = header_size + contents.links.size * child_size
  if not header_size <= outline_size <= bytes.size <= 1 << 48 { return false }
  if bytes.load_le32(8) & ~packed_bit != entries.keys.size { return false }
  if bytes.load_le32(8) & packed_bit == 0 {
    is_frame(bytes[..outline_size], contents, entries.keys.size)
      and every index, key in entries.keys {
        has_row(bytes, rows_start + index * message_size, key, entries.values[index])
      }
  } else {
    chunks = (entries.keys.size + chunk.capacity - 1) / chunk.capacity
    is_frame(bytes[..outline_size], contents, chunks)
      and every index in 0..chunks { has_chunk(bytes, outline_size, rows_start, entries, index) }
  }
}

pub spec fn has_links(node: Node, links: [Link]) -> Bool {
  links.size == node.children.size
    and every index, link in links { node.children[index].node().link == link }
}

// Whether an outline has all but the entries of a node, around this many rows.
spec fn is_frame(outline: [u8], contents: Contents, rows: Int) -> Bool {
  deletions = contents.messages.deletions
  spans_start = header_size + contents.links.size * child_size + rows * message_size
  rows >= 0
    and outline.size <= 1 << 48
    and outline.size == spans_start + deletions.size * message_size
    and outline.load_le32(0) == contents.level
    and outline.load_le32(4) == contents.links.size
    and outline.load_le32(12) == deletions.size
    and (every index, link in contents.links {
      link == link_at(outline, header_size + index * child_size)
        and (index == 0
          or contents.pivots.get(index - 1)
            == outline.load_le64(header_size + index * child_size + 16))
    })
    and every index, span in deletions {
      has_row(outline, spans_start + index * message_size, span.first, span.last)
    }
}

spec fn link_at(bytes: [u8], at: Int) -> Link {
  require 0 <= at and at + 12 <= bytes.size

  Link {
    block: bytes.load_le32(at),
    size: bytes.load_le32(at + 4),
    checksum: bytes.load_le32(at + 8),
  }
}

spec fn has_row(bytes: [u8], at: Int, first: u64, second: u64) -> Bool {
  0 <= at
    and at + message_size <= bytes.size <= 1 << 48
    and bytes.load_le64(at) == first
    and bytes.load_le64(at + 8) == second
}

// Each chunk starts where the one before it ends.
spec fn chunk_start(bytes: [u8], outline_size: Int, rows_start: Int, index: Int) -> Int {
  at = rows_start + index * message_size - 8
  if index > 0 and 0 <= at and at + 4 <= bytes.size <= 1 << 48 {
    bytes.load_le32(at)
  } else {
    outline_size
  }
}

spec fn has_chunk(
  bytes: [u8],
  outline_size: Int,
  rows_start: Int,
  entries: Entries,
  index: Int,
) -> Bool {
  (row, first) = (rows_start + index * message_size, index * chunk.capacity)
  start = chunk_start(bytes, outline_size, rows_start, index)
  end = chunk_start(bytes, outline_size, rows_start, index + 1)
  0 <= rows_start
    and 0 <= first < entries.keys.size
    and row + message_size <= outline_size <= start <= end <= bytes.size <= 1 << 48
    and bytes.load_le64(row) == entries.keys[first]
    and packs(bytes[start..end], entries, index)
}

// Whether some bytes are the chunk that has this share of a node's entries.
pub spec fn packs(bytes: [u8], entries: Entries, index: Int) -> Bool {
  opaque

  first = index * chunk.capacity
  end = min(first + chunk.capacity, entries.keys.size)
  0 <= first <= end <= entries.values.size
    and chunk.is_packing(bytes, entries.keys[first..end], entries.values[first..end])
}

spec fn differ_in_rows(frame: [u8], bytes: [u8], rows_start: Int, rows: Int) -> Bool {
  frame.size <= bytes.size and every at, byte in frame {
    rows_start <= at < rows_start + rows * message_size or bytes[at] == byte
  }
}

proof fn rows_spare_frame(frame: [u8], outline: [u8], contents: Contents, rows: Int) {
  require is_frame(frame, contents, rows) and outline.size == frame.size
  require differ_in_rows(frame, outline, header_size + contents.links.size * child_size, rows)
  claim is_frame(outline, contents, rows) and outline.load_le32(8) == frame.load_le32(8)
}

proof fn chunk_stays(
  before: [u8],
  after: [u8],
  outline_size: Int,
  rows_start: Int,
  entries: Entries,
  index: Int,
  later: Int,
) {
  require has_chunk(before, outline_size, rows_start, entries, index) and index < later
  require rows_start + (later + 1) * message_size <= outline_size and after.size <= 1 << 48
  require differ_in_rows(before, after, rows_start + later * message_size, 1)
  claim has_chunk(after, outline_size, rows_start, entries, index)
}
