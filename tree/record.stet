// A checkpoint's record, which goes in the last page of its root's block, or of its list's if there
// are bad blocks. Nothing else reaches that page, so no key or value can be mistaken for a record.
// And since a record moves with each checkpoint, there's no fixed block for them to wear out.

import crc
import ../flash { Geometry, PageSize, erased }

// Where a node is, and enough to tell whether its outline is still intact.
pub data Link { block: u32, size: u32, checksum: u32 }

pub data Record {
  sequence: Size,  // The highest on the flash is the last checkpoint.
  changes: Size,
  root: Link,
}

// Where a block's last page starts.
pub fn offset(geometry: Geometry) -> Int { geometry.block_size() - geometry.page_size }

const magic = "asteroid index 1"
const checked_size = 44  // The record's own checksum follows these bytes.
const copy_size = checked_size + 4

// Each half of the page gets a copy. A record that can't be read looks like a torn write, and
// recovery would quietly go back to an older checkpoint.
pub fn encode(record: Record, page_size: PageSize) -> List<u8> {
  claim decode(result) == record

  var bytes = copy magic.bytes
  bytes.put_le_i64(record.sequence)
  bytes.put_le_i64(record.changes)
  bytes.put_le32(record.root.block)
  bytes.put_le32(record.root.size)
  bytes.put_le32(record.root.checksum)
  bytes.put_le32(crc.crc32c(0, bytes))

  var page = List.filled(page_size, erased)
  page[..bytes.size].copy_from(bytes)
  page[page_size / 2..][..bytes.size].copy_from(bytes)
  page
}

// Either copy will do, even with a flipped bit.
pub fn decode(page: [u8]) -> Record? {
  decode_intact(page) else mend_copy(page) else mend_copy(page[page.size / 2..])
}

pub fn decode_intact(page: [u8]) -> Record? {
  decode_copy(page) else decode_copy(page[page.size / 2..])
}

// Tries each bit in turn. Copies that pass their checksum are too far apart for two tries to pass.
fn mend_copy(bytes: [u8]) -> Record? {
  // One bit can't spoil both halves of the magic, so a page with no record costs no search.
  found = try bytes.slice(0, copy_size)
  if found[..8] != magic.bytes[..8] and found[8..16] != magic.bytes[8..] { return none }

  for bit in 0..8 * copy_size {
    var mended = copy found
    mended[bit / 8] ^= u8(1 << (bit % 8))
    if decode_copy(mended) is some(record) { return record }
  }

  none
}

fn decode_copy(bytes: [u8]) -> Record? {
  checksum = try bytes.le32(checked_size)
  if not bytes.starts_with(magic) or checksum != crc.crc32c(0, bytes[..checked_size]) {
    return none
  }

  Record {
    sequence: try Size.of(bytes.load_le64(16)),
    changes: try Size.of(bytes.load_le64(24)),
    root: Link {
      block: bytes.load_le32(32),
      size: bytes.load_le32(36),
      checksum: bytes.load_le32(40),
    },
  }
}
