// A checkpoint's record, which goes in the last page of its root's block. Nodes never reach that
// page, so no key or value can be mistaken for a record. And since a record moves with the root,
// there's no fixed block for checkpoints to wear out.

import crc
import ../flash { PageSize, erased }

// Where a node is, and enough to tell whether its outline is still intact.
pub data Link { block: u32, size: u32, checksum: u32 }

pub data Record {
  sequence: Size,  // The highest on the flash is the last checkpoint.
  changes: Size,
  root: Link,
}

const magic = "asteroid index 1"
const checked_size = 44  // The record's own checksum follows these bytes.

// Each half of the page gets a copy. With only one, a flipped bit would look like a torn write,
// and recovery would quietly go back to an older checkpoint.
pub fn encode(record: Record, page_size: PageSize) -> List<u8> {
  claim decode(result) == record

  var bytes = copy magic.bytes
  bytes.put_le_i64(record.sequence)
  bytes.put_le_i64(record.changes)
  bytes.put_le32(record.root.block)
  bytes.put_le32(record.root.size)
  bytes.put_le32(record.root.checksum)
  bytes.put_le32(crc.crc32c(0, bytes))

  var page = List.filled(page_size, erased)
  page[..bytes.size].copy_from(bytes)
  page[page_size / 2..][..bytes.size].copy_from(bytes)
  page
}

pub fn decode(page: [u8]) -> Record? { decode_copy(page) else decode_copy(page[page.size / 2..]) }

fn decode_copy(bytes: [u8]) -> Record? {
  checksum = try bytes.le32(checked_size)
  if not bytes.starts_with(magic) or checksum != crc.crc32c(0, bytes[..checked_size]) {
    return none
  }

  Record {
    sequence: try Size.of(bytes.load_le64(16)),
    changes: try Size.of(bytes.load_le64(24)),
    root: Link {
      block: bytes.load_le32(32),
      size: bytes.load_le32(36),
      checksum: bytes.load_le32(40),
    },
  }
}
