// How the list of bad blocks is laid out on the flash. It's all little-endian u32s:
//
//     counts  the number of blocks, twice
//     copies  twice, the blocks and then their checksum
//
// The first copy is read by the first count and the second by the second, so a flipped bit spoils
// only one of them.

import crc

// The most blocks that a list of this many bytes can have.
pub fn capacity(size: Size) -> Int { (size - 16) / 8 }

pub fn encode(blocks: [Size]) -> List<u8> {
  claim result.size == 16 + 8 * blocks.size
  claim decode(result) == blocks

  var numbers = List<u8>()
  for done, block in blocks {
    invariant numbers.size == 4 * done
    invariant every at in 0..done { numbers.load_le32(4 * at) == blocks[at] }

    numbers.put_le32(u32(block))
  }

  (count, sum) = (u32(blocks.size).le_bytes(), checksum(numbers).le_bytes())
  concat([count, count, numbers, sum, numbers, sum])
}

// Anything may follow the list.
pub fn decode(bytes: [u8]) -> List<Size>? { decode_copy(bytes, 0) else decode_copy(bytes, 1) }

fn decode_copy(bytes: [u8], which: Size) -> List<Size>? {
  count = Size(try bytes.le32(4 * which))
  start = 8 + which * (4 * count + 4)
  numbers = try bytes.slice(start, start + 4 * count)
  if bytes.le32(start + numbers.size) != checksum(numbers) { return none }
  List.filled_by(count, at => Size(numbers.load_le32(4 * at)))
}

// It starts from the size. Otherwise a count that flipped to 0 would pass if block 0 came next.
fn checksum(numbers: [u8]) -> u32 { crc.crc32c(~u32.wrap(numbers.size), numbers) }
