import ../flash { erased }

fn flip(edit bytes: [u8], bit: Size) { bytes[bit / 8] ^= u8(1 << (bit % 8)) }

// The list in a block of four 128-byte pages, whose last is for the record.
fn in_block(blocks: [Size]) -> List<u8> {
  var bytes = encode(blocks)
  bytes.grow_to(384, erased)
  bytes
}

test "a list reads back as it was written" (numbers: List<u32>, rest: List<u8>) {
  blocks = numbers.map(number => Size(number))
  expect decode(encode(blocks) + rest) == blocks
}

test "a list of any length that fits survives any one flipped bit" {
  set_time_limit(120s)
  count = each(1..=capacity(384))
  blocks: List<Size> = List.filled_by(count, block => block)
  var bytes = in_block(blocks)
  expect bytes.size == 384
  for bit in 0..8 * bytes.size {
    flip(edit bytes, bit)
    expect decode(bytes) == blocks
    flip(edit bytes, bit)
  }
}

test "two flipped bits never make another list" {
  blocks: List<Size> = each([0], [0, 1], [0, 7, 255])
  var bytes = in_block(blocks)
  for bit in 0..8 * encode(blocks).size {
    for other in 0..bit {
      for each_bit in [bit, other] { flip(edit bytes, each_bit) }
      expect decode(bytes) is none or decode(bytes) == blocks
      for each_bit in [bit, other] { flip(edit bytes, each_bit) }
    }
  }
}

expect capacity(384) == 46
expect decode(List.filled(384, erased)) is none and decode(List.filled(384, u8(0))) is none
