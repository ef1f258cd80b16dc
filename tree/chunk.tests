import random
import ./entries { Entries }

fn unpacked(column: Column) -> Numbers {
  var numbers = [u64(0); capacity]
  column.unpack(edit numbers)
  numbers
}

// These spread over about so many bits, from a random start.
fn spread(edit rng: random.Rng, count: Size, bits: Int) -> List<u64> {
  widest = if bits == 0 { 0 } else { u64.max_value() >> (64 - bits) }
  least = rng.next() & ~widest
  List.filled_by(count, _ => least + (rng.next() & widest))
}

test "numbers of every width read back as they were packed" (seed: u16) {
  var rng = random.new(seed)
  for bits in 0..=64 {
    count = if rng.chance(0.5) { capacity } else { 1 + rng.below(capacity) }
    keys = spread(edit rng, count, bits).sorted()
    values = spread(edit rng, count, rng.below(65))
    var bytes: List<u8> = [7]
    pack(Part { keys, values }, edit bytes)

    packed = try Chunk.of(bytes[1..])
    expect unpacked(packed.keys)[..count] == keys and unpacked(packed.values)[..count] == values
    expect bytes[0] == 7 and bytes.size - 1 <= max_size and packed.keys.width <= bits.ceil_div(4)
  }
}

test "bytes that are cut short or too long aren't a chunk" {
  var bytes = List<u8>()
  pack(Entries { keys: [1, 2, 300], values: [9, 9, 9] }.whole(), edit bytes)
  expect bytes.size == 2 * header_size + 3 * row_size
  for size in 0..bytes.size { expect Chunk.of(bytes[..size]) is none }

  bytes.push(0)
  expect Chunk.of(bytes) is none
}
