test "a record reads back as it was written" (record: Record, page_size: PageSize) {
  expect decode(encode(record, page_size)) == record
}

const sample = Record { sequence: 3, changes: 900, root: Link { block: 7, size: 60, checksum: 1 } }

test "a record survives any one flipped bit" {
  for bit in 0..128 * 8 {
    var page = encode(sample, 128)
    page[bit / 8] ^= u8(1 << (bit % 8))
    expect decode(page) == sample
  }
}

test "a page isn't a record until a whole copy has been written, but for one bit" {
  whole = encode(sample, 128)
  for written in 0..=128 {
    page = whole[..written] + List.filled(128 - written, erased)
    expect decode_intact(page) == if written < 48 { none } else { some(sample) }

    // A copy that lacks one bit is the very same as a whole one in which that bit has flipped.
    missing_bits = whole[min(written, 48)..48].sum(byte => Int((~byte).count_ones()))
    expect decode(page) == if missing_bits > 1 { none } else { some(sample) }
  }
}

const copy_bits = 8 * 48

type CopyBit = Int where 0 <= it < copy_bits

fn flip(edit bytes: [u8], bit: Size) { bytes[bit / 8] ^= u8(1 << (bit % 8)) }

test "a record survives a flipped bit in each whole copy, whatever is left of the other" (
  record: Record,
  page_size: PageSize,
  bits: [CopyBit; 2],
  debris: [u8; 48],
) {
  var page = encode(record, page_size)
  starts = [0, page_size / 2]
  for at, start in starts { flip(edit page[start..], bits[at]) }
  expect decode(page) == record

  for start in starts {
    var torn = copy page
    torn[start..][..48].copy_from(debris)
    expect decode(torn) == record
  }
}

// Which flips a checksum notices doesn't depend on the record, so one record stands for them all.
test "one flipped bit in a lone copy is mended, and two never make another record" {
  set_time_limit(120s)
  var page = encode(sample, 128)
  page[64..].fill(erased)
  for bit in 0..copy_bits {
    flip(edit page, bit)
    expect decode(page) == sample
    for other in 0..bit {
      flip(edit page, other)
      expect decode(page) is none
      flip(edit page, other)
    }

    flip(edit page, bit)
  }
}
