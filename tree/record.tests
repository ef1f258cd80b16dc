test "a record reads back as it was written" (record: Record, page_size: PageSize) {
  expect decode(encode(record, page_size)) == record
}

const sample = Record { sequence: 3, changes: 900, root: Link { block: 7, size: 60, checksum: 1 } }

test "a record survives any one flipped bit" {
  for bit in 0..128 * 8 {
    var page = encode(sample, 128)
    page[bit / 8] ^= u8(1 << (bit % 8))
    expect decode(page) == sample
  }
}

test "a page isn't a record until a whole copy has been written" {
  whole = encode(sample, 128)
  for written in 0..=128 {
    page = whole[..written] + List.filled(128 - written, erased)
    expect decode(page) == if written < 48 { none } else { some(sample) }
  }
}
