import ../simulated_flash { Chip }

const geometry = Geometry { blocks: 8, page_size: 128, pages_per_block: 4 }

with Flash = Chip.new(geometry)

test "an intact record wins over a mended one with the same number" {
  (stale, current) = each((2, 5), (5, 2))
  for block in [stale, current] {
    root = Link { block: u32(block), size: 0, checksum: 0 }
    Flash.program(block, 3, record.encode(Record { sequence: 9, changes: 0, root }, 128))
  }

  for start in [384, 448] { Flash.flip_bit(stale, 8 * start) }
  expect find_last(geometry).last?.record.root.block == u32(current)
}
