import ./entries { Entry }

fn links_for(count: Size) -> List<Link> {
  List.filled_by(count, i => Link { block: u32(i), size: u32(100 + i), checksum: u32(200 + i) })
}

fn node_with(children: Size, entries: [Entry], deletions: [Span]) -> Node {
  var node = Node { level: u32(children) }
  for index, link in links_for(children) {
    node.children.push(:stored(Stub { link, level: node.level - 1, has_deletions: index % 3 == 1 }))
  }

  for index in 1..children { node.pivots.push(u64(index) << 40) }
  for span in deletions { node.messages.delete(span) }
  for entry in entries { node.messages.insert(entry) }
  node
}

test "a node reads back as it was written" (children: u8, entries: [Entry], deletions: [Span]) {
  node = node_with(children, entries, deletions)
  expect decode(encode(node, links_for(children))) == node
}

test "a full node fits its block, with no room for another message" {
  node_size = each(384, 385, 1000, 4096, 63 * 2048)
  limits = limits_for(node_size)
  entries = List.filled_by(limits.messages, i => Entry { key: u64(i), value: 0 })
  bytes = encode(node_with(limits.children, entries, []), links_for(limits.children))
  expect node_size - message_size < bytes.size <= node_size
}

test "bytes that are cut short or out of order aren't a node" {
  entries = [Entry { key: 1, value: 1 }, Entry { key: 2, value: 2 }]
  var bytes = encode(node_with(2, entries, [Span { first: 5, last: 6 }]), links_for(2))
  for size in 0..bytes.size { expect decode(bytes[..size]) is none }

  bytes.store_le64(header_size + 2 * child_size, 2)
  expect decode(bytes) is none
}
