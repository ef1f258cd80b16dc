import splitmix
import ../flash { Flash, Geometry }
import ../simulated_flash { Chip }
import ../tests/helpers/nodes { Fields, fields }
import ./entries { Entry }
import ./store { Store, max_node_size }
import ./stored { read_node, read_outline }

fn links_for(count: Size) -> List<Link> {
  List.filled_by(count, i => Link { block: u32(i), size: u32(100 + i), checksum: u32(200 + i) })
}

fn node_with(children: Size, entries: [Entry], deletions: [Span]) -> Node {
  var node = Node { level: u32(children) }
  for index, link in links_for(children) {
    node.children.push(:stored(Stub { link, level: node.level - 1, has_deletions: index % 3 == 1 }))
  }

  for index in 1..children { node.pivots.push(u64(index) << 40) }
  for span in deletions { node.messages.delete(span) }
  for entry in entries { node.messages.insert(entry) }
  node
}

const geometry = Geometry { blocks: 8, page_size: 512, pages_per_block: 64 }
const room = max_node_size(geometry)

with Flash = Chip.new(geometry)

fn read_back(image: Image) -> Fields {
  var store = Store.new()
  link = store.write(image)
  outline = read_outline(edit store, link)
  fields(Node { ..read_node(edit store, outline), link: none })
}

fn scattered(count: Size) -> List<Entry> {
  List.filled_by(count, i => Entry { key: splitmix.mix(u64(i)), value: u64(i) })
}

test "a node reads back as it was written" (children: u8, entries: [Entry], deletions: [Span]) {
  node = node_with(children, entries, deletions)
  expect read_back(encode(node, links_for(children), room)) == fields(node)
}

test "a node of more than one chunk is packed, and reads back as it was written" {
  count = each(128, 129, 256, 257, 1024, 1025, 1500)
  node = node_with(3, scattered(count), [Span { first: 5, last: 1 << 60 }])
  image = encode(node, links_for(3), room)
  expect (image.outline_size < image.bytes.size) == (count > chunk.capacity)
  expect read_back(image) == fields(node)
}

test "a full node fits its block, with no room for another message" {
  node_size = each(384, 385, 1000, 4096, 63 * 2048)
  limits = limits_for(node_size)
  entries = List.filled_by(limits.messages, i => Entry { key: u64(i), value: 0 })
  node = node_with(limits.children, entries, [])
  expect node_size - message_size
    < encode_plain(node, links_for(limits.children)).bytes.size
    <= node_size
}

test "a full node that packing would enlarge isn't packed" {
  limits = limits_for(room)
  entries =
    scattered(limits.messages).map(entry => Entry { ..entry, value: splitmix.mix(entry.key) })
  node = node_with(limits.children, entries, [])
  links = links_for(limits.children)
  expect encode_packed(node, links).bytes.size > room
  expect read_back(encode(node, links, room)) == fields(node)
}

test "bytes that are cut short or out of order aren't a node" {
  entries = [Entry { key: 1, value: 1 }, Entry { key: 2, value: 2 }]
  var bytes = encode(node_with(2, entries, [Span { first: 5, last: 6 }]), links_for(2), room).bytes
  link = links_for(1)[0]
  for size in 0..bytes.size {
    expect Outline.of(link, bytes[..size], Node.unknown()) is none
  }

  bytes.store_le64(header_size + 2 * child_size, 2)
  expect Outline.of(link, bytes, Node.unknown()) is none
}

test "a changed row or chunk is reported, even if the outline's checksum agrees" {
  node = node_with(0, scattered(300), [])
  image = encode(node, [], room)
  for at in header_size..image.bytes.size by 3 {
    var changed = copy image
    changed.bytes[at] ^= 0x10
    expect read_back(changed) fails :damaged(0)
  }
}
