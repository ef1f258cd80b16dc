// Reads the last checkpoint's tree, so that a test can choose a node to damage, and know what
// giving it up should do.

import ../../flash { Flash }
import ../../tree/checkpoint_search { Checkpoint }
import ../../tree/messages { Messages, Span, all_keys }
import ../../tree/record { Link }
import ../../tree/store { Store }
import ../../tree/stored { read_node, read_outline }

pub data Saved {
  block: Size,
  level: u32,
  span: Span,
  messages: Messages,
  chunk_starts: List<Size>,
  waiting: List<u64>,  // The keys in its span that have an entry in a buffer above it.
}

// Whether a key keeps its value when this node is given up.
pub fn Saved.spares(self, key: u64) -> Bool { not @span.has(key) or @waiting.has(key) }

pub fn Saved.is_packed(self) -> Bool { not @chunk_starts.is_empty() }

// The first bit of one of a packed node's chunks, which `open` doesn't read.
pub fn Saved.chunk_bit(self, index: Size) -> Size { 8 * @chunk_starts[index] }

pub fn last_checkpoint() -> Checkpoint? { checkpoint_search.find_last(Flash.geometry()).last }

// A parent comes before its children.
pub fn saved_nodes() -> List<Saved> {
  var store = Store.new()
  last = last_checkpoint() else panic("the chip has an index")
  nodes_under(edit store, last.record.root, all_keys, [])
}

fn nodes_under(edit store: Store, link: Link, span: Span, above: [u64]) -> List<Saved> {
  outline = read_outline(edit store, link)
  node = read_node(edit store, outline)
  waiting = above.filter(key => span.has(key))
  var nodes = List<Saved>()
  nodes.push(Saved {
    block: link.block,
    level: node.level,
    span,
    messages: node.messages,
    chunk_starts: List.filled_by(outline.chunk_count, index => outline.place(index).start),
    waiting,
  })

  for index, child in node.children {
    :stored(stub) = child else panic("a node that was just read has no cached children")
    keys = waiting + node.messages.entries.keys
    nodes.append(nodes_under(edit store, stub.link, node.child_span(index, span), keys))
  }

  nodes
}
