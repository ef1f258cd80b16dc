import ../tests/helpers/nodes { fields, stubs }
import ./entries { Entry }

fn node_with(pivots: [u64], keys: [u64]) -> Node {
  var node = Node { level: 1, pivots }
  for block in 0..=pivots.size {
    node.children.push(:stored(Stub {
      link: Link { block: u32(block), size: 0, checksum: 0 },
      level: 0,
    }))
  }

  for key in keys { node.messages.insert(Entry { key, value: key }) }
  node
}

test "a pivot belongs to the child on its right" {
  node = node_with([10, 20], [])
  expect [9, 10, 19, 20].map(key => node.child_index(u64(key))) == [0, 1, 1, 2]
  expect node.child_span(1) == Span { first: 10, last: 19 }
  expect node.child_span(2, Span { first: 5, last: 25 }) == Span { first: 20, last: 25 }
}

test "the busiest child is the one with the most inserts and deletions waiting" {
  var node = node_with([10, 20], [1, 2, 10, 25, 26, 27])
  expect node.busiest_child() == (2, 3)

  for key in [u64(9), 13, 16] { node.messages.delete(Span { first: key, last: key + 1 }) }
  node.messages.insert(Entry { key: 19, value: 0 })
  expect node.busiest_child() == (1, 4)
}

test "a split cuts a deletion that crosses its pivot, and a join mends it" {
  var left = node_with([10, 20, 30], [5, 35])
  left.messages.delete(Span { first: 15, last: 25 })
  (pivot, right) = left.split()
  expect pivot == 20 and left.pivots == [10] and right.pivots == [30]
  expect stubs(left.children + right.children) == stubs(node_with([10, 20, 30], []).children)
  expect left.messages.deletions == [Span { first: 15, last: 19 }]
  expect right.messages.deletions == [Span { first: 20, last: 25 }]
  expect left.messages.entries.size() == 1 and right.messages.answer(35) == :found(35)

  left.join(pivot, right)
  var whole = node_with([10, 20, 30], [5, 35])
  whole.messages.delete(Span { first: 15, last: 25 })
  expect fields(left) == fields(whole)
}
