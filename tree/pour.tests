// pour_budget isn't proved, and ordinary loads come nowhere near it. So these tests build the trees
// that it has to allow for, in which every node is full and every batch is as small as it can be.

import random
import ../flash { Flash, Geometry }
import ../simulated_flash { Chip }
import ./cache { load }
import ./entries { Entry }
import ./layout { limits_for }
import ./space_policy { pour_budget, step_budget }
import ./store { Store, max_node_size }

// Returns the first key of one of a span's equal parts.
fn cut(span: Span, part: Int, parts: Int) -> u64 {
  span.first + (span.last - span.first) / u64(parts) * u64(part)
}

// Its messages are shared evenly among its children. With `has_deletions`, one lies across each
// pivot.
fn full_node(
  level: u32,
  own: Span,
  limits: Limits,
  has_deletions: Bool,
  edit cache: Cache,
) -> Node {
  var node = Node { level }
  if level > 0 {
    node.pivots = List.filled_by(limits.children - 1, i => cut(own, i + 1, limits.children))
    for index in 0..limits.children {
      child = full_node(level - 1, node.child_span(index, own), limits, has_deletions, edit cache)
      node.children.push(:stored(cache.write_loose(child)))
    }
  }

  if has_deletions {
    for pivot in node.pivots { node.messages.delete(Span { first: pivot - 1, last: pivot }) }
  }

  count = limits.messages - node.messages.size()
  for i in 0..count {
    node.messages.insert(Entry { key: cut(own, i, count) + 10 + u64(level), value: 0 })
  }

  node
}

type Arrivals = even | scattered | one_leaf | one_subtree | cloudy

fn Arrivals.add(self, number: Int, count: Int, edit rng: random.Rng, edit inbox: Inbox) {
  key = match self {
    :even => cut(all_keys, number, count) + 100
    :scattered | :cloudy => rng.next()
    :one_leaf => u64(1000 + number)
    :one_subtree => rng.next() >> 3
  }

  if self is :cloudy and number % 3 == 0 and inbox.deleted.deletions.size < 3 * 256 {
    inbox.delete(Span { first: key, last: key })
  } else {
    inbox.insert(Entry { key, value: 1 })
  }
}

// Counts the nodes at each level, and checks that each is within the limits.
fn census(edit node: Node, limits: Limits, edit cache: Cache, edit sizes: List<Size>) {
  expect node.messages.size() <= limits.messages and node.children.size <= limits.children
  sizes.grow_to(Int(node.level) + 1, 0)
  sizes[node.level] += 1
  for edit child in node.children {
    census(edit load(edit child, edit cache), limits, edit cache, edit sizes)
  }
}

test "a pour into a tree of full nodes keeps to its budget" {
  set_time_limit(120s)

  // These have fanouts of 4, 5, 7 and 16.
  (pages_per_block, height) = each((4, 1), (4, 2), (4, 4), (5, 3), (8, 2), (33, 1))
  arrivals = each(Arrivals.all)
  geometry = Geometry { blocks: 2000, page_size: 128, pages_per_block }
  limits = limits_for(max_node_size(geometry))
  for count in [1, limits.messages, 3 * limits.messages, 40 * limits.messages] {
    with Flash = Chip.new(geometry) {
      var cache = Cache.new(Store.new()), rng = random.new(count)
      top = full_node(u32(height), all_keys, limits, arrivals is :cloudy | :even, edit cache)
      var root = cache.adopt(top), inbox = Inbox.new(256, 1 << 20)
      for number in 0..count { arrivals.add(number, count, edit rng, edit inbox) }

      budget = pour_budget(inbox.size(), cache.level_sizes, limits)
      erased = cache.store.blocks_erased
      _ = pour(inbox, edit root, edit cache, limits)
      taken = cache.store.blocks_erased - erased + 1  // The root is still to be written.
      expect taken + step_budget(Int(root.level) + 1) <= budget

      var sizes = List<Size>()
      expect root.messages.size() < limits.messages
      census(edit root, limits, edit cache, edit sizes)
      expect sizes == cache.level_sizes
    }
  }
}
