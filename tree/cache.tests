import ../flash { Flash, Geometry }
import ../simulated_flash { Chip }
import ../tests/helpers/saved_tree { last_checkpoint }
import ./entries { Entry }

with Flash = Chip.new(Geometry { blocks: 8, page_size: 128, pages_per_block: 4 })

// Leaf i has the key i.
fn root_of_three_leaves(edit cache: Cache) -> Node {
  var root = cache.adopt(Node { level: 1, pivots: [1, 2] })
  for key in 0..3 {
    var leaf = Node {}
    leaf.messages.insert(Entry { key: u64(key), value: 7 })
    root.children.push(:cached(cache.adopt(leaf)))
  }

  root
}

fn which_are_cached(node: Node) -> List<Bool> { node.children.map(child => child is :cached(_)) }

test "the least recently used node is evicted, and comes back the same" {
  var cache = Cache.new(Store.new()), root = root_of_three_leaves(edit cache)
  for index in [1, 2, 0] { _ = load(edit root.children[index], edit cache) }
  cache.trim(edit root, 3)
  expect which_are_cached(root) == [true, false, true]
  expect cache.node_count == 3 and cache.dirty_count == 3

  expect load(edit root.children[1], edit cache).messages.answer(1) == :found(7)
  cache.trim(edit root, 3)
  expect which_are_cached(root) == [true, true, false]
}

test "a node is written again only if it has changed" {
  var cache = Cache.new(Store.new()), root = root_of_three_leaves(edit cache)
  cache.trim(edit root, 1)
  expect cache.store.blocks_erased == 3

  _ = load(edit root.children[0], edit cache)
  cache.make_dirty(edit load(edit root.children[1], edit cache))
  cache.trim(edit root, 1)
  expect cache.store.blocks_erased == 4 and cache.store.space.free_count == 5
}

test "a parent is evicted after its children" {
  var cache = Cache.new(Store.new())
  middle = root_of_three_leaves(edit cache)
  var root = cache.adopt(Node { level: 2, children: [:cached(middle)] })
  cache.trim(edit root, 2)
  expect which_are_cached(root) == [true]

  cache.trim(edit root, 1)
  edit reloaded = load(edit root.children[0], edit cache)
  expect load(edit reloaded.children[2], edit cache).messages.answer(2) == :found(7)
}

test "a node at the wrong level is damaged, even if its checksum is right" {
  var cache = Cache.new(Store.new()), root = root_of_three_leaves(edit cache)
  cache.trim(edit root, 1)
  if edit root.children[0] is :stored(stub) { stub.level = 1 }
  expect load(edit root.children[0], edit cache) fails :damaged(0)
}

test "a checkpoint that leaves no block for the next one is damaged" {
  var cache = Cache.new(Store.new()), root = root_of_three_leaves(edit cache)
  leaves = each(6, 7)
  for key in 3..leaves {
    root.pivots.push(u64(key))
    root.children.push(:cached(cache.adopt(Node {})))
  }

  cache.checkpoint(edit root, 0)
  var reopened = Cache.new(Store.new())
  last = (try last_checkpoint()).record
  if leaves == 7 {
    expect reopened.recover(last, Node.unknown()) fails :damaged(7)
  } else {
    expect reopened.recover(last, Node.unknown()).children.size == 6
      and reopened.spare_blocks() == 1
  }
}
