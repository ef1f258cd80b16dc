// That an index is a sorted map. The tests in index/ use this file's audit of the tree too.

import ./simulated_flash { Chip }
import ./tests/helpers/model {
  Model, Workload, apply, changes_for, everything, key_at, key_count, tiny_blocks,
}
import ./tree/record { Link }
import ./tree/stored { read_node, read_outline }

with Flash = Chip.new(tiny_blocks(400))

data Census { nodes: Int = 0, cached: Int = 0, dirty: Int = 0, levels: List<u32> = [] }

fn read_whole(link: Link) -> Node {
  var reader = Store.new()
  outline = read_outline(edit reader, link)
  read_node(edit reader, outline)
}

// Checks the shape of the whole tree, and the counts that are kept about it.
fn Index.audit(self) -> ignorable Census {
  var census = Census { cached: 1 }
  @audit_node(@root, all_keys, edit census)
  expect @cache.spare_blocks() >= 0 and @stats().free_blocks >= space_policy.step_budget(@levels())
  expect @room() >= 0 and not @root.is_leaf()
  expect census.cached == @cache.node_count and census.dirty == @cache.dirty_count
  for level, size in @cache.level_sizes {
    expect size == census.levels.count(each => each == level)
  }

  expect @cache.level_sizes.sum() == census.nodes
  expect @inbox.footprint < (@cache.inbox_nodes + 1) * @limits.messages

  space = @cache.store.space
  expect census.nodes - census.dirty == space.blocks.count(use => use is :fresh | :common)
  census
}

fn Index.audit_node(self, node: Node, span: Span, edit census: Census) {
  census.nodes += 1
  census.levels.push(node.level)
  if node.link is none { census.dirty += 1 }
  expect node.messages.size() <= @limits.messages and node.children.size <= @limits.children
  expect node.messages.within(span) == node.messages
  expect if node.is_leaf() {
    node.children.is_empty() and node.messages.deletions.is_empty()
  } else {
    node.children.size == node.pivots.size + 1
  }

  for index, child in node.children {
    below = match child {
      :cached(cached) => copy cached
      :stored(stub) => read_whole(stub.link)
    }

    if child is :cached(_) { census.cached += 1 }
    expect child.has_deletions() == below.has_deletions()
    expect below.level == node.level - 1 and (below.link is not none or node.link is none)
    @audit_node(below, node.child_span(index, span), edit census)
  }
}

test "a range deletion hides older entries and spares newer ones, at every depth" {
  var index = create(Options { cache_nodes: 3 })
  for key in 0..300 { index.insert(u64(key), 1) }
  index.delete_range(100, 199)
  index.insert(150, 2)

  // These push the deletion and the newer entry down to the leaves.
  for step in 0..1000 {
    expect [99, 100, 150, 199, 200].map(key => index.get(u64(key))) == [1, none, 2, none, 1]
    index.insert(u64(step * 7 % 99 + 201 * (step % 2)), 1)
  }
}

test "a range that ends before it starts deletes nothing" {
  var index = create()
  index.insert(5, 50)
  index.delete_range(6, 4)
  expect index.get(5) == 50
}

test "queries agree with a sorted map" (seed: u16) {
  set_time_limit(120s)
  cache_nodes = 1 + Int(seed) % 12
  for workload in Workload.all {
    with Flash = Chip.new(tiny_blocks(400)) {
      var index = create(Options { cache_nodes }), model = Model {}
      for step, change in changes_for(workload, 1200, seed) {
        apply(edit index, change)
        model.apply(change)
        key = key_at(step * 37 % key_count)
        expect index.get(key) == model.get(key)
        if step % 10 == 0 {
          last = key_at(step * 53 % key_count)
          expect index.scan(key, last) == model.scan(key, last)
          expect index.scan(key, last, limit: step % 70)
            == model.scan(key, last).first_items(step % 70)
        }

        if step % 170 == 0 { index.checkpoint() }
        if step % 340 == 0 { index = open(Options { cache_nodes }) }
        expect index.stats().cached_nodes <= cache_nodes
        expect index.stats().peak_cached_nodes <= cache_nodes + index.levels().pow(2)
        if step % 100 == 0 { index.audit() }
      }

      expect everything(edit index) == model.entries
      for key in List.filled_by(key_count, key_at) { expect index.get(key) == model.get(key) }
    }
  }
}
