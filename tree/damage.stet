// Finds damaged nodes, and takes them out of the tree.

part proofs/damage

import ./cache { Cache, Tally, load }
import ./checkpoint_search
import ./messages { Span, all_keys }
import ./node { Child, Cost, Node, Stub }
import ./record { Link }

// The node at this level on the way to this key.
pub data Site { key: u64, level: u32 }

// Returns none unless a block holds a node under the root that can't be read back whole. Nothing
// under a damaged outline can be found, since only that says where its children are. This fails if
// a node above it is damaged too, since `drop` couldn't rewrite that.
pub fn find_damaged_node(root: Node, block: Size, edit cache: Cache) -> Site? {
  claim cache.has_only_read(old cache)

  find_damaged_below(root, 0, block, edit cache)
}

// In each of these, `first` is the subtree's first key.
fn find_damaged_below(parent: Node, first: u64, block: Size, edit cache: Cache) -> Site? {
  claim cache.has_only_read(old cache)

  for index, child in parent.children {
    key = if index == 0 { first } else { parent.pivots[index - 1] }
    found = match child {
      :stored(stub) => find_damaged_stored(stub, key, block, edit cache)
      :cached(node) if node.link is some(link) and link.block == block => {
        find_damaged_stored(stub_of(node, link), key, block, edit cache)
      }
      :cached(node) => find_damaged_below(node, key, block, edit cache)
    }

    if found is not none { return found }
  }

  none
}

fn find_damaged_stored(stub: Stub, first: u64, block: Size, edit cache: Cache) -> Site? {
  claim cache.has_only_read(old cache)

  if stub.link.block == block {
    return if is_intact(stub, edit cache) { none } else { Site { key: first, level: stub.level } }
  }

  if stub.level == 0 { return none }
  outline = cache.read_outline(stub) catch :damaged(_) { return none }
  for index in 0..outline.child_count {
    key = if index == 0 { first } else { outline.child_start(index) }

    // allow(may-not-terminate): each call is one level lower.
    found = find_damaged_stored(
      outline.child(index),
      key,
      block,
      edit cache,
    ) catch :damaged(below) {
      fail cache.highest_damage(outline, below)
    }

    if found is none { continue }
    _ = cache.read_node(outline)
    return found
  }

  none
}

// Stands for what the flash has of a cached node.
fn stub_of(node: Node, link: Link) -> Stub {
  Stub { link, level: node.level, node: proof_only(node) }
}

// Whether a node reads back whole.
pub fn is_intact(stub: Stub, edit cache: Cache) -> Bool {
  claim cache.has_only_read(old cache)

  _ = cache.read_node(cache.read_outline(stub)) catch :damaged(_) { return false }
  true
}

// Whether the root is as the last checkpoint wrote it, and that, its record and its list of bad
// blocks all read back. With the outlines below, they're all that `open` needs.
pub fn has_intact_top(root: Node, edit cache: Cache) -> Bool {
  claim cache.has_only_read(old cache)

  link = root.link else return false
  is_intact(stub_of(root, link), edit cache)
    and checkpoint_search.has_intact_record(cache.store, link)
}

// Returns the block of an interior node under `parent` whose outline would stop `open`. It goes by
// what's on the flash, even for a node that's cached, unless that's still to be written.
pub fn find_damaged_outline(parent: Node, edit cache: Cache) -> Size? {
  claim cache.has_only_read(old cache)

  for child in parent.children {
    found = match child {
      :stored(stub) => find_damaged_stored_outline(stub, edit cache)
      :cached(node) if node.link is some(link) =>
        find_damaged_stored_outline(stub_of(node, link), edit cache)
      :cached(node) => find_damaged_outline(node, edit cache)
    }

    if found is not none { return found }
  }

  none
}

// This reads a subtree just as `open` does.
fn find_damaged_stored_outline(stub: Stub, edit cache: Cache) -> Size? {
  claim cache.has_only_read(old cache)

  var tally = Tally {}
  cache.add_up(:stored(stub), edit tally)
  tally.unread.first().map(unread => Size(unread.link.block))
}

// Fails if one of the outlines that `drop` needs can't be read. `drop` would fail too, but only
// after it had dirtied a path. A damaged outline stops neither.
pub fn check_outlines_readable(root: Node, edit cache: Cache) {
  claim cache.has_only_read(old cache)

  var tally = Tally {}
  cache.add_up_row(root, edit tally)
}

// What becomes of a dropped node's place.
pub type Vacancy =
  | kept    // An empty subtree takes it, so that its neighbors' spans stay as they are.
  | closed  // A sibling takes its span, if it has one.

// Takes a node out of the tree, and returns the keys that it covered. That dirties at most one node
// at each level. If this fails, no key's value has changed.
pub fn drop(edit root: Node, site: Site, vacancy: Vacancy, edit cache: Cache) -> Span {
  claim if (old root).is_whole() {
    cache.has_grown(old cache, Int(old root.level) + 1, old root.level)
  }

  claim root.link is none and if cache.is_trusted() { (old cache).is_trusted() }
  claim if fails { cache.keeps(old cache, root, old root) }
  claim if succeeds
      and cache.is_trusted()
      and (old root).is_sound()
      and (old cache).matches(old root) {
    has_lost_only(root, old root, result) and cache.matches(root)
  }

  drop_below(edit root, all_keys, site, vacancy, Tally {}, edit cache)
}

// Whether a node is still valid, and each key is as it was, or else is in a span and is absent.
pub spec fn has_lost_only(node: Node, was: Node, span: Span) -> Bool {
  node.has_shape_of(was) and every key: u64 {
    node.value_of(key) == was.value_of(key) or (span.has(key) and node.value_of(key) is none)
  }
}

// `rest` is all of the tree that's outside `parent`.
fn drop_below(
  edit parent: Node,
  own: Span,
  site: Site,
  vacancy: Vacancy,
  take rest: Tally,
  edit cache: Cache,
) -> Span {
  claim if (old parent).is_whole() {
    cache.has_grown(old cache, Int(old parent.level) + 1, old parent.level)
  }

  claim parent.link is none and if cache.is_trusted() { (old cache).is_trusted() }
  claim if fails { cache.keeps(old cache, parent, old parent) }
  claim if succeeds
      and cache.is_trusted()
      and (old parent).is_whole()
      and (old parent).is_inside(own) {
    has_lost_only(parent, old parent, result)
  }

  claim if succeeds and cache.is_trusted() and (old parent).is_whole() and every cost: Cost {
    cost is not :block(_)
      or (old cache).count(cost) == (old rest).count(cost) + (old parent).count(cost)
  } {
    cache.follows(old cache, parent, old parent)
  }

  cache.make_dirty(edit parent)
  index = parent.child_index(site.key)
  span = parent.child_span(index, own)
  rest.levels.push(parent.level)
  spec dirty = parent
  for at, sibling in parent.children {
    invariant if cache.is_trusted() and parent.is_whole() {
      every cost: Cost {
        cost is not :block(_)
          or rest.count(cost) + (if at > index { parent.children[index].count(cost) } else { 0 })
            == (old rest).count(cost) + parent.children[..at].sum(child => child.count(cost))
      }
    }

    if at != index { cache.add_up(sibling, edit rest) }
  }

  prove if cache.is_trusted() and parent.is_whole() and index < parent.children.size {
    every cost: Cost {
      cost is not :block(_)
        or rest.count(cost) + parent.children[index].count(cost)
          == (old rest).count(cost) + parent.count(cost)
    }
  }

  if parent.level - 1 > site.level {
    edit child = load(edit parent.children[index], edit cache)
    spec (loaded, was) = (child, dirty.children[index].node())
    prove if cache.is_trusted() and dirty.is_whole() {
      loaded.is_like(was) and loaded.is_whole() and every cost: Cost {
        cost is not :block(_)
          or cache.count(cost) - rest.count(cost) - loaded.count(cost)
            == (old cache).count(cost) - (old rest).count(cost) - (old parent).count(cost)
      }
    }

    // allow(may-not-terminate): each call is one level lower.
    lost = drop_below(edit child, span, site, vacancy, rest, edit cache)
    proof if cache.is_trusted() and dirty.is_whole() and dirty.is_inside(own) {
      loss_reaches_parent(parent, dirty, index, lost)
    }

    return lost
  }

  cache.abandon(parent.children[index], rest)
  prove every key: u64 {
    if parent.is_inside(own) and parent.row().route(key) == index {
      span.has(key) or parent.row().value_of(key) is none
    }
  } by {
    parent.row().has_nothing_outside(own, key)
  }

  if vacancy is :closed and parent.children.size > 1 {
    parent.remove_child(index)
  } else {
    parent.children[index] = :cached(empty_subtree(parent.level - 1, edit cache))
  }

  span
}

fn empty_subtree(level: u32, edit cache: Cache) -> Node {
  claim cache.has_grown(old cache, Int(level) + 1, Int(level) + 1)
  claim every cost: Cost {
    cache.count(cost) == (old cache).count(cost) + result.count(cost)
  }

  claim result.level == level and result.is_whole() and every own: Span { result.is_inside(own) }
  claim every key: u64 { result.value_of(key) is none }

  if level == 0 { return cache.adopt(Node {}) }

  // allow(may-not-terminate): each call is one level lower.
  child = empty_subtree(level - 1, edit cache)
  cache.adopt(Node { level, children: [:cached(child)] })
}
