// Moves nodes between memory and the flash. The cached nodes are the top of the tree, since each is
// owned by its parent, so this holds only the counts.

import ./errors { Error }
import ./layout { Image, Outline }
import ./messages { Answer, Messages, Span, all_keys }
import ./node { Child, Node, Stub }
import ./record { Link, Record }
import ./store { Store, max_node_size }
import ./stored

pub type Cache {
  pub readonly store: Store,
  pub readonly node_count: Size = 0,
  pub readonly peak_node_count: Size = 0,
  pub readonly dirty_count: Size = 0,
  pub readonly nodes_read: Size = 0,

  // The nodes' worth of memory that the root's inbox has, which counts against the cache's limit.
  pub readonly inbox_nodes: Size = 0,

  // How many nodes the tree has at each level, whether or not they're cached.
  pub readonly level_sizes: List<Size> = [],
  clock: Size = 0,
}
  claim every method {
    if @is_trusted() { (old self).is_trusted() }
  }

pub spec fn Cache.is_trusted(self) -> Bool { @store.is_trusted() }

// What any work on a subtree has to leave true, even if it fails partway.
pub spec fn Cache.keeps(self, before: Cache, node: Node, was: Node) -> Bool {
  if @is_trusted() { before.is_trusted() and node.is_like(was) } else { true }
}

// The same for work on a dirty node's children, which leaves its own buffer alone.
pub spec fn Cache.keeps_row(self, before: Cache, node: Node, was: Node) -> Bool {
  @keeps(before, node, was)
    and node.link is none
    and node.messages == was.messages
    and if @is_trusted() and was.is_sound() {
      every key: u64 { node.row().value_of(key) == was.row().value_of(key) }
    }
}

// The same for the whole tree, whose height may change.
pub spec fn Cache.keeps_root(self, before: Cache, root: Node, was: Node) -> Bool {
  if @is_trusted() {
    before.is_trusted()
      and if was.is_sound() {
        root.is_sound() and every key: u64 { root.value_of(key) == was.value_of(key) }
      }
  } else {
    true
  }
}

pub spec fn Cache.keeps_child(self, before: Cache, child: Child, was: Child) -> Bool {
  if @is_trusted() { before.is_trusted() and child.is_like(was) } else { true }
}

// Moving a child between memory and the flash leaves its link, so its parent stays as it was
// written.
pub spec fn Cache.only_moves(self, before: Cache, child: Child, was: Child) -> Bool {
  @keeps_child(before, child, was) and (not was.is_whole() or child.node().link == was.node().link)
}

pub fn Cache.new(take store: Store) -> Cache {
  claim result.store == store

  Cache { store }
}

// The free blocks that would be left if every dirty node were written.
pub fn Cache.spare_blocks(self) -> Int { @store.space.free_count - @dirty_count }

// Returns a checkpoint's root, and marks the blocks of its tree as in use.
pub fn Cache.recover(edit self, last: Record, saved: ProofOnly<Node>) -> Node {
  claim if succeeds and @is_trusted() and saved.is_whole() { result.is_like(saved) }

  @nodes_read += 1
  @store.trust_record(last, proof_only(saved.link))
  outline = stored.read_outline(edit @store, last.root, saved)
  root = @read_node(outline)
  if root.is_leaf() { fail Error.damaged(last.root.block) }
  var tally = Tally {}
  for child in root.children { @add_up(child, edit tally) }
  @store.restore(last, tally.blocks)
  for level in tally.levels { @join_level(level) }
  @join_level(root.level)
  @count_node()
  root
}

// What a subtree takes up.
data Tally { blocks: List<Size> = [], levels: List<u32> = [], cached: Size = 0, dirty: Size = 0 }

// This caches nothing, and has no need to read a leaf or a chunk.
fn Cache.add_up(edit self, child: Child, edit tally: Tally) {
  match child {
    :stored(stub) => {
      tally.blocks.push(stub.link.block)
      tally.levels.push(stub.level)
      if stub.level == 0 { return }
      outline = @read_outline(stub)

      // allow(may-not-terminate): each call is one level lower.
      for index in 0..outline.child_count { @add_up(:stored(outline.child(index)), edit tally) }
    }
    :cached(node) => {
      tally.cached += 1
      tally.levels.push(node.level)
      if node.link is some(link) { tally.blocks.push(link.block) } else { tally.dirty += 1 }
      for below in node.children { @add_up(below, edit tally) }
    }
  }
}

// Gives up a whole subtree that's about to be removed. If this fails, it has given up nothing.
pub fn Cache.discard(edit self, child: Child) {
  var tally = Tally {}
  @add_up(child, edit tally)
  for block in tally.blocks { @store.release(block) }
  for level in tally.levels { @level_sizes[level] -= 1 }
  @node_count -= tally.cached
  @dirty_count -= tally.dirty
}

// Returns the outline of a child that a query should consult on the flash, or else caches it. A
// node is cached once queries have read about as many chunks of it as it has, so that a busy one
// soon costs no reads, and scattered queries don't churn the cache.
pub fn Cache.peek(edit self, edit child: Child) -> Outline? {
  claim @only_moves(old self, child, old child)
  claim if succeeds and result is some(outline) and @is_trusted() and (old child).is_whole() {
    outline.is_true() and outline.node == child.node()
  }

  :stored(stub) = edit child else return none
  outline = @read_outline(stub)
  if stub.peeks < outline.chunk_count {
    stub.peeks += 1
    return outline
  }

  child = :cached(@read_node(outline))
  @count_node()
  none
}

// Returns a child's node, after reading it from the flash if it isn't cached.
pub fn load(edit child: Child, edit cache: Cache) -> edit Node fails Error {
  cache.fetch(edit child)
  :cached(node) = edit child else panic("the child has just been cached")
  node
}

fn Cache.fetch(edit self, edit child: Child) {
  claim @only_moves(old self, child, old child)
  claim if succeeds { child is :cached(_) }
  claim if old child is :cached(was) {
    succeeds and child is :cached(node) and node == Node { ..was, last_used: node.last_used }
  }

  if child is :stored(stub) {
    outline = @read_outline(stub)
    child = :cached(@read_node(outline))
    @count_node()
  }

  @clock += 1
  if edit child is :cached(node) { node.last_used = @clock }
}

pub fn Cache.read_outline(edit self, stub: Stub) -> Outline {
  claim if succeeds {
    result.link == stub.link and result.level == stub.level and result.node == stub.node
  }

  claim if succeeds and @is_trusted() and Child.stored(stub).is_whole() { result.is_true() }

  outline = stored.read_child_outline(edit @store, stub)
  @nodes_read += 1
  outline
}

pub fn Cache.read_node(edit self, outline: Outline) -> Node {
  claim if succeeds {
    result.link == outline.link and result.level == outline.level
  }

  claim if succeeds and @is_trusted() and outline.is_true() and outline.node.is_whole() {
    result.is_like(outline.node)
  }

  node = stored.read_node(edit @store, outline)
  prove if @is_trusted() and outline.is_true() and outline.node.is_whole() {
    every index, child in outline.node.children { node.children[index].is_like(child) }
  }

  node
}

pub fn Cache.read_messages(edit self, outline: Outline, span: Span) -> Messages {
  claim if succeeds and @is_trusted() and outline.is_true() {
    every key: u64 {
      result.says(key) == if span.has(key) { outline.node.messages.says(key) } else { :unknown }
    }
  }

  stored.read_messages(edit @store, outline, span)
}

pub fn Cache.read_answer(edit self, outline: Outline, key: u64) -> Answer {
  claim if succeeds and @is_trusted() and outline.is_true() {
    result == outline.node.messages.says(key)
  }

  stored.answer(edit @store, outline, key)
}

fn Cache.encode(self, node: Node, links: [Link]) -> Image {
  layout.encode(node, links, max_node_size(@store.geometry))
}

fn Cache.count_node(edit self) {
  @node_count += 1
  @note_held(0)
}

fn Cache.join_level(edit self, level: u32) {
  @level_sizes.grow_to(Int(level) + 1, 0)
  @level_sizes[level] += 1
}

// Notes that a call is holding this many nodes' worth of messages outside the cache.
pub fn Cache.note_held(edit self, nodes: Size) {
  @peak_node_count = max(@peak_node_count, @node_count + @inbox_nodes + nodes)
}

pub fn Cache.set_inbox_nodes(edit self, nodes: Size) {
  @inbox_nodes = nodes
  @note_held(0)
}

// Writes a node that isn't cached, and none of whose children are.
pub fn Cache.write_loose(edit self, node: Node) -> Stub {
  claim if fails { @store.has_failed }
  claim if succeeds {
    Child.stored(result).is_labeled() and result.node.is_like(node)
  }

  links = node.children.map(child => {
    if child is :stored(stub) { stub.link } else { panic("a loose node has no cached children") }
  })

  image = @encode(node, links)
  link = @store.write(image)
  @join_level(node.level)
  spec written = Node { ..node, link, bytes: proof_only(image.bytes) }
  prove written.contents() == node.contents()
  Stub { link, level: node.level, has_deletions: node.has_deletions(), node: proof_only(written) }
}

// Gives up one node that isn't cached, and not its children.
pub fn Cache.discard_loose(edit self, stub: Stub) {
  @store.release(stub.link.block)
  @level_sizes[stub.level] -= 1
}

// Gives up the root, and not its children, for a dirty node that hasn't been counted.
pub fn Cache.replace_root(edit self, edit root: Node, take new_root: Node) {
  require new_root.link is none
  claim root == new_root

  @make_dirty(edit root)
  @level_sizes[root.level] -= 1
  @join_level(new_root.level)
  root = new_root
}

// Counts a node that has just been made.
pub fn Cache.adopt(edit self, take node: Node) -> Node {
  require node.link is none
  claim result == Node { ..node, last_used: result.last_used }

  @count_node()
  @join_level(node.level)
  @dirty_count += 1
  Node { ..node, last_used: @clock }
}

// Stops counting a cached child that has been taken out of the tree, and returns its node. That
// node's own children still count, so they have to go back in.
pub fn Cache.disown(edit self, take child: Child) -> Node {
  claim child is :cached(was) and result == Node { ..was, link: none }

  :cached(taken) = take child else panic("only a cached child is merged")
  var node = taken
  @make_dirty(edit node)
  @level_sizes[node.level] -= 1
  @dirty_count -= 1
  @node_count -= 1
  node
}

// Call this before changing a node, and for its parent before that.
pub fn Cache.make_dirty(edit self, edit node: Node) {
  claim node == Node { ..old node, link: none } and @keeps(old self, node, old node)

  link = node.link.take() else return
  @store.release(link.block)
  @dirty_count += 1
}

// Evicts nodes until there are at most `limit`, least recently used first. The root stays.
pub fn Cache.trim(edit self, edit root: Node, limit: Size) {
  require limit >= 1
  claim @is_trusted() == (succeeds and (old self).is_trusted())
  claim @keeps(old self, root, old root) and root.link == old root.link

  while @node_count > limit {
    invariant @keeps(old self, root, old root) and root.link == old root.link

    @evict_below(edit root)
  }
}

fn Cache.evict_below(edit self, edit parent: Node) {
  claim @is_trusted() == (succeeds and (old self).is_trusted())
  claim @keeps(old self, parent, old parent) and parent.link == old parent.link

  (index, _) = oldest_below(parent) else panic("every cached node is under the root")
  :cached(node) = edit parent.children[index] else panic("the oldest child is cached")
  if node.children.any(child => child is :cached(_)) { return @evict_below(edit node) }

  link = @write_back(edit node)
  parent.children[index] = :stored(Stub {
    link,
    level: node.level,
    has_deletions: node.has_deletions(),
    node: proof_only(node),
  })

  @node_count -= 1
}

// Finds the least recently used of the nodes that have no cached children. Returns the child that
// leads to it, and when it was used.
fn oldest_below(parent: Node) -> (Size, Size)? {
  var oldest: (Size, Size)? = none
  for index, child in parent.children {
    :cached(node) = child else continue
    (_, used) = oldest_below(node) else (index, node.last_used)
    if oldest is some((_, earliest)) and earliest <= used { continue }
    oldest = (index, used)
  }

  oldest
}

// Writes every dirty node, and makes the tree the last checkpoint.
pub fn Cache.checkpoint(edit self, edit root: Node, changes: Size) {
  claim @is_trusted() == (succeeds and (old self).is_trusted())
  claim @keeps(old self, root, old root)
  claim if succeeds { root.link is not none }

  @make_dirty(edit root)  // The record needs a fresh block, even if the root hasn't changed.
  links = @write_children(edit root)
  image = @encode(root, links)
  link = @store.commit(image, changes)
  mark_written(edit root, link, image)
  @dirty_count -= 1
}

fn mark_written(edit node: Node, link: Link, image: Image) {
  claim node == Node { ..old node, link, bytes: node.bytes }
  claim if layout.spells(image.bytes, link.size, (old node).contents())
      and every child in node.children { child.node().link is not none } {
    node.is_like(old node)
  }

  (node.link, node.bytes) = (link, proof_only(image.bytes))
}

// Writes a node if it's dirty, after its dirty descendants.
fn Cache.write_back(edit self, edit node: Node) -> Link {
  claim @is_trusted() == (succeeds and (old self).is_trusted())
  claim @keeps(old self, node, old node)
  claim if succeeds { node.link == result }
  claim if old node.link is not none { succeeds and node == old node }

  if node.link is some(link) { return link }

  // allow(may-not-terminate): each call is one level lower.
  links = @write_children(edit node)
  image = @encode(node, links)
  link = @store.write(image)
  mark_written(edit node, link, image)
  @dirty_count -= 1
  link
}

fn Cache.write_children(edit self, edit parent: Node) -> List<Link> {
  proved require parent.link is none
  claim @is_trusted() == (succeeds and (old self).is_trusted())
  claim @keeps(old self, parent, old parent) and parent.link is none
  claim if succeeds and @is_trusted() and (old parent).is_whole() {
    layout.has_links(parent, result)
  }

  var links = List<Link>()
  for index in 0..parent.children.size {
    invariant @keeps(old self, parent, old parent) and parent.link is none
    invariant links.size == index and parent.children.size == old parent.children.size
    invariant if @is_trusted() and (old parent).is_whole() {
      every done, link in links { parent.children[done].node().link == link }
    }

    spec before = parent
    links.push(match edit parent.children[index] {
      :stored(stub) => stub.link
      :cached(node) => @write_back(edit node)
    })

    prove if @is_trusted() { parent.is_like(before) }
  }

  links
}
