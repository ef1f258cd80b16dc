// Moves the tree's nodes between memory and the flash, and accounts for the memory and the blocks
// that they take. The cached nodes are the top of the tree, and each is owned by its parent, so a
// Cache is handed the nodes that it works on.
//
// This file loads, counts and evicts single nodes. Its parts walk, checkpoint and recover the tree,
// and keep retries from wearing the flash.

part cache/checkpoints, cache/retrying, cache/subtrees

import ./damage
import ./errors { Error }
import ./layout { Image, Outline }
import ./messages { Answer, Messages, Span, all_keys }
import ./node { Child, Cost, Node, Stub, children_count_alike }
import ./record { Link, Record }
import ./store { Store, max_node_size }
import ./stored

pub type Cache {
  pub readonly store: Store,
  pub readonly node_count: Size = 0,
  pub readonly peak_node_count: Size = 0,
  pub readonly dirty_count: Size = 0,
  pub readonly nodes_read: Size = 0,

  // The nodes' worth of memory that the root's inbox has, which counts against the cache's limit.
  pub readonly inbox_nodes: Size = 0,

  // How many nodes the tree has at each level, whether or not they're cached.
  pub readonly level_sizes: List<Size> = [],
  clock: Size = 0,
  obstacles: Obstacles = Obstacles {},

  // The tree of the last checkpoint.
  pub readonly saved: ProofOnly<Node> = proof_only(Node {}),

  // Nodes that were given up with a damaged outline, whose descendants' blocks haven't been found
  // and freed yet. The second list is the first as of the last checkpoint.
  abandoned: ProofOnly<List<Stub>> = proof_only([]),
  saved_abandoned: ProofOnly<List<Stub>> = proof_only([]),
}
  // The blocks that a store never erases or programs are just those of that tree, and any that were
  // stranded when it was saved.
  claim if @is_trusted() {
    every block: Int {
      @store.space.protects(block)
        == (@saved.count(:block(block)) + uses_below(@saved_abandoned, block) > 0)
    }
  }
  claim every method {
    if @is_trusted() { (old self).is_trusted() }
  }
  claim every method {
    if succeeds { @no_write_failed(old self) }
  }

pub spec fn Cache.is_trusted(self) -> Bool { @store.is_trusted() }

pub spec fn Cache.no_write_failed(self, since: Cache) -> Bool {
  @store.has_failed == since.store.has_failed
}

pub spec fn Cache.count(self, cost: Cost) -> Int {
  match cost {
    :cached => @node_count
    :dirty => @dirty_count
    :block(block) => Int(@store.space.holds_node(block)) - uses_below(@abandoned, block)
  }
}

// How many of the nodes under some stubs are in a block.
spec fn uses_below(stubs: [Stub], block: Int) -> Int {
  opaque

  claim result >= 0 and if stubs.is_empty() { result == 0 }

  stubs.sum(stub => stub.node.row().count(:block(block)))
}

// Whether the counts, and the marks on the blocks, are those of a whole tree.
pub spec fn Cache.matches(self, root: Node) -> Bool {
  every cost: Cost { @count(cost) == root.count(cost) }
}

// Whether they've changed by just as much as a subtree has.
pub spec fn Cache.follows(self, before: Cache, node: Node, was: Node) -> Bool {
  every cost: Cost {
    @count(cost) - node.count(cost) == before.count(cost) - was.count(cost)
  }
}

pub spec fn Cache.counts_same(self, before: Cache) -> Bool {
  every cost: Cost { @count(cost) == before.count(cost) }
}

pub spec fn Cache.has_only_read(self, before: Cache) -> Bool {
  @counts_same(before) and @has_spent(before, 0) and if @is_trusted() { before.is_trusted() }
}

// What any work on a subtree has to leave true, even if it fails partway.
pub spec fn Cache.keeps(self, before: Cache, node: Node, was: Node) -> Bool {
  if @is_trusted() {
    before.is_trusted() and node.is_like(was) and if was.is_whole() { @follows(before, node, was) }
  } else {
    true
  }
}

// The same for work on a dirty node's children, which leaves its own buffer alone.
pub spec fn Cache.keeps_row(self, before: Cache, node: Node, was: Node) -> Bool {
  @keeps(before, node, was)
    and node.link is none
    and node.messages == was.messages
    and if @is_trusted() and was.is_sound() {
      every key: u64 { node.row().value_of(key) == was.row().value_of(key) }
    }
}

// The same for the whole tree, whose height may change.
pub spec fn Cache.keeps_root(self, before: Cache, root: Node, was: Node) -> Bool {
  if @is_trusted() {
    before.is_trusted()
      and if was.is_sound() {
        root.is_sound()
          and @follows(before, root, was)
          and every key: u64 { root.value_of(key) == was.value_of(key) }
      }
  } else {
    true
  }
}

pub spec fn Cache.keeps_child(self, before: Cache, child: Child, was: Child) -> Bool {
  if @is_trusted() {
    before.is_trusted()
      and child.is_like(was)
      and if was.is_whole() {
        every cost: Cost {
          @count(cost) - child.count(cost) == before.count(cost) - was.count(cost)
        }
      }
  } else {
    true
  }
}

// Moving a child between memory and the flash leaves its link, so its parent stays as it was
// written.
pub spec fn Cache.only_moves(self, before: Cache, child: Child, was: Child) -> Bool {
  @keeps_child(before, child, was)
    and @has_spent(before, 0)
    and (not was.is_whole() or child.node().link == was.node().link)
}

pub fn Cache.new(take store: Store) -> Cache {
  proved require every block: Int { not store.space.protects(block) }
  claim result.store == store
    and result.node_count == 0
    and result.dirty_count == 0
    and result.inbox_nodes == 0
    and result.abandoned.is_empty()

  Cache { store }
}

// The free blocks that would be left if every dirty node were written.
pub fn Cache.spare_blocks(self) -> Int { @store.space.free_count - @dirty_count }

// How many there would be after a checkpoint.
pub spec fn Cache.unused_blocks(self) -> Int { @spare_blocks() + @store.space.pending_free_count }

// Whether at most so many spare blocks have been taken, all of which a checkpoint would give back.
pub spec fn Cache.has_spent(self, before: Cache, blocks: Int) -> Bool {
  @has_grown(before, blocks, 0)
}

// The same, except for those that new nodes keep.
pub spec fn Cache.has_grown(self, before: Cache, blocks: Int, new_nodes: Int) -> Bool {
  if @is_trusted() {
    @spare_blocks() >= before.spare_blocks() - blocks
      and @unused_blocks() >= before.unused_blocks() - new_nodes
  } else {
    true
  }
}

// Whether there's a free block for each dirty node, and those include this subtree's.
pub spec fn Cache.can_write(self, node: Node) -> Bool {
  if @is_trusted() {
    node.is_whole() and @dirty_count >= node.count(:dirty) and @spare_blocks() >= 0
  } else {
    true
  }
}

// Whether a checkpoint would fit, and so would the one after it.
pub spec fn Cache.can_checkpoint(self, root: Node) -> Bool {
  if @is_trusted() {
    @spare_blocks() >= Int(root.link is not none) and @unused_blocks() >= 1
  } else {
    true
  }
}

// See Space.hold_back.
pub fn Cache.hold_back(edit self, replacements: Int, room: Int) {
  require room <= @spare_blocks()
  claim @spare_blocks() >= (old self).spare_blocks() - max(room, 0)
  claim @counts_same(old self) and @is_trusted() == (old self).is_trusted()

  @store.hold_back(replacements, room)
}

// Returns the outline of a child that a query should consult on the flash, or else caches it. A
// node is cached once queries have read about as many chunks of it as it has, so that a busy one
// soon costs no reads, and scattered queries don't churn the cache.
pub fn Cache.peek(edit self, edit child: Child) -> Outline? {
  claim @has_spent(old self, 0)
  claim @only_moves(old self, child, old child)
  claim if succeeds and result is some(outline) and @is_trusted() and (old child).is_whole() {
    outline.is_true() and outline.node == child.node()
  }

  :stored(stub) = edit child else return none
  outline = @read_outline(stub)
  if stub.peeks < outline.chunk_count {
    stub.peeks += 1
    return outline
  }

  child = :cached(@read_node(outline))
  @count_node()
  none
}

// Returns a child's node, after reading it from the flash if it isn't cached.
pub fn load(edit child: Child, edit cache: Cache) -> edit Node fails Error {
  cache.fetch(edit child)
  :cached(node) = edit child else panic("the child has just been cached")
  node
}

fn Cache.fetch(edit self, edit child: Child) {
  claim @has_spent(old self, 0)
  claim @only_moves(old self, child, old child)
  claim if succeeds { child is :cached(_) }
  claim if old child is :cached(was) {
    succeeds and child is :cached(node) and node == Node { ..was, last_used: node.last_used }
  }

  if child is :stored(stub) {
    outline = @read_outline(stub)
    child = :cached(@read_node(outline))
    @count_node()
  }

  @clock += 1
  if edit child is :cached(node) { node.last_used = @clock }
}

pub fn Cache.read_outline(edit self, stub: Stub) -> Outline {
  claim if succeeds {
    result.link == stub.link and result.level == stub.level and result.node == stub.node
  }

  claim if succeeds and @is_trusted() and Child.stored(stub).is_whole() { result.is_true() }

  outline = stored.read_child_outline(edit @store, stub) catch e {
    @note_failed_read(stub, e)
    fail e
  }

  @nodes_read += 1
  outline
}

pub fn Cache.read_node(edit self, outline: Outline) -> Node {
  claim if succeeds {
    result.link == outline.link and result.level == outline.level
  }

  claim if succeeds and @is_trusted() and outline.is_true() and outline.node.is_whole() {
    result.is_like(outline.node) and every cost: Cost {
      result.count(cost)
        == if cost is :block(_) { outline.node.count(cost) } else { Int(cost is :cached) }
    }
  }

  node = stored.read_node(edit @store, outline) catch e {
    @note_failed_read(stub_of(outline), e)
    fail e
  }

  prove if @is_trusted() and outline.is_true() and outline.node.is_whole() {
    every index, child in outline.node.children { node.children[index].is_like(child) }
  }

  prove every cost: Cost {
    if @is_trusted() and outline.is_true() and outline.node.is_whole() and cost is :block(_) {
      node.row().count(cost) == outline.node.row().count(cost)
    }
  } by {
    children_count_alike(node.children, outline.node.children, cost)
  }

  node
}

// Returns the failure for a damaged block under a node that has only been read in part. Giving up
// that block rewrites this node, so if this one is damaged too, it's the one to name.
pub fn Cache.highest_damage(edit self, outline: Outline, below: Size) -> Error {
  _ = @read_node(outline) catch e { return e }
  :damaged(below)
}

pub fn Cache.read_messages(edit self, outline: Outline, span: Span) -> Messages {
  claim if succeeds and @is_trusted() and outline.is_true() {
    every key: u64 {
      result.says(key) == if span.has(key) { outline.node.messages.says(key) } else { :unknown }
    }
  }

  stored.read_messages(edit @store, outline, span) catch e {
    @note_failed_read(stub_of(outline), e)
    fail e
  }
}

pub fn Cache.read_answer(edit self, outline: Outline, key: u64) -> Answer {
  claim if succeeds and @is_trusted() and outline.is_true() {
    result == outline.node.messages.says(key)
  }

  stored.answer(edit @store, outline, key) catch e {
    @note_failed_read(stub_of(outline), e)
    fail e
  }
}

fn stub_of(outline: Outline) -> Stub {
  Stub { link: outline.link, level: outline.level, node: outline.node }
}

fn Cache.encode(self, node: Node, links: [Link]) -> Image {
  layout.encode(node, links, max_node_size(@store.geometry))
}

fn Cache.count_node(edit self) {
  @node_count += 1
  @note_held(0)
}

fn Cache.join_level(edit self, level: u32) {
  @level_sizes.grow_to(Int(level) + 1, 0)
  @level_sizes[level] += 1
}

// Notes that a call is holding this many nodes' worth of messages outside the cache.
pub fn Cache.note_held(edit self, nodes: Size) {
  @peak_node_count = max(@peak_node_count, @node_count + @inbox_nodes + nodes)
}

pub fn Cache.set_inbox_nodes(edit self, nodes: Size) {
  @inbox_nodes = nodes
  @note_held(0)
}

// Writes a node that isn't cached, and none of whose children are.
pub fn Cache.write_loose(edit self, node: Node) -> Stub {
  require @spare_blocks() >= 2  // This is pour_budget's job. The other block is for the root.
  claim @has_grown(old self, 1, 1)
  claim if succeeds {
    result.node == Node { ..node, link: result.link, bytes: result.node.bytes }
      and every child in node.children { child is :stored(_) }
  }

  claim if succeeds {
    every cost: Cost {
      @count(cost) == (old self).count(cost) + Int(cost == :block(result.link.block))
    }
  }

  claim if fails { @store.has_failed }
  claim if succeeds {
    Child.stored(result).is_labeled() and result.node.is_like(node)
  }

  links = node.children.map(child => {
    if child is :stored(stub) { stub.link } else { panic("a loose node has no cached children") }
  })

  image = @encode(node, links)
  link = @store.write(image)
  @join_level(node.level)
  spec written = Node { ..node, link, bytes: proof_only(image.bytes) }
  prove written.contents() == node.contents()
  Stub { link, level: node.level, has_deletions: node.has_deletions(), node: proof_only(written) }
}

// Gives up one node that isn't cached, and not its children.
pub fn Cache.discard_loose(edit self, stub: Stub) {
  claim @has_spent(old self, 0)
  claim every cost: Cost {
    @count(cost) == (old self).count(cost) - Int(cost == :block(stub.link.block))
  }

  @store.release(stub.link.block)
  @level_sizes[stub.level] -= 1
}

// Gives up the root, and not its children, for a dirty node that hasn't been counted.
pub fn Cache.replace_root(edit self, edit root: Node, take new_root: Node) {
  require new_root.link is none
  claim @has_spent(old self, Int(old root.link is not none))
  claim every cost: Cost {
    @count(cost) - root.own_count(cost) == (old self).count(cost) - (old root).own_count(cost)
  }

  claim root == new_root

  @make_dirty(edit root)
  @level_sizes[root.level] -= 1
  @join_level(new_root.level)
  root = new_root
}

// Counts a node that has just been made.
pub fn Cache.adopt(edit self, take node: Node) -> Node {
  require node.link is none
  claim @has_grown(old self, 1, 1)
  claim every cost: Cost {
    @count(cost) == (old self).count(cost) + result.own_count(cost)
  }

  claim result == Node { ..node, last_used: result.last_used }

  @count_node()
  @join_level(node.level)
  @dirty_count += 1
  Node { ..node, last_used: @clock }
}

// Stops counting a cached child that has been taken out of the tree, and returns its node. That
// node's own children still count, so they have to go back in.
pub fn Cache.disown(edit self, take child: Child) -> Node {
  claim @has_spent(old self, -Int(child.node().link is none))
  claim every cost: Cost {
    @count(cost) == (old self).count(cost) - child.node().own_count(cost)
  }

  claim child is :cached(was) and result == Node { ..was, link: none }

  :cached(taken) = take child else panic("only a cached child is merged")
  var node = taken
  @make_dirty(edit node)
  @level_sizes[node.level] -= 1
  @dirty_count -= 1
  @node_count -= 1
  node
}

// Call this before changing a node, and for its parent before that.
pub fn Cache.make_dirty(edit self, edit node: Node) {
  claim @is_trusted() == (old self).is_trusted()
  claim @has_spent(old self, Int(old node.link is not none))
  claim @follows(old self, node, old node)
  claim node == Node { ..old node, link: none } and @keeps(old self, node, old node)

  @forget_failed_read()
  link = node.link.take() else return
  @store.release(link.block)
  @dirty_count += 1
}

// Evicts nodes until there are at most `limit`, least recently used first. The root stays.
pub fn Cache.trim(edit self, edit root: Node, limit: Size) {
  require limit >= 1
  proved require @can_write(root)
  claim @has_spent(old self, 0)
  claim @node_count <= old @node_count and if succeeds { @node_count <= limit }
  claim @is_trusted() == (succeeds and (old self).is_trusted())
  claim @keeps(old self, root, old root) and root.link == old root.link

  while @node_count > limit { @evict_below(edit root) }
}

fn Cache.evict_below(edit self, edit parent: Node) {
  proved require @can_write(parent)
  claim @has_spent(old self, 0)
  claim @node_count <= old @node_count
  claim @is_trusted() == (succeeds and (old self).is_trusted())
  claim @keeps(old self, parent, old parent) and parent.link == old parent.link

  (index, _) = oldest_below(parent, spares_dirty: @spares_dirty_nodes())
    else panic("every cached node is under the root")
  @evict_from(edit parent.children[index])
}

// Evicts a child, or if it has cached children, a node under it.
fn Cache.evict_from(edit self, edit child: Child) {
  proved require if child is :cached(node) { @can_write(node) }
  claim @has_spent(old self, 0)
  claim @node_count <= old @node_count
  claim @keeps_child(old self, child, old child)
  claim @is_trusted() == (succeeds and (old self).is_trusted())
  claim (old child).node().link is none or child.node().link == (old child).node().link

  :cached(node) = edit child else panic("the oldest child is cached")
  if node.children.any(below => below is :cached(_)) { return @evict_below(edit node) }

  link = @write_back(edit node)
  prove every cost: Cost { cost is :block(_) or node.row().count(cost) == 0 }
  child = :stored(Stub {
    link,
    level: node.level,
    has_deletions: node.has_deletions(),
    node: proof_only(node),
  })

  @node_count -= 1
}

// Finds the least recently used of the nodes that have no cached children. Returns the child that
// leads to it, and when it was used. With `spares_dirty`, a dirty one counts as the most recent.
fn oldest_below(parent: Node, spares_dirty: Bool) -> (Size, Size)? {
  var oldest: (Size, Size)? = none
  for index, child in parent.children {
    :cached(node) = child else continue
    own = if spares_dirty and node.link is none { Size.largest() } else { node.last_used }
    (_, used) = oldest_below(node, spares_dirty) else (index, own)
    if oldest is some((_, earliest)) and earliest <= used { continue }
    oldest = (index, used)
  }

  oldest
}
