// Writes the dirty nodes, makes the tree the last checkpoint, and recovers it from there.

part of cache

// Writes every dirty node, and makes the tree the last checkpoint.
pub fn Cache.checkpoint(edit self, edit root: Node, changes: Size) {
  proved require if @is_trusted() { root.is_whole() and @matches(root) }
  proved require @can_checkpoint(root)
  claim @can_checkpoint(root)
  claim if succeeds { @saved == root } else { @saved == old @saved }
  claim @is_trusted() == (succeeds and (old self).is_trusted())
  claim @keeps(old self, root, old root)
  claim if succeeds { root.link is not none }

  @make_dirty(edit root)  // The record needs a fresh block, even if the root hasn't changed.
  links = @write_children(edit root)
  image = @encode(root, links)
  link = @store.commit(image, changes)
  mark_written(edit root, link, image)
  @dirty_count -= 1
  (@saved, @saved_abandoned) = (proof_only(root), @abandoned)
}

// Returns a checkpoint's root, and marks the blocks of its tree as in use.
pub fn Cache.recover(edit self, last: Record, saved: ProofOnly<Node>) -> Node {
  proved require saved.is_whole() and @node_count == 0 and @dirty_count == 0
  proved require @abandoned.is_empty()
  proved require every block: Int {
    not @store.space.protects(block) and not @store.space.holds_node(block)
  }

  claim if succeeds { @can_checkpoint(result) }
  claim if succeeds { @node_count == 1 and @inbox_nodes == old @inbox_nodes }
  claim if succeeds and @is_trusted() {
    result.is_like(saved) and @matches(result) and @saved == saved
  }

  @nodes_read += 1
  @store.trust_record(last, proof_only(saved.link))
  outline = stored.read_outline(edit @store, last.root, saved)
  root = @read_node(outline)
  if root.is_leaf() { fail Error.damaged(last.root.block) }
  var tally = Tally {}
  @add_up_row(root, edit tally)
  @check_complete(tally)
  @store.restore(last, tally.blocks)
  (@saved, @saved_abandoned) = (saved, @abandoned)

  for level in tally.levels { @join_level(level) }
  @join_level(root.level)
  @count_node()

  // No checkpoint is made that would leave no block for the next one.
  if @spare_blocks() < 1 { fail Error.damaged(last.root.block) }
  root
}

fn mark_written(edit node: Node, link: Link, image: Image) {
  claim node == Node { ..old node, link, bytes: node.bytes }
  claim if layout.spells(image.bytes, link.size, (old node).contents())
      and every child in node.children { child.node().link is not none } {
    node.is_like(old node)
  }

  (node.link, node.bytes) = (link, proof_only(image.bytes))
}

// Writes a node if it's dirty, after its dirty descendants.
fn Cache.write_back(edit self, edit node: Node) -> Link {
  proved require @can_write(node)
  claim @has_spent(old self, 0)
  claim node.children.size == old node.children.size and every index, child in node.children {
    (child is :stored(_)) == ((old node).children[index] is :stored(_))
  }

  claim @is_trusted() == (succeeds and (old self).is_trusted())
  claim @keeps(old self, node, old node)
  claim if succeeds { node.link == result }
  claim if old node.link is not none { succeeds and node == old node }

  if node.link is some(link) { return link }

  // allow(may-not-terminate): each call is one level lower.
  links = @write_children(edit node)
  image = @encode(node, links)
  link = @store.write(image)
  mark_written(edit node, link, image)
  @dirty_count -= 1
  link
}

fn Cache.write_children(edit self, edit parent: Node) -> List<Link> {
  proved require parent.link is none
  proved require @can_write(parent)
  claim @has_spent(old self, 0)
  claim parent.children.size == old parent.children.size and every index, child in parent.children {
    (child is :stored(_)) == ((old parent).children[index] is :stored(_))
  }

  claim @is_trusted() == (succeeds and (old self).is_trusted())
  claim @keeps(old self, parent, old parent) and parent.link is none
  claim if succeeds and @is_trusted() and (old parent).is_whole() {
    layout.has_links(parent, result)
  }

  var links = List<Link>()
  for index in 0..parent.children.size {
    invariant @has_spent(old self, 0) and @can_write(parent)

    invariant links.size == index and parent.children.size == old parent.children.size

    prove parent.children[index].count(:dirty) <= parent.row().count(:dirty)
    prove if @is_trusted() { parent.children[index].is_whole() }
    spec before = parent
    spec cache_before = self
    links.push(@write_child(edit parent.children[index]))
    prove @keeps(cache_before, parent, before)
  }

  links
}

fn Cache.write_child(edit self, edit child: Child) -> Link {
  proved require if child is :cached(node) { @can_write(node) }
  claim @has_spent(old self, 0)
  claim @keeps_child(old self, child, old child)
    and (child is :stored(_)) == (old child is :stored(_))
  claim @is_trusted() == (succeeds and (old self).is_trusted())
  claim if succeeds and (old child).is_whole() { child.node().link == result }

  match edit child {
    :stored(stub) => stub.link
    :cached(node) => @write_back(edit node)
  }
}
