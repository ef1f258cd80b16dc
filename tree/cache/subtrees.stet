// Walks subtrees, to add up what they take, and to free that when they leave the tree.

part of cache

// What some subtrees take up.
pub data Tally {
  blocks: List<Size> = [],
  levels: List<u32> = [],
  cached: Size = 0,
  dirty: Size = 0,
  unread: List<Stub> = [],  // These have damaged outlines, so the nodes under them are left out.
}

// Fails on the first damaged outline that a tally has passed over.
fn Cache.check_complete(edit self, tally: Tally) {
  stub = tally.unread.first() else return
  error = Error.damaged(stub.link.block)
  @note_failed_read(stub, error)
  fail error
}

pub spec fn Tally.count(self, cost: Cost) -> Int {
  match cost {
    :cached => @cached
    :dirty => @dirty
    :block(block) => @blocks.count(each => each == block) + uses_below(@unread, block)
  }
}

// This caches nothing, and has no need to read a leaf or a chunk.
pub fn Cache.add_up(edit self, child: Child, edit tally: Tally) {
  claim @node_count == old @node_count
    and @dirty_count == old @dirty_count
    and @store.space == old @store.space
    and if @is_trusted() { (old self).is_trusted() }
  claim if succeeds and @is_trusted() and child.is_whole() {
    every cost: Cost {
      tally.count(cost) == (old tally).count(cost) + child.count(cost)
    }
  }

  match child {
    :stored(stub) => {
      tally.blocks.push(stub.link.block)
      tally.levels.push(stub.level)
      if stub.level == 0 { return }
      outline = @read_outline(stub) catch :damaged(_) { return tally.unread.push(stub) }
      spec before = tally
      for index in 0..outline.child_count {
        invariant if @is_trusted() and child.is_whole() {
          outline.is_true() and every cost: Cost {
            tally.count(cost)
              == before.count(cost)
                + if cost is :block(_) {
                  stub.node.children[..index].sum(below => below.count(cost))
                } else {
                  0
                }
          }
        }

        // allow(may-not-terminate): each call is one level lower.
        @add_up(:stored(outline.child(index)), edit tally)
      }
    }
    :cached(node) => {
      tally.cached += 1
      tally.levels.push(node.level)
      if node.link is some(link) { tally.blocks.push(link.block) } else { tally.dirty += 1 }
      @add_up_row(node, edit tally)
    }
  }
}

pub fn Cache.add_up_row(edit self, node: Node, edit tally: Tally) {
  claim @node_count == old @node_count
    and @dirty_count == old @dirty_count
    and @store.space == old @store.space
    and if @is_trusted() { (old self).is_trusted() }
  claim if succeeds and @is_trusted() and node.is_whole() {
    every cost: Cost {
      tally.count(cost) == (old tally).count(cost) + node.row().count(cost)
    }
  }

  for child in node.children {
    // allow(may-not-terminate): each call is one level lower.
    @add_up(child, edit tally)
  }
}

// Gives up a whole subtree that's about to be removed. If this fails, it has given up nothing.
pub fn Cache.discard(edit self, child: Child) {
  claim @has_spent(old self, 0)
  claim if fails { @counts_same(old self) }
  claim if succeeds and @is_trusted() and child.is_whole() {
    every cost: Cost { @count(cost) == (old self).count(cost) - child.count(cost) }
  }

  var tally = Tally {}
  @add_up(child, edit tally)
  @check_complete(tally)
  @release(tally)
}

// The same for one whose outlines may be damaged. The blocks under those can only be told by not
// being in `rest`, which is all the rest of the tree. If that has a damaged outline too, they're
// stranded until it's abandoned in its turn.
pub fn Cache.abandon(edit self, child: Child, rest: Tally) {
  claim @has_spent(old self, 0)
  claim if fails { @counts_same(old self) }
  claim if succeeds and @is_trusted() and child.is_whole() and every cost: Cost {
    cost is not :block(_) or (old self).count(cost) == rest.count(cost) + child.count(cost)
  } {
    every cost: Cost { @count(cost) == (old self).count(cost) - child.count(cost) }
  }

  var tally = Tally {}
  @add_up(child, edit tally)
  @release(tally)
  if rest.unread.is_empty() { @keep_only(rest) }
}

// Frees every block that isn't in a tally of the whole tree, and counts its levels afresh.
fn Cache.keep_only(edit self, tree: Tally) {
  proved require tree.unread.is_empty()
  claim @has_spent(old self, 0)
  claim every cost: Cost {
    if cost is not :block(_) or (old self).count(cost) == tree.count(cost) {
      @count(cost) == (old self).count(cost)
    }
  }

  @level_sizes.fill(0)
  for level in tree.levels { @join_level(level) }
  @store.release_all_but(Set.of(tree.blocks))
  @abandoned = proof_only([])
}

fn Cache.release(edit self, tally: Tally) {
  claim @has_spent(old self, 0)
  claim every cost: Cost { @count(cost) == (old self).count(cost) - tally.count(cost) }

  @store.release_all(tally.blocks)
  @abandoned = proof_only(@abandoned + tally.unread)
  for level in tally.levels { @level_sizes[level] -= 1 }
  @node_count -= tally.cached
  @dirty_count -= tally.dirty
}
