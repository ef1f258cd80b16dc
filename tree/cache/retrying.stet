// Remembers the node that stopped a call, so that trying the call again writes nothing while that
// node stays damaged or unreadable. A retry could write for three reasons:
//
// - It would move a batch toward that node again, and write the nodes on the way. So no batch moves
//   until `check_obstacle` passes.
// - It would evict dirty nodes to make way for those that it reads. So clean ones go first, for as
//   long as `spares_dirty_nodes` says.
// - It would begin by evicting the dirty nodes that the failed call left over the cache's bound. So
//   a change or a checkpoint evicts those before it fails, in Index.evict_after_failure.

part of cache

// A node that's damaged, or else couldn't be read.
data Obstacle { stub: Stub, is_damaged: Bool }

data Obstacles {
  // It stopped the last read that failed, and no node has changed since.
  to_read: Obstacle? = none,
  to_batch: Obstacle? = none,  // It stopped a pour, a flush or reclaiming, and may still be there.
}

fn Cache.note_failed_read(edit self, stub: Stub, error: Error) {
  @obstacles.to_read = Obstacle { stub, is_damaged: error is :damaged(_) }
}

// A call that changes a node isn't just repeating the one that failed.
fn Cache.forget_failed_read(edit self) { @obstacles.to_read = none }

fn Cache.spares_dirty_nodes(self) -> Bool { @obstacles.to_read is not none }

// Call this as soon as a batch has failed to move. Either a read has just stopped it, or else a
// write has, and then there will be no retry.
pub fn Cache.note_stopped_batch(edit self) { @obstacles.to_batch = @obstacles.to_read }

// Call this before moving a batch. It fails for as long as the node that stopped the last one is in
// the tree, and damaged or unreadable.
pub fn Cache.check_obstacle(edit self, root: Node) {
  claim @has_only_read(old self)

  obstacle = @obstacles.to_batch else return
  block = Size(obstacle.stub.link.block)

  // A search reads many nodes, so a flash that often fails a read would seldom get through one.
  reads_again =
    not obstacle.is_damaged and (damage.is_intact(obstacle.stub, edit self) catch _ { false })
  if not reads_again and damage.find_damaged_node(root, block, edit self) is not none {
    fail Error.damaged(block)
  }

  @obstacles.to_batch = none
}
