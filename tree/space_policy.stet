// Budgets the blocks for making room in the root, and for giving up a damaged node. Work only
// starts if the flash has blocks for all that it may dirty, so a write never runs out of space, and
// a checkpoint always fits.

import ./node { Limits }

pub data Supply {
  levels: Size,
  spare_blocks: Int,
  pending_free_blocks: Size,  // The next checkpoint frees these.
  has_deletions: Bool,
  must_grow: Bool,  // The next flush would add a level.
}

pub type Step = flush | reclaim | checkpoint | refuse

// The most nodes that reclaiming a deletion can dirty. It visits two at each level, and if it
// merges one that's k levels above the leaves, it may merge k more along the seam. A flush follows
// just one path, and so dirties fewer.
pub fn step_budget(levels: Size) -> Int {
  claim if levels > 0 { result == 2 + 2 * path_budget(levels - 1) }

  2 * levels + (levels - 1) * (levels - 2)
}

// The most that one path down from a node at this level can dirty, with the merges along it.
pub spec fn path_budget(level: Int) -> Int {
  opaque

  claim result >= 0 and if level >= 0 { 2 * result == level * (level + 1) }

  if level <= 0 { 0 } else { level + path_budget(level - 1) }
}

pub fn next_step(supply: Supply) -> Step {
  claim if result is :flush and supply.levels > 0 {
    supply.spare_blocks >= 3 + step_budget(supply.levels)
  }

  claim if result is :reclaim { supply.spare_blocks >= step_budget(supply.levels) }

  // A flush may add two nodes, and has to leave more than reclaiming needs, so this allows for an
  // extra level. With nothing over, each deletion that's reclaimed would take a checkpoint.
  if supply.spare_blocks >= 2 + step_budget(supply.levels + Int(supply.must_grow) + 1) {
    :flush
  } else if supply.has_deletions and supply.spare_blocks >= step_budget(supply.levels) {
    :reclaim
  } else if supply.pending_free_blocks > 0 {
    :checkpoint
  } else {
    :refuse
  }
}

// The most blocks that pouring this many messages can take, whatever their keys, with those that
// reclaiming would need after it. `level_sizes` counts the nodes from the leaves to the root.
pub fn pour_budget(messages: Size, level_sizes: [Size], limits: Limits) -> Size {
  // On the way down: a node's buffer fitted before, so all of its batches but the last come out of
  // what it was given, and a busiest child's batch has at least an even share of a full buffer. A
  // deletion counts once for each child that it reaches, and the root keeps a slot free.
  least_batch = limits.messages / limits.children
  var touched = List.filled(level_sizes.size, 1), arriving = messages + 1
  for level in reverse 1..level_sizes.size {
    batches = touched[level] + (arriving + touched[level] * limits.children) / least_batch
    touched[level - 1] = min(batches, level_sizes[level - 1])
    arriving += touched[level] * (limits.messages + limits.children)
  }

  // On the way up: each node that's touched may split once, and again for what it gains.
  half_fanout = limits.children.ceil_div(2)
  var added = touched[0] + arriving / limits.messages, blocks = touched[0] + added
  for count in touched[1..] {
    added = count + added.ceil_div(half_fanout)
    blocks += count + added
  }

  var levels = level_sizes.size
  while added > 0 {
    added = if added < limits.children { 0 } else { added / half_fanout }
    blocks += 1 + added
    levels += 1
  }

  blocks + step_budget(levels)
}

// Pours leave this many blocks for merging the nodes that they thin, and for `give_up`.
// A flash that has hardly more holds about as much as a default cache, and gains little from them.
pub const pour_headroom = 64

// Returns up to `wanted` messages that are sure to have room to be poured, or 0 if that's no more
// than the root could hold anyway.
pub fn pour_capacity(wanted: Size, spare_blocks: Int, level_sizes: [Size], limits: Limits) -> Size {
  var messages = wanted
  while messages > limits.messages {
    if pour_budget(messages, level_sizes, limits) + pour_headroom <= spare_blocks {
      return messages
    }

    messages = messages * 3 / 4
  }

  0
}

// Giving up a node dirties the path to it, and may put an empty subtree in its place. That's at
// most one node at each level.
pub fn give_up_budget(levels: Size) -> Size { levels }

// The blocks that a give-up can draw on.
pub data Leeway {
  levels: Size,
  spare_blocks: Int,
  pending_free_blocks: Size,  // The next checkpoint frees these.
  kept_for_pour: Size?,       // This is the budget of the inbox's pour, if one is planned.
}

// The spare blocks, less the reserve. That's kept for the inbox's pour, or else for giving up a
// damaged outline. No checkpoint succeeds until that's gone, so it shouldn't have to wait for one.
pub fn Leeway.unreserved_blocks(self) -> Int {
  @spare_blocks - (@kept_for_pour else give_up_budget(@levels))
}

pub fn Leeway.fits_beside_reserve(self) -> Bool { @unreserved_blocks() >= give_up_budget(@levels) }

pub fn Leeway.fits_using_reserve(self) -> Bool { @spare_blocks >= give_up_budget(@levels) }

// Whether a give-up would leave too few blocks for another, and a checkpoint would free some.
pub fn Leeway.wants_checkpoint(self) -> Bool {
  @spare_blocks - give_up_budget(@levels) < give_up_budget(@levels) and @pending_free_blocks > 0
}

// Whether no node at all can be given up until a new record has freed some blocks.
pub fn Leeway.needs_record(self) -> Bool { not @fits_using_reserve() and @pending_free_blocks > 0 }

// An empty subtree keeps its blocks, so none is made near to those that a pour or a deletion needs.
pub fn Leeway.affords_empty_subtree(self) -> Bool {
  if @kept_for_pour is not none { return @unreserved_blocks() >= pour_headroom / 2 }
  left_after_checkpoint = @spare_blocks + @pending_free_blocks - give_up_budget(@levels)
  @fits_beside_reserve() and left_after_checkpoint >= step_budget(@levels)
}
