// Decides how to make room in the root. Work only starts if the flash has blocks for all that it
// may dirty, so a write never runs out of space, and a checkpoint always fits.

pub data Supply {
  levels: Size,
  spare_blocks: Int,
  retired_blocks: Size,  // The next checkpoint frees these.
  has_deletions: Bool,
}

pub type Step = flush | reclaim | checkpoint | refuse

// The most nodes that reclaiming a deletion can dirty. It visits two at each level, and if it
// merges one that's k levels above the leaves, it may merge k more along the seam. A flush follows
// just one path, and so dirties fewer.
pub fn step_budget(levels: Size) -> Int { 2 * levels + (levels - 1) * (levels - 2) }

pub fn next_step(supply: Supply) -> Step {
  // A flush may add two nodes and a level, and reclaiming has to stay possible after that.
  if supply.spare_blocks >= 2 + step_budget(supply.levels + 1) {
    :flush
  } else if supply.has_deletions and supply.spare_blocks >= step_budget(supply.levels) {
    :reclaim
  } else if supply.retired_blocks > 0 {
    :checkpoint
  } else {
    :refuse
  }
}
