// A night on a chip of the default geometry, some of whose first leaves are to be damaged.

import ../../asteroid_index { Entry, create }
import ./feeds { detection, observe }
import ./saved_tree { Saved, saved_nodes }

// Saves the first 300,000 detections, and returns the nodes in some blocks.
pub fn save_evening(blocks: [Size]) -> List<Saved> {
  var index = create()
  observe(edit index, 300_000)
  index.checkpoint()
  saved_nodes().filter(node => blocks.has(node.block))
}

// The detections below `count` in the order of their keys, less those that some nodes held.
pub fn survivors(count: Size, lost: [Saved]) -> List<Entry> {
  List.filled_by(count, detection)
    .filter(entry => entry.value >= 300_000 or lost.all(node => node.spares(entry.key)))
    .sorted_by(entry => entry.key)
}
