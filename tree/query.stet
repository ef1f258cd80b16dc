// Answers queries from a subtree, with the messages that are still on their way down.

import ./cache { Cache, load }
import ./messages { Answer }
import ./node { Node }

// The highest message about a key is the newest, so the search stops there.
pub fn answer(edit node: Node, key: u64, edit cache: Cache) -> Answer {
  own = node.messages.answer(key)
  if own is not :unknown or node.is_leaf() { return own }
  index = node.child_index(key)
  answer(edit load(edit node.children[index], edit cache), key, edit cache)
}
