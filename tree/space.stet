// Tracks which erase blocks may be written. Only the bad ones are saved, since a checkpoint's tree
// shows which blocks it uses.

pub type Use =
  | free
  | fresh       // Only the working tree uses it.
  | common      // The working tree and the last checkpoint both use it.
  | retired     // Only the last checkpoint uses it.
  | outgoing    // The last checkpoint of an index that's being replaced uses it.
  | bad         // It has been set aside for good.
  | new_list    // The next checkpoint's list of bad blocks is being written to it.
  | saved_list  // It has the last checkpoint's.

// The last checkpoint's list has to stay until the next one's is durable.
const list_blocks = 2

pub type Space {
  pub readonly blocks: List<Use>,
  pub readonly free_count: Size,              // This leaves out those that are held back.
  pub readonly pending_free_count: Size = 0,  // The next commit frees these, retired or outgoing.
  pub readonly bad_count: Size = 0,

  // How many free blocks are held back for those that go bad, and for the list of them. They're no
  // particular ones, so all the blocks still wear evenly.
  pub readonly replacements: Size = 0,
  held_for_lists: Size = 0,
  next: Size = 0,

  // Until the next commit, these are handed out first, if they're free.
  preferred: List<Size> = [],
}
  claim @next <= @blocks.size
  claim @free_count + @replacements + @held_for_lists == @blocks.count(use => use == :free)
  claim @pending_free_count == @blocks.count(use => use == :retired or use == :outgoing)
  claim @bad_count == @blocks.count(use => use == :bad)

  // A block that's set aside stays so, and only a commit lets go of the saved list, or of an
  // index that's being replaced.
  claim every method {
    every block: Int {
      if (old self).is_bad(block) { @is_bad(block) }
    }
  }
  claim every method except [commit] {
    every block: Int {
      if (old self).has_saved_list(block) { @has_saved_list(block) }
    }
  }
  claim every method except [commit] {
    every block: Int {
      if (old self).is_outgoing(block) { @is_outgoing(block) }
    }
  }

pub fn Space.new(block_count: Size) -> Space {
  claim every use in result.blocks { use == :free }
  claim result.blocks.size == block_count and result.free_count == block_count

  Space { blocks: List.filled(block_count, Use.free), free_count: block_count }
}

// Whether the last checkpoint needs a block.
pub spec fn Space.protects(self, block: Int) -> Bool {
  0 <= block < @blocks.size and @blocks[block] is :common | :retired
}

// Whether the working tree needs a block.
pub spec fn Space.holds_node(self, block: Int) -> Bool {
  0 <= block < @blocks.size and @blocks[block] is :fresh | :common
}

pub spec fn Space.is_bad(self, block: Int) -> Bool {
  0 <= block < @blocks.size and @blocks[block] is :bad
}

pub spec fn Space.has_saved_list(self, block: Int) -> Bool {
  0 <= block < @blocks.size and @blocks[block] is :saved_list
}

pub spec fn Space.is_outgoing(self, block: Int) -> Bool {
  0 <= block < @blocks.size and @blocks[block] is :outgoing
}

// Whether nothing needs a block, and it hasn't been set aside.
pub spec fn Space.is_free(self, block: Int) -> Bool {
  0 <= block < @blocks.size and @blocks[block] is :free
}

pub fn Space.bad_blocks(self) -> List<Size> {
  claim every block: Size { result.has(block) == @is_bad(block) }
  claim every at in 1..result.size { result[at - 1] < result[at] }

  var found = List<Size>()
  for block, use in @blocks {
    if use is :bad { found.push(block) }
  }

  found
}

// Sets aside blocks that are known to be bad, and notes which has the saved list of them, if any.
// Returns false if that leaves no room for the next list.
pub fn Space.exclude(edit self, bad_blocks: [Size], list_block: Size?) -> Bool {
  claim every block: Int {
    @protects(block) == (old self).protects(block)
      and @holds_node(block) == (old self).holds_node(block)
  }

  for block in bad_blocks { _ = @mark(block, :bad) }
  if @bad_count == 0 { return true }
  if list_block is some(block) and not @mark(block, :saved_list) { return false }
  needed = list_blocks - Int(list_block is not none)
  if @free_count < needed { return false }
  @held_for_lists += needed
  @free_count -= needed
  true
}

// Notes that a checkpoint which has just been recovered uses a block. Returns false if there's no
// such block, or it's already in use, or only held-back blocks are left. Allocation will go on from
// the last block that's noted.
pub fn Space.restore(edit self, block: Size) -> Bool {
  claim result == (block < old @blocks.size and old @blocks[block] == :free and old @free_count > 0)
  claim every other: Int {
    @protects(other) == ((result and other == block) or (old self).protects(other))
      and @holds_node(other) == ((result and other == block) or (old self).holds_node(other))
  }

  if not @mark(block, :common) { return false }
  @next = block + 1
  true
}

// Keeps the blocks of an index that's being replaced from being written until the next commit.
// Returns false if they don't fit beside those that are held back. Allocation will go on from the
// last of them.
pub fn Space.keep_outgoing(edit self, blocks: [Size]) -> Bool {
  claim if result {
    every block in blocks { not @is_free(block) }
  }

  claim @free_count + @pending_free_count == old @free_count + old @pending_free_count
  claim every block: Int {
    @protects(block) == (old self).protects(block)
      and @holds_node(block) == (old self).holds_node(block)
  }

  for block in blocks {
    if @blocks.get(block) != :free { continue }
    if not @mark(block, :outgoing) { return false }
    @next = block + 1
  }

  true
}

pub fn Space.prefer(edit self, take blocks: List<Size>) { @preferred = blocks }

fn Space.mark(edit self, block: Size, use: Use) -> Bool {
  proved require use is :common | :outgoing | :bad | :saved_list

  if @blocks.get(block) != :free or @free_count == 0 { return false }
  @blocks[block] = use
  @free_count -= 1
  if use is :bad { @bad_count += 1 }
  if use is :outgoing { @pending_free_count += 1 }
  true
}

// Holds back up to this many more replacements, out of at most `room` free blocks.
pub fn Space.hold_back(edit self, replacements: Int, room: Int) {
  require room <= @free_count
  claim @blocks == old @blocks and @free_count >= old @free_count - max(room, 0)

  // A replacement is no use unless the list can be saved.
  for_lists = if @held_for_lists > 0 { 0 } else { list_blocks }
  count = min(replacements, room - for_lists)
  if count <= 0 { return }
  @replacements += count
  @held_for_lists += for_lists
  @free_count -= count + for_lists
}

pub fn Space.allocate(edit self) -> Size {
  require @free_count > 0
  claim (old self).is_free(result)
  claim every block: Int {
    @protects(block) == (old self).protects(block)
      and @holds_node(block) == (block == result or (old self).holds_node(block))
  }

  block = @next_free()
  @blocks[block] = :fresh
  @free_count -= 1
  @next = block + 1
  block
}

pub fn Space.allocate_for_list(edit self) -> Size {
  require @held_for_lists > 0
  claim (old self).is_free(result) and @blocks[result] is :new_list
  claim every block: Int {
    block == result or @blocks.get(block) == (old @blocks).get(block)
  }

  block = @next_free()
  @blocks[block] = :new_list
  @held_for_lists -= 1
  @next = block + 1
  block
}

// The free blocks are handed out in turn, so that they wear evenly.
fn Space.next_free(self) -> Size {
  if @preferred.first_where(block => @blocks.get(block) == :free) is some(block) { return block }
  if @blocks[@next..].find(:free) is some(offset) { return @next + offset }
  @blocks.find(:free) else panic("a block is free if the count says so")
}

// Sets aside a block that went bad as it was written, and puts a replacement in its place. Returns
// false if there's none left.
pub fn Space.set_aside(edit self, block: Size) -> Bool {
  require @blocks[block] is :fresh | :new_list

  was = replace(edit @blocks[block], :bad)
  @bad_count += 1
  if @replacements == 0 { return false }
  @replacements -= 1
  if was is :fresh { @free_count += 1 } else { @held_for_lists += 1 }
  true
}

// Notes that the working tree is done with a block.
pub fn Space.release(edit self, block: Size) {
  require @blocks[block] is :fresh | :common
  claim every other: Int {
    @protects(other) == (old self).protects(other)
      and @holds_node(other) == (other != block and (old self).holds_node(other))
  }

  if @blocks[block] == :fresh {
    @blocks[block] = :free
    @free_count += 1
  } else {
    @blocks[block] = :retired
    @pending_free_count += 1
  }
}

// Notes that the working tree has become the last checkpoint.
pub fn Space.commit(edit self) {
  claim @free_count == old @free_count + old @pending_free_count
  claim every block: Int {
    @protects(block) == (old self).holds_node(block)
      and @holds_node(block) == (old self).holds_node(block)
  }

  @held_for_lists += @blocks.count(use => use == :saved_list)
  @blocks = @blocks.map(use => after_checkpoint(use))
  @free_count += @pending_free_count
  @pending_free_count = 0
  @preferred = []
}

table after_checkpoint(use: Use) -> Use {
  :fresh or :common                => :common
  :free or :retired or :saved_list => :free
  :outgoing                        => :free
  :new_list                        => :saved_list
  :bad                             => :bad
}
