// An ordered index from 64-bit keys to 64-bit values, which writes little to its flash.
//
// It's a B-epsilon tree. Inserts and range deletions wait in the buffers of interior nodes, and
// move down in batches, so that hundreds of changes share each write of a node.
//
// This file has the public calls and their claims. The parts in index/ have the steps that they
// take.

pub module

part index/calls, index/giving_up, index/inbox_size, index/making_room, index/scanning
part index/starting

import ./flash { Flash }
import ./tree/bucket
import ./tree/cache { Cache }
import ./tree/checkpoint_search
import ./tree/damage
import ./tree/entries { Entries }
import ./tree/errors
import ./tree/flush
import ./tree/fresh_start
import ./tree/gaps { Gaps }
import ./tree/inbox { Inbox }
import ./tree/layout
import ./tree/messages { all_keys }
import ./tree/node { Limits, Node }
import ./tree/pour { pour }
import ./tree/query
import ./tree/reclaim
import ./tree/shape
import ./tree/space_policy { Leeway, Supply }
import ./tree/store { Store }

// With this, the claims of the store's two writing functions cover every erase and program.
claim never uses Flash except [Store.write, Store.commit, Flash.read, Flash.geometry]

pub type Entry = entries.Entry
pub type Error = errors.Error
pub type Span = messages.Span
pub type Positive = Size where it >= 1

pub data Options {
  // The most nodes that stay in memory between calls. A node is about the size of an erase block.
  // Up to two thirds of them hold new changes, so that those go down the tree in large batches.
  cache_nodes: Positive = 64,

  // Once this many changes aren't durable, the next insert or deletion begins with a checkpoint, or
  // sooner if the flash is short of space. With none, only a call of `checkpoint` makes one, so
  // that a group of changes survives whole or not at all.
  checkpoint_every: Positive? = 250_000,

  // Free blocks are held back to replace those that go bad, up to this many bad ones in all. With
  // none, it's one in 50 of the chip's blocks.
  max_bad_blocks: Size? = none,
}

// What an index has done since it was created or opened.
pub data Stats {
  // These two include the attempts on bad blocks.
  bytes_written: Size,  // This includes the padding of each node's last page.
  blocks_erased: Size,
  // This is how many will be free after the next checkpoint, less any that buffered changes fill.
  free_blocks: Size,
  nodes_read: Size,         // This includes those that were only read in part.
  cached_nodes: Size,       // This includes the memory that new changes take.
  peak_cached_nodes: Size,  // This includes what a call holds beyond the cache's limit.
  levels: Size,
  replacements_left: Size,  // These aren't in `free_blocks`.
}

// Every call has to have the same provider of Flash. An Index can't be copied, since two of them
// would write over each other's blocks.
pub unique type Index {
  options: Options,
  limits: Limits,
  cache: Cache,
  root: Node,    // This is never a leaf, so that it always has a buffer.
  inbox: Inbox,  // This is the newest part of the root's buffer.
  gaps: Gaps = Gaps.new(),

  // How many messages the inbox may hold, since the flash has room to pour them. With 0, it only
  // takes what fits in the root, which makes room by one small flush at a time.
  pour_capacity: Size = 0,

  // While `changes` is below this, an insert needs no checkpoint, eviction or flush before it.
  ready_until: Size = 0,

  // The number of inserts, range deletions and nodes given up since the index was created, and how
  // many of them the last checkpoint has. After a crash, that says where to resume their feed.
  pub readonly changes: Size = 0,
  pub readonly durable_changes: Size = 0,
}
  // The tree is valid, and the cache's counts and the blocks' marks are true of it.
  claim if @cache.is_trusted() { @root.is_sound() and @cache.matches(@root) }

  // Only the inbox can give a value to a key in a gap.
  claim if @cache.is_trusted() {
    every key: u64 {
      if @gaps.has(key) and @inbox.says(key) is :unknown { @root.value_of(key) is none }
    }
  }

  // There are always blocks for a checkpoint.
  claim @cache.can_checkpoint(@root)

  // If every change is said to be durable, the last checkpoint has them all.
  claim if @cache.is_trusted() { @cache.saved.is_sound() }
  claim @durable_changes <= @changes
  claim if @durable_changes == @changes {
    every key: u64 { @inbox.says(key) is :unknown }
  }
  claim if @cache.is_trusted() and @durable_changes == @changes {
    every key: u64 {
      @cache.saved.value_of(key) == @inbox.says(key).value(@root.value_of(key))
    }
  }

  // A call leaves the last checkpoint as it was, or else makes one of the index as the call found
  // it. Only then can its changes be said to be durable.
  claim every method { @keeps_checkpoint(old self) }

  // If it makes one, `durable_changes` counts them. The exception is the record that a checkpoint
  // may write as it fails as `damaged`, which `give_up` carries on from. Of the private methods
  // here, two are its steps, and `plan_inbox` can't fail.
  claim every method except [
    give_up,
    free_blocks_to_give_up,
    checkpoint_before_giving_up,
    plan_inbox,
  ] { fails :damaged(_) or @keeps_checkpoint_and_count(old self) }

  // With periodic checkpoints, no insert or deletion leaves more than a period's changes waiting
  // for one. Without, only `checkpoint` makes one, so that none can fall in the middle of a group
  // of changes.
  claim if @options.checkpoint_every is some(period) { @ready_until <= @durable_changes + period }
  claim every method except [give_up] {
    if @options.checkpoint_every is some(period) {
      @changes == old @changes or @changes <= @durable_changes + period
    }
  }
  claim every method except [checkpoint, check_outlines] {
    if @options.checkpoint_every is none {
      @durable_changes == old @durable_changes
        and (@cache.saved == old @cache.saved or not @is_trusted())
    }
  }
  claim every method { @durable_changes >= old @durable_changes }

  // No call succeeds during or after a failed write. The other claims say nothing once a write has
  // failed, so without this, `checkpoint` could hide one and call the changes durable.
  claim if @changes < @ready_until { not @cache.store.has_failed }
  claim every method {
    if succeeds { @cache.no_write_failed(old @cache) }
  }
  claim every pub method except [stats, bad_blocks] {
    if succeeds { not @cache.store.has_failed }
  }

  // The cache's bound. With `matches` above, the count is of the nodes that really are in memory.
  claim @inbox.is_within_memory() and @inbox.footprint < (@cache.inbox_nodes + 1) * @limits.messages
  claim if @changes < @ready_until {
    @cache.node_count + @cache.inbox_nodes <= @options.cache_nodes
  }
  claim every pub method {
    if succeeds { @is_within_cache() }
  }

  // A change or a checkpoint that fails keeps to it too, unless a write has failed.
  claim every pub method except [get, scan, each, stats, bad_blocks] {
    @is_within_cache() or not @is_trusted()
  }

  // Nothing but an insert, a deletion or `give_up` changes a value, even if it fails partway.
  claim every method except [insert, prepare_and_insert, delete_range, give_up] { @keeps(old self) }

// The value that an index gives a key. Its claims say how that changes, and that queries report it.
pub spec fn Index.value_of(self, key: u64) -> u64? { @inbox.says(key).value(@root.value_of(key)) }

// The value that the last checkpoint gives it.
pub spec fn Index.saved_value_of(self, key: u64) -> u64? { @cache.saved.value_of(key) }

pub spec fn Index.keeps_checkpoint(self, before: Index) -> Bool {
  if not @is_trusted() { return true }
  (@durable_changes == before.durable_changes and @cache.saved == before.cache.saved)
    or ((@durable_changes == before.changes or @durable_changes == before.durable_changes)
      and every key: u64 { @saved_value_of(key) == before.value_of(key) })
}

pub spec fn Index.keeps_checkpoint_and_count(self, before: Index) -> Bool {
  if not @is_trusted() { return true }
  (@durable_changes == before.durable_changes and @cache.saved == before.cache.saved)
    or (@durable_changes == before.changes
      and every key: u64 { @saved_value_of(key) == before.value_of(key) })
}

// No write has failed, and all that was read and passed its checksum was what had been written.
pub spec fn Index.is_trusted(self) -> Bool { @cache.is_trusted() }

pub spec fn Index.is_within_cache(self) -> Bool {
  @cache.node_count + @cache.inbox_nodes <= @options.cache_nodes
}

pub spec fn Index.keeps(self, before: Index) -> Bool {
  @changes == before.changes
    and if @is_trusted() {
      before.is_trusted() and every key: u64 { @value_of(key) == before.value_of(key) }
    }
}

// Whether the keys in a span now have this value, or none, and all the others are as they were.
pub spec fn Index.has_set(self, first: u64, last: u64, value: u64?, before: Index) -> Bool {
  if @is_trusted() {
    before.is_trusted() and every key: u64 {
      @value_of(key) == if first <= key <= last { value } else { before.value_of(key) }
    }
  } else {
    true
  }
}

// Whether each key is as it was, or else is in a span and is absent. So no old value has come back.
pub spec fn Index.has_lost_only(self, span: Span, before: Index) -> Bool {
  if not @is_trusted() { return true }
  before.is_trusted() and every key: u64 {
    @value_of(key) == before.value_of(key) or (span.has(key) and @value_of(key) is none)
  }
}

// Whether some entries are in order, and are all that an index has from `first` up to `end`.
pub spec fn Index.lists(self, entries: [Entry], first: Int, end: Int) -> Bool {
  (every j in 0..entries.size {
    every i in 0..j { entries[i].key < entries[j].key }
  })
    and every entry: Entry {
      entries.has(entry) == (first <= entry.key < end and @value_of(entry.key) == entry.value)
    }
}

// Makes an empty index, which is its first checkpoint. It writes over anything but an index with a
// record that it can read. With `replace` it takes that one's place too, but a crash leaves the old
// one whole until the new one is durable.
// `bad_blocks` is the maker's list of those to set aside from the start.
pub fn create(
  options: Options = Options {},
  bad_blocks: [Size] = [],
  replace: Bool = false,
) -> Index fails Error uses Flash {
  claim if succeeds { result.is_within_cache() }
  claim if succeeds {
    result.is_trusted() and every key: u64 { result.value_of(key) is none }
  }

  claim if succeeds { result.changes == 0 and result.durable_changes == 0 }
  claim if succeeds {
    every key: u64 { result.saved_value_of(key) is none }
  }

  // Without `replace`, it writes only if no page that it could read has a record.
  claim before Cache.checkpoint(_, _, _) {
    replace or (last checkpoint_search.find_last returned found and found.last is none)
  }

  claim never uses Flash except [Cache.checkpoint, Cache.trim, Flash.read, Flash.geometry]
  claim before Cache.trim(_, _, _) { Cache.checkpoint returned _ }

  (store, is_replacing) = fresh_start.new_store(bad_blocks, replace)
  var cache = Cache.new(store)
  leaf = cache.adopt(Node {})
  var root = cache.adopt(Node { level: 1, children: [:cached(leaf)] })
  prove root.is_sound() and every key: u64 { root.value_of(key) is none }
  reserve_replacements(options, root, edit cache)
  cache.checkpoint(edit root, 0)
  if is_replacing {
    // The old index may have left no room for some.
    reserve_replacements(options, root, edit cache)

    // A spoiled record may pass for a torn write, so the one before it mustn't be the old index's.
    cache.checkpoint(edit root, 0)
  }

  cache.trim(edit root, options.cache_nodes)
  Index.of(options, cache, root, 0)
}

// Recovers the last completed checkpoint. It writes nothing.
pub fn open(options: Options = Options {}) -> Index fails Error uses Flash {
  claim if succeeds { result.is_within_cache() }
  claim never uses Flash except [Flash.read, Flash.geometry]

  recover(options, Node.unknown())
}

// Sets a key's value, in place of any that it had. If this fails, the change wasn't made.
pub inline fn Index.insert(edit self, key: u64, value: u64) fails Error uses Flash {
  claim if succeeds {
    @has_set(key, key, value, old self) and @changes == old @changes + 1
  } else {
    @keeps(old self)
  }

  entry = Entry { key, value }
  if @changes < @ready_until and @inbox.try_insert(entry) {
    @changes += 1
  } else {
    @prepare_and_insert(entry)
  }
}

// Deletes the keys from `first` to `last`, both included. It takes one message, however many keys
// that is. If this fails, the change wasn't made.
pub fn Index.delete_range(edit self, first: u64, last: u64) fails Error uses Flash {
  claim if succeeds {
    @has_set(first, last, none, old self) and @changes == old @changes + 1
  } else {
    @keeps(old self)
  }

  @prepare_change(slots: 1) catch e {
    @evict_after_failure()
    fail e
  }

  if first <= last { @inbox.delete(Span { first, last }) }
  @changes += 1
}

// Drops the damaged node in a block, with all that's below it, and returns its span of keys.
// In that span, only the changes that were waiting above it are left. It returns none, and changes
// nothing, if the block has no damaged node of this index. If this fails, nothing was given up.
pub fn Index.give_up(edit self, block: Size) -> Span? fails Error uses Flash {
  claim if succeeds and result is some(span) {
    @has_lost_only(span, old self) and @changes == old @changes + 1
  } else {
    @keeps(old self)
  }

  @begin_call()
  var site = try damage.find_damaged_node(@root, block, edit @cache)

  // A periodic checkpoint has to wait, since this node may be what stops it.
  if not @leeway().fits_beside_reserve() {
    @free_blocks_to_give_up(block, site) catch e {
      @evict_after_failure()
      fail e
    }

    site = try damage.find_damaged_node(@root, block, edit @cache)
  }

  damage.check_outlines_readable(@root, edit @cache)
  span = damage.drop(edit @root, site, @vacancy(), edit @cache) catch e {
    @evict_after_failure()
    fail e
  }

  // This only fails if a write does, and then the drop can never become durable.
  @cache.trim(edit @root, @options.cache_nodes - @cache.inbox_nodes)
  @changes += 1
  span
}

// Makes every change so far durable. Buffered messages are flushed only if they don't fit. It reads
// the outline of every interior node, and fails as `damaged` if one of them would stop `open`.
pub fn Index.checkpoint(edit self) fails Error uses Flash {
  claim @ready_until == 0
  claim if succeeds { @durable_changes == @changes }
  claim if succeeds and @is_trusted() {
    every key: u64 { @saved_value_of(key) == @value_of(key) }
  }

  @begin_call()
  is_saved = @durable_changes == @changes and damage.has_intact_top(@root, edit @cache)
  if not is_saved {
    @empty_inbox() catch e {
      @evict_after_failure()
      fail e
    }
  }

  @check_outlines()
  if is_saved { return }

  @cache.checkpoint(edit @root, @changes)
  @durable_changes = @changes
  @plan_inbox()
}

// This edits the index only to update its cache.
pub fn Index.get(edit self, key: u64) -> u64? fails Error uses Flash {
  claim if succeeds and @is_trusted() { result == @value_of(key) }

  @begin_call()
  var answer = @inbox.answer(key)
  if answer is :unknown { answer = query.answer(edit @root, key, edit @cache) }
  @trim_cache()
  if answer is :found(value) { value } else { none }
}

// Returns the entries from `first` to `last`, both included, in the order of their keys. With a
// limit, it returns only that many of the first ones.
pub fn Index.scan(edit self, first: u64, last: u64, limit: Size? = none) -> List<Entry> fails Error
    uses Flash {
  // It has every entry in the range, or if it reached the limit, every one up to its last.
  claim if succeeds and limit is some(most) { result.size <= most }
  claim if succeeds and @is_trusted() {
    @lists(result, first, if result.size != limit { last + 1 } else { end_of(result, first) })
      and every entry in result { entry.key <= last }
  }

  @begin_call()
  var found = List<Entry>(), next = first, extra: Size = 0
  while next <= last and found.size != limit {
    invariant @keeps(old self)
      and @keeps_checkpoint_and_count(old self)
      and first <= next
      and found.size <= (limit else found.size)
    invariant if @is_trusted() {
      @lists(found, first, if found.size != limit { next } else { end_of(found, first) })
        and every entry in found { entry.key <= last }
    }

    left = if limit is some(most) { most - found.size } else { Size.largest() }
    (run, reached) = @first_run(Span { first: next, last }, max(left, extra))
    append_first(run, min(run.size(), left), edit found)
    if reached == last { break }
    next = reached + 1

    // While all that it finds has been deleted, it looks twice as far each time.
    extra = if run.size() == 0 { min(2 * extra + 1, @limits.messages) } else { 0 }
  }

  found
}

// The key after the last of some entries.
pub spec fn end_of(entries: [Entry], otherwise: Int) -> Int {
  if entries.last() is some(entry) { entry.key + 1 } else { otherwise }
}

// Visits the same entries as `scan`, but holds only about a leaf of them at a time. It stops if
// `visit` fails.
pub fn Index.each<E>(edit self, first: u64, last: u64, visit: fn(Entry) fails E) fails Error | E
    uses Flash {
  @begin_call()
  var next = first
  while next <= last {
    (run, reached) = @first_run(Span { first: next, last }, Size.largest())
    for index in 0..run.size() { visit(run.at(index)) }
    if reached == last { return }
    next = reached + 1
  }
}

pub fn Index.stats(self) -> Stats {
  Stats {
    bytes_written: @cache.store.bytes_written,
    blocks_erased: @cache.store.blocks_erased,
    free_blocks: @cache.spare_blocks() + @cache.store.space.pending_free_count,
    nodes_read: @cache.nodes_read,
    cached_nodes: @cache.node_count + @cache.inbox_nodes,
    peak_cached_nodes: @cache.peak_node_count,
    levels: @levels(),
    replacements_left: @cache.store.space.replacements,
  }
}

// Returns the blocks that have been set aside, in rising order.
pub fn Index.bad_blocks(self) -> List<Size> { @cache.store.space.bad_blocks() }

fn Index.levels(self) -> Size { Int(@root.level) + 1 }
