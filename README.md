# asteroid_index
An ordered index from 64-bit keys to 64-bit values, for an asteroid survey that keeps its detections
on flash. It's a B-epsilon tree: inserts and range deletions wait in the buffers of interior nodes,
and a full buffer passes batches to its busiest children. Changed nodes go to fresh blocks, and a
crash recovers the last completed checkpoint.

## Using it
Add this folder to your project with `stet add PATH survey/asteroid_index`.

```stet
import survey/asteroid_index
import survey/asteroid_index/flash { Flash, Geometry }
import survey/asteroid_index/simulated_flash { Chip }

fn main() {
  var chip = Chip.new(Geometry { blocks: 256 })  // 32 MiB, in blocks of 128 KiB
  with Flash = edit chip {
    var index = asteroid_index.create()
    for key in 100..200 { index.insert(u64(key), 1) }
    index.delete_range(102, 198)  // Both ends are included.
    index.insert(150, 2)  // This is newer than the deletion, so it stays.
    index.checkpoint()
    index.insert(7, 3)  // This isn't in a checkpoint yet.
  }

  // Later, or after a crash.
  with Flash = edit chip {
    var recovered = asteroid_index.open()
    Console.print("{recovered.scan(0, 999).map(entry => entry.key)}")  // [100, 101, 150, 199]
  }
}
```

| Call | What it does |
|-|-|
| `create(options, bad_blocks, replace)`, `open(options)` | Makes an empty index, or recovers the last checkpoint. Use one index at a time on a chip. |
| `insert(key, value)` | Sets a key's value. |
| `delete_range(first, last)` | Deletes a span of keys, with one message. |
| `get(key)` | Returns a key's value, or none. |
| `scan(first, last, limit)` | Returns a span's entries in order. The limit is optional. |
| `each(first, last, visit)` | Visits them without holding them all in memory. |
| `checkpoint()` | Makes every change so far durable, and checks that no flipped bit would stop `open`. |
| `give_up(block)` | Drops a damaged node, and returns the `Span` of keys that it covered, or none. |
| `changes`, `durable_changes` | Count the changes so far, and those in the last checkpoint. After `open`, resume your feed from `changes`. |
| `bad_blocks()` | Returns the blocks that have been set aside, in rising order. |
| `stats()` | Reports bytes written, blocks erased, free blocks, replacements left and the cache's size. |

`Options` has `cache_nodes` (64, about 8 MiB), `checkpoint_every` (250,000 changes, or none to
checkpoint only when you ask) and `max_bad_blocks` (one in 50 of the chip's). A change that fails
wasn't made. tree/errors.stet lists the failures.

`Flash` is a port with NAND's rules, so you can provide your own. `Chip` simulates one, and can
count erases, flip bits, have bad blocks and lose power in the middle of a write. demo/main.stet
shows a night with a cloud and a power cut:

    stet build demo/main.stet -o tmp/demo && tmp/demo

## Starting afresh
`create` fails with `already_exists` if the chip has an index. For a new season, or when `open`
fails because a node is damaged, pass `replace: true`:

```stet
with Flash = edit chip {
  var index = create(replace: true)
  expect index.changes == 0 and index.scan(0, u64.max_value()).is_empty()
}
```

The old entries are gone for good, and all their space comes back, even on a full chip. However
large the old index was, that erases three blocks, or five if there's a list of bad ones. The old
bytes aren't wiped. Don't use the old `Index` again. On a chip with no index, it's a plain `create`.

- **If it fails, or the power does,** the chip has the old index's last checkpoint or the new empty
  one, so you can just call it again. Nodes under a damaged outline can't be found, so it writes
  to blocks that are blank or have an earlier record, and only risks those nodes if it runs out.
- **The old index's bad blocks stay set aside,** along with any on the maker's list that you give.
  If the saved list is damaged, it fails with `damaged(block)`, and if any page of that block can't
  be read, with `flash_fault`. To go ahead without that list, give a maker's list with that block
  and all the bad ones that you know of.
- **The new index has to fit beside the old one** at first, and so do its replacements. Even a full
  chip has room, unless the maker's list takes all but three of the spare blocks. That's `worn_out`.

## Bad blocks
When an erase or a program fails because its block is bad, have your provider `fail BadBlock {}`,
from the `flash` module, and not `Fault {}`. The index sets that block aside and does the write
elsewhere, and your call carries on. Give `create` the maker's list, if you have one:

```stet
var chip = Chip.new(Geometry { blocks: 256 })
chip.make_unreadable(7)  // The maker knows of this one.
chip.make_bad(2, after_writes: 1, tear: :half_done)  // This one erases, and then fails.

with Flash = edit chip {
  var index = create(Options { max_bad_blocks: 8 }, bad_blocks: [7])
  index.insert(1, 10)
  index.checkpoint()

  index = open(Options { max_bad_blocks: 8 })
  expect index.bad_blocks() == [2, 7] and index.stats().replacements_left == 6
}
```

- **Replacements.** `max_bad_blocks`, less the blocks already set aside, are held back, so even a
  full flash survives that many. The option isn't saved, so give it to `open` too. If the flash is
  too full, fewer are held, as `replacements_left` shows. `free_blocks` leaves them out, along with
  two blocks for the list of bad ones.
- **The saved list.** Each checkpoint saves the list, and a listed block is never written again. A
  crash may forget those found since, which are then found again. Once there's a list, each
  checkpoint erases one more block to write it. It survives a flipped bit. Worse may stop `open`.
- **Blocks that can't be read** don't stop `open` if they're on the saved list, or `create` if
  they're on the maker's. Any other is a `flash_fault`, since it might hold a newer checkpoint. So
  to tell whether such a chip is blank, try `create` and catch `already_exists`.
- **A node that can't be read** fails each call that needs it with `flash_fault`. Trying again
  doesn't wear the flash, and once it reads, the index carries on with nothing lost.
- **`worn_out`** means that a block went bad with no replacement left. `stats` and `bad_blocks`
  still work, and other calls fail with `must_reopen`. The last checkpoint is safe. To carry on,
  open it with a larger `max_bad_blocks`, and resume your feed from `changes`. If that shows no
  replacements left, the flash has no room for any. `create` also fails this way if the maker's
  list leaves under 8 good blocks.

**The list has to fit in one block,** twice over. That's (block size − page size − 16) / 8 bad
blocks: 16,126 with the default geometry, and 46 with four pages of 128 bytes. A larger
`max_bad_blocks` counts as that many, and a longer maker's list fails with `worn_out`.

## Carrying on after `damaged`
A call that needs a damaged node fails with `damaged(block)`. So does any checkpoint, periodic or
not, that such a node would keep from opening. That loses nothing, and trying it again doesn't wear
the flash. Don't reopen, which would lose the changes since the last checkpoint. Give up the block,
and make the call again, whether it's a checkpoint, a change or a query:

```stet
// Adds to `lost` each span that has to be fed again.
fn checkpoint_past_damage(edit index: Index, edit lost: List<Span>) {
  loop {
    index.checkpoint() catch :damaged(block) {
      if give_up_named(edit index, block) is some(span) { lost.push(span) }
      continue
    }

    return
  }
}

// `give_up` may itself name another node, which has to go first.
fn give_up_named(edit index: Index, block: Size) -> Span? {
  // allow(may-not-terminate): it names a node above this one, or one that stops a checkpoint.
  index.give_up(block) catch :damaged(other) { give_up_named(edit index, other) }
}
```

`give_up` drops the node and everything below it. From the span's `first` key to its `last`, the
changes that were waiting above the node are kept, and every other key is absent, so feed the span
again from your catalog. It returns none, and changes nothing, if the block has no damaged node.

It counts in `changes`, so allow for that when you resume a feed. It's durable with the next
checkpoint, and a crash before then brings back the damage. The index keeps no list of the spans, so
note each one before your next change. On a full flash it may need a checkpoint, as a deletion may.
If that fails as `damaged`, give up the block that it names first.

## Limits
- **Some damage after the last checkpoint stops `open`,** and then there's no index to call
  `give_up` on. That's one flipped bit in the root, or in the outline of any other interior node,
  which is its list of children, deletions and chunks, or all of it if it isn't packed. So is one in
  each copy of the list of bad blocks. You can start afresh with `replace`. A checkpoint finds any
  such damage that came before it, and names the node or writes the root, list and record afresh. So
  make one before you shut down, even with nothing new.
- **A badly spoiled record may pass for a torn write.** A checkpoint survives one flipped bit in
  each copy of its record that was written whole. With two or more in every such copy, `open` may
  give any earlier checkpoint whose record is left, even a replaced index's, and only `changes`
  shows it. If none is left, it fails with `no_index`.
- **A plain `create` writes over an index whose records it can't read,** because they're all
  spoiled, or in unreadable blocks on the maker's list.
- **A hidden record may come back.** If `create`, with or without `replace`, can read none of the
  old records, and one reads well later, it may win over the new index. That takes a maker's list no
  longer than the one that the old index started with.
- **One unreadable block can cost the whole index.** Unless it's on the saved list, `open` fails
  without naming it, even if it's unused. In an open index, its node can't be given up, so changes
  that need it can't be saved. If it's an interior node's, no checkpoint succeeds.
- **`give_up` can drop far more than was damaged.** One flipped bit in a buffer just under the root
  costs everything below it, which can be half the index.
- **On a full flash, a crash while you give up several nodes may leave an index that won't open.**
  To free blocks for them, a checkpoint that fails as `damaged` may still replace the last one,
  which is nearly always past opening already. See NOTES.md.
- **Nothing stops you from using an old `Index`.** After another `open` or `create` on its chip, its
  calls still succeed, and can destroy or undo what the newer one saved.
- **A nearly full flash wears fast.** Each deletion by key may write a leaf or more, even with a
  fifth of the blocks free. Deleting 4 million entries from a full 4,096 blocks writes 156 GB, and
  deleting one and inserting another there erases about four blocks.
- **The smallest blocks save no wear.** With blocks of 512 bytes, or of 1 KiB and a small cache, a
  scattered insert can write a leaf's worth or more, up to 2,855 bytes with a cache of 1.
- **A cache of thousands of nodes is slow.** With 4 KiB blocks, 8 million inserts take 139 s with
  32,768 nodes, against 3.6 s with 64, and lookups with 8,192 take about 20 times as long.

## Speed and wear
    stet build test/survey.stet -o tmp/survey && tmp/survey

That keeps five nights of two million scattered detections in one index, with lookups, discarded
spans, reopenings and scans. On one core with AVX-512, it takes about 0.9 s and 250 MB, nearly all
of which is the simulated chip. It writes 51 bytes an insert. bench/unusual.stet times other loads.

    stet build test/night.stet -o tmp/night && tmp/night

That indexes two million scattered detections with the default options, discards 100 spans on the
way, checks the recovered index against a plain list, and replaces it:

| | 2 million | 50 million |
|-|-:|-:|
| Time to index | 0.1 s | 6 s |
| Bytes written for each insert | 27 | 75 |
| The same for a half-full leaf per insert | 65,536 | 65,536 |
| Most nodes in memory | 49 | 69 |
| A scattered lookup | 1.2 µs | 3.3 µs |

- New changes collect in up to two thirds of the cache, and then go down the tree in one pass. That
  needs a cache of 7 nodes or more, and free blocks for the worst case. On a flash that's more than
  about a third full, the batches shrink, until the root flushes one small batch at a time. The
  five nights would then take over twice as long, and write about two thirds more.
- A node is one erase block. Its entries are packed in chunks of 128, in as few bits as their spread
  allows. The values above are row numbers, and random ones would take half as much again.
- A query reads only a node's outline and the chunks that it needs, until that node is busy enough
  to cache.
- **A checkpoint reads the outline of every interior node,** even with nothing new to save. That's
  usually a page each, and at most a block. For the two indexes above it's about 35 and 760 of
  them, or 8 µs and 0.25 ms on the simulated chip. With nothing new, it also reads the root, the
  record's page and any list's block, and writes nothing unless one of them is spoiled.
- Scans remember the deleted spans that they've passed, so the index can be worked through as a
  queue. Taking the first of two million entries and deleting it, 30,000 times, takes under 0.1 s.
  test/queue.stet times that, and other such loads.
- Free blocks are used in turn, and a checkpoint's record goes in its root's block, or with its list
  of bad blocks, so no fixed block wears out first. Nodes that never change aren't moved, and `open`
  reads one page of every block.

## What's proved, and what's tested
The proofs are about calls that return or fail, so they don't rule out a panic. Nor do they say that
a call succeeds, which is only tested. The proofs about an index's entries say nothing once a write
has failed with `flash_fault` or `worn_out`. They also take two things on trust:
- Bytes that are read from a node's block, and pass their checksum, are that node's. That depends on
  the flash, and on the index passing a node's bytes to the write unchanged, which is only tested.
- The record that `open` finds is the last checkpoint's. A record that's badly spoiled can make that
  false, and so can an old one in a block that couldn't be read during `create`. See Limits.

A *record* is the page that completes a checkpoint, and says where its root is. New changes collect
in memory, in the *inbox*, and a *pour* sends them all down the tree. The main claims are in
asteroid_index.stet, and tree/meaning.stet defines their terms.

Proved:
- **It's a sorted map.** A new index is empty. An insert sets its key, and a range deletion removes
  the keys that are in its span then, so it spares later inserts. Nothing else but `give_up` changes
  a value, and nor does a change that's refused or can't read a node. `get` returns a key's value,
  and `scan` just the entries in its span, in order, up to its limit. That covers the inbox, the
  vector sort and merge, pours, flushes, splits, joins, reclaiming, eviction and the spans that
  scans skip. `each` takes its entries from the same proved function as `scan`, but its own loop is
  only tested.
- **`create` makes an empty checkpoint,** with both counts of changes at 0, even with `replace`.
  Without `replace`, it writes nothing if it can read a record in any block. It does write over an
  index whose records are all spoiled, or in unreadable blocks on the maker's list.
- **`give_up` loses only keys in the span that it returns.** Each of those is as it was or absent,
  so no old value comes back. It counts as one change, and if it fails or returns none, no value has
  changed. That it picks the right node, that the span is no wider than that node's, and that the
  changes above it are kept, are only tested.
- **A node's bytes decode to the same node,** packed or plain, whole or a chunk at a time. That
  leaves out its hint that there are deletions below it, which affects only when space comes back.
- **A checkpoint saves what the index holds,** and if `open` succeeds, it gives those values back.
  Any other call on the index, and a checkpoint that fails, leaves the last checkpoint alone, or
  makes one of the index as that call found it. A record reads back as it was written, and `open`
  takes the one with the highest number. What a crash leaves on the chip, and that `changes` is
  recovered and matches `durable_changes`, are only tested.
- **Checkpoints come when they should.** No insert or deletion leaves more than `checkpoint_every`
  changes waiting for one, though `give_up` may. With that turned off, only a call of `checkpoint`
  makes one.
- **A failed write is never hidden.** If an erase or a program fails, either its block is bad, and
  is set aside while the write is done elsewhere, or that call fails, and so does every later one on
  that index but `stats` and `bad_blocks`.
- **A write only fails for a `Fault`, or for a bad block with no replacement left.** Going round a
  bad block changes no value, and takes none of the free blocks.
- **A block that's set aside stays so, and that index never erases or programs it again.** Each
  checkpoint saves the whole list of them with its record, even those that it finds itself, and that
  index doesn't write over the list before its next record. That they're still set aside after
  `open` or `replace` is only tested.
- **`open` fails if it can't read a page that may have a record,** unless that block is on the saved
  list of bad ones.
- **An index never erases or programs its last checkpoint's blocks,** after `open` too, until a new
  record has been written. It keeps no other blocks for that checkpoint, except any that `give_up`
  couldn't find (see NOTES.md). After a write fails for good, that index writes nothing more. `open`
  writes nothing. That `replace` spares the old index's blocks is only tested.
- **An eviction or a checkpoint always has a free block for each node that it writes.** A flush, a
  reclaiming step and the merges after a pour each keep to their budget. A pour's own budget isn't
  proved.
- **The cache is within `cache_nodes` after every call that succeeds,** and after a change or a
  checkpoint that fails, unless a write did. That counts the nodes that really are in memory, and
  the memory that the inbox has for entries, rounded down to whole nodes. It leaves out the inbox's
  deletions, the spans that scans remember, and how large a node is.

Only tested:
- A crash recovers exactly the last completed checkpoint. Tests tear every write of several runs in
  four ways, with plain nodes and with packed ones at every level, and recover from each.
- So it does whichever blocks go bad, even if a record lands whole in one. `open` then sets aside
  the blocks on that checkpoint's list, and protects the list. `create` sets aside the maker's.
- `replace` finds the old checkpoint's blocks and leaves them alone until its own record is durable,
  keeps the old bad blocks, gives all the space back, and erases at most six blocks. `open` then
  gives the new index, even if one of its records is spoiled, or old ones that couldn't be read can
  be again. Those don't win after a plain `create` either. Any pages of a listed block may be
  unreadable.
- The right number of replacements is held back, the list always has a block and fits it, and a
  flipped bit in it is harmless. With replacements left, a chip with bad blocks accepts and refuses
  the same changes as a healthy one.
- A pour never needs more blocks than were kept for it, even into a tree whose every node is full.
  That needs the count of nodes at each level to be right, which is also only tested. So is
  its having enough left after `give_up` has used some, for a node that stopped it.
- No node outgrows its limits, a call holds only a few nodes beyond the cache's bound, and `each`
  holds only about a path's worth of entries.
- A full flash refuses only inserts, and deleted spans give their space back, even narrow ones.
- A flipped bit is harmless or reported, and a record survives one in each of its whole copies.
- A checkpoint that succeeds can be opened, whichever bits had flipped before it.
- Once the nodes that failures name have been given up, a checkpoint succeeds, and saves every
  change since the damage. The blocks under those nodes come back.
- The wear, including that of an insert which has to reclaim space and of retries past a damaged or
  unreadable node, and that `bytes_written` and `blocks_erased` equal the chip's own counts, with
  bad blocks too.
- The time that it takes to work through a queue.
- An index in the first format still opens.

Checked at run time:
- Each outline's, chunk's and list's checksum as it's read, a node's level, the order of the keys
  that are read, and that a recovered tree uses no block twice and leaves one free. These fail as
  `damaged`.
- That a node fits its block, that a pour leaves a block for the root, and any index or sum that the
  compiler couldn't prove safe. These panic, and the last checkpoint is still there to open.
