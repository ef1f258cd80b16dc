# asteroid_index
This package keeps an asteroid survey's detections on flash, as an ordered index from 64-bit keys to
64-bit values. It writes changes in large batches, so it wears the flash very little. One call
discards a whole span of keys, such as an exposure that cloud has spoiled. A *checkpoint* saves
every change so far, and after a crash you get back the last one.

## Indexing a night
Make a program, and add this package to it, where PATH is this folder:

    stet new night tool empty
    cd night
    stet add PATH survey/asteroid_index

Put this in src/main.stet, and run it with `stet run src/main.stet`.

```stet
import survey/asteroid_index { create, open }
import survey/asteroid_index/flash { Flash, Geometry }
import survey/asteroid_index/simulated_flash { Chip }

// The exposure is in the key's top half, so that each exposure is one span of keys.
fn key(exposure: Int, spot: Int) -> u64 { (u64(exposure) << 32) | u64(spot) }

fn main() {
  var chip = Chip.new(Geometry { blocks: 256 })  // This simulates 32 MiB of flash.
  with Flash = edit chip {
    var index = create()
    for row in 0..300_000 { index.insert(key(row / 1000, row % 1000), u64(row)) }
    index.delete_range(key(7, 0), key(7, 999))  // Cloud spoiled exposure 7.
    index.insert(key(7, 5), 300_000)            // This is newer than the deletion, so it stays.
    index.checkpoint()
    index.insert(key(7, 6), 300_001)  // This isn't in a checkpoint, so a crash loses it.
  }

  // This is how to recover, after a crash or a restart.
  with Flash = edit chip {
    var index = open()
    rows = index.scan(key(6, 999), key(8, 0)).map(entry => entry.value)
    Console.print("{rows} after {index.changes} changes")
  }
}
```

It prints `[6999, 300000, 8000] after 300002 changes`.

`Flash` is a port with the rules of NAND flash, which is erased in *blocks* and programmed in
smaller *pages*. Provide your own for real hardware. `Chip` simulates one, and can also count
erases, flip bits, have bad blocks and lose power, as it does in demo/main.stet.

| Call | What it does |
|-|-|
| `create(options, bad_blocks, replace)` | Makes an empty index. Each argument is optional, and is explained below. |
| `open(options)` | Recovers the last checkpoint. |
| `insert(key, value)`, `get(key)` | Sets or returns a key's value. |
| `delete_range(first, last)` | Deletes a span of keys, including both ends. |
| `scan(first, last, limit)` | Returns a span's entries in order. The limit is optional. |
| `each(first, last, visit)` | Visits them without holding them all in memory. |
| `checkpoint()` | Saves every change so far. |
| `changes`, `durable_changes` | Count the changes so far, and those in the last checkpoint. After `open`, resume your feed from `changes`. |
| `give_up(block)`, `bad_blocks()` | Drop a damaged part of the index, and list the bad blocks. See "When the flash fails". |
| `stats()` | Reports the wear, the free blocks and the memory in use. |

`Options` has three fields, and isn't saved, so give it to `open` too. `cache_nodes` is how many
blocks' worth of the index stay in memory, which is 64, or about 8 MiB. `checkpoint_every` is how
many changes bring a checkpoint by themselves, which is 250,000, or you can set none.
`max_bad_blocks` is how many bad blocks to allow for, which is one in 50.

A change that fails wasn't made. tree/errors.stet explains each failure.

## How it works
The index is a B-epsilon tree, with each *node* in a block of its own. The *leaves* hold the
entries. The *interior* nodes above them, up to the *root*, have *buffers* where changes wait, and a
full buffer passes a batch to its busiest child. New changes first collect in memory, and a *pour*
then sends them all down the tree in one pass.

A large node packs its entries in *chunks* of 128. The rest of it is its *outline*, which lists its
children, deletions and chunks. A small node is all outline. A query reads only the outlines and
chunks that it needs, until a node is busy enough to cache.

A changed node is written to a free block, and those are used in turn. A checkpoint ends by writing
a *record*, which is a page that says, in two copies, where the root is. `open` looks at one page of
every block, and takes the record with the highest number.

## When the flash fails
### A block goes bad
If an erase or a program fails because its block is bad, have your provider `fail BadBlock {}`, and
not `Fault {}`. The index sets that block aside and writes elsewhere, and your call carries on. If
the chip's maker lists some bad blocks, give `create` that *maker's list*:

```stet
var index = create(Options { max_bad_blocks: 8 }, bad_blocks: [7])
```

Once there are bad blocks, each checkpoint erases one more block, to write a *saved list* of them. A
crash may forget those found since, which are then found again.

A free block is held back as a *replacement* for each that may yet go bad, or fewer if the flash is
too full. `stats` counts them in `replacements_left`, and not in `free_blocks`. With none left, a
bad block fails the call with `worn_out`, and later ones with `must_reopen`. The last checkpoint is
safe, so open it with a larger `max_bad_blocks`. If that gives no replacements, the flash has no
room for any.

### A read fails
Each call that needs that node fails with `flash_fault`. Trying again doesn't wear the flash, and
once the node reads, the index carries on with nothing lost.

### A node is damaged
A call that needs a damaged node fails with `damaged(block)`, and so does a checkpoint that the node
would keep from opening. Don't reopen, which would lose the changes since the last checkpoint. Give
up the block, and make the call again:

```stet
// Adds to `lost` each span that has to be fed again.
fn checkpoint_past_damage(edit index: Index, edit lost: List<Span>) {
  loop {
    index.checkpoint() catch :damaged(block) {
      if give_up_named(edit index, block) is some(span) { lost.push(span) }
      continue
    }

    return
  }
}

// `give_up` may itself name another node, which has to go first.
fn give_up_named(edit index: Index, block: Size) -> Span? {
  // allow(may-not-terminate): it names a node above this one, or one that stops a checkpoint.
  index.give_up(block) catch :damaged(other) { give_up_named(edit index, other) }
}
```

`give_up` drops the node and everything below it, and returns the `Span` of keys that it covered, or
none if the block has no damaged node. Only the changes that were waiting above the node are left in
that span, so feed it again from your catalog. The index keeps no list of these spans, so note each
one before your next change. A give-up counts in `changes`, and a crash before the next checkpoint
brings back the damage.

### Starting afresh
`create` fails with `already_exists` if the chip has an index. For a new season, or if `open` fails
on a damaged node, call `create(replace: true)`. The old entries are gone for good, though their
bytes aren't wiped, and all their space comes back. That erases three blocks, or five with a saved
list. If it fails, the chip has the old checkpoint or the new empty one, so you can call it again.

The old bad blocks stay set aside, so it fails if their saved list is damaged or can't be read. To
go ahead without that list, give a maker's list with its block and all the bad ones that you know
of.

## Limits
- **Some damage after the last checkpoint stops `open`,** and then you can only start afresh. That's
  one flipped bit in the root or in any interior outline, or one in each of the saved list's two
  copies. A checkpoint finds such damage, and names the node or writes the root, list and record
  afresh. So make one before you shut down, even with nothing new.
- **A badly spoiled record may pass for a write that a crash cut short.** That takes two or more
  flipped bits in each copy that was written whole. `open` may then give any earlier checkpoint
  whose record is left, even a replaced index's, and only `changes` shows it. If none is left, it
  fails with `no_index`.
- **A plain `create` writes over an index whose records it can't read,** because they're all
  spoiled, or in unreadable blocks on the maker's list.
- **Such a record may come back.** If `create`, with or without `replace`, can read none of the old
  records, and one reads well later, it may win over the new index. That takes a maker's list no
  longer than the one that the old index started with.
- **One unreadable block can cost the whole index.** Unless it's on the saved list, `open` fails
  with `flash_fault` and doesn't name it, even if it's unused. So does `create`, unless it's on
  either list. In an open index, its node can't be given up, so changes that need it can't be saved.
  If it's an interior node's, no checkpoint succeeds.
- **`give_up` can drop far more than was damaged.** One flipped bit in a buffer just under the root
  costs everything below it, which can be half the index.
- **On a full flash, a crash while you give up several nodes may leave an index that won't open.**
  To free blocks for them, a checkpoint that fails as `damaged` may still write a record that can't
  be opened. The checkpoint that it replaces is nearly always past opening already.
- **Nothing stops you from using an old `Index`.** After another `open` or `create` on its chip, its
  calls still succeed, and can destroy or undo what the newer one saved.
- **`create` needs 8 good blocks,** and `replace` needs 4 beside the old index, or it fails with
  `worn_out`. Even a full chip has those, unless the maker's list takes them. If an old outline is
  damaged and too few blocks are blank or have an earlier record, `replace` may write over the nodes
  under that outline.
- **The saved list has to fit in one block,** which holds (block size − page size − 16) / 8 bad
  blocks. That's 16,126 with the default geometry, and 46 with four pages of 128 bytes. A larger
  `max_bad_blocks` counts as that many, and a longer maker's list fails with `worn_out`.
- **A fuller flash takes smaller batches.** Pours shrink once it's about a third full, and a cache
  of under 7 nodes has none. Without them, the five nights below take over twice as long, and write
  about two thirds more.
- **A nearly full flash wears fast.** Each deletion by key may write a leaf or more, even with a
  fifth of the blocks free. Deleting 4 million entries from a full 4,096 blocks writes 156 GB, and
  deleting one and inserting another there erases about four blocks.
- **The smallest blocks save no wear.** With blocks of 512 bytes, or of 1 KiB and a small cache, a
  scattered insert can write a leaf's worth or more, up to 2,855 bytes with a cache of 1.
- **A cache of thousands of nodes is slow.** With 4 KiB blocks, 8 million inserts take 139 s with
  32,768 nodes, against 3.6 s with 64, and lookups with 8,192 take about 20 times as long.

## What's proved, and what's only tested
The proofs don't rule out a panic, and don't say that a call succeeds. Those about entries say
nothing once a write has failed for good. They also take two things on trust. One is that a node's
bytes reach the flash unchanged, and are still that node's if they pass their checksum. The other is
that the record which `open` finds is the last checkpoint's, which the limits above can make false.
The main claims are in asteroid_index.stet.

These are proved:
- **It's a sorted map.** A new index is empty, an insert sets its key, and a range deletion removes
  just the keys that are in its span then. Nothing else but `give_up` changes a value, and nor does
  a change that fails. `get` and `scan` report those values exactly. The loop in `each` is only
  tested.
- **`give_up` loses only keys in the span that it returns,** and brings back no old value. If it
  fails or returns none, no value has changed. That it picks the right node and span, and keeps the
  changes above it, is only tested.
- **A checkpoint saves what the index holds,** and if `open` succeeds, it gives those values back.
  Any other call, and a checkpoint that fails, leaves the last checkpoint alone or makes one of the
  index as it found it. `durable_changes` then counts that one, unless the call is `give_up` or
  fails as `damaged`. That `open` recovers `changes` is only tested.
- **Checkpoints come when they should.** No insert or deletion leaves more than `checkpoint_every`
  changes waiting. With that turned off, only `checkpoint` makes one.
- **An index never erases or programs its last checkpoint's blocks** until it has written a new
  record. It keeps no others for that checkpoint, except any that `give_up` couldn't find.
- **`open` writes nothing, and takes the record with the highest number.** It fails if it can't read
  a page that may have one, unless that block is on the saved list.
- **`create` makes an empty checkpoint,** with both counts at 0. Without `replace`, it writes
  nothing if it can read a record in any block.
- **A node's contents and a record decode as they were encoded.** That leaves out a node's hint of
  deletions below it, which affects only when space comes back.
- **A failed write is never hidden.** A bad block with a replacement left is set aside, which
  changes no value and takes no free block. Any other failed write fails its call and every later
  one but `stats` and `bad_blocks`, and the index writes nothing more.
- **An index never writes to a block that it has set aside.** Each checkpoint saves the whole list
  of them, and the index leaves that list alone until its next record.
- **There's always a free block for each node that leaves the cache or goes in a checkpoint.**
  Passing a batch down, carrying out a deletion and merging nodes each keep to a budget of blocks.
- **The cache is within `cache_nodes` after each call that succeeds,** and after a change or a
  checkpoint that fails, unless a write did. That counts the nodes in memory, and the new entries in
  whole nodes' worth. It leaves out new deletions, what scans remember, and how large a node is.

These are only tested:
- A crash recovers exactly the last completed checkpoint and its saved list, whichever blocks go
  bad. The tests cut short every write of several runs in four ways, and recover from each.
- A checkpoint that succeeds can be opened, whichever bits had flipped before it. A bit that flips
  later is harmless or reported.
- Once the named nodes have been given up, a checkpoint saves every change since the damage, and the
  blocks under them come back.
- `replace` spares the old checkpoint until its own is durable, and does all else that "Starting
  afresh" says. Within the limits above, no old record wins over a new index.
- The maker's list is set aside, the right number of replacements is held back, and while there are
  any, a chip with bad blocks accepts the same changes as a healthy one.
- A full flash refuses only inserts, and deleted spans give their space back.
- A pour keeps to its budget of blocks, no node outgrows its limits, and a call holds only a few
  nodes beyond the cache's bound.
- The wear is low, retrying past a damaged or unreadable node adds none, and `stats` agrees with the
  chip's own counts.
- The index is quick to work through as a queue, and one that the first version wrote still opens.

These are checked as the program runs:
- A read fails as `damaged` if a checksum, a node's level or the order of keys is wrong, and so does
  `open` if the tree uses a block twice or leaves none free.
- The program panics if a node doesn't fit its block, a pour leaves no block for the root, or an
  index or a sum that wasn't proved safe is out of range. The last checkpoint is still there to
  open.

## Speed and wear
This indexes two million scattered detections with the default options, discards 100 spans, and
checks the recovered index against a plain list. It takes another count as its argument.

    stet build test/night.stet -o tmp/night && tmp/night

| On the simulated chip | 2 million | 50 million |
|-|-:|-:|
| Time to index | 0.1 s | 6 s |
| Bytes written for each insert, where half a leaf is 65,536 | 27 | 75 |
| Most nodes in memory | 49 | 69 |
| A scattered lookup | 1.2 µs | 3.3 µs |
| A checkpoint with nothing new, which reads every interior outline | 8 µs | 0.25 ms |

Those values are row numbers, and random ones would take half as many bytes again. Three more
programs are built in the same way. test/survey.stet keeps five such nights in one index, in about
0.9 s and at 51 bytes an insert. test/queue.stet takes the first of two million entries and deletes
it, 30,000 times, in under 0.1 s. bench/unusual.stet times other loads.
