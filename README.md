# asteroid_index
An ordered index from 64-bit keys to 64-bit values, for an asteroid survey that keeps its detections
on flash. It's a B-epsilon tree: inserts and range deletions wait in the buffers of interior nodes,
and a full buffer passes batches to its busiest children. Changed nodes go to fresh blocks, and a
crash recovers the last completed checkpoint.

## Using it
Add this folder to your project with `stet add PATH survey/asteroid_index`.

```stet
import survey/asteroid_index
import survey/asteroid_index/flash { Flash, Geometry }
import survey/asteroid_index/simulated_flash { Chip }

fn main() {
  var chip = Chip.new(Geometry { blocks: 256 })  // 32 MiB, in blocks of 128 KiB
  with Flash = edit chip {
    var index = asteroid_index.create()
    for key in 100..200 { index.insert(u64(key), 1) }
    index.delete_range(102, 198)  // Both ends are included.
    index.insert(150, 2)  // This is newer than the deletion, so it stays.
    index.checkpoint()
    index.insert(7, 3)  // This isn't in a checkpoint yet.
  }

  // Later, or after a crash.
  with Flash = edit chip {
    var recovered = asteroid_index.open()
    Console.print("{recovered.scan(0, 999).map(entry => entry.key)}")  // [100, 101, 150, 199]
  }
}
```

| Call | What it does |
|-|-|
| `create(options)`, `open(options)` | Makes an empty index, or recovers the last checkpoint. Use one index at a time on a chip. |
| `insert(key, value)` | Sets a key's value. |
| `delete_range(first, last)` | Deletes a span of keys, with one message. |
| `get(key)` | Returns a key's value, or none. |
| `scan(first, last, limit)` | Returns a span's entries in order. The limit is optional. |
| `each(first, last, visit)` | Visits them without holding them all in memory. |
| `checkpoint()` | Makes every change so far durable. |
| `changes`, `durable_changes` | Count the changes so far, and those in the last checkpoint. After `open`, resume your feed from `changes`. |
| `stats()` | Reports bytes written, blocks erased, free blocks and the cache's size. |

`Options` has `cache_nodes` (64, about 8 MiB) and `checkpoint_every` (250,000 changes, or none to
checkpoint only when you ask). A change that fails wasn't made. tree/errors.stet lists the failures.

`Flash` is a port with NAND's rules, so you can provide your own. `Chip` simulates one, and can
count erases, flip bits and lose power in the middle of a write. demo/main.stet shows a night with
a cloud and a power cut:

    stet build demo/main.stet -o tmp/demo && tmp/demo

## Speed and wear
    stet build test/survey.stet -o tmp/survey && tmp/survey

That keeps five nights of two million scattered detections in one index, with lookups, discarded
spans, reopenings and scans. On one core with AVX-512, it takes about 0.9 s and 250 MB, nearly all
of which is the simulated chip. It writes 49 bytes an insert. bench/unusual.stet times other loads.

    stet build test/night.stet -o tmp/night && tmp/night

That indexes two million scattered detections with the default options, discards 100 spans on the
way, and checks the recovered index against a plain list:

| | 2 million | 50 million |
|-|-:|-:|
| Time to index | 0.1 s | 6 s |
| Bytes written for each insert | 27 | 73 |
| The same for a half-full leaf per insert | 65,536 | 65,536 |
| Most nodes in memory | 49 | 64 |
| A scattered lookup | 1.2 µs | 3.3 µs |

- New changes collect in up to two thirds of the cache, and then go down the tree in one pass. That
  needs a cache of 7 nodes or more, and free blocks for the worst case. On a flash that's more than
  about a third full, the batches shrink, until the root flushes one small batch at a time. The
  five nights would then take over twice as long, and write about two thirds more.
- A node is one erase block. Its entries are packed in chunks of 128, in as few bits as their spread
  allows. The values above are row numbers, and random ones would take half as much again.
- A query reads only a node's outline and the chunks that it needs, until that node is busy enough
  to cache.
- Free blocks are used in turn, and a checkpoint's record goes in its root's block, so no fixed
  block wears out first. Nodes that never change aren't moved, and `open` reads one page of every
  block.

## What's proved, and what's tested
Proved:
- A buffer's deletions cover exactly the keys that were deleted there, as batches are merged in and
  spans are taken out. If its entries are in order, taking a span out loses nothing else, invents
  nothing and keeps the order, and a lookup in that buffer gives what it holds.
- The index never erases or programs a block that's marked as the last checkpoint's, and those marks
  are lifted only after the write of a new record has succeeded. That the marks match the tree is
  only tested.
- After a write fails, that index writes nothing more. `open` writes nothing.

Only tested:
- A range deletion hides the older entries and spares the newer ones, both as a batch is merged into
  a buffer and in the inbox, where new changes collect. Merged entries stay in order.
- Lookups and scans of the whole tree agree with a sorted map, through flushes, splits, merges,
  evictions and restarts.
- A crash recovers exactly the last completed checkpoint. A test tears every write of several runs
  in four ways, and recovers from each.
- Packed entries read back as they were written, and an index in the first format still opens.
- A pass down the tree never needs more blocks than were kept for it.
- The cache's bound, the wear, and that `bytes_written` equals the chip's own count.
- A full flash refuses only inserts, deleted spans give their space back, and a flipped bit is
  harmless or reported.

Checked at run time: the checksum of each outline and chunk as it's read, a node's level, the order
of the keys that are read, and any index or sum that the compiler couldn't prove safe.
