# Reviews

## 2027-01-07, of commit 2662302
I called the package from a project of its own. Geometry and options are the defaults unless given,
and K(n) is n × 0x9E3779B97F4A7C15, modulo 2^64.

- 25,000 random runs against a sorted map mixed six block sizes, 8 to 1,100 blocks, caches of 1 to
  300 nodes, full flashes, power cuts, bad blocks, failed reads, flipped bits (singly and in
  bursts), `give_up`, reopening with other options, and `replace`. None gave a wrong answer,
  panicked, got stuck or refused a deletion.
- I timed about 25 loads, with blocks of 512 bytes to 2 GiB, up to a million blocks, and up to 19
  million entries. Only bug 2 was slow.
- I tried the gaps that README.md and NOTES.md name, with a provider that wraps `Chip` and fails
  chosen reads.

### Bugs
**1. After a plain `create`, `open` can silently give an older index in place of the new one.**
- Input: on 64 blocks, insert keys 0 to 9, each with value 1 and a checkpoint after it. The last
  record is in block 11. Make that block bad (`tear: :not_begun`), and erase the whole chip by hand.
  While reads of block 11 fail, as with `Aging.unreadable` in the tests, call
  `create(bad_blocks: [11])`, insert 500 → 50 and checkpoint. Let block 11 read again, and `open`.
- Right: just 500 → 50, with `changes` at 1 and `bad_blocks()` as [11]. That's the last completed
  checkpoint (SPEC.md, and rules 3, 7 and 12). The same steps with `replace: true` give that.
- Seen: `open` succeeds with the old keys 0 to 9, `changes` at 10 and no bad blocks. The new
  checkpoint is lost, and nothing fails. While the block was unreadable, `open` gave the new index.

**2. Taking the first entry and deleting it, over and over, takes minutes.**
- Input: on 1,024 blocks, insert K(n) → n for n below 2,000,000, and checkpoint. Then 30,000 times,
  call `scan(0, u64.max_value(), limit: 1)` and `delete_range(key, key)` for the key that it
  returns.
- Right: a second or so, as for working through a queue in any sorted map. The same loop takes 19 ms
  if each scan starts just after the last key.
- Seen: the right answers, in 250 s. The time is quadratic: 0.9 s for 2,000, 3.8 s for 4,000 and
  15 s for 8,000. For those 8,000, a limit of 10,000 is faster than a limit of 1, at 5.7 s. Draining
  an index of only 100,000 takes 168 s, against 66 ms.

**3. `replace` fails on a block that's on the maker's list, if only part of it can't be read.**
- Input: on 64 blocks, `create(bad_blocks: [7])`, insert 1 → 10 and checkpoint, which puts the list
  and the record in block 4. From then on, fail each read that touches that block's first page, as
  one worn page would. `open` fails with `flash_fault`. Call
  `create(bad_blocks: [7, 4], replace: true)`.
- Right: a new, empty index. README.md says that blocks which can't be read don't stop `create` if
  they're on the maker's list, and that naming the list's block lets `replace` go ahead. It does
  succeed if all of block 4 is unreadable.
- Seen: `flash_fault`, so the chip can be neither opened nor replaced.

### For the owner to decide
README.md or NOTES.md allows each of these, or names the gap. I saw each one, and each can hurt.

1. **Should one unreadable block cost the whole index?** On 256 blocks, save keys 0 to 99,999. If
   block 200, which has never been used, stops reading, `open` fails with `flash_fault`, and doesn't
   name it. `open` takes no list, so the only way on is `replace`, which drops every entry. If a
   leaf's block (3) stops reading in an open index, `give_up(3)` and a checkpoint that needs that
   leaf both fail with `flash_fault`, so the new changes can't be saved either. That follows rule
   14, but it's how real NAND reports a page that it can't correct.
2. **Should a spoiled record be able to undo more than one checkpoint?** README.md says that `open`
   "may give the checkpoint before", but that one's record is soon erased. On 64 blocks, save
   1 → 10, then K(1) to K(50,000). Reopen with `cache_nodes: 2`, and overwrite those keys 240,000
   times with no checkpoint. Flip two bits in each copy of the last record.
   - `open` fails with `no_index`, and a plain `create` then writes over the index.
   - If `create(bad_blocks: [2], replace: true)` came just after saving 1 → 10, `open` succeeds with
     the replaced index, and `get(1)` is 10. So one spoiled record is enough to break rule 15.
3. **Should a plain `create` go ahead when a listed block can't be read?** On 64 blocks, save
   1 → 10. While blocks 1 and 2, which have both records, fail their reads,
   `create(bad_blocks: [1, 2])` succeeds, and the old index is lost. Rule 16 has no such exception.
4. **May a replaced index's hidden record win?** On 64 blocks, with 60, 61 and 62 unreadable and
   listed, create with `replace` and save 1 → 10. With just its records' blocks, 2 and 4, unreadable
   and listed, replace it and save 5 → 50. Once those read again, `open` fails with `damaged(3)`,
   and the new index is out of reach. This is NOTES.md's fourth open question.
5. **Should one or two flipped bits stop `open` for good?** One in the root does, and so does one in
   each copy of the list of bad blocks. Every leaf is intact, but no call can get its entries back.
6. **Is the wear on a full flash acceptable?** Fill 4,096 blocks with scattered keys, and then keep
   deleting one entry and inserting another. Each pair erases about four blocks and writes about 200
   KB, against 62 bytes an insert while it filled. Over half of the inserts are still refused.

## 2027-01-07, of commit 019f369
The code is the same as above, so that review's bugs and questions still stand. I looked elsewhere,
again from a project of its own. The defaults and K(n) are as above.

- 3,700 random runs against a plain model used page sizes such as 129, 255 and 528, up to 4,000
  blocks, and damage to anything from none of the blocks to all of them, with changes waiting. Each
  gave up what it was told of, and reopened. None gave a wrong answer, panicked or got stuck.
- 3,000 chips that the code of b9d2263 or 9b889ca wrote, up to a full flash, all opened with the
  right entries, took more changes, and could be replaced.
- I refilled chips after deleting everything, with other spacings and orders of keys. With the
  default geometry, an entry never took more than 33 bytes. I copied one index into another on a
  second chip from inside `each`, and ran sliding windows of up to 60 million detections.
- I changed only `cache_nodes`, the block size or how full the flash was, and compared time and wear.

### Bugs
Neither gives a wrong answer or loses data, and neither showed with the default geometry.

**1. With small blocks, a larger cache turns seconds into minutes.**
- Input: blocks of 4 KiB (`page_size: 256, pages_per_block: 16`).
  - On 65,536 blocks, insert K(n) → n for n below 8,000,000, and checkpoint, with
    `cache_nodes: 32_768`, which is 128 MiB.
  - On 32,768 blocks, do the same for n below 3,000,000, with `cache_nodes: 8192`, which is 32 MiB.
    Then `get` 3,000,000 of those keys, picked at random.
- Right: about as fast as with the default cache of 64, which takes 3.6 s for the first load's
  inserts and 11 s for the second's lookups. NOTES.md allows "seconds" for evictions, and only with
  tens of thousands of nodes cached.
- Seen: 139 s and 213 s. Inserts are slow even if the cache never fills: 16,000,000 on 131,072
  blocks take 72 s with `cache_nodes: 100_000`, of which 26,135 are used, against 6.6 s with 64.

**2. With the smallest blocks, scattered inserts write more than a leaf each.**
- Input: on 131,072 blocks of 512 bytes (`page_size: 128, pages_per_block: 4`, which README.md
  mentions), insert K(n) → n for n below 500,000, and checkpoint.
- Right: far fewer bytes than a leaf for each insert (SPEC.md, and rule 6, which has no exception
  for any geometry or cache). A full leaf here is 384 bytes, and README.md compares with half a
  block, which is 256.
- Seen: 258 bytes an insert with the default cache. With `cache_nodes: 4` it's 1,712 bytes and five
  erases, and with 1 it's 2,855. Blocks of 1 KiB (`page_size: 256`) take 640 bytes with a cache of
  4, and 1,346 with 1. At 4 KiB, even a cache of 1 writes only 577.

### For the owner to decide
README.md or NOTES.md allows each of these, or names the gap. I saw each one, and each can hurt.

1. **Should a checkpoint succeed if it can't be opened?** On 1,024 blocks, save keys 0 to 499,999,
   and reopen. Flip bit 200 of block 23, which is in an interior node's outline. Insert the next
   million keys, and checkpoint. Every call succeeds, and `durable_changes` is 1,500,000. Then `open`
   fails with `damaged(23)`, so all of it is lost, with no warning while `give_up` could have helped.
   Question 5 above is about the root and the list, but any interior node will do.
2. **Should retrying past an unreadable leaf wear the flash?** On 1,024 blocks, save K(n) for n below
   500,000, reopen, and `make_unreadable(14)`. Go on inserting. From n = 750,000, each insert fails
   with `flash_fault`, and erases 61 blocks. A feed that carries on for 1,000 more erases 61,000.
   With a flipped bit there instead, they erase none. Rule 8 only covers `damaged`.
3. **Should an old `Index` be able to destroy a newer one?** README.md says not to use it, but
   nothing stops that. On 64 blocks, save 1 → 10. Keep that `Index`, `create(replace: true)`, and
   save 5 → 50 in the new one. One insert and checkpoint on the old one both succeed, and `open` then
   fails with `damaged(3)`. After four, `open` silently gives the replaced index, with 1 → 10. And
   if two are opened on one chip, and each saves a key, both succeed and only the second is kept.
4. **Should deleting entries wear a flash more than filling it did?** Fill 4,096 blocks with K(n)
   until it's `full`, which takes 19,631,112, and delete the first 4,000,000 by key. That erases 1.9
   million blocks and writes 156 GB, in 104 s, and frees one block. With 15,000,000 in it, the same
   deletions erase 6,744, in 2.7 s. Unlike in question 6 above, it takes no inserts, and the flash
   needn't be full. On 1,024 blocks with 4,500,000 entries, 213 are free, and yet a million such
   deletions erase 150,368. With 4,000,000 entries, they erase 1,758.
5. **Should one flipped bit in a buffer cost half the index?** On 1,024 blocks, save K(n) for n below
   2,000,000, flip bit 16,000 of block 6, and reopen. A scan fails with `damaged(6)`, and `give_up(6)`
   leaves 1,051,399 entries. The bit is in one chunk of 128 waiting entries. That node's outline,
   and every node under it, are intact.
