# Notes

## Open questions about the spec
None.

## Rules that must always hold
These suppose that I use only the `Index` that was last created or opened on a chip.

1. Every lookup and scan gives what a plain sorted map would, after the same changes. Giving up a
   node is a change, and never brings back a deleted or overwritten value.
2. A range deletion hides all that I inserted there before it, and nothing that I insert after it.
3. After a crash at any point, I get back exactly the last completed checkpoint. One has completed
   once its record is on the flash, even if the power fails before the call returns. There's one
   exception. On a full flash, giving up many damaged outlines can take more blocks than are spare,
   and only a new record frees any. So a checkpoint that fails as `damaged` there may still write
   one that can't be opened, and a crash before the next good checkpoint then loses the index.
4. The last checkpoint's space isn't erased or written until another checkpoint is durable, even by
   `replace`, as far as that space can be found. Nothing says where the nodes under a damaged
   outline are, so `replace` takes blocks that are blank or have an older record, and only if those
   run out, others that may hold such a node. If the maker's list leaves under four good blocks
   beside the old index, it fails with `worn_out`.
5. The cache stays within its bound, however large the index grows, and after a refused change too.
6. With blocks of 4 KiB or more, and a flash that isn't nearly full, scattered inserts write far
   fewer bytes than a leaf each would. The count that I'm told is always true.
7. A full or damaged flash gives me a failure, and never a wrong answer. There are two exceptions,
   and rules 3, 12 and 13 have them too. A record with two or more flipped bits in every copy that
   was written whole may pass for a torn write, and a hidden record may win as rule 15 says.
8. Once I've given up the damaged nodes that I'm told of, a checkpoint succeeds if it can read what
   it needs, and saves every change accepted since the damage happened. While a node stays damaged
   or unreadable, retrying a call that it stopped doesn't wear the flash.
9. I never lose an entry to a damaged node without being told a span that holds its key.
10. One flipped bit never makes `open` give an older checkpoint in place of one with a whole copy of
    its record.
11. While there's a replacement left, a block going bad fails no call and loses no change.
12. A block that's set aside is never erased or programmed again, nor after reopening, once a
    checkpoint has saved it. A checkpoint saves them all, even those that it finds itself. So
    `replace` fails if the saved list is damaged or can't be read, unless I put its block on the
    maker's list. Then my list takes the place of the lost one.
13. Whichever blocks go bad, and whenever the power fails, I get back exactly the last completed
    checkpoint. A record that lands whole counts, even if its block went bad at that write.
14. `open` never passes over a block that it can't read, unless that's on the saved list.
15. Once an index has been replaced, none of its entries ever appears again, with two exceptions,
    since six erases can't remove every old record.
    - Every record of the new index is spoiled or erased. `replace` writes two if it finds an old
      one, but the earlier is soon erased, and then one spoiled record is enough.
    - No old record could be read during `create`, with or without `replace`, one reads well later,
      and the maker's list was no longer than the list that the old index started with.
16. Without `replace`, `create` never harms an index, unless its records are all spoiled, or in
    listed blocks that can't be read. After it, an older record can only win where it could after
    `replace`.
17. If a checkpoint succeeds, or `durable_changes` rises, no bit that had flipped before that call
    stops `open` from giving that checkpoint.

## Other rules that a user would notice
- A detection is a 64-bit key and a 64-bit value, such as its row in a catalog. The survey lays out
  its keys so that an exposure is one span of them.
- Only a failed erase or program gets a block set aside. A failed read never does, and nor does it
  let `give_up` drop a node.
- `create` holds back as many replacements as it can, as `open` does. Neither adds any later, when
  deletions free some space.
- `open` leaves the least with which deletions and checkpoints always work: 4 blocks for a tree of
  2 levels, 14 for 4 and 22 for 5. So even a chip that was filled with no replacements gets some.
  Until space comes back, each deletion there may take a checkpoint.
- `bad_blocks()` lists the block that caused `worn_out`. No checkpoint can save it, so it's found
  again after reopening.
- The two blocks for the saved list are only held back if there's a replacement or a bad block.
- `create` also passes over a block that it can't read if an index on the chip has it on its saved
  list.
- If the saved list is damaged and some block can't be read, `open` fails with `flash_fault`.
- A range whose first key is above its last is empty. Deleting it still counts as a change.
- A call may hold a few nodes beyond `cache_nodes`, at most the square of the tree's levels. While
  it reclaims space, the cache counts as at least three nodes a level. The extra ones are evicted
  before it returns, even if it's a change or a checkpoint that fails. After a query that fails, the
  next call evicts them.
- Scans remember up to about 1,024 spans that they found to be all deleted. Those take some 20 KB,
  which isn't counted in `cache_nodes`.
- New changes count against `cache_nodes`, and in `cached_nodes`, by the memory that they take.
- An eviction looks at every cached node, and a pour empties the cache. With thousands of nodes
  cached, a load of seconds can take minutes.
- A query may write, since it can evict a changed node. A checkpoint may flush, so it can fail on a
  damaged leaf too. That loses no change.
- A checkpoint judges an outline by what's on the flash, even if its node is cached or a deletion
  hides it. It fails with `flash_fault` if it can't read one, or with nothing new, the root, the
  record or the list.
- A checkpoint with nothing new writes its record afresh once neither copy is perfect.
- `free_blocks` doesn't allow for the blocks that changes still in memory will fill.
- Damage is reported by the first call that reads it. `open` reads the root, and only the outlines
  of the other interior nodes. It also reports a tree that leaves no block for another checkpoint.
- Once a damaged or unreadable node has stopped a batch, no batch moves until that node is given up
  or reads well again. Until then, a call that needs one moved fails as it did.
- Such nodes are found one at a time, and each may cost the writes of one unfinished pour. If one
  only stopped a merge after a pour, the retry goes on without that merge, and so may write.
- `give_up` judges a block by what's on the flash, even if its node is cached. It returns none for a
  block under a damaged outline, since it's that outline which calls fail on. It reads the outline
  of every interior node.
- `give_up` may fail as `damaged`, naming another node to go first. That's a damaged node above it,
  or one that stops a pour when dozens of give-ups have left only the blocks that the pour needs. On
  a full flash, a damaged outline also goes before a leaf, once under two blocks a level are spare.
- `give_up` returns none for the root's block, since the root is always in memory. The next
  checkpoint writes it afresh. Until then `open` would fail.
- A node that's given up leaves an empty one in its place. If blocks are short, a neighbor takes its
  span instead.
- The blocks under a damaged outline come back when it's given up. If another interior outline is
  damaged too, they're stranded until that's given up as well.
- A record that a crash left just one bit short of a whole copy counts as written.
- The first version's indexes open, but that version reports a packed node as damaged.
- A chip with a saved list mustn't go back to an earlier version, which would write over the list
  and the last checkpoint's record.
- A periodic checkpoint is made just before a change, and doesn't include it. One also comes early
  if the flash is short of space. With periodic checkpoints off, that change fails with
  `needs_checkpoint` instead, and may do so again after one.
- A deleted span's space comes back when its deletion reaches the leaves, or when space is short.
  While the flash is full, each deletion may write a leaf.
- Inserts leave some blocks free so that deletions and checkpoints always fit: 10 for a tree of 2
  levels, 24 for 4 and 34 for 5. A tree whose root is about to split counts as a level taller.
- Leaves are seldom full, so allow 40 bytes for an entry of 16. A leaf that deletions leave under
  half full is merged with a neighbor if they fit. Packing saves writes and not blocks, and just how
  many entries fit depends on how they arrived.
- After `worn_out`, or a write that fails for another reason than a bad block, every call but
  `stats` and `bad_blocks` fails with `must_reopen`. After a failed read, the index carries on.
- Without `replace`, `create` refuses a chip that has an index, and writes over anything else. A
  record that it can read counts even in a block on the maker's list, since that may be the last
  checkpoint of a live index. `replace` is the way to reuse a chip whose old record won't erase.
- If the old index's last record is in a listed block that can't be read, `replace` keeps the saved
  list of the latest one that can. If it's another page there that can't be read, it keeps the last
  list if it can make that out from the rest, and otherwise goes ahead without it.
- Until its first record is durable, `replace` has only the replacements that fit beside the old
  index. So with a larger `max_bad_blocks` than a full chip had, it may wear out sooner.
